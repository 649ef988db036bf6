// Turns boxes and their owners into positions and lines, in pixels.
import ./layers { Node }
import ./ordering { Order }
import ./spacing { Gap, Pull }
import ./tracks { Bus }

pub data Extent { width: Int, height: Int }
pub data Point { x: Int, y: Int }
pub data Rect { x: Int, y: Int, width: Int, height: Int }

// A box to place. `size` is the least that it needs, and `labels` has one for each of its `owners`,
// which have to come before it.
pub data Shape { size: Extent, owners: List<Size>, labels: List<Extent>, is_outsider: Bool }

// A holding's line has the corners from the owner's box to the held one, and a label near its end.
pub data Line { corners: List<Point>, label: Rect }
pub data Placed { frame: Rect, lines: List<Line> }
pub data Layout { size: Extent, boxes: List<Placed> }

// Every node is centered on this grid, and a joint box's ports are halfway between its lines. So a
// line to a port never runs along one that leaves another box.
const grid = 12
const box_gap = 24
const owner_inset = 96  // A joint box's center is at least this far inside its outer owners'.
const least_port_pitch = 84
const stem_length = 24
const track_pitch = 16
const label_margin = 12

pub fn lay_out(shapes: [Shape]) -> Layout { finish(shapes, Plan(shapes)) }

// Lays out part of a `guide`, with each box in the row and column that it has there, so the result
// is no wider than the guide's. `places` has each shape's position in the guide. A shape has either
// all the owners that it has there, or none.
pub fn lay_out_as_in(guide: [Shape], shapes: [Shape], places: [Size]) -> Layout {
  finish(shapes, Plan(guide).only(shapes, places))
}

// A box or a waypoint, once it has a row and a column. For each line that reaches it, `above` has
// that line's stop in the row above, and `ports` has the x where it arrives.
type Stop { row: Size, width: Int, center: Int, above: List<Size>, ports: List<Int> }

// All that's decided before any heights are. The first `box_count` stops are the boxes, and the
// rest are waypoints. Each of `rows` has its stops from left to right.
type Plan { stops: List<Stop>, box_count: Size, rows: List<List<Size>> }

fn Plan.new(shapes: [Shape]) -> Plan {
  nodes = layers.build(shapes.map(shape => shape.owners), shapes.map(shape => shape.is_outsider))
  order = ordering.arrange(nodes)
  Plan { stops: choose_columns(shapes, nodes, order), box_count: shapes.size, rows: order.rows }
}

// Keeps the boxes at `places`, and the lines to those whose shapes have owners.
fn Plan.only(self, shapes: [Shape], places: [Size]) -> Plan {
  boxes = List.filled_by(shapes.size, at => {
    box = Stop { ..@stops[places[at]], width: shapes[at].width() }
    if shapes[at].owners.is_empty() { Stop { ..box, above: [], ports: [] } } else { box }
  })

  waypoints = boxes.flat_map(box => @waypoints_above(box))
  kept = copy places + waypoints
  var stops = boxes + waypoints.map(at => @stops[at])
  for edit stop in stops {
    stop.above = stop.above.map(upper => kept.find(upper) else panic("a line's owner is kept"))
  }

  Plan {
    stops,
    box_count: shapes.size,
    rows: @rows.map(row => row.filter_map(at => kept.find(at))),
  }
}

fn Plan.is_box(self, stop: Size) -> Bool { stop < @box_count }

// Returns the waypoints on all the lines from a box's owners.
fn Plan.waypoints_above(self, box: Stop) -> List<Size> {
  var waypoints = List<Size>()
  for last_stop in box.above {
    var upper = last_stop
    while not @is_box(upper) {
      waypoints.push(upper)
      upper = @stops[upper].above[0]
    }
  }

  waypoints
}

fn Plan.shift_to_left_edge(edit self) {
  left_edge = @stops.map(stop => stop.center - stop.width / 2).min() else 0
  for edit stop in @stops {
    stop.center -= left_edge
    for edit port in stop.ports { port -= left_edge }
  }
}

fn finish(shapes: [Shape], take plan: Plan) -> Layout {
  plan.shift_to_left_edge()
  levels = Levels.new(shapes, plan)

  var boxes = List<Placed>()
  for at, shape in shapes {
    stop = plan.stops[at]
    (top, bottom) = levels.rows[stop.row]
    frame = Rect {
      x: stop.center - stop.width / 2,
      y: top,
      width: stop.width,
      height: bottom - top,
    }

    lines = List.filled_by(shape.labels.size, line => {
      size = shape.labels[line]
      label = Rect {
        x: stop.ports[line] - size.width / 2,
        y: top - label_margin - size.height,
        width: size.width,
        height: size.height,
      }

      Line { corners: trace_line(plan, levels, stop, line), label }
    })

    boxes.push(Placed { frame, lines })
  }

  width = plan.stops.map(stop => stop.center + stop.width / 2).max() else 0
  Layout { size: Extent { width, height: levels.rows.last()?.1 else 0 }, boxes }
}

// Quickly finds a size that `lay_out` can't go below, from just what's in each row.
pub fn least_size(shapes: [Shape]) -> Extent {
  rows =
    layers.choose_rows(shapes.map(shape => shape.owners), shapes.map(shape => shape.is_outsider))
  var extents = List<Extent>()
  for at, shape in shapes {
    extents.grow_to(rows[at] + 1, Extent { width: -box_gap, height: 0 })
    edit row = extents[rows[at]]
    above = shape.labels.map(label => stem_length + label.height + 2 * label_margin).max() else 0
    row.width += shape.width() + box_gap
    row.height = max(row.height, above + shape.size.height)
  }

  Extent {
    width: extents.map(row => row.width).max() else 0,
    height: extents.sum(row => row.height),
  }
}

fn choose_columns(shapes: [Shape], nodes: [Node], order: Order) -> List<Stop> {
  var widths = shapes.map(shape => shape.width())
  var offsets = List.filled_by(shapes.size, at => shapes[at].port_offsets(nodes[at], order))
  widths.grow_to(nodes.size, 0)
  offsets.grow_to(nodes.size, [0])

  steps = spacing.solve(nodes.size, gaps(nodes, order, widths), pulls(nodes, shapes.size, offsets))
  centers = steps.map(step => step * grid)
  List.filled_by(nodes.size, at => {
    node = nodes[at]
    ports = List.filled_by(offsets[at].size, line => {
      port = centers[at] + offsets[at][line]
      stem = centers[node.above[line]]
      if (port - stem).abs() < grid { stem } else { port }  // This straightens a tiny jog.
    })

    Stop { row: node.row, width: widths[at], center: centers[at], above: node.above, ports }
  })
}

// It leaves room for the labels, even if two ports move half a grid step toward each other.
fn Shape.port_pitch(self) -> Int {
  widest = @labels.map(label => label.width).max() else 0
  max(widest + grid + 2, least_port_pitch).round_up(grid)
}

fn Shape.width(self) -> Int {
  max(@size.width, @labels.size * @port_pitch()).round_up(2 * grid)
}

// How far each line's port is from the box's center. They go in the order that the lines arrive.
fn Shape.port_offsets(self, node: Node, order: Order) -> List<Int> {
  if not node.is_joint() { return node.above.map(_ => 0) }

  pitch = @port_pitch()
  first = -((node.above.size - 1) * pitch / 2 / grid * grid + grid / 2)
  arrivals = node.above.map(upper => order.ranks[upper]).sorted()
  node.above.map(
    upper => first + pitch * arrivals.partition_point(rank => rank < order.ranks[upper])
  )
}

fn gaps(nodes: [Node], order: Order, widths: [Int]) -> List<Gap> {
  var all = List<Gap>()
  for row in order.rows {
    for at in 1..row.size {
      (left, right) = (row[at - 1], row[at])
      all.push(Gap { left, right, least: ((widths[left] + widths[right]) / 2 + box_gap) / grid })
    }
  }

  for at, node in nodes {
    (left, right) = order.outer_owners(node) else continue
    all.push(Gap { left, right: at, least: owner_inset / grid })
    all.push(Gap { left: at, right, least: owner_inset / grid })
  }

  all
}

// Lower lines pull harder, so a box stands over what it holds sooner than under its owner. Two
// waypoints pull harder still, which keeps a long line straight.
fn pulls(nodes: [Node], box_count: Size, port_offsets: [List<Int>]) -> List<Pull> {
  var all = List<Pull>()
  for at, node in nodes {
    for line, upper in node.above {
      weight = node.row * if at >= box_count and upper >= box_count { 8 } else { 2 }
      all.push(Pull { from: at, to: upper, offset: port_offsets[at][line] / grid, weight })
    }
  }

  all
}

// The top and bottom of each row, and for each stop, where its lines run sideways below it.
type Levels { rows: List<(Int, Int)>, bus_levels: List<Int> }

fn Levels.new(shapes: [Shape], plan: Plan) -> Levels {
  var drops = List.filled(plan.stops.size, List<Int>())
  for stop in plan.stops {
    for line, upper in stop.above { drops[upper].push(stop.ports[line]) }
  }

  var levels = Levels { rows: [], bus_levels: List.filled(plan.stops.size, 0) }, y = 0
  for row in plan.rows {
    boxes = row.filter(stop => plan.is_box(stop)).map(box => shapes[box])
    if boxes.flat_map(box => box.labels.map(label => label.height)).max() is some(tallest) {
      y += tallest + 2 * label_margin
    } else if y > 0 and not boxes.is_empty() {
      y += stem_length  // No label keeps these boxes clear of the lines above.
    }

    bottom = y + (boxes.map(box => box.size.height).max() else 0)
    levels.rows.push((y, bottom))

    y = bottom
    holders = row.filter(stop => not drops[stop].is_empty())
    for at, track in tracks.assign(holders.map(stop => Bus(plan.stops[stop].center, drops[stop]))) {
      level = bottom + stem_length + track * track_pitch
      levels.bus_levels[holders[at]] = level
      y = max(y, level)
    }
  }

  levels
}

// Follows one of a box's lines up through its waypoints, and returns the corners from the top.
fn trace_line(plan: Plan, levels: Levels, box: Stop, line: Size) -> List<Point> {
  var x = box.ports[line], upper = box.above[line]
  var corners: List<Point> = [Point { x, y: levels.rows[box.row].0 }]
  loop {
    if plan.stops[upper].center != x {
      y = levels.bus_levels[upper]
      corners.push(Point { x, y })
      x = plan.stops[upper].center
      corners.push(Point { x, y })
    }

    if plan.is_box(upper) { break }
    upper = plan.stops[upper].above[0]
  }

  corners.push(Point { x, y: levels.rows[plan.stops[upper].row].1 })
  corners.reversed()
}
