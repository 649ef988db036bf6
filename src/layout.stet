// Turns boxes and their owners into positions and lines, in pixels.
import ./layers { Node }
import ./ordering { Order }
import ./spacing { Gap, Pull }
import ./tracks { Bus }

pub data Extent { width: Int, height: Int }
pub data Point { x: Int, y: Int }
pub data Rect { x: Int, y: Int, width: Int, height: Int }

// A box to place. `size` is the least that it needs, and `labels` has one for each of its `owners`,
// which have to come before it.
pub data Shape { size: Extent, owners: List<Size>, labels: List<Extent>, is_outsider: Bool }

// A holding's line has the corners from the owner's box to the held one, and a label near its end.
pub data Line { corners: List<Point>, label: Rect }
pub data Placed { frame: Rect, lines: List<Line> }
pub data Layout { size: Extent, boxes: List<Placed> }

// Every node is centered on this grid, and a joint box's ports are halfway between its lines. So a
// line to a port never runs along one that leaves another box.
const grid = 12
const box_gap = 24
const owner_inset = 96  // A joint box's center is at least this far inside its outer owners'.
const least_port_pitch = 84
const stem_length = 24
const track_pitch = 16
const label_margin = 12

pub fn lay_out(shapes: [Shape]) -> Layout { finish(shapes, Plan(shapes)) }

// Lays out part of a `guide`, with each box in the row and column that it has there, so the result
// is no wider than the guide's. `places` has each shape's position in the guide. A shape has either
// all the owners that it has there, or none.
pub fn lay_out_as_in(guide: [Shape], shapes: [Shape], places: [Size]) -> Layout {
  finish(shapes, Plan(guide).only(shapes, places))
}

// All that's decided before any heights are: what's in each row, and how far along it is.
type Plan { nodes: List<Node>, rows: List<List<Size>>, columns: Columns }

fn Plan.new(shapes: [Shape]) -> Plan {
  nodes = layers.build(shapes.map(shape => shape.owners), shapes.map(shape => shape.is_outsider))
  order = ordering.arrange(nodes)
  Plan { columns: Columns.new(shapes, nodes, order), nodes, rows: order.rows }
}

// Keeps the boxes at `places`, and the lines to those whose shapes have owners.
fn Plan.only(self, shapes: [Shape], places: [Size]) -> Plan {
  var kept = copy places, nodes = List<Node>()
  while nodes.size < kept.size {
    at = nodes.size
    node = @nodes[kept[at]]
    owners = if at < shapes.size { shapes[at].owners } else { node.owners }
    var above = List<Size>()
    if owners.size == node.owners.size {
      for upper in node.above {
        kept.push_unique(upper)
        above.push(kept.find(upper) else panic("it was just added"))
      }
    }

    nodes.push(Node { row: node.row, first_peer: at, above, owners })
  }

  var widths = shapes.map(shape => shape.width())
  widths.grow_to(kept.size, 0)
  left_edge =
    List.filled_by(kept.size, at => @columns.centers[kept[at]] - widths[at] / 2).min() else 0
  columns = Columns {
    widths,
    centers: kept.map(node => @columns.centers[node] - left_edge),
    ports: kept.map(node => @columns.ports[node].map(port => port - left_edge)),
  }

  Plan { nodes, rows: @rows.map(row => row.filter_map(node => kept.find(node))), columns }
}

fn finish(shapes: [Shape], plan: Plan) -> Layout {
  Plan { nodes, rows, columns } = plan
  levels = Levels.new(shapes, nodes, rows, columns)

  var boxes = List<Placed>()
  for at, shape in shapes {
    (top, bottom) = levels.rows[nodes[at].row]
    width = columns.widths[at]
    frame = Rect { x: columns.centers[at] - width / 2, y: top, width, height: bottom - top }
    lines = List.filled_by(shape.labels.size, line => {
      size = shape.labels[line]
      x = columns.ports[at][line] - size.width / 2
      label = Rect {
        x,
        y: top - label_margin - size.height,
        width: size.width,
        height: size.height,
      }

      Line { corners: trace_line(nodes, columns, levels, at, line), label }
    })

    boxes.push(Placed { frame, lines })
  }

  width = List.filled_by(nodes.size, at => columns.centers[at] + columns.widths[at] / 2).max()
  Layout { size: Extent { width: width else 0, height: levels.rows.last()?.1 else 0 }, boxes }
}

// Quickly finds a size that `lay_out` can't go below, from just what's in each row.
pub fn least_size(shapes: [Shape]) -> Extent {
  rows =
    layers.choose_rows(shapes.map(shape => shape.owners), shapes.map(shape => shape.is_outsider))
  var extents = List<Extent>()
  for at, shape in shapes {
    extents.grow_to(rows[at] + 1, Extent { width: -box_gap, height: 0 })
    edit row = extents[rows[at]]
    above = shape.labels.map(label => stem_length + label.height + 2 * label_margin).max() else 0
    row.width += shape.width() + box_gap
    row.height = max(row.height, above + shape.size.height)
  }

  Extent {
    width: extents.map(row => row.width).max() else 0,
    height: extents.sum(row => row.height),
  }
}

// For each node: its width, its center, and where each line from above reaches it.
type Columns { widths: List<Int>, centers: List<Int>, ports: List<List<Int>> }

fn Columns.new(shapes: [Shape], nodes: [Node], order: Order) -> Columns {
  var widths = shapes.map(shape => shape.width())
  var offsets = List.filled_by(shapes.size, at => shapes[at].port_offsets(nodes[at], order))
  widths.grow_to(nodes.size, 0)
  offsets.grow_to(nodes.size, [0])

  steps = spacing.solve(nodes.size, gaps(nodes, order, widths), pulls(nodes, shapes.size, offsets))
  left_edge = List.filled_by(nodes.size, at => steps[at] * grid - widths[at] / 2).min() else 0
  centers = steps.map(step => step * grid - left_edge)
  ports = List.filled_by(nodes.size, at => {
    List.filled_by(offsets[at].size, line => {
      port = centers[at] + offsets[at][line]
      stem = centers[nodes[at].above[line]]
      if (port - stem).abs() < grid { stem } else { port }  // This straightens a tiny jog.
    })
  })

  Columns { widths, centers, ports }
}

// It leaves room for the labels, even if two ports move half a grid step toward each other.
fn Shape.port_pitch(self) -> Int {
  widest = @labels.map(label => label.width).max() else 0
  max(widest + grid + 2, least_port_pitch).round_up(grid)
}

fn Shape.width(self) -> Int {
  max(@size.width, @labels.size * @port_pitch()).round_up(2 * grid)
}

// How far each line's port is from the box's center. They go in the order that the lines arrive.
fn Shape.port_offsets(self, node: Node, order: Order) -> List<Int> {
  if not node.is_joint() { return node.above.map(_ => 0) }

  pitch = @port_pitch()
  first = -((node.above.size - 1) * pitch / 2 / grid * grid + grid / 2)
  arrivals = node.above.map(upper => order.ranks[upper]).sorted()
  node.above.map(
    upper => first + pitch * arrivals.partition_point(rank => rank < order.ranks[upper])
  )
}

fn gaps(nodes: [Node], order: Order, widths: [Int]) -> List<Gap> {
  var all = List<Gap>()
  for row in order.rows {
    for at in 1..row.size {
      (left, right) = (row[at - 1], row[at])
      all.push(Gap { left, right, least: ((widths[left] + widths[right]) / 2 + box_gap) / grid })
    }
  }

  for at, node in nodes {
    (left, right) = order.outer_owners(node) else continue
    all.push(Gap { left, right: at, least: owner_inset / grid })
    all.push(Gap { left: at, right, least: owner_inset / grid })
  }

  all
}

// Lower lines pull harder, so a box stands over what it holds sooner than under its owner. Two
// waypoints pull harder still, which keeps a long line straight.
fn pulls(nodes: [Node], box_count: Size, port_offsets: [List<Int>]) -> List<Pull> {
  var all = List<Pull>()
  for at, node in nodes {
    for line, upper in node.above {
      weight = node.row * if at >= box_count and upper >= box_count { 8 } else { 2 }
      all.push(Pull { from: at, to: upper, offset: port_offsets[at][line] / grid, weight })
    }
  }

  all
}

// The top and bottom of each row, and for each node, where its lines run sideways below it.
type Levels { rows: List<(Int, Int)>, bus_levels: List<Int> }

fn Levels.new(shapes: [Shape], nodes: [Node], rows: [List<Size>], columns: Columns) -> Levels {
  var drops = List.filled(nodes.size, List<Int>())
  for at, node in nodes {
    for line, upper in node.above { drops[upper].push(columns.ports[at][line]) }
  }

  var levels = Levels { rows: [], bus_levels: List.filled(nodes.size, 0) }, y = 0
  for row in rows {
    boxes = row.filter(node => node < shapes.size).map(box => shapes[box])
    if boxes.flat_map(box => box.labels.map(label => label.height)).max() is some(tallest) {
      y += tallest + 2 * label_margin
    } else if y > 0 and not boxes.is_empty() {
      y += stem_length  // No label keeps these boxes clear of the lines above.
    }

    bottom = y + (boxes.map(box => box.size.height).max() else 0)
    levels.rows.push((y, bottom))

    y = bottom
    holders = row.filter(node => not drops[node].is_empty())
    for at, track in tracks.assign(holders.map(node => Bus(columns.centers[node], drops[node]))) {
      level = bottom + stem_length + track * track_pitch
      levels.bus_levels[holders[at]] = level
      y = max(y, level)
    }
  }

  levels
}

// Follows one of a box's lines up through its waypoints, and returns the corners from the top.
fn trace_line(
  nodes: [Node],
  columns: Columns,
  levels: Levels,
  box: Size,
  line: Size,
) -> List<Point> {
  var x = columns.ports[box][line], upper = nodes[box].above[line]
  var corners: List<Point> = [Point { x, y: levels.rows[nodes[box].row].0 }]
  loop {
    if columns.centers[upper] != x {
      y = levels.bus_levels[upper]
      corners.push(Point { x, y })
      x = columns.centers[upper]
      corners.push(Point { x, y })
    }

    if upper == nodes[box].owners[line] { break }
    upper = nodes[upper].above[0]
  }

  corners.push(Point { x, y: levels.rows[nodes[upper].row].1 })
  corners.reversed()
}
