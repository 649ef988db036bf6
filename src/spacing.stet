// Places points on a line, so that they keep given gaps and are otherwise as aligned as can be.
//
// That's a linear program whose dual is a minimum-cost flow. It usually has many best answers, as
// when a box could be anywhere between two owners. This takes the average of the leftmost and the
// rightmost, which is a best answer too, and centers whatever is free to move.
import graph

// `right` has to be at least `least` beyond `left`.
pub data Gap { left: Size, right: Size, least: Int }

// `to` should be `offset` beyond `from`, and each unit that it misses by costs `weight`.
pub data Pull { from: Size, to: Size, offset: Int, weight: Int }

// Returns each point's position, which is 0 or more. The gaps mustn't form a cycle.
pub fn solve(count: Size, gaps: [Gap], pulls: [Pull]) -> List<Int> {
  claim every gap in gaps { gap.is_kept(result) }

  // Two walls press in lightly, which holds together the parts that no pull connects.
  left_wall = count
  right_wall = count + 1
  var all_gaps = copy gaps
  for point in 0..count {
    all_gaps.push(Gap { left: left_wall, right: point, least: 0 })
    all_gaps.push(Gap { left: point, right: right_wall, least: 0 })
  }

  start = packed_left(count + 2, all_gaps)
  squeeze = Pull { from: left_wall, to: right_wall, offset: 0, weight: 1 }
  limits = limits_on_best_moves(start, all_gaps, pulls + [squeeze])
  rightmost = distances(count + 2, limits, left_wall)
  leftmost = distances(count + 2, limits.map(limit => limit.reversed()), left_wall).map(d => -d)
  positions = List.filled_by(count, at => start[at] + (leftmost[at] + rightmost[at]).floor_div(2))

  if not gaps.all(gap => gap.is_kept(positions)) {
    panic("the average of two answers keeps each gap")
  }

  positions
}

pub fn Gap.is_kept(self, positions: [Int]) -> Bool {
  positions.get(@left) is some(left)
    and positions.get(@right) is some(right)
    and i128(right) - left >= @least
}

fn packed_left(count: Size, gaps: [Gap]) -> List<Int> {
  network = graph.Network.from_edges(count, gaps.map(gap => (gap.right, gap.left)))
    else panic("each gap is between two of the points")
  order = network.graph.reverse_toposort() catch _ { panic("the gaps form no cycle") }

  var positions = List.filled(count, 0)
  for point in order {
    for edge in network.out_edges(point) {
      positions[point] = max(positions[point], positions[gaps[edge].left] + gaps[edge].least)
    }
  }

  positions
}

// An arc of the flow network. `from` can move `slack` further right than `to` does for free, and
// each unit beyond that costs `capacity`.
type Arc { from: Size, to: Size, slack: Int, capacity: u32 }

// `to` moves at most `most` further right than `from` does.
type Limit { from: Size, to: Size, most: Int }

fn Limit.reversed(self) -> Limit { Limit { from: @to, to: @from, most: @most } }

// Moving the points from `start` gives a best answer exactly when the moves are within these
// limits.
fn limits_on_best_moves(start: [Int], gaps: [Gap], pulls: [Pull]) -> List<Limit> {
  var arcs = gaps.map(gap => {
    slack = start[gap.right] - start[gap.left] - gap.least
    Arc { from: gap.left, to: gap.right, slack, capacity: u32.max_value() }
  })

  // A pull is a steady force on its two points, and an arc that reverses it once they overshoot.
  var forces = List.filled(start.size, 0)
  for pull in pulls {
    miss = start[pull.to] - start[pull.from] - pull.offset
    (from, to) = if miss >= 0 { (pull.from, pull.to) } else { (pull.to, pull.from) }
    arcs.push(Arc { from, to, slack: miss.abs(), capacity: u32(2 * pull.weight) })
    forces[from] += pull.weight
    forces[to] -= pull.weight
  }

  flows = cheapest_flows(arcs, forces)
  var limits = List<Limit>()
  for at, arc in arcs {
    if flows[at] < arc.capacity {
      limits.push(Limit { from: arc.to, to: arc.from, most: arc.slack })
    }

    if flows[at] > 0 {
      limits.push(Limit { from: arc.from, to: arc.to, most: -arc.slack })
    }
  }

  limits
}

// Returns the flow on each arc, when each point sends out its force more than it takes in.
fn cheapest_flows(arcs: [Arc], forces: [Int]) -> List<u32> {
  source = forces.size
  sink = forces.size + 1
  var all_arcs = copy arcs
  for point, force in forces {
    if force == 0 { continue }
    (from, to) = if force > 0 { (source, point) } else { (point, sink) }
    all_arcs.push(Arc { from, to, slack: 0, capacity: u32(force.abs()) })
  }

  network = graph.Network.from_edges(forces.size + 2, all_arcs.map(arc => (arc.from, arc.to)))
    else panic("each arc is between two of the points")
  capacities = all_arcs.map(arc => arc.capacity)
  costs = all_arcs.map(arc => u32(arc.slack))
  network.min_cost_flow(source, sink, capacities, costs, Int.max_value()).edge_flows
}

// Returns the furthest that each point can move within the limits, while `fixed` stays still.
fn distances(count: Size, limits: [Limit], fixed: Size) -> List<Int> {
  network = graph.Network.from_edges(count, limits.map(limit => (limit.from, limit.to)))
    else panic("each limit is between two of the points")

  // allow(slow-guard): it only checks the one starting point.
  paths = network.bellman_ford([fixed], limits.map(limit => i32(limit.most))) catch _ {
    panic("a cheapest flow leaves no negative cycle")
  }

  List.filled_by(count, point => paths.cost(point) else panic("the walls limit every point"))
}
