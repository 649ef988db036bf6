// The second step of the layout: what's left of what.
//
// Besides ordering each row, this ranks all of the nodes in one sequence from left to right, in
// which each joint box is between its owners. Every distance that the next step keeps runs forward
// in that sequence, so it can always keep them all.
import random
import ./layers { Node }

pub data Order { rows: List<List<Size>>, ranks: List<Size> }

// The search for a tidier order visits about this many nodes, so a huge chart gets fewer tries.
const search_effort = 10_000_000
const tries_per_node = 30

pub fn arrange(nodes: [Node]) -> Order {
  var best = settle(nodes, first_rows(nodes))
  if not nodes.any(node => node.is_joint()) { return best }

  // The seed is fixed, so that a listing always gives the same chart.
  var least = best.clutter(nodes), rng = random.new(1)
  tries = min(tries_per_node * nodes.size, search_effort / (nodes.size * best.rows.size) + 1)
  for attempt in 0..tries {
    var candidate = best.with_random_move(nodes, edit rng)
    if attempt % 2 == 0 { candidate = candidate.following_those_below(nodes) }

    clutter = candidate.clutter(nodes)
    if clutter < least {
      best = candidate
      least = clutter
    }
  }

  best
}

// A walk that goes up lines as well as down them meets the owners of a joint box one after another.
fn first_rows(nodes: [Node]) -> List<List<Size>> {
  var rows = List<List<Size>>(), seen = Set<Size>()
  var pending = List<Size>.filled_by(nodes.size, at => at).reversed()
  while pending.pop() is some(at) {
    if not seen.add(at) { continue }
    node = nodes[at]
    rows.grow_to(node.row + 1, [])
    rows[node.row].push(at)
    pending.append((node.below + node.above).reversed())
  }

  rows
}

// Puts each node under those above it, from the top down. `wished` decides among siblings,
// except that peers stay in their listed order.
fn settle(nodes: [Node], wished: [List<Size>]) -> Order {
  var order = Order { rows: [], ranks: List<Size>.filled(nodes.size, 0) }, sequence = List<Size>()
  for wished_row in wished {
    row = order.anchored(nodes, with_peers_in_order(nodes, wished_row)).sorted_by(spot => spot.rank)
    order.rows.push(row.map(spot => spot.node))

    var spots = sequence.map(node => Spot { node, rank: F64(order.ranks[node]) })
    for siblings in row.chunks_by(spot => spot.rank) {
      // Half of an owner's children go to its left, and half to its right.
      for at, spot in siblings {
        spots.push(Spot { ..spot, side: if at < siblings.size / 2 { -1 } else { 1 } })
      }
    }

    sequence = spots.sorted_by(spot => (spot.rank, spot.side)).map(spot => spot.node)
    for rank, node in sequence { order.ranks[node] = rank }
  }

  order
}

// Each set of peers keeps the places that it has in the row, and fills them in its listed order.
fn with_peers_in_order(nodes: [Node], row: [Size]) -> List<Size> {
  places = List<Size>.filled_by(row.size, at => at).sorted_by(at => nodes[row[at]].first_peer)
  var ordered = copy row
  for at, node in row.sorted_by(node => (nodes[node].first_peer, node)) {
    ordered[places[at]] = node
  }

  ordered
}

// Where a node belongs among the ranks of the rows above it. `side` breaks a tie.
type Spot { node: Size, rank: F64, side: Int = 0 }

// A node with nothing above it has no rank to follow, so it stays beside its neighbor.
fn Order.anchored(self, nodes: [Node], row: [Size]) -> List<Spot> {
  anchors = row.map(at => @anchor(nodes[at]))
  var rank = anchors.filter_map(anchor => anchor).first() else 0.0, spots = List<Spot>()
  for at, node in row {
    if anchors[at] is some(anchor) { rank = anchor }
    spots.push(Spot { node, rank })
  }

  spots
}

fn Order.anchor(self, node: Node) -> F64? {
  middle = try @mean_rank(node.above)
  (left, right) = @outer_owners(node) else return middle
  middle.clamp(F64(@ranks[left]) + 0.5, F64(@ranks[right]) - 0.5)
}

fn Order.mean_rank(self, nodes: [Size]) -> F64? {
  if nodes.is_empty() { none } else { F64(nodes.sum(node => @ranks[node])) / F64(nodes.size) }
}

// Returns the leftmost and the rightmost owner of a joint box.
pub fn Order.outer_owners(self, node: Node) -> (Size, Size)? {
  if not node.is_joint() { return none }
  (try node.owners.min_by(owner => @ranks[owner]), try node.owners.max_by(owner => @ranks[owner]))
}

fn Order.with_random_move(self, nodes: [Node], edit rng: random.Rng) -> Order {
  var rows = @rows
  edit row = rows[nodes[rng.below(nodes.size)].row]
  moved = row.remove(rng.below(row.size))
  row.insert(rng.below(row.size + 1), moved)
  settle(nodes, rows)
}

// Moves each node toward those below it, from the bottom up.
fn Order.following_those_below(take self, nodes: [Node]) -> Order {
  var wishes = @ranks.map(rank => F64(rank)), rows = take @rows
  for at in reverse 0..rows.size {
    for node in rows[at] {
      below = nodes[node].below
      if not below.is_empty() {
        wishes[node] = below.sum(lower => wishes[lower]) / F64(below.size)
      }
    }

    rows[at].sort_by(node => wishes[node])
  }

  settle(nodes, rows)
}

// How many lines cross, and then how far the lines to joint boxes reach sideways.
fn Order.clutter(self, nodes: [Node]) -> (Int, Int) {
  var reach = 0
  for at, node in nodes {
    if node.is_joint() {
      reach += node.above.sum(upper => (@ranks[upper] - @ranks[at]).abs())
    }
  }

  (@rows.sum(row => @crossings_below(nodes, row)), reach)
}

// A line crosses each one that starts to its left and ends to its right.
fn Order.crossings_below(self, nodes: [Node], row: [Size]) -> Int {
  var earlier_ends = List<Size>(), crossings = 0
  for node in row {
    for end in nodes[node].below.map(lower => @ranks[lower]).sorted() {
      at = earlier_ends.partition_point(earlier => earlier <= end)
      crossings += earlier_ends.size - at
      earlier_ends.insert(at, end)
    }
  }

  crossings
}
