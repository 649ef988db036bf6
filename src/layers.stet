// The first step of the layout: which row each box is in.

// A box, or a waypoint where a holding's line passes through a row. `above` and `below` are its
// neighbors in the next rows. A box's `above` has the last stop of the line from each of its
// `owners`, in the same order. A waypoint has no owners. Nodes that have the same `first_peer` are
// in one row, and gain nothing by changing places.
pub data Node {
  row: Size,
  first_peer: Size,
  above: List<Size> = [],
  below: List<Size> = [],
  owners: List<Size> = [],
}

pub fn Node.is_joint(self) -> Bool { @owners.size > 1 }

// Returns a node for each box, and then the waypoints. A box's owners have to come before it.
pub fn build(owners: [List<Size>], is_outsider: [Bool]) -> List<Node> {
  rows = choose_rows(owners, is_outsider)
  peers = first_peers(owners)
  var nodes = List.filled_by(owners.size, box => {
    Node { row: rows[box], first_peer: peers[box], owners: owners[box] }
  })

  // Waypoints are peers if they're on lines from one owner to boxes that are peers.
  var first_waypoints = Map<(Size, Size, Size), Size>()
  for box, its_owners in owners {
    for owner in its_owners {
      var last_stop = owner
      for row in rows[owner] + 1..rows[box] {
        waypoint = nodes.size
        first_peer = first_waypoints.get_or_insert((owner, peers[box], row), waypoint)
        nodes.push(Node { row, first_peer })
        link(edit nodes, last_stop, waypoint)
        last_stop = waypoint
      }

      link(edit nodes, last_stop, box)
    }
  }

  nodes
}

// Boxes are peers if they have the same owners, and there's no joint box anywhere below them.
pub fn first_peers(owners: [List<Size>]) -> List<Size> {
  var is_above_joint = List.filled(owners.size, false)
  for box, its_owners in reverse owners {
    if its_owners.size > 1 or is_above_joint[box] {
      for owner in its_owners { is_above_joint[owner] = true }
    }
  }

  var firsts = Map<List<Size>, Size>()
  List<Size>.filled_by(owners.size, box => {
    if is_above_joint[box] { box } else { firsts.get_or_insert(owners[box], box) }
  })
}

fn link(edit nodes: [Node], upper: Size, lower: Size) {
  nodes[upper].below.push(lower)
  nodes[lower].above.push(upper)
}

// Each box goes just below its lowest owner. Then an outsider, such as a partner in a joint
// venture, sinks to just above what it holds, so that it needs no long line from the top.
pub fn choose_rows(owners: [List<Size>], is_outsider: [Bool]) -> List<Size> {
  var rows = List<Size>()
  for its_owners in owners {
    rows.push(its_owners.map(owner => rows[owner] + 1).max() else 0)
  }

  var highest_held = List<Size?>.filled(owners.size, none)
  for box, its_owners in reverse owners {
    if is_outsider[box] and highest_held[box] is some(row) { rows[box] = row - 1 }
    for owner in its_owners {
      highest_held[owner] = min(highest_held[owner] else rows[box], rows[box])
    }
  }

  rows
}

test "a holding that skips a row gets a waypoint there" {
  expect build([[], [0], [0, 1]], [false, false, false]) == [
    Node { row: 0, first_peer: 0, below: [1, 3] },
    Node { row: 1, first_peer: 1, above: [0], below: [2], owners: [0] },
    Node { row: 2, first_peer: 2, above: [3, 1], owners: [0, 1] },
    Node { row: 1, first_peer: 3, above: [0], below: [2] },
  ]
}

test "a partner and its own holder sink toward the joint venture" {
  nodes = build([[], [0], [1], [], [3], [2, 4]], [false, false, false, true, true, false])
  expect nodes.map(node => node.row) == [0, 1, 2, 1, 2, 3]
}
