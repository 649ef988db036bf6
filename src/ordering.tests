import ./layers
import ./samples { GroupPlan }

fn nodes_for(owners: [List<Size>]) -> List<Node> {
  layers.build(owners, List.filled_by(owners.size, box => box > 0 and owners[box].is_empty()))
}

test "a tree keeps the order that it was listed in" {
  expect arrange(nodes_for([[], [0], [0], [2], [1], [1]])).rows == [[0], [1, 2], [4, 5, 3]]
}

test "owners that were listed far apart are brought together, so that no lines cross" {
  // Each of 1 to 4 has a subsidiary. 1 shares a venture with 4, 4 with 2, and 3 with partner 11.
  nodes = nodes_for([[], [0], [0], [0], [0], [1], [2], [3], [4], [1, 4], [2, 4], [], [3, 11]])
  expect arrange(nodes).clutter(nodes).0 == 0
}

test "two owners that share two ventures can't avoid one crossing" {
  nodes = nodes_for([[], [0], [0], [1, 2], [1, 2]])
  expect arrange(nodes).clutter(nodes).0 == 1
}

test "ranks follow each row, and put each joint box between its owners" (plan: GroupPlan) {
  owners = plan.build().companies.map(company => company.holdings.map(holding => holding.holder))
  nodes = nodes_for(owners)
  order = settle(nodes, first_rows(nodes))
  expect order.ranks.sorted() == List<Size>.filled_by(nodes.size, at => at)
  expect order.rows.all(row => row.map(node => order.ranks[node]).is_sorted())
  for at, node in nodes {
    if not node.is_joint() { continue }
    expect node.owners.any(owner => order.ranks[owner] < order.ranks[at])
    expect node.owners.any(owner => order.ranks[owner] > order.ranks[at])
  }
}
