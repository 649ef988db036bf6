import ./branch
import ./paper { most_boxes }
import ./samples { GroupPlan }

test "a card's branch has just the companies that --branch shows" (plan: GroupPlan, pick: u8) {
  // With no stacks, each card is the company at the same position.
  group = samples.without_hotels(plan.build())
  head = Int(pick) % group.companies.size
  shown = branch.extract(samples.assess_at_half(group), head).group.companies
  guide = branch_of(samples.deck_of(group), head, most_boxes)
  expect guide.map(cards => cards.map(at => group.companies[at].name))
    == if shown.size > most_boxes { none } else { shown.map(company => company.name) }
}

test "a guide has all of the sheet" {
  // 1 and 2 share the venture 3, and 2 also holds 4.
  holdings: List<(Size, Size, u64, u64)> = [
    (0, 1, 9, 9),
    (0, 2, 9, 9),
    (1, 3, 9, 9),
    (2, 3, 9, 9),
    (2, 4, 9, 9),
  ]
  deck = samples.deck_of(samples.group_of(5, holdings))
  expect for_sheet(deck, [1, 2, 3], most_boxes) == [[0, 1, 2, 3], [0, 1, 2, 3, 4]]
  expect for_sheet(deck, [2, 4], most_boxes) == [[0, 2, 4], [0, 1, 2, 3, 4]]
}
