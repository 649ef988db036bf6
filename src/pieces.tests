import ./samples { GroupPlan }

// 1 and 2 are subsidiaries. They share the venture 5 with the partner 3, which also holds 7.
fn pieces_of_at_most(room: Int) -> List<(Size?, List<Size>)> {
  holdings: List<(Size, Size, u64)> = [
    (0, 1, 90),
    (0, 2, 90),
    (1, 4, 90),
    (1, 5, 10),
    (2, 5, 20),
    (3, 5, 70),
    (5, 6, 90),
    (3, 7, 90),
  ]
  group = samples.group_of(8, holdings.map(((holder, held, part)) => (holder, held, part, part)))
  is_outsider = List.filled_by(8, at => at == 3 or at == 7)
  divide(samples.deck_of(group), is_outsider, cards => cards.size <= room)
    .map(piece => (piece.holder, piece.cards))
}

test "a family that fits stays whole, and a venture goes with our largest holder" {
  expect pieces_of_at_most(6) == [(none, [0, 1, 4, 2, 5, 6]), (3, [7])]
  expect pieces_of_at_most(3) == [(none, [0]), (0, [1, 4]), (0, [2, 5, 6]), (3, [7])]
  expect pieces_of_at_most(2) == [(none, [0]), (0, [1, 4]), (0, [2]), (2, [5, 6]), (3, [7])]
}

test "each card but a follower is in one piece, and the parent comes first" (
  plan: GroupPlan,
  room: u8,
) {
  group = plan.build()
  deck = samples.deck_of(group)
  all = List<Size>.filled_by(deck.cards.size, at => at)
  found = divide(deck, all.map(at => at % 3 == 1), cards => cards.size <= room % 8)
  expect deck.cards[found[0].cards[0]].members == [group.parent]
  expect found.flat_map(piece => piece.cards).sorted()
    == all.filter(at => not is_follower(deck, at))
}
