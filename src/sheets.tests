import ./samples

expect Role.repeat(3).reference() == "See sheet 3"
expect Role.home([]).reference() == ""
expect Role.home([4]).reference() == "Continued on sheet 4"
expect Role.home([4, 6, 7, 8, 9]).reference() == "Continued on sheets 4, 6-9"
expect Role.home([1, 2, 10]).reference() == "Continued on sheets 1-2, 10"

// Each box as (its card, its holders' positions on the sheet, its reference).
fn summary(sheet: [Appearance]) -> List<(Size, List<Size>, Text)> {
  sheet.map(box => (box.origin, box.card.holders(), box.role.reference()))
}

test "a holder from another sheet is repeated, without the holdings in it" {
  holdings: List<(Size, Size, u64, u64)> = [
    (0, 1, 90, 90),
    (0, 2, 90, 90),
    (1, 3, 50, 50),
    (2, 3, 50, 50),
    (1, 4, 90, 90),
  ]
  deck = samples.deck_of(samples.group_of(5, holdings))
  homes = [1, 1, 2, 3, 2]
  expect summary(deck.sheet(homes, 1))
    == [(0, [], "Continued on sheet 2"), (1, [0], "Continued on sheets 2-3")]
  expect summary(deck.sheet(homes, 2)) == [
    (0, [], "See sheet 1"),
    (1, [], "See sheet 1"),
    (2, [0], "Continued on sheet 3"),
    (4, [1], ""),
  ]

  expect summary(deck.sheet(homes, 3))
    == [(1, [], "See sheet 1"), (2, [], "See sheet 2"), (3, [0, 1], "")]
}

test "each company of a stack has the stack's home" {
  cards = [Card { members: [0, 2], holdings: [] }, Card { members: [1], holdings: [] }]
  expect company_homes(cards, [2, 1], 3) == [2, 1, 2]
}
