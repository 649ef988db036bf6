import ./samples { GroupPlan }

// Returns the names in each box, for a parent P, a partner Q and the hotels A and B.
fn boxes(more_lines: Str) -> List<Text> {
  group = samples.assess("company: P\ncompany: Q\n{more_lines}").group
  fold(group).map(card => card.members.map(at => group.companies[at].name).join("+"))
}

const hotels = "hotel: A\nhotel: B\n"
const both_held = "holding: P | A | 50%\nholding: P | B | 1/2\n"

test "hotels fold when their holdings are equal, however those are written" {
  expect boxes(hotels + both_held) == ["P", "Q", "A+B"]
  expect boxes(hotels + "holding: Q | A | 10%\n" + both_held + "holding: Q | B | 10%")
    == ["P", "Q", "A+B"]
}

test "hotels with the same own threshold still fold" {
  expect boxes("{hotels}{both_held}control: A | 75%\ncontrol: B | 3/4") == ["P", "Q", "A+B"]
}

test "any difference keeps hotels apart" {
  lines = each(
    "{hotels}holding: P | A | 50%\nholding: Q | B | 50%",
    "{hotels}holding: P | A | 50%\nholding: P | B | 50.001% | 50%",
    "{hotels}holding: P | A | 50%\nholding: P | B | 50% | 50.001%",
    "{hotels}{both_held}holding: Q | B | 1%",
    "hotel: A | Wales\nhotel: B | Spain\n{both_held}",
    "hotel: A\ncompany: B\n{both_held}",
    "{hotels}{both_held}parent: B",
    "{hotels}{both_held}control: B | 50%",
    "{hotels}{both_held}control: A | 75%\ncontrol: B | 75.001%",
    "{hotels}",
  )
  expect boxes(lines) == ["P", "Q", "A", "B"]
}

test "a hotel that holds something keeps its own box" {
  expect boxes("{hotels}{both_held}company: Spa\nholding: B | Spa | 100%")
    == ["P", "Q", "A", "B", "Spa"]
}

test "every company is in one box, which has its holdings and its figures" (plan: GroupPlan) {
  group = plan.build()
  interests = samples.assess_at_half(group).interests
  cards = fold(group)
  expect cards.flat_map(card => card.members).sorted()
    == List<Size>.filled_by(group.companies.size, at => at)

  for card in cards {
    expect card.holdings.all(holding => cards[holding.holder].members.size == 1)
    drawn = card.holdings.map(holding => {
      Holding { ..holding, holder: cards[holding.holder].members[0] }
    })

    for member in card.members {
      expect group.companies[member].holdings == drawn
      expect group.companies[member].threshold == group.companies[card.members[0]].threshold
      expect interests[member] == interests[card.members[0]]
    }
  }
}
