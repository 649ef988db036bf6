import ./layout { Extent }
import ./picture { contents, read_svg }
import ./picture_checks { expect_each_company_named }
import ./samples { GroupPlan, sheets_with }

test "a sheet has the chart's heading, key and stack numbers, and its own references and lists" {
  assessment = samples.assess("""
    company: Top
    company: Mid | Spain
    hotel: A
    hotel: B
    hotel: C
    hotel: D
    holding: Top | Mid | 40% | 60%
    holding: Top | A | 10%
    holding: Top | B | 10%
    holding: Mid | C | 100%
    holding: Mid | D | 100%
    """)

  [first, second] = sheets_with(assessment, [1, 1, 1, 2]) else panic("there are two")
  whole = chart.svg(assessment, none)
  expect contents(second, "text")[..3] == contents(whole, "text")[..2] + ["Sheet 2 of 2"]
  expect read_svg(first).boxes[1].words
    == "Mid | Spain | Continued on sheet 2 | Stake 40% | Votes 60% | Controlled, low stake"
  expect read_svg(second).boxes.map(box => box.words) == [
    "Mid | Spain | See sheet 1 | Stake 40% | Votes 60% | Controlled, low stake",
    "2 hotel companies | Stack 2 | Stake 40% | Votes 100% | Controlled, low stake",
  ]

  key = read_svg(whole).legend.lines.join(" ").cut_text("Stack 1").0
  expect read_svg(second).legend.lines.join(" ")
    == "{key}Stack 2: 2 hotel companies, each held as shown C; D"
}

test "a chart that's narrow enough for a sheet needs no more height there" (plan: GroupPlan) {
  assessment = plan.assess()
  deck = samples.deck_of(assessment.group)
  paper = Paper(assessment, none, deck)
  sheet = deck.sheet(deck.cards.map(_ => 1), 1)
  page = paper.draw(sheet, layout.lay_out(paper.shapes(sheet)), "")
  whole = read_svg(chart.svg(assessment, none)).size
  expect page.size().width == max(whole.width, 1650)
  expect whole.width > 1650 or page.size().height <= whole.height
}

test "a long stack's names run across the sheet" {
  hotels = List.filled_by(
    300,
    at => "hotel: Seaside Inn {at} Ltd\nholding: Top | Seaside Inn {at} Ltd | 100%",
  )
  assessment = samples.assess("company: Top\n{hotels.join("\n")}")
  seen = read_svg(sheets_with(assessment, [1, 1])[0])
  expect seen.size == Extent { width: 1650, height: 1170 }
  expect_each_company_named(assessment, seen)
}
