import ./fraction
import ./listing
import ./percent
import ./picture { contents, read_svg }
import ./picture_checks {
  expect_lines_match_holdings, expect_listed_order, expect_only_control_shaded, expect_readable,
  expect_each_company_named, expect_own_thresholds_shown, is_washed, traced,
}
import ./samples { GroupPlan, Twelfths }

fn chart_of(text: Str) -> Text { svg(samples.assess(text), listing.parse(text).title) }

test "each box and each label says what it should" {
  seen = read_svg(chart_of("""
    company: Top | England
    company: Partner
    company: Venture
    hotel: A | Spain
    hotel: B | Spain
    holding: Top | Venture | 40% | 2/3
    holding: Partner | Venture | 60% | 1/3
    holding: Venture | A | 25%
    holding: Venture | B | 25%
    """))

  expect seen.boxes.map(box => (box.words[..], box.is_shaded())) == [
    ("Top | England | Parent", false),
    ("Partner | Outside the group", false),
    ("Venture | Stake 40% | Votes ≈66.67% | Controlled, low stake", true),
    ("2 hotel companies | Spain · Stack 1 | Stake 10% | Votes 25%", false),
  ]

  expect seen.links.map(link => (link.held, link.label.words[..], link.label.is_shaded())) == [
    (2, "40% shares | ≈66.67% votes", false),
    (2, "60% shares | ≈33.33% votes", false),
    (3, "25%", false),
  ]
}

test "the legend explains the kinds of box that appear, and names each stack's companies" {
  source = chart_of("""
    company: Top
    hotel: A
    hotel: B
    hotel: C
    hotel: D
    holding: Top | A | 100%
    holding: Top | B | 60% | 10%
    holding: Top | C | 100%
    holding: Top | D | 60% | 10%
    """)

  words = contents(source, "text").join(" | ")
  expect words.contains("Controlled | The votes and the stake are both above 50%.")
  expect words.contains(
    "High stake, no control | The stake is above 50%, but the votes aren&#39;t."
  )
  expect not words.contains("Outside the group")
  expect words.contains("2 hotel companies | Stack 2 | Stake 60%")
  expect words.ends_with(
    "Stack 1: 2 hotel companies, each held as shown | A; C | "
      + "Stack 2: 2 hotel companies, each held as shown | B; D"
  )
}

test "a box gives its own threshold, and the key says that it replaces the general one" {
  source = chart_of("""
    company: Top
    company: Partner
    company: Venture | Jersey
    hotel: A
    hotel: B
    hotel: C
    holding: Top | Venture | 80% | 60%
    holding: Partner | Venture | 20% | 40%
    holding: Top | A | 40%
    holding: Top | B | 40%
    holding: Top | C | 40%
    control: Top | 90%
    control: Partner | 50%
    control: Venture | 3/4
    control: A | 1/3
    control: C | 2/6
    """)

  seen = read_svg(source)
  expect seen.boxes.map(box => (box.words[..], box.is_shaded())) == [
    ("Top | Parent", false),
    ("Partner | Control above 50% | Outside the group", false),
    (
      "Venture | Jersey | Control above 75% | Stake 80% | Votes 60% | High stake, no control",
      false,
    ),
    ("2 hotel companies | Stack 1 | Control above 1/3 | Stake 40% | Votes 40%", true),
    ("B | Stake 40% | Votes 40%", false),
  ]

  expect contents(source, "text")[1..3] == [
    "A company is controlled when Top and the companies that it controls hold more than 50% of its votes.",
    "Top",
  ]
  expect seen.legend.lines.join(" ").contains(
    "Own threshold A box&#39;s own threshold replaces the general 50%, for its votes and its stake."
  )
}

test "each box has its own threshold and no other" (plan: GroupPlan, twelfths: Twelfths) {
  assessment = plan.assess(twelfths)
  expect_own_thresholds_shown(assessment, read_svg(svg(assessment, none)))
}

test "a very long own threshold is printed in full, inside its box" {
  long = "{"1".repeat(40)}/1{"0".repeat(40)}"
  seen =
    read_svg(chart_of("company: A\ncompany: B\nholding: A | B | 5% | 60%\ncontrol: B | {long}"))
  expect_readable(seen)
  expect seen.boxes[1].words.replace(" | ", "").contains(long)
}

test "a name can't add markup" {
  source = chart_of("title: </title>\ncompany: B&B <script> | <i>")
  expect source.contains(">B&amp;B &lt;script&gt;</text>")
  expect not source.contains("<script") and not source.contains("<i>")
  expect source.count("</title>") == 2
}

test "each company is drawn once, with its own figures, shading and labels" (
  plan: GroupPlan,
  twelfths: Twelfths,
) {
  general = fraction.of(twelfths, 12)
  assessment = plan.assess(twelfths)
  seen = read_svg(svg(assessment, none))
  for at, company in assessment.group.companies {
    expect seen.boxes.sum(box => box.names.count(name => name == company.name)) == 1
    if at == assessment.group.parent { continue }

    position =
      seen.boxes.find_where(box => box.names.has(company.name)) else panic("it was counted")
    box = seen.boxes[position]
    found = assessment.interests[at]
    threshold = company.threshold else general
    expect box.is_shaded() == found.votes.exceeds(threshold)
    is_flagged = box.words.ends_with("High stake, no control") or box.words.ends_with(", low stake")
    expect is_flagged == (box.is_shaded() != found.stake.exceeds(threshold))
    expect box.names.size == 1 or box.words.starts_with("{box.names.size} hotel companies")
    expect if found.stake.is_zero() and found.votes.is_zero() {
      box.words.ends_with("Outside the group")
    } else {
      box.words.contains("Stake {percent.text(found.stake)} | Votes {percent.text(found.votes)}")
    }

    expect seen.links.filter(link => link.held == position).map(link => link.label.words)
      == company.holdings.map(holding => {
        (shares, votes) = (percent.text(holding.shares), percent.text(holding.votes))
        if shares == votes { shares } else { "{shares} shares | {votes} votes" }
      })
  }
}

test "each owner's line has its own figure, and is green only if that owner's votes are ours" {
  source = chart_of("""
    company: Top
    company: Partner
    company: Ours
    company: Theirs
    hotel: Inn
    holding: Top | Ours | 70%
    holding: Partner | Ours | 30%
    holding: Top | Theirs | 20%
    holding: Partner | Theirs | 80%
    holding: Ours | Inn | 55%
    holding: Theirs | Inn | 45%
    """)

  expect traced(read_svg(source)) == [
    ("Ours", "Inn", "55%", true),
    ("Partner", "Ours", "30%", false),
    ("Partner", "Theirs", "80%", false),
    ("Theirs", "Inn", "45%", false),
    ("Top", "Ours", "70%", true),
    ("Top", "Theirs", "20%", true),
  ]
}

test "following the lines gives back the holdings" (plan: GroupPlan, twelfths: Twelfths) {
  assessment = plan.assess(twelfths)
  expect_lines_match_holdings(assessment, [read_svg(svg(assessment, none))])
}

test "the wash leaves out an uncontrolled company, even between two controlled ones" {
  seen = read_svg(chart_of("""
    company: Top
    company: Left
    company: Half
    company: Right
    company: Below
    holding: Top | Left | 10% | 51%
    holding: Top | Half | 90% | 50%
    holding: Top | Right | 100%
    holding: Half | Below | 100%
    """))

  expect seen.boxes.filter(box => is_washed(box, seen)).flat_map(box => box.names)
    == ["Top", "Left", "Right"]
}

test "just the parent and the companies that it controls are shaded" (
  plan: GroupPlan,
  twelfths: Twelfths,
) {
  assessment = plan.assess(twelfths)
  expect_only_control_shaded(assessment, read_svg(svg(assessment, none)))
}

test "the longest figures and long names stay inside their boxes and labels" {
  long = "Grand Hôtel des Thermes et du Casino de Saint-Jean-de-Luz Exploitation SAS"
  expect_readable(read_svg(chart_of("""
    title: {long}, {long}
    company: Top
    company: {"W".repeat(40)}
    company: Fund
    company: {long} | {long}
    hotel: A | {long}
    hotel: B | {long}
    holding: Top | {long} | 99.999% | 1/3
    holding: {"W".repeat(40)} | {long} | 0.0001% | 1/3
    holding: Fund | {long} | 0.0001% | 1/3
    holding: Top | A | 99.999%
    holding: Top | B | 99.999%
    """)))
}

test "any chart is readable" (plan: GroupPlan, twelfths: Twelfths) {
  expect_readable(read_svg(svg(plan.assess(twelfths), none)))
}

test "long names are printed in full, and so is a long stack's list" {
  long = "Grand Hôtel des Thermes et du Casino de Saint Jean de Luz Exploitation SAS"
  hotels = List.filled_by(30, at => "hotel: Inn {at} | Wales\nholding: {long} | Inn {at} | 100%")
  assessment = samples.assess("company: {long} | {long}\n{hotels.join("\n")}")
  seen = read_svg(svg(assessment, none))
  expect seen.boxes.size == 2
  expect_each_company_named(assessment, seen)
}

test "each banner, and each entry of the legend, says which way control differs" {
  group = samples.group_of(6, [(0, 1, 70, 70), (0, 2, 60, 70), (0, 3, 70, 60), (0, 4, 60, 60)])
  seen = read_svg(svg(Assessment(group, fraction.of(2, 3)), none))
  expect seen.boxes[1..].map(box => box.words) == [
    "C1 | Stake 70% | Votes 70%",
    "C2 | Stake 60% | Votes 70% | Controlled, low stake",
    "C3 | Stake 70% | Votes 60% | High stake, no control",
    "C4 | Stake 60% | Votes 60%",
    "C5 | Outside the group",
  ]

  expect seen.legend.swatches == seen.boxes[1..].map(box => box.fill)
  expect seen.legend.lines.join(" ")
    .replace("&#39;", "'")
    .starts_with(
      "Controlled The votes and the stake are both above 2/3. "
        + "Controlled, low stake The votes are above 2/3, but the stake isn't. "
        + "High stake, no control The stake is above 2/3, but the votes aren't. "
        + "Not controlled Neither the votes nor the stake is above 2/3. "
        + "Outside the group The group has no stake in it, and no votes. "
    )
}

test "a label has two figures even if only rounding makes them look the same" {
  source = chart_of("company: Top\ncompany: Sub\nholding: Top | Sub | 49.999% | 50.001%")
  expect traced(read_svg(source)) == [("Top", "Sub", "≈50.00% shares | ≈50.00% votes", true)]
}

test "a crowded chart is readable, and has the right lines, shading and names" {
  assessment = samples.crowded_plan(each(0..8)).assess()
  seen = read_svg(svg(assessment, none))
  expect seen.links.any(link => {
    link.stroke.color == faces.gray and seen.boxes[link.held].is_shaded()
  })

  expect_lines_match_holdings(assessment, [seen])
  expect_only_control_shaded(assessment, seen)
  expect_readable(seen)
  expect_each_company_named(assessment, seen)
}

test "subsidiaries keep their listed order, even if a hotel is listed before its holder" {
  seen = read_svg(chart_of("""
    company: Top
    hotel: Inn
    company: First
    company: Second
    holding: Top | First | 100%
    holding: Top | Second | 100%
    holding: Second | Inn | 100%
    """))

  subsidiaries = seen.links.filter(link => link.holder == 0).map(link => seen.boxes[link.held])
  expect subsidiaries.sorted_by(box => box.frame.x).flat_map(box => box.names)
    == ["First", "Second"]
}

test "subsidiaries keep their listed order, even if there's a joint venture elsewhere" {
  seen = read_svg(chart_of("""
    company: Top
    company: First
    company: Europe
    company: Spain
    company: Venture
    company: Second
    holding: Top | First | 100%
    holding: Top | Europe | 100%
    holding: Europe | Spain | 100%
    holding: Top | Venture | 50%
    holding: Spain | Venture | 50%
    holding: Top | Second | 100%
    """))

  names = seen.boxes.sorted_by(box => box.frame.x).flat_map(box => box.names)
  expect names.filter(name => name == "First" or name == "Second") == ["First", "Second"]
}

test "companies with the same holders keep their listed order" (plan: GroupPlan) {
  assessment = plan.assess()
  expect_listed_order(assessment.group, read_svg(svg(assessment, none)))
}

test "companies with the same holders keep their listed order in a crowded chart" {
  group = samples.without_hotels(samples.crowded_plan(each(0..8)).build())
  expect_listed_order(group, read_svg(svg(samples.assess_at_half(group), none)))
}
