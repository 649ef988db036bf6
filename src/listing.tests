import random
import unicode
import ./fraction { of }
import ./samples { GroupPlan }

fn mistakes(text: Str) -> List<Text> {
  _ = parse(text) catch found {
    return found.all.map(mistake => "{mistake.line}: {mistake.problem.message()}")
  }

  []
}

test "reads every kind of line, in any order" {
  listing = parse("""
    # A comment
    title: Group: January
    holding: Top plc | Inn #1 Ltd | 1/3 | 60%
    parent: Top plc

    threshold: 50%
    hotel: Inn #1 Ltd | Wales
    company: Top plc
    company: Mid BV
    holding: Top plc | Mid BV | 12.5%
    """)

  expect listing == Listing {
    title: "Group: January",
    parent: 1,
    threshold: of(1, 2),
    companies: [
      Company {
        name: "Inn #1 Ltd",
        note: "Wales",
        is_hotel: true,
        holdings: [Holding { holder: 1, shares: of(1, 3), votes: of(3, 5) }],
      },
      Company { name: "Top plc" },
      Company {
        name: "Mid BV",
        holdings: [Holding { holder: 1, shares: of(1, 8), votes: of(1, 8) }],
      },
    ],
  }
}

test "names match whatever their case and spacing, in a file saved on Windows" {
  listing = parse("\u{feff}Company:\tHôtel\u{a0} du Lac\r\nparent: HO\u{302}TEL DU LAC \r\n")
  expect listing.companies == [Company { name: "Hôtel du Lac" }]
  expect listing.parent == 0
  expect listing.find(" hôtel  du lac") == 0
  expect listing.find("Hotel du Lac") is none
}

// Each default-ignorable character. The direction marks are among them.
fn invisible_chars() -> List<Char> {
  ranges = unicode.property_ranges("Default_Ignorable_Code_Point") else panic("it's a property")
  ranges.chunks(2).list().flat_map(ends => List.filled_by(ends[1] - ends[0] + 1, at => {
    Char.of(u32(ends[0] + at)) else panic("it isn't a surrogate")
  }))
}

fn is_direction_mark(char: Char) -> Bool {
  char is '\u{61c}' | '\u{200e}' | '\u{200f}' | '\u{202a}'..='\u{202e}' | '\u{2066}'..='\u{2069}'
}

test "a name is the same one, whatever invisible characters are in it" (inserts: List<(u8, u16)>) {
  plain = "Ho\u{302}tel du Lac"
  invisible = invisible_chars().filter(char => not is_direction_mark(char))
  var chars = plain.char_list()
  for (place, pick) in inserts {
    // An odd place also gets a space, if that's next to one or at an end.
    at = Int(place) % (chars.size + 1)
    if place % 2 == 1 and (chars.get(at) else ' ') == ' ' { chars.insert(at, ' ') }
    chars.insert(at, invisible[Int(pick) % invisible.size])
  }

  name = chars.map(char => "{char}").join("")
  for (listed, named) in [(name, "HÔTEL DU LAC"), ("HÔTEL DU LAC", name)] {
    expect mistakes("company: {listed}\nhotel: {named}") is [only]
      and only.ends_with("is already listed")

    listing = parse("""
      company: A
      company: {listed}
      parent: {named}
      holding: A | {named} | 1/2
      control: {named} | 1/3
      """)

    expect listing.parent == 1 and listing.find(named) == 1
    expect listing.companies[1] == Company {
      name: unicode.words(listed).join(" "),
      holdings: [Holding { holder: 0, shares: of(1, 2), votes: of(1, 2) }],
      threshold: of(1, 3),
    }
  }
}

test "no invisible character makes a second company, or a name by itself" {
  for char in invisible_chars() {
    found = mistakes("company: AB\ncompany: A{char}B\nhotel: {char} {char} | Wales")
    if is_direction_mark(char) {
      expect found == [2, 3].map(line => "{line}: there's a control character in this line")
    } else {
      expect found == ["2: \"A{char}B\" is already listed", `3: expected "hotel: NAME [| NOTE]"`]
    }
  }
}

test "a Persian name keeps its joiner, and notes that differ by one still differ" {
  name = "هتل\u{200c}ها"
  expect parse("hotel: {name} | {name}\nhotel: Inn | \u{200b}").companies == [
    Company { name, note: name, is_hotel: true },
    Company { name: "Inn", note: "\u{200b}", is_hotel: true },
  ]
}

test "mistakes are reported together, in the order of the lines" {
  text = """
    holding: A | Nobody | 10%
    company: A
    company: B
    hotel: a
    holding: A | B | 10
    holding: A | B | 10% | most
    holding: A | B | 10%
    holding: A | B | 10%
    holding: B | A
    holding: B | A | 10% |
    threshold: 101%
    parent: A
    parent: B
    owner: A
    company: \u{1b}[2J
    """

  expect mistakes(text) == [
    `1: "Nobody" isn't listed as a company or a hotel`,
    `4: "a" is already listed`,
    `5: "10" isn't a percentage or a fraction, such as 12.5% or 1/3`,
    `6: "most" isn't a percentage or a fraction, such as 12.5% or 1/3`,
    `8: "A" already has a holding in "B"`,
    `9: expected "holding: HOLDER | COMPANY | SHARES [| VOTES]"`,
    `10: expected "holding: HOLDER | COMPANY | SHARES [| VOTES]"`,
    `11: the threshold "101%" isn't from 0% to 100%, as in 50% or 2/3`,
    `13: the parent is already given`,
    `14: expected one of title: parent: threshold: company: hotel: holding: control:`,
    `15: there's a control character in this line`,
  ]
}

test "a control line gives one company its own threshold, from above or below its line" {
  listing =
    parse("Control: inn  LTD | 2/6\nhotel: Inn Ltd\ncompany: A\ncompany: B\ncontrol: B|100%")
  expect listing.companies.map(company => company.threshold) == [of(1, 3), none, of(1, 1)]
  expect listing.threshold is none
}

test "every mistaken control line is reported" {
  text = """
    company: A
    company: B
    hotel: C
    control: Nobody | 75%
    control: A | 75%
    control: a | 75%
    control: B | 75
    control: B | 75%
    control: C | 100.01%
    control: C
    control: C |
    control: C | 60% | 75%
    """

  expect mistakes(text) == [
    `4: "Nobody" isn't listed as a company or a hotel`,
    `6: "a" already has a "control:" line`,
    `7: the threshold "75" isn't from 0% to 100%, as in 50% or 2/3`,
    `8: "B" already has a "control:" line`,
    `9: the threshold "100.01%" isn't from 0% to 100%, as in 50% or 2/3`,
    `10: expected "control: COMPANY | PORTION"`,
    `11: expected "control: COMPANY | PORTION"`,
    `12: expected "control: COMPANY | PORTION"`,
  ]
}

expect parse_threshold("0%") == of(0, 1)
expect parse_threshold("100%") == of(1, 1)
expect parse_threshold("100.001%") fails :bad_threshold(_)

// The proofs start from the Listing, so this is what ties them to the text.
test "any group that's written out reads back, wherever its holdings are" (
  plan: GroupPlan,
  seed: u8,
) {
  group = plan.build()
  var lines: List<Text> = ["parent: {group.companies[group.parent].name}"], rng = random.new(seed)
  for company in group.companies {
    note = if company.note.is_empty() { "" } else { " | {company.note}" }
    lines.push("{if company.is_hotel { "hotel" } else { "company" }}: {company.name}{note}")
  }

  for company in group.companies {
    if company.threshold is some(own) {
      line = "control: {company.name.lower_ascii()} | {percent.exact_text(own)}"
      lines.insert(rng.below(lines.size + 1), line)
    }

    for holding in company.holdings {
      holder = group.companies[holding.holder].name.lower_ascii()
      (shares, votes) = (percent.exact_text(holding.shares), percent.exact_text(holding.votes))
      portions = if shares == votes and rng.below(2) == 0 { shares } else { "{shares} | {votes}" }
      lines.insert(rng.below(lines.size + 1), "holding: {holder} | {company.name} | {portions}")
    }
  }

  listing = parse(lines.join("\n"))
  expect listing.parent == group.parent
  expect listing.companies.map(company => Company {
    ..company,
    holdings: company.holdings.sorted_by(holding => holding.holder),
  }) == group.companies
}

test "a holding isn't lost in the comment above it, when a lone CR ends that" {
  expect mistakes("company: A\ncompany: B\n# Bought in May\rholding: A | B | 60%")
    == ["3: there's a line break in this line that isn't LF or CR LF"]
}

// These are all of the breaks that Unicode makes mandatory, in UAX #14.
test "whatever breaks a line, the next one is read as a line or refused" {
  lines: List<Str> = [
    "# Ours",
    "company: A",
    "company: B | Wales",
    "hotel: C",
    "",
    "# Bought in May",
    "holding: A | B | 60%",
    "title: Group",
    "parent: A",
  ]

  at = each(1..9)
  line_break = each("\n", "\r\n", "\r", "\u{b}", "\u{c}", "\u{85}", "\u{2028}", "\u{2029}")
  text = lines[..at].join("\n") + line_break + lines[at..].join("\n")
  if line_break.ends_with("\n") or lines[at - 1].is_empty() or lines[at].is_empty() {
    expect parse(text) == parse(lines.join("\n"))
  } else {
    expect mistakes(text).has("{at}: there's a line break in this line that isn't LF or CR LF")
  }
}
