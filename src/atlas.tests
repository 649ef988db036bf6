// These read a set of sheets back as a person would, and judge it by the listing alone.
import random
import ./branch
import ./chart
import ./listing
import ./picture { Panel, Picture, contents, read_svg }
import ./picture_checks
import ./samples { GroupPlan, Twelfths }

// A box's words, split into its reference and the rest.
fn split_words(box: Panel) -> (Text, Text) {
  var reference = List<Text>(), rest = List<Text>()
  for line in box.words.split_text(" | ") {
    is_start = line.starts_with("See sheet") or line.starts_with("Continued on")
    if is_start or (not reference.is_empty() and line[0].is_digit()) {
      reference.push(line)
    } else {
      rest.push(line)
    }
  }

  (reference.join(" "), rest.join(" "))
}

fn is_at_home(box: Panel) -> Bool { not box.words.contains("See sheet") }

fn continued_on(reference: Str) -> List<Int> {
  var numbers = List<Int>()
  for word in reference.words().filter(word => word[0].is_digit()) {
    ends = word.trim_suffix(",").split('-').filter_map(end => end.to_int())
    for number in ends[0]..=ends[ends.size - 1] { numbers.push(number) }
  }

  numbers
}

fn is_a3(seen: Picture) -> Bool { seen.size.width <= 1650 and seen.size.height <= 1170 }

// Checks every rule on a set of sheets, and returns each company's home.
fn checked_homes(assessment: Assessment) -> Map<Text, Int> {
  atlas = draw(assessment, none)
  pictures = atlas.pictures.map(source => read_svg(source))
  var homes = Map<Text, Int>()
  for at, seen in pictures {
    expect contents(atlas.pictures[at], "text").has("Sheet {at + 1} of {pictures.size}")
    expect seen.boxes.any(box => is_at_home(box))
    for name in seen.boxes.filter(box => is_at_home(box)).flat_map(box => box.names) {
      expect not homes.has(name)
      homes[name] = at + 1
    }
  }

  expect homes.get(assessment.parent_name()) == 1
  expect atlas.index.lines()[1..].map(line => line.words().list().join(" "))
    == assessment.group.companies.map(company => "{company.name} {home_of(homes, company.name)}")

  whole = read_svg(chart.svg(assessment, none))
  expect pictures.size == 1 or not is_a3(whole)
  picture_checks.expect_lines_match_holdings(assessment, pictures)
  for at, seen in pictures {
    picture_checks.expect_only_control_shaded(assessment, seen)
    picture_checks.expect_own_thresholds_shown(assessment, seen)
    picture_checks.expect_readable(seen)
    picture_checks.expect_listed_order(assessment.group, seen)
    picture_checks.expect_stacks_listed(seen)
    expect_boxes_as_on_chart(seen, whole)
    expect_references(assessment, seen, at + 1, homes)
    if not is_a3(seen) {
      expect seen.links.all(link => link.held == seen.links[0].held)
      expect seen.boxes.size == seen.links.size + 1
    }
  }

  homes
}

fn home_of(homes: Map<Text, Int>, name: Str) -> Int { homes.get(name) else panic("it has a home") }

fn sheet_count(homes: Map<Text, Int>) -> Int { Set.of(homes.values()).size }

fn expect_boxes_as_on_chart(seen: Picture, whole: Picture) {
  for box in seen.boxes {
    usual =
      whole.boxes.first_where(other => other.names == box.names) else panic("no stack is split")
    expect split_words(box).1 == split_words(usual).1 and box.fill == usual.fill
  }
}

fn expect_references(assessment: Assessment, seen: Picture, number: Int, homes: Map<Text, Int>) {
  companies = assessment.group.companies
  for box in seen.boxes {
    at = companies.find_where(company => company.name == box.names[0]) else panic("it's listed")
    held_on = Set.of(
      companies
        .filter(company => company.holdings.any(holding => holding.holder == at))
        .map(company => home_of(homes, company.name))
    )

    reference = split_words(box).0
    if is_at_home(box) {
      expect continued_on(reference) == held_on.keys().filter(other => other != number).sorted()
      is_unheld = companies[at].holdings.is_empty() and at != assessment.group.parent
      expect not is_unheld or held_on.is_empty() or held_on.has(number)
    } else {
      expect reference == "See sheet {home_of(homes, box.names[0])}" and held_on.has(number)
    }
  }
}

// The lines that list `name` as wholly held by `holder`.
fn held_by(holder: Str, name: Str, keyword: Str = "company") -> Text {
  "{keyword}: {name}\nholding: {holder} | {name} | 100%\n"
}

// Lists holder.0, holder.1 and so on.
fn subsidiaries(holder: Str, count: Size, keyword: Str = "company") -> Text {
  List.filled_by(count, at => held_by(holder, "{holder}.{at}", keyword)).join("")
}

fn partners_in(name: Str, count: Size) -> Text {
  List.filled_by(count, at => "company: Fund {at}\nholding: Fund {at} | {name} | 1%\n").join("")
}

test "any group's sheets keep the rules" (plan: GroupPlan, twelfths: Twelfths) {
  _ = checked_homes(plan.assess(twelfths))
}

test "the sheets of a crowded group and of its branch keep the rules, wherever the parent is" {
  plan = GroupPlan { ..samples.crowded_plan(each(0..6)), parent: each(0, 5) }
  whole = plan.assess()
  expect sheet_count(checked_homes(whole)) > 1
  _ = checked_homes(branch.extract(whole, 1))
}

test "the sheets of a crowded group with own thresholds, and of its branch, keep the rules" {
  var plan = samples.crowded_plan(each(0..4))
  for at, edit company in plan.others {
    if at % 3 == 0 { company.threshold = Twelfths(at % 13) }
  }

  whole = plan.assess()
  expect sheet_count(checked_homes(whole)) > 1
  _ = checked_homes(branch.extract(whole, 1))
}

const example: Str = embed "../examples/meridian.txt"

expect sheet_count(checked_homes(samples.assess(example))) == 1

test "100 direct subsidiaries go seven to a sheet" {
  homes = checked_homes(samples.assess("company: P\n" + subsidiaries("P", 100)))
  for at in 0..100 { expect home_of(homes, "P.{at}") == at / 7 + 1 }
}

test "three regions of six countries take a sheet for each country and its five" {
  var text = "company: P\n" + subsidiaries("P", 3), countries = List<Text>()
  for region in 0..3 {
    text.add(subsidiaries("P.{region}", 6))
    for country in 0..6 { countries.push("P.{region}.{country}") }
  }

  for country in countries { text.add(subsidiaries(country, 5)) }
  homes = checked_homes(samples.assess(text))
  expect sheet_count(homes) == 18
  for country in countries {
    for at in 0..5 {
      expect home_of(homes, "{country}.{at}") == home_of(homes, country)
    }
  }
}

test "small families share a sheet, even with large ones listed between them" {
  var text = "company: P\n" + subsidiaries("P", 12)
  for at in 0..12 {
    text.add(subsidiaries("P.{at}", if at % 2 == 0 { 7 } else { 1 }))
  }

  expect sheet_count(checked_homes(samples.assess(text))) == 7
}

test "a long chain is cut by height" {
  chain = List.filled_by(19, at => held_by("C{at}", "C{at + 1}")).join("")
  expect sheet_count(checked_homes(samples.assess("company: C0\n" + chain))) == 4
}

fn larger_sheets(assessment: Assessment) -> List<Int> {
  pictures = draw(assessment, none).pictures
  List
    .filled_by(pictures.size, at => at + 1)
    .filter(number => not is_a3(read_svg(pictures[number - 1])))
}

test "seven holders fit, and eight get a larger sheet that the rest stay off" {
  partners = each(6, 7)
  venture = "company: V\nholding: P | V | 60%\n" + partners_in("V", partners)
  assessment = samples.assess("company: P\n" + venture + subsidiaries("P", 7))
  expect sheet_count(checked_homes(assessment)) == 2
  expect larger_sheets(assessment).size == partners - 6
}

test "a parent with too many holders still has sheet 1" {
  assessment = samples.assess("company: P\n" + partners_in("P", 9) + subsidiaries("P", 2))
  expect sheet_count(checked_homes(assessment)) == 2
  expect larger_sheets(assessment) == [1]
}

test "a stack with too many names gets a larger sheet" {
  name = "Grand Hotel of the Baths and the Casino by the Sea"
  text = "company: P\n" + held_by("P", name) + subsidiaries(name, 200, "hotel")
  assessment = samples.assess(text + held_by(name, "Spa"))
  expect home_of(checked_homes(assessment), "Spa") == 1
  expect larger_sheets(assessment) == [2]
}

test "a reference that wraps doesn't push a full sheet off the paper" {
  // Each word of the note is a line, so one of these leaves sheet 1 with less than a line to spare.
  note = "{"W".repeat(10)} ".repeat(each(6..=14))
  var text = "company: C0\ncompany: Fund | {note}\nholding: Fund | C1 | 0%\n"
  for at in 0..5 { text.add(held_by("C{at}", "C{at + 1}")) }
  text.add(subsidiaries("C0", 11))
  for at in 0..11 {
    text.add(subsidiaries("C0.{at}", 7))
    if at % 2 == 0 { text.add("holding: Fund | C0.{at} | 0%\n") }
  }

  assessment = samples.assess(text)
  _ = checked_homes(assessment)
  expect larger_sheets(assessment).is_empty()
}

test "a repeated holder isn't put to the right of a sibling that's listed after it" {
  _ = checked_homes(samples.assess("company: P\n" + subsidiaries("P", 9) + subsidiaries("P.0", 9)))
}

// Returns the companies that `sheets --branch` shows for `name`, which have to fit on one A3 sheet.
fn on_one_sheet(whole: Assessment, name: Str) -> List<Text> {
  head = listing.find_company(whole.group.companies, name) else panic("it's listed")
  part = branch.extract(whole, head)
  expect sheet_count(checked_homes(part)) == 1 and larger_sheets(part).is_empty()
  part.group.companies.map(company => company.name)
}

// Services is held by Top and seven of its subsidiaries.
fn shared_services() -> Text {
  holders = ["A", "B", "C", "D", "E", "F", "G"].map(name => {
    held_by("Top", name) + "holding: {name} | Services | 10%\n"
  })

  "company: Top\n{holders.join("")}{held_by("Top", "Other")}"
    + "company: Services\nholding: Top | Services | 30%\n"
}

test "eight holders need no larger sheet if one of them holds the rest" {
  assessment = samples.assess(shared_services())
  expect on_one_sheet(assessment, "Services")
    == ["Top", "A", "B", "C", "D", "E", "F", "G", "Services"]
  _ = checked_homes(assessment)
  expect larger_sheets(assessment).is_empty()
}

test "a family that fits isn't cut for sharing a venture with another" {
  var text = "company: Top\n" + held_by("Top", "UK") + held_by("Top", "Asia")
  for name in ["Japan", "Siam"] { text.add(held_by("Asia", name)) }
  for name in ["Bath", "Leeds", "York", "Ely"] { text.add(held_by("UK", name)) }
  text.add("company: Venture\nholding: UK | Venture | 60%\nholding: Siam | Venture | 40%\n")
  for name in ["Hull", "Dover"] { text.add(held_by("UK", name)) }

  assessment = samples.assess(text)
  in_uk: List<Text> = ["Bath", "Leeds", "York", "Ely", "Venture", "Hull", "Dover"]
  expect on_one_sheet(assessment, "UK") == ["Top", "UK", "Asia", "Siam"] + in_uk
  homes = checked_homes(assessment)
  expect larger_sheets(assessment).is_empty()
  for name in in_uk { expect home_of(homes, name) == home_of(homes, "UK") }
  for name in ["Japan", "Siam"] { expect home_of(homes, name) == home_of(homes, "Asia") }
}

// The holder whose family a company is in, as NOTES.md has it.
fn main_holder(whole: Assessment, at: Size) -> Size? {
  if at == whole.group.parent { return none }
  all = whole.group.companies[at].holdings
  ours = all.filter(holding => whole.standing(holding.holder) is not :outside)
  counted = if ours.is_empty() { all } else { ours }
  counted
    .first_where(holding => not counted.any(other => other.shares.exceeds(holding.shares)))
    .map(holding => holding.holder)
}

// Wherever `sheets --branch NAME` gives one A3 sheet, NAME is at home on A3 and its family is
// whole.
fn expect_fitting_families_whole(whole: Assessment) {
  homes = checked_homes(whole)
  larger = larger_sheets(whole)
  companies = whole.group.companies
  for head, company in companies {
    var members: List<Size> = [head]
    for at in head + 1..companies.size {
      if main_holder(whole, at) is some(holder) and members.has(holder) { members.push(at) }
    }

    // A company that nobody holds has a rule of its own for its home.
    if company.holdings.is_empty() and head != whole.group.parent { _ = members.remove(0) }
    is_cut = Set.of(members.map(at => home_of(homes, companies[at].name))).size > 1
    if is_cut or larger.has(home_of(homes, company.name)) {
      alone = draw(branch.extract(whole, head), none).pictures
      expect alone.size > 1 or not is_a3(read_svg(alone[0]))
    }
  }
}

// Some thirty companies, in few enough rows that it's width that runs out. Many are ventures
// between rows, and a few have eight or nine holders.
fn broad_group(seed: Int) -> Assessment {
  var rng = random.new(seed), holdings = List<(Size, Size, u64, u64)>(), count: Size = 1
  for row_size in [2 + rng.below(7), 4 + rng.below(10), 4 + rng.below(12)] {
    above = count
    for _ in 0..row_size {
      var holders = List<Size>.filled_by(above, at => at)
      if rng.below(2) == 0 { rng.shuffle(edit holders) } else { holders.rotate_left(above / 3) }
      for holder in holders.first_items([0, 1, 1, 1, 1, 1, 1, 1, 2, 2, 3, 8, 9][rng.below(13)]) {
        part = u64(1 + rng.below(11))
        holdings.push((holder, count, part, part))
      }

      count += 1
    }
  }

  samples.assess_at_half(samples.group_of(count, holdings))
}

test "a family whose branch fits on one sheet is whole and on A3 in the set" {
  expect_fitting_families_whole(broad_group(each(0..24)))
}

// The rest are the limits that README.md gives for that rule.
test "a family that fills a sheet's height is cut if its references leave no room" {
  (note_lines, home_count) = each((1, 1), (4, 2))
  var text = "company: C0 | {"{"W".repeat(10)} ".repeat(note_lines)}\n"
  for at in 0..6 { text.add(held_by("C{at}", "C{at + 1}")) }
  text.add(subsidiaries("C0", 8))

  // In the set, each of these three has a line that says where it's continued.
  for at in 1..=3 { text.add("holding: C{at} | C0.0 | 0%\n") }

  assessment = samples.assess(text)
  expect on_one_sheet(assessment, "C1").size == 8
  homes = checked_homes(assessment)
  expect larger_sheets(assessment).is_empty()
  expect Set.of(List.filled_by(6, at => home_of(homes, "C{at + 1}"))).size == home_count
}

test "a hotel that fits by itself gets a larger sheet if its whole stack needs one" {
  name = "Grand Hotel of the Baths and the Casino by the Sea"
  assessment =
    samples.assess("company: P\n" + held_by("P", name) + subsidiaries(name, 200, "hotel"))
  expect on_one_sheet(assessment, "{name}.0") == ["P", name, "{name}.0"]
  expect larger_sheets(assessment) == [home_of(checked_homes(assessment), "{name}.0")]
}

test "a partner is at home where it's first drawn, and the rest of its family stays together" {
  venture = "company: V\nholding: P | V | 60%\n" + partners_in("V", 1)
  assessment =
    samples.assess("company: P\n" + venture + subsidiaries("P", 5) + subsidiaries("Fund 0", 2))
  expect on_one_sheet(assessment, "Fund 0").size == 5
  homes = checked_homes(assessment)
  expect ["V", "Fund 0", "Fund 0.0", "Fund 0.1"].map(name => home_of(homes, name)) == [1, 1, 2, 2]
}
