import random
import ./bidi { backward }
import ./branch
import ./chart
import ./picture { contents, read_svg }
import ./samples

table NameWord  | text: Str {
  hebrew        | "מלון"
  arabic        | "فندق"
  latin         | "Inn"
  digits        | "7"
  arabic_digits | "٣٤"
  sign          | "!"
  very_long     | "אבגדהוזחטיכלמנסעפצקרשתאבגדהוזחטיכלמנסעפצקרשתאבגדהוזחטיכלמנסעפצקרשת"
}

// A name has its number between two sets of words, so that no name is part of another.
type NamePlan { before: List<NameWord>, after: List<NameWord> }

fn NamePlan.name(self, number: Int) -> Text {
  var words: List<Text> = @before.map(word => copy word.text)
  words.push("_{number}_")
  words.append(@after.map(word => copy word.text))
  words.join(" ")
}

fn letters(lines: [Text]) -> List<Char> {
  lines.join("").char_list().filter(char => char != ' ' and not char.is_unsafe_to_print())
}

// As a picture is drawn, a name's characters may only change places with each other.
fn expect_names_keep_to_themselves(source: Str, names: [Text]) {
  lines = contents(source, "text")
  var written = letters(lines), seen = letters(lines.map(line => bidi.from_left(line)))
  for name in names {
    own = letters([name])
    starts = List<Size>
      .filled_by(written.size - own.size + 1, at => at)
      .filter(at => written[at..at + own.size] == own)
    expect not starts.is_empty()
    for at in starts {
      written[at..at + own.size].sort()
      seen[at..at + own.size].sort()
    }
  }

  expect seen == written
}

// The first is the parent, the second the branch, and the rest are a stack with a Hebrew note.
fn expect_no_name_moves_text(plans: [NamePlan]) {
  names = List.filled_by(plans.size, at => plans[at].name(at))
  note: Text = "חיפה 7"
  var text = "company: {names[0]}\ncompany: {names[1]}\nholding: {names[0]} | {names[1]} | 60%\n"
  for name in names[2..] {
    text.add("hotel: {name} | {note}\nholding: {names[1]} | {name} | 60%\n")
  }

  assessment = branch.extract(samples.assess(text), 1)
  for source in [chart.svg(assessment, none), samples.sheets_with(assessment, [1, 1, 1])[0]] {
    expect_names_keep_to_themselves(source, names + [note])
  }
}

test "no name moves or splits the text around it" (
  some_plans: [NamePlan; 3],
  more: List<NamePlan>,
) {
  expect_no_name_moves_text(copy some_plans[..] + more)
}

test "no long name moves or splits the text around it, wherever its lines wrap" {
  var rng = random.new(each(0..12))
  words = List.filled_by(24, _ => List.filled_by(rng.below(12), _ => NameWord.all[rng.below(7)]))
  expect_no_name_moves_text(words.chunks(2).map(two => NamePlan { before: two[0], after: two[1] }))
}

const hotel = "מלון"

// The lines of a company's name in its own box, each as it's seen from left to right.
fn seen_in_box(name: Str) -> List<Text> {
  box = read_svg(chart.svg(samples.assess("company: {name}"), none)).boxes[0]
  box.words.trim_suffix(" | Parent").split_text(" | ").map(line => bidi.from_left(line))
}

test "a name in its own box runs the way of its first letter" {
  expect seen_in_box("{hotel} Ltd") == ["Ltd {backward(hotel)}"]
  expect seen_in_box("7 {hotel} Ltd") == ["Ltd {backward(hotel)} 7"]
  expect seen_in_box("Inn {hotel}") == ["Inn {backward(hotel)}"]
}

test "a name that wraps in its box runs the way of its first letter on each line" {
  expect seen_in_box("{hotel} Grand Continental Ltd.")
    == ["Grand Continental {backward(hotel)}", ".Ltd"]
  expect seen_in_box("Grand Continental Inns {hotel} Ltd")
    == ["Grand Continental Inns", "{backward(hotel)} Ltd"]
}
