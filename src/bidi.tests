// Works out the order in which a browser draws a line of text. It follows UAX #9 for Hebrew, Arabic
// and isolates, but leaves out the rules for brackets, accents and the signs within numbers.
import unicode

type Kind = left | right | number | neutral

// A character, or all that's in an isolate, which counts as one neutral.
type Item { drawn: Text, kind: Kind, level: Int = 0 }

// Returns what's seen, from left to right.
pub fn from_left(line: Str, is_right_to_left: Bool = false) -> Text {
  base: Kind = if is_right_to_left { :right } else { :left }
  var items = items_in(line), last_letter = base
  for edit item in items {
    if item.kind is :left | :right { last_letter = item.kind }
    if item.drawn[0].is_digit() and item.kind is :number and last_letter is :left {
      item.kind = :left
    }
  }

  for at in 0..items.size {
    items[at].level = match (resolved_kind(items, at, base), base) {
      (:left, :left) => 0
      (:right, _) => 1
      else => 2
    }
  }

  for least in [2, 1] {
    items = items
      .chunks_by(item => item.level >= least)
      .flat_map(run => if run[0].level >= least { run.reversed() } else { copy run })
  }

  items.map(item => item.drawn).join("")
}

// A neutral goes the way of its neighbors if they agree, and otherwise the way of the line.
fn resolved_kind(items: [Item], at: Size, base: Kind) -> Kind {
  if items[at].kind is not :neutral { return items[at].kind }
  before = items[..at].last_where(item => item.kind is not :neutral)?.kind else base
  after = items[at..].first_where(item => item.kind is not :neutral)?.kind else base
  if (before is :left) != (after is :left) {
    base
  } else if before is :left {
    :left
  } else {
    :right
  }
}

fn items_in(line: Str) -> List<Item> {
  var items = List<Item>(), isolate: Char? = none, inside = ""
  for char in line.chars {
    if isolate is none and char is '\u{2066}' | '\u{2067}' {
      isolate = char
    } else if isolate is none {
      expect not char.is_unsafe_to_print()
      items.push(Item { drawn: "{char}", kind: kind_of(char) })
    } else if char != '\u{2069}' {
      inside.push_char(char)
    } else {
      drawn = from_left(replace(edit inside, ""), isolate.take() == '\u{2067}')
      if not drawn.is_empty() { items.push(Item { drawn, kind: :neutral }) }
    }
  }

  expect isolate is none
  items
}

fn kind_of(char: Char) -> Kind {
  if unicode.is_digit(char) { return :number }
  if unicode.script(char) is :hebrew | :arabic { return :right }
  if unicode.is_letter(char) { :left } else { :neutral }
}

// Hebrew is read from the right, so this is how a name that's all Hebrew looks from the left.
pub fn backward(text: Str) -> Text { text.char_list().reversed().map(char => "{char}").join("") }

// These are as Chromium draws them.
expect from_left("for אב: 4 of 5") == "for 4 :{backward("אב")} of 5"
expect from_left("A ٣; ٧ B") == "A {backward("٣; ٧")} B"
expect from_left("for \u{2067}אב 12 Ltd.\u{2069}: 4") == "for .Ltd 12 {backward("אב")}: 4"
