// Measures, wraps and draws text. An SVG can't ask for a text's width, so this estimates it for
// Helvetica or Arial, and errs on the wide side.
import markup
import unicode
import unicode/wrapping
import ./direction

pub const font_family = "Helvetica, Arial, 'Liberation Sans', sans-serif"

pub table Style | size: Int | line_height: Int | weight: Int {
  title         | 22        | 28               | 700
  body          | 12        | 17               | 400
  heading       | 12        | 17               | 700
  name          | 13        | 16               | 700
  small         | 11        | 14               | 400
  figure        | 11        | 14               | 700
}

pub type Anchor = start | middle | end

pub fn Style.width(self, text: Str) -> Int {
  hundredths = unicode.nfd(text).char_list().sum(char => char_width(char))
  (hundredths * @size).ceil_div(100)
}

// In hundredths of the font's size, for bold type.
fn char_width(char: Char) -> Int {
  match char {
    ' ' | 'i' | 'j' | 'l' | 'I' | '.' | ',' | '\'' | '/' => 28
    'f' | 'r' | 't' | '(' | ')' | '-' | ':' => 39
    '0'..='9' | 'a' | 'c' | 'e' | 'k' | 's' | 'v' | 'x' | 'y' | 'z' | '≈' => 56
    'm' | 'w' | 'M' | '%' => 89
    'W' | '@' => 98
    'a'..='z' => 61
    '!'..='~' => 76
    else => [0, 80, 125][unicode.char_width(char)]
  }
}

pub fn Style.wrap(self, text: Str, width: Int) -> List<Text> {
  direction.carry_over(@break_lines(text, width))
}

// Breaks at spaces, and inside a word only if it's wider than a line.
fn Style.break_lines(self, text: Str, width: Int) -> List<Text> {
  if text.is_empty() { return [] }
  var lines = List<Text>()
  for row in wrapping.at_spaces(text, F64(width), word => F64(@width(word))) {
    if @width(row) <= width { lines.push(row) } else { lines.append(@split_word(row, width)) }
  }

  lines
}

// Separates the items with semicolons, and breaks inside one only if it's wider than a line.
pub fn Style.wrap_list(self, items: [Text], width: Int) -> List<Text> {
  var lines = List<Text>()
  for at, item in items {
    entry = if at + 1 < items.size { "{item};" } else { item }
    if lines.last() is some(last) and @width("{last} {entry}") <= width {
      lines[lines.size - 1].add(" {entry}")
    } else {
      lines.append(@wrap(entry, width))
    }
  }

  lines
}

fn Style.split_word(self, word: Str, width: Int) -> List<Text> {
  var lines = List<Text>(), line = ""
  for letter in unicode.graphemes(word) {
    if not line.is_empty() and @width(line + letter) > width { lines.push(replace(edit line, "")) }

    line.add(letter)
  }

  lines + [line]
}

// Draws one line of text, whose top is at `y`.
pub fn Style.draw(self, text: Str, x: Int, y: Int, color: Str, anchor: Anchor = :start) -> Html {
  baseline = y + @line_height / 2 + @size * 4 / 11
  """
    <text x="{x}" y="{baseline}" font-size="{@size}" font-weight="{@weight}" fill="{color}" text-anchor="{anchor.name}">{text}</text>

    """
}

expect Style.name.wrap("Meridian Hotels and Resorts Ltd", 130)
  == ["Meridian Hotels and", "Resorts Ltd"]

expect Style.name.wrap("京都庭園ホテル", 70) == ["京都庭園", "ホテル"]

expect Style.name.wrap_list(["A Ltd", "B Ltd", "C and D Ltd"], 110)
  == ["A Ltd; B Ltd;", "C and D Ltd"]

expect Style.name.wrap("", 70).is_empty()
expect Style.name.width("Hôtel") == Style.name.width("Hotel")

test "wrapping keeps every letter, and each line fits" (words: List<Text>) {
  text = unicode.words(words.join(" ")).join(" ")
  lines = Style.name.break_lines(text, 60)
  expect lines.join("").replace(" ", "") == text.replace(" ", "")
  expect lines.all(line => Style.name.width(line) <= 60 or unicode.grapheme_count(line) == 1)
}
