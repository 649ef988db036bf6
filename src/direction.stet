// Keeps a name in Hebrew or Arabic from reordering the text around it in a picture.
//
// Such a name goes in an isolate of UAX #9, which a browser orders by itself and then places as a
// whole. A listing can't contain these marks, so they always come in pairs.
import unicode

const open_left_to_right = '\u{2066}'
const open_right_to_left = '\u{2067}'
const close = '\u{2069}'

// The name runs the way of its first letter. One that can't disturb anything gets no marks.
pub fn isolated(name: Str) -> Text {
  chars = name.char_list()
  if not chars.any(char => is_right_to_left(char)) { return name }

  first_letter = chars.first_where(char => unicode.is_letter(char))
  is_reversed = first_letter is some(letter) and is_right_to_left(letter)
  "{if is_reversed { open_right_to_left } else { open_left_to_right }}{name}{close}"
}

// Unicode sets these blocks aside for such scripts, with their digits and punctuation.
fn is_right_to_left(char: Char) -> Bool {
  char is '\u{590}'..='\u{8ff}' | '\u{fb1d}'..='\u{fdff}' | '\u{fe70}'..='\u{fefe}'
    or char is '\u{10800}'..='\u{10fff}' | '\u{1e800}'..='\u{1efff}'
}

// A browser orders each line by itself, so a name that wraps needs an isolate on each of its lines.
pub fn carry_over(take lines: List<Text>) -> List<Text> {
  var open: Char? = none
  for edit line in lines {
    if open is some(mark) { line = "{mark}{line}" }
    for char in line.chars {
      if char == open_left_to_right or char == open_right_to_left { open = char }
      if char == close { open = none }
    }

    if open is not none { line.push_char(close) }
  }

  lines
}

expect isolated("Hôtel 7 京都") == "Hôtel 7 京都"
expect isolated("7 מלון Ltd") == "\u{2067}7 מלון Ltd\u{2069}"
expect isolated("Hotel מלון") == "\u{2066}Hotel מלון\u{2069}"

expect carry_over(["for \u{2067}א", "Inn", "Ltd.\u{2069}: 4", "of 5"])
  == ["for \u{2067}א\u{2069}", "\u{2067}Inn\u{2069}", "\u{2067}Ltd.\u{2069}: 4", "of 5"]
