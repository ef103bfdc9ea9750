// What the clerk types: the scraps of a label, with marks for what can't be read.
import unicode

pub type Ink =
  | certain(Char)  // typed plainly
  | guess(Char)    // typed in [brackets], or on a line that begins with ~
  | blot           // ? is exactly one unreadable character
  | smear          // * is any number of them, even none

// Lines and columns count from 1, in the text that the clerk typed.
pub data Place { line: Int, column: Int }
pub data Mark { ink: Ink, place: Place }

// A phrase runs up to a comma or the end of a line. It isn't empty, and its words have one gap
// between them.
pub data Label { phrases: List<List<Mark>> }

pub type Mistake =
  | unclosed_bracket(Place)
  | stray_bracket(Place)
  | control_character(Place)
  | illegible

pub Mistake is Shown {
  fn text(self) -> LogLine {
    match self {
      :unclosed_bracket(at) => "line {at.line}, column {at.column}: this [ isn't closed on its line"
      :stray_bracket(at) => "line {at.line}, column {at.column}: this bracket doesn't pair up"
      :control_character(at) =>
        "line {at.line}, column {at.column}: this character can't be printed"
      :illegible => "the label has nothing legible on it"
    }
  }
}

// The character that the clerk saw, surely or not.
pub fn Mark.seen(self) -> Char? {
  match @ink {
    :certain(character) | :guess(character) => character
    :blot | :smear => none
  }
}

pub fn Mark.is_gap(self) -> Bool { @seen() == ' ' }
pub fn Mark.is_legible(self) -> Bool { @seen() is not none and not @is_gap() }

// The form in which labels and addresses are compared: in capitals, with accents composed.
pub fn capitals(text: Str) -> List<Char> {
  unicode.nfc(text).char_list().map(character => unicode.upper_char(unicode.fold_char(character)))
}

pub fn as_text(characters: [Char]) -> Text {
  claim result.chars.remaining() == characters

  Text.from_chars(characters)
}

pub fn parse(typed: Str) -> Label {
  var phrases = List<List<Mark>>()
  for index, line in typed.trim_prefix("\u{feff}").lines() {
    for phrase in parse_line(capitals(line), index + 1).split_where(mark => mark.seen() == ',') {
      tidied = tidy(phrase)
      if not tidied.is_empty() { phrases.push(tidied) }
    }
  }

  if not phrases.any(phrase => phrase.any(mark => mark.is_legible())) { fail Mistake.illegible }
  Label { phrases }
}

fn parse_line(characters: [Char], line: Int) -> List<Mark> {
  var marks = List<Mark>(), is_uncertain_line = false
  var open_bracket: Place? = none
  for index, typed in characters {
    place = Place { line, column: index + 1 }
    character = if typed.is_space() { ' ' } else { typed }
    match character {
      '~' if marks.all(mark => mark.is_gap()) => is_uncertain_line = true
      '[' if open_bracket is none => open_bracket = place
      ']' if open_bracket is not none => open_bracket = none
      '[' | ']' => fail Mistake.stray_bracket(place)
      '?' => marks.push(Mark { ink: :blot, place })
      '*' => marks.push(Mark { ink: :smear, place })
      else => {
        if character.is_unsafe_to_print() { fail Mistake.control_character(place) }
        is_guess = is_uncertain_line or open_bracket is not none
        ink: Ink = if is_guess { :guess(character) } else { :certain(character) }
        marks.push(Mark { ink, place })
      }
    }
  }

  if open_bracket is some(place) { fail Mistake.unclosed_bracket(place) }
  marks
}

// Drops the gaps at either end, and merges repeated gaps and repeated smears.
fn tidy(marks: [Mark]) -> List<Mark> {
  var kept = List<Mark>()
  for mark in marks {
    // A gap that's certain outlasts a guessed one beside it.
    if mark.ink == :certain(' ') and kept.last()?.ink == :guess(' ') { _ = kept.pop() }

    is_redundant = match kept.last() {
      none => mark.is_gap()
      some(last) => (last.is_gap() and mark.is_gap()) or (last.ink is :smear and mark.ink is :smear)
    }

    if not is_redundant { kept.push(mark) }
  }

  if kept.last() is some(last) and last.is_gap() { _ = kept.pop() }
  kept
}
