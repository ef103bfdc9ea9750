// Helpers that the tests of several modules share.
import unicode
import ./address { Building }
import ./candidates { Candidate }
import ./divisions
import ./history { Register }
import ./label { Mark }
import ./spots { Clue }

// The marks of a label that has one phrase.
pub fn marks_of(typed: Str) -> List<Mark> { label.parse(typed).phrases[0] }

// Writes marks as a clerk would.
pub fn as_typed(marks: [Mark]) -> Text {
  typed = marks.map(mark => match mark.ink {
    :certain(character) => "{character}"
    :guess(character) => "[{character}]"
    :blot => "?"
    :smear => "*"
  })

  typed.join("").replace("][", "")
}

// How a server matches a pattern, written from the API's description.
pub fn server_matches(pattern: Str, text: Str) -> Bool {
  glob(pattern.char_list(), unicode.upper(text).char_list())
}

fn glob(pattern: [Char], text: [Char]) -> Bool {
  first = pattern.first() else return text.is_empty()
  if first == '*' {
    return glob(pattern[1..], text) or (text.size > 0 and glob(pattern, text[1..]))
  }

  text.size > 0 and (first == '?' or first == text[0]) and glob(pattern[1..], text[1..])
}

// Generated marks and texts have few letters, so that they often fit.
pub type Letter = r | n | m
pub type Typed = plain(Letter) | guessed(Letter) | question | star
pub type FewMarks = List<Typed> where it.size <= 8
pub type FewLetters = List<Letter> where it.size <= 8

// Both begin with an A, since a label needs something legible.
pub fn marks_from(typed: [Typed]) -> List<Mark> {
  written = typed.map(one => match one {
    :plain(letter) => "{letter.name}"
    :guessed(letter) => "[{letter.name}]"
    :question => "?"
    :star => "*"
  })

  marks_of("A" + written.join(""))
}

pub fn text_from(letters: [Letter]) -> Text {
  "A" + letters.map(letter => letter.name.upper_ascii()).join("")
}

// Reads "12/Mill Lane/Ashford/4021", with any apartments after further slashes.
pub fn building_at(written: Str) -> Building {
  parts = written.split('/').map(part => copy part)
  Building {
    number: parts[0],
    street: parts[1],
    town: parts[2],
    postcode: parts[3],
    apartments: copy parts[4..],
  }
}

// Ranks buildings that have never had another address.
pub fn ranked_for(typed: Str, buildings: [Str]) -> List<Candidate> {
  all_divisions = divisions.divide(label.parse(typed))
  candidates.rank_all(buildings.map(written => building_at(written)), Register.new(), all_divisions)
}

pub fn clue_among(typed: Str, buildings: [Str]) -> Clue? {
  all_divisions = divisions.divide(label.parse(typed))
  spots.best_clue(ranked_for(typed, buildings), Register.new(), all_divisions)
}
