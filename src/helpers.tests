// Helpers that the tests of several modules share.
import ./label { Mark }

// The marks of a label that has one phrase.
pub fn marks_of(typed: Str) -> List<Mark> { label.parse(typed).phrases[0] }

// Writes marks as a clerk would.
pub fn as_typed(marks: [Mark]) -> Text {
  typed = marks.map(mark => match mark.ink {
    :certain(character) => "{character}"
    :guess(character) => "[{character}]"
    :blot => "?"
    :smear => "*"
  })

  typed.join("").replace("][", "")
}
