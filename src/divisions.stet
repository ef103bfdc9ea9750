// The plausible ways to divide a label into the parts of an address.
import unicode
import ./address { Field, Parts }
import ./fit
import ./label { Label, Mark }

// A field has no marks if it's torn off, or nothing but a smear. `apartment` has the marks after a
// word such as Apt, and none if there's no such word.
pub data Division { fields: Parts<List<Mark>>, apartment: List<Mark> = [] }

// The division with each guess taken at its word.
pub fn Division.trusting(self) -> Division {
  var trusted = self
  for field in Field.all { trusted.fields.get(field) = fit.trusting(@fields.get(field)) }
  trusted
}

// The number may come before or after the street, and the postal code before or after the town.
const layouts: List<List<Field>> = [
  [:building, :street, :town, :postcode],
  [:building, :street, :postcode, :town],
  [:street, :building, :town, :postcode],
  [:street, :building, :postcode, :town],
]

const apartment_words: List<Text> = ["APT", "APT.", "APARTMENT", "FLAT", "SUITE", "UNIT", "#"]

pub fn divide(scraps: Label) -> List<Division> {
  var found = Set<Division>()
  fields = Parts<List<Mark>> { building: [], street: [], town: [], postcode: [] }
  for (apartment, phrases) in apartment_choices(scraps.phrases) {
    for layout in layouts {
      assign([], phrases, layout, Division { fields: copy fields, apartment }, edit found)
    }
  }

  found.keys()
}

// Each way to lift an apartment number out of the phrases, with the phrases that remain. The first
// lifts nothing, since "Flat Rock Road" has no apartment.
fn apartment_choices(phrases: [List<Mark>]) -> List<(List<Mark>, List<List<Mark>>)> {
  var choices: List<(List<Mark>, List<List<Mark>>)> = [([], copy phrases)]
  for index, phrase in phrases {
    for start in 0..phrase.size {
      if start > 0 and not phrase[start - 1].is_gap() { continue }
      (number, after) = apartment_at(phrase[start..]) else continue
      around: List<List<Mark>> = [copy phrase[..max(start - 1, 0)], copy after]
      remaining =
        phrases[..index] + around.filter(part => not part.is_empty()) + phrases[index + 1..]
      choices.push((copy number, remaining))
    }
  }

  choices
}

// If the marks begin with "Apt 3", "Apt #3" or "#3", returns the number and the words after it.
fn apartment_at(marks: [Mark]) -> ([Mark], [Mark])? {
  (first, after_first) = first_word(marks)
  if is_hash_number(first) { return (first[1..], after_first) }
  if after_first.is_empty() or not announces_apartment(first) { return none }
  (second, after_second) = first_word(after_first)
  (if is_hash_number(second) { second[1..] } else { second }, after_second)
}

fn first_word(marks: [Mark]) -> ([Mark], [Mark]) {
  gap = marks.find_where(mark => mark.is_gap()) else return (marks, marks[marks.size..])
  (marks[..gap], marks[gap + 1..])
}

fn is_hash_number(word: [Mark]) -> Bool { word.size > 1 and word[0].seen() == '#' }

// A word that's wholly unreadable doesn't count, or any number after it could become an apartment.
fn announces_apartment(word: [Mark]) -> Bool {
  word.any(mark => mark.is_legible())
    and apartment_words.any(known => fit.fits(fit.trusting(word), known.char_list()))
}

// Adds each way to give the rest of a phrase, and the later phrases, to the fields that are left.
// It only recurses once it has used up a field.
fn assign(
  rest: [Mark],
  later: [List<Mark>],
  fields: [Field],
  so_far: Division,
  edit found: Set<Division>,
) {
  var phrase = rest, next = 0
  loop {
    if phrase.is_empty() {
      if next == later.size { return found.add(so_far) }
      phrase = later[next]
      next += 1
    }

    for (piece, remainder) in cuts(phrase) {
      for at, field in fields {
        if not is_plausible(field, piece) { continue }
        var division = copy so_far
        division.fields.get(field) = copy piece
        assign(remainder, later[next..], fields[at + 1..], division, edit found)
      }
    }

    // A smear that stands alone needn't be part of any field.
    if phrase[0].ink is not :smear or (phrase.size > 1 and not phrase[1].is_gap()) { return }
    phrase = phrase[min(2, phrase.size)..]
  }
}

// Each way to take a first piece off a phrase, with what remains. A field can end at a gap, or
// under a smear, which both sides then keep.
fn cuts(phrase: [Mark]) -> List<([Mark], [Mark])> {
  var found: List<([Mark], [Mark])> = [(phrase, phrase[phrase.size..])]
  for at in 1..phrase.size - 1 {
    if phrase[at].is_gap() { found.push((phrase[..at], phrase[at + 1..])) }
    if phrase[at].ink is :smear { found.push((phrase[..at + 1], phrase[at..])) }
  }

  found
}

fn is_plausible(field: Field, piece: [Mark]) -> Bool {
  if piece.all(mark => mark.ink is :smear or mark.is_gap()) { return false }
  match field {
    :building | :postcode => could_be_number(piece)
    :street | :town => piece.any(mark => could_be(mark, unicode.is_letter))
  }
}

// One or two words with a digit. A short word needs none of its own, as in "12 bis" or "1012 AB".
fn could_be_number(piece: [Mark]) -> Bool {
  words = piece.split_where(mark => mark.is_gap())
  words.size <= 2
    and could_have_digit(piece)
    and words.all(word => word.size <= 3 or could_have_digit(word))
}

fn could_have_digit(marks: [Mark]) -> Bool { marks.any(mark => could_be(mark, unicode.is_digit)) }

fn could_be(mark: Mark, is_wanted: fn(Char) -> Bool) -> Bool {
  if mark.ink is :certain(character) { is_wanted(character) } else { true }
}
