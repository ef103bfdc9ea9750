// The plausible ways to divide a label into the parts of an address.
import unicode
import ./address { Field, Parts }
import ./fit
import ./label { Label, Mark }

// A field has no marks if it's torn off, or nothing but a smear. `announcement` is a word such as
// Apt, and `apartment` the number after it. Both are empty if there's no such word.
pub data Division {
  fields: Parts<List<Mark>>,
  announcement: List<Mark> = [],
  apartment: List<Mark> = [],
}

// The division with each guess taken at its word.
pub fn Division.trusting(self) -> Division {
  var trusted = self
  for field in Field.all { trusted.fields.get(field) = fit.trusting(@fields.get(field)) }
  trusted
}

// The number may come before or after the street, and the postal code before or after the town.
const layouts: List<List<Field>> = [
  [:building, :street, :town, :postcode],
  [:building, :street, :postcode, :town],
  [:street, :building, :town, :postcode],
  [:street, :building, :postcode, :town],
]

const apartment_words: List<Text> = ["APT", "APT.", "APARTMENT", "FLAT", "SUITE", "UNIT"]

// What may stand before an apartment's number.
pub const announcements: List<Text> =
  apartment_words + apartment_words.map(word => "{word} #") + ["#"]

pub fn divide(scraps: Label) -> List<Division> {
  var found = Set<Division>()
  fields = Parts<List<Mark>> { building: [], street: [], town: [], postcode: [] }
  for lift in lifts(scraps.phrases) {
    var own = Set<Division>()
    start = Division {
      fields: copy fields,
      announcement: lift.announcement,
      apartment: lift.number,
    }

    for layout in layouts { assign([], lift.remaining, layout, start, edit own) }

    // In "Mill L*e 12", the number is the building's, and not that of a Suite.
    found.extend(own.keys().filter(one => not (lift.is_faint and one.fields.building.is_empty())))
  }

  found.keys()
}

// An apartment's marks, and the phrases that remain without them. It's faint if all that announces
// it is one letter, which a smear joins to something else.
data Lift {
  announcement: List<Mark> = [],
  number: List<Mark> = [],
  remaining: List<List<Mark>>,
  is_faint: Bool = false,
}

// Each way to lift an apartment number out of the phrases. The first lifts nothing, since
// "Flat Rock Road" has no apartment.
fn lifts(phrases: [List<Mark>]) -> List<Lift> {
  var found: List<Lift> = [Lift { remaining: copy phrases }]
  for index, phrase in phrases {
    for start in 0..phrase.size {
      before = marks_before(phrase, start) else continue
      for (announcement, rest) in announcement_cuts(phrase[start..]) {
        is_joined = (start > 0 and not phrase[start - 1].is_gap())
          or start + announcement.size + rest.size > phrase.size
        is_faint = is_joined and count_seen(announcement, unicode.is_letter) == 1
        for (number, after) in word_cuts(rest) {
          if not could_be_apartment(number, is_joined, is_faint) { continue }
          around: List<List<Mark>> = [copy before, copy after]
          remaining =
            phrases[..index] + around.filter(part => not part.is_empty()) + phrases[index + 1..]
          found.push(Lift {
            announcement: copy announcement,
            number: copy number,
            remaining,
            is_faint,
          })
        }
      }
    }
  }

  found
}

// Between smears, many letters could be part of an announcement. So it takes more of the number to
// bear it out, or the A of "A*ford" would be an Apt, and the rest of a street its number.
fn could_be_apartment(number: [Mark], is_joined: Bool, is_faint: Bool) -> Bool {
  not number.is_empty()
    and number[0].ink != :certain('#')
    and (not is_joined or count_seen(number, unicode.is_letter) <= 1)
    and (not is_faint or count_seen(number, unicode.is_digit) > 0)
}

fn count_seen(marks: [Mark], is_wanted: fn(Char) -> Bool) -> Size {
  marks.count(mark => mark.seen() is some(character) and is_wanted(character))
}

// What's left of a phrase in front of a word that starts here. It can start after a gap, or under a
// smear, which both sides then keep.
fn marks_before(phrase: [Mark], start: Size) -> [Mark]? {
  if start == 0 { return phrase[..0] }
  if phrase[start].ink is :smear { return phrase[..start + 1] }
  if phrase[start - 1].is_gap() { phrase[..start - 1] } else { none }
}

// Each way to take "Apt", "Apt #", "#" or the like off the start of some marks, with what remains.
fn announcement_cuts(marks: [Mark]) -> List<([Mark], [Mark])> {
  var found = word_cuts(marks)
  if marks.find_where(mark => mark.seen() == '#') is some(at) {
    found.push((marks[..at + 1], marks[at + 1..]))
  }

  found.filter(((first, _)) => announces_apartment(first))
}

// Each way to take a first word off some marks, with what remains. It can end at the first gap, or
// under a smear, which both sides then keep.
fn word_cuts(marks: [Mark]) -> List<([Mark], [Mark])> {
  end = marks.find_where(mark => mark.is_gap()) else marks.size
  var found: List<([Mark], [Mark])> = [(marks[..end], marks[min(end + 1, marks.size)..])]
  for at in 0..end {
    if marks[at].ink is :smear { found.push((marks[..at + 1], marks[at..])) }
  }

  found
}

// A word that's wholly unreadable doesn't count, or any number after it could become an apartment.
// For the same reason, its guesses may only be wrong if some of it is certain.
fn announces_apartment(marks: [Mark]) -> Bool {
  is_partly_certain = marks.any(mark => mark.is_legible() and mark.ink is :certain(_))
  reading = if is_partly_certain { copy marks } else { fit.trusting(marks) }
  marks.any(mark => mark.is_legible())
    and announcements.any(known => fit.fits(reading, known.char_list()))
}

// Adds each way to give the rest of a phrase, and the later phrases, to the fields that are left.
// It only recurses once it has used up a field.
fn assign(
  rest: [Mark],
  later: [List<Mark>],
  fields: [Field],
  so_far: Division,
  edit found: Set<Division>,
) {
  var phrase = rest, next = 0
  loop {
    if phrase.is_empty() {
      if next == later.size { return found.add(so_far) }
      phrase = later[next]
      next += 1
    }

    for (piece, remainder) in cuts(phrase) {
      for at, field in fields {
        if not is_plausible(field, piece) { continue }
        var division = copy so_far
        division.fields.get(field) = copy piece
        assign(remainder, later[next..], fields[at + 1..], division, edit found)
      }
    }

    // A smear that stands alone needn't be part of any field.
    if phrase[0].ink is not :smear or (phrase.size > 1 and not phrase[1].is_gap()) { return }
    phrase = phrase[min(2, phrase.size)..]
  }
}

// Each way to take a first piece off a phrase, with what remains. A field can end at a gap, or
// under a smear, which both sides then keep.
fn cuts(phrase: [Mark]) -> List<([Mark], [Mark])> {
  var found: List<([Mark], [Mark])> = [(phrase, phrase[phrase.size..])]
  for at in 1..phrase.size - 1 {
    if phrase[at].is_gap() { found.push((phrase[..at], phrase[at + 1..])) }
    if phrase[at].ink is :smear { found.push((phrase[..at + 1], phrase[at..])) }
  }

  found
}

fn is_plausible(field: Field, piece: [Mark]) -> Bool {
  if piece.all(mark => mark.ink is :smear or mark.is_gap()) { return false }
  match field {
    :building | :postcode => could_be_number(piece)
    :street | :town => piece.any(mark => could_be(mark, unicode.is_letter))
  }
}

// One or two words with a digit. A short word needs none of its own, as in "12 bis" or "1012 AB".
fn could_be_number(piece: [Mark]) -> Bool {
  words = piece.split_where(mark => mark.is_gap())
  words.size <= 2
    and could_have_digit(piece)
    and words.all(word => word.size <= 3 or could_have_digit(word))
}

fn could_have_digit(marks: [Mark]) -> Bool { marks.any(mark => could_be(mark, unicode.is_digit)) }

fn could_be(mark: Mark, is_wanted: fn(Char) -> Bool) -> Bool {
  if mark.ink is :certain(character) { is_wanted(character) } else { true }
}
