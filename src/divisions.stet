// The plausible ways to divide a label into the parts of an address.
import unicode
import ./address { Address, Field, Parts }
import ./fit
import ./label { Label, Mark, capitals }

// A field has no marks if it's torn off, or nothing but a smear. `announcement` is a word such as
// Apt, and `apartment` the number after it. Both are empty if there's no such word.
pub data Division {
  fields: Parts<List<Mark>>,
  announcement: List<Mark> = [],
  apartment: List<Mark> = [],
}

pub spec fn part_agrees(marks: [Mark], text: Str) -> Bool {
  marks.is_empty() or fit.spells(marks, capitals(text))
}

// The certain characters of each field match the address.
pub spec fn Division.agrees_with(self, written: Address) -> Bool {
  part_agrees(@fields.building, written.building)
    and part_agrees(@fields.street, written.street)
    and part_agrees(@fields.town, written.town)
    and part_agrees(@fields.postcode, written.postcode)
}

// The division with each guess taken at its word.
pub fn Division.trusting(self) -> Division {
  var trusted = self
  for field in Field.all { trusted.fields.get(field) = fit.trusting(@fields.get(field)) }
  trusted
}

// The number may come before or after the street, and the postal code before or after the town.
const layouts: List<List<Field>> = [
  [:building, :street, :town, :postcode],
  [:building, :street, :postcode, :town],
  [:street, :building, :town, :postcode],
  [:street, :building, :postcode, :town],
]

const apartment_words: List<Text> = ["APT", "APT.", "APARTMENT", "FLAT", "SUITE", "UNIT"]

// What may stand before an apartment's number.
pub const announcements: List<Text> =
  apartment_words.flat_map(word => ["{word}", "{word}#", "{word} #"]) + ["#"]

// The marks that a cut can't fall on.
spec fn solid(marks: [Mark]) -> [Mark] {
  marks.filter(mark => mark.ink is not :smear | :certain(' ') | :guess(' '))
}

spec fn all_solid(phrases: [List<Mark>]) -> [Mark] { phrases.flat_map(phrase => solid(phrase)) }

spec fn in_order(division: Division, fields: [Field]) -> [Mark] {
  fields.flat_map(field => solid(division.fields.get(field)))
}

// `whole` is `outer` with `inner` put in at some point.
spec fn is_spliced(whole: [Mark], outer: [Mark], inner: [Mark]) -> Bool {
  any at in 0..=outer.size { whole == outer[..at] + inner + outer[at..] }
}

spec fn is_announced(announcement: [Mark], number: [Mark]) -> Bool {
  if number.is_empty() { return announcement.is_empty() }
  any known in announcements { fit.spells(announcement, known.char_list()) }
}

// The division has each of the label's marks once and in order, apart from gaps and smears. The
// only ones that no part of the address answers for could be a word such as Apt.
pub spec fn is_cut_from(division: Division, scraps: Label) -> Bool {
  is_announced(division.announcement, division.apartment) and any layout in layouts {
    is_spliced(
      all_solid(scraps.phrases),
      in_order(division, layout),
      solid(division.announcement) + solid(division.apartment),
    )
  }
}

pub fn divide(scraps: Label) -> List<Division> {
  claim every division in result { is_cut_from(division, scraps) }

  var found = Set<Division>()
  fields = Parts<List<Mark>> { building: [], street: [], town: [], postcode: [] }
  for lift in lifts(scraps.phrases) {
    invariant every division in found { is_cut_from(division, scraps) }

    var own = Set<Division>()
    start = Division {
      fields: copy fields,
      announcement: lift.announcement,
      apartment: lift.number,
    }

    for layout in layouts {
      invariant every division in own { is_cut_from(division, scraps) }

      assign([], lift.remaining, layout, start, edit own)
    }

    // In "Mill L*e 12", the number is the building's, and not that of a Suite.
    found.extend(own.keys().filter(one => not (lift.is_faint and one.fields.building.is_empty())))
  }

  found.keys()
}

// An apartment's marks, and the phrases that remain without them. It's faint if all that announces
// it is one letter, which a smear joins to something else.
data Lift {
  announcement: List<Mark> = [],
  number: List<Mark> = [],
  remaining: List<List<Mark>>,
  is_faint: Bool = false,
}

spec fn is_lifted_from(lift: Lift, phrases: [List<Mark>]) -> Bool {
  is_announced(lift.announcement, lift.number)
    and is_spliced(
      all_solid(phrases),
      all_solid(lift.remaining),
      solid(lift.announcement) + solid(lift.number),
    )
}

// Each way to lift an apartment number out of the phrases. The first lifts nothing, since
// "Flat Rock Road" has no apartment.
fn lifts(phrases: [List<Mark>]) -> List<Lift> {
  claim every lift in result { is_lifted_from(lift, phrases) }

  var found: List<Lift> = [Lift { remaining: copy phrases }]
  for index, phrase in phrases {
    invariant every lift in found { is_lifted_from(lift, phrases) }

    for start in 0..phrase.size {
      before = marks_before(phrase, start) else continue
      for (announcement, rest) in announcement_cuts(phrase[start..]) {
        is_joined = (start > 0 and not phrase[start - 1].is_gap())
          or start + announcement.size + rest.size > phrase.size
        is_faint = is_joined and count_seen(announcement, unicode.is_letter) == 1
        for (number, after) in number_cuts(rest) {
          if not could_be_apartment(number, announcement, is_joined, is_faint) { continue }
          around: List<List<Mark>> = [copy before, copy after]
          remaining =
            phrases[..index] + around.filter(part => not part.is_empty()) + phrases[index + 1..]
          prove solid(phrase) == solid(before) + solid(announcement) + solid(number) + solid(after)
          proof lift_splices(
            phrases,
            index,
            before,
            solid(announcement) + solid(number),
            after,
            remaining,
          )
          found.push(Lift {
            announcement: copy announcement,
            number: copy number,
            remaining,
            is_faint,
          })
        }
      }
    }
  }

  found
}

// Between smears, many letters could be part of an announcement. So it takes more of the number to
// bear it out, or the A of "A*ford" would be an Apt, and the rest of a street its number.
fn could_be_apartment(
  number: [Mark],
  announcement: [Mark],
  is_joined: Bool,
  is_faint: Bool,
) -> Bool {
  if number.is_empty() or number[0].ink == :certain('#') { return false }
  if not is_joined { return true }
  if is_faint and count_seen(number, unicode.is_digit) == 0 { return false }
  if is_faint or not is_partly_certain(announcement) {
    return count_seen(number, unicode.is_letter) <= 1
  }

  // After a word that's this clear, a guessed letter may be a misread digit.
  number.count(mark => mark.ink is :certain(character) and unicode.is_letter(character)) <= 1
}

fn is_partly_certain(marks: [Mark]) -> Bool {
  marks.any(mark => mark.is_legible() and mark.ink is :certain(_))
}

fn count_seen(marks: [Mark], is_wanted: fn(Char) -> Bool) -> Size {
  marks.count(mark => mark.seen() is some(character) and is_wanted(character))
}

// What's left of a phrase in front of a word that starts here. It can start after a gap, or under a
// smear, which both sides then keep.
fn marks_before(phrase: [Mark], start: Size) -> [Mark]? {
  require start < phrase.size
  claim if result is some(before) { solid(phrase) == solid(before) + solid(phrase[start..]) }

  if start == 0 { return phrase[..0] }
  if phrase[start].ink is :smear { return phrase[..start + 1] }
  if phrase[start - 1].is_gap() { phrase[..start - 1] } else { none }
}

// Each way to take "Apt", "Apt #", "#" or the like off the start of some marks, with what remains.
fn announcement_cuts(marks: [Mark]) -> List<([Mark], [Mark])> {
  claim every cut in result { solid(marks) == solid(cut.0) + solid(cut.1) }
  claim every cut in result {
    any known in announcements { fit.spells(cut.0, known.char_list()) }
  }

  var found = word_cuts(marks)
  if marks.find_where(mark => mark.seen() == '#') is some(at) and marks.get(at + 1)?.seen() != ' ' {
    found.push((marks[..at + 1], marks[at + 1..]))
  }

  // A smear that stands after the word is left to the number, or each division would come twice.
  found.filter(((first, _)) => not ends_in_lone_smear(first) and announces_apartment(first))
}

fn ends_in_lone_smear(marks: [Mark]) -> Bool {
  marks is [.., gap, last] and gap.is_gap() and last.ink is :smear
}

// Each way to take an apartment's number off some marks, with what remains. A smear that stands
// alone may be the number, or nothing.
fn number_cuts(marks: [Mark]) -> List<([Mark], [Mark])> {
  claim every cut in result { solid(marks) == solid(cut.0) + solid(cut.1) }

  var found = word_cuts(marks), rest = marks
  while rest.size > 2 and rest[0].ink is :smear and rest[1].is_gap() {
    invariant solid(rest) == solid(marks)
    invariant every cut in found { solid(marks) == solid(cut.0) + solid(cut.1) }

    rest = rest[2..]
    found.append(word_cuts(rest))
  }

  found.filter(((number, _)) => could_be_one_number(words_of(number)))
}

// Of two words, one is short and needs no digit, as in "1 A". So "Flat 3 12 Mill Lane" keeps its
// building number, and the whole street needn't be read.
fn could_be_one_number(words: [[Mark]]) -> Bool {
  words.size < 2 or words.any(word => {
    word.count(mark => mark.ink is not :smear) <= 3
      and not word.any(mark => mark.ink is :certain(character) and unicode.is_digit(character))
  })
}

// Each way to take a word or two off some marks, with what remains. They can end at a gap, or under
// a smear, which both sides then keep.
fn word_cuts(marks: [Mark]) -> List<([Mark], [Mark])> {
  claim every cut in result { solid(marks) == solid(cut.0) + solid(cut.1) }

  var found = List<([Mark], [Mark])>()
  for at in 0..=marks.size {
    cut: ([Mark], [Mark]) = match marks.get(at) {
      none => (marks, marks[at..])
      some(mark) if mark.is_gap() => (marks[..at], marks[at + 1..])
      some(mark) if mark.ink is :smear => (marks[..at + 1], marks[at..])
      else => continue
    }

    if words_of(cut.0).size > 2 { break }
    found.push(cut)
  }

  found
}

// A word that's wholly unreadable doesn't count, or any number after it could become an apartment.
// For the same reason, its guesses may only be wrong if some of it is certain.
fn announces_apartment(marks: [Mark]) -> Bool {
  claim if result {
    any known in announcements { fit.spells(marks, known.char_list()) }
  }

  marks.any(mark => mark.is_legible())
    and could_announce(marks)
    and (is_partly_certain(marks) or could_announce(fit.trusting(marks)))
}

fn could_announce(marks: [Mark]) -> Bool {
  announcements.any(known => fit.fits(marks, known.char_list()))
}

// The division is `so_far`, with these fields filled from the marks.
spec fn completes(division: Division, so_far: Division, fields: [Field], marks: [Mark]) -> Bool {
  division.announcement == so_far.announcement
    and division.apartment == so_far.apartment
    and in_order(division, fields) == marks
    and every field: Field {
      fields.has(field) or division.fields.get(field) == so_far.fields.get(field)
    }
}

// Adds each way to give the rest of a phrase, and the later phrases, to the fields that are left.
// It only recurses once it has used up a field.
fn assign(
  rest: [Mark],
  later: [List<Mark>],
  fields: [Field],
  so_far: Division,
  edit found: Set<Division>,
) {
  proved require fields.all_distinct(field => field)
  proved require every field in fields { so_far.fields.get(field).is_empty() }
  spec wanted = solid(rest) + all_solid(later)
  claim every one in found {
    (old found).has(one) or completes(one, so_far, fields, wanted)
  }

  var phrase = rest, next = 0
  loop {
    invariant 0 <= next <= later.size and wanted == solid(phrase) + all_solid(later[next..])
    invariant every one in found {
      (old found).has(one) or completes(one, so_far, fields, wanted)
    }

    if phrase.is_empty() {
      if next == later.size { return found.add(so_far) }
      prove all_solid(later[next..]) == solid(later[next]) + all_solid(later[next + 1..])
      phrase = later[next]
      next += 1
    }

    for (piece, remainder) in cuts(phrase) {
      for at, field in fields {
        if not is_plausible(field, piece) { continue }
        var division = copy so_far
        division.fields.get(field) = copy piece
        assign(remainder, later[next..], fields[at + 1..], division, edit found)
        spec left = solid(remainder) + all_solid(later[next..])
        prove every one in found {
          if completes(one, division, fields[at + 1..], left) {
            completes(one, so_far, fields, wanted)
          }
        } by {
          one_more_field(one, so_far, division, fields, at, left)
        }
      }
    }

    // A smear that stands alone needn't be part of any field.
    if phrase[0].ink is not :smear or (phrase.size > 1 and not phrase[1].is_gap()) { return }
    prove solid(phrase) == solid(phrase[min(2, phrase.size)..])
    phrase = phrase[min(2, phrase.size)..]
  }
}

// Each way to take a first piece off a phrase, with what remains. A field can end at a gap, or
// under a smear, which both sides then keep.
fn cuts(phrase: [Mark]) -> List<([Mark], [Mark])> {
  claim every cut in result { solid(phrase) == solid(cut.0) + solid(cut.1) }

  var found: List<([Mark], [Mark])> = [(phrase, phrase[phrase.size..])]
  for at in 1..phrase.size - 1 {
    if phrase[at].is_gap() { found.push((phrase[..at], phrase[at + 1..])) }
    if phrase[at].ink is :smear { found.push((phrase[..at + 1], phrase[at..])) }
  }

  found
}

fn is_plausible(field: Field, piece: [Mark]) -> Bool {
  if piece.all(mark => mark.ink is :smear or mark.is_gap()) { return false }
  match field {
    :building | :postcode => could_be_number(piece)
    :street | :town => piece.any(mark => could_be(mark, unicode.is_letter))
  }
}

// One or two words with a digit. A short word needs none of its own, as in "12 bis" or "1012 AB".
fn could_be_number(piece: [Mark]) -> Bool {
  words = words_of(piece)
  words.size <= 2
    and could_have_digit(piece)
    and words.all(word => word.size <= 3 or could_have_digit(word))
}

// A smear that stands alone isn't counted, since it may hide nothing.
fn words_of(marks: [Mark]) -> List<[Mark]> {
  marks.split_where(mark => mark.is_gap()).filter(word => word.any(mark => mark.ink is not :smear))
}

fn could_have_digit(marks: [Mark]) -> Bool { marks.any(mark => could_be(mark, unicode.is_digit)) }

fn could_be(mark: Mark, is_wanted: fn(Char) -> Bool) -> Bool {
  if mark.ink is :certain(character) { is_wanted(character) } else { true }
}

proof fn splice(front: [Mark], inner: [Mark], back: [Mark]) {
  claim is_spliced(front + inner + back, front + back, inner)

  prove (front + back)[..front.size] == front and (front + back)[front.size..] == back
}

proof fn lift_splices(
  phrases: [List<Mark>],
  index: Int,
  before: List<Mark>,
  inner: [Mark],
  after: List<Mark>,
  remaining: [List<Mark>],
) {
  require 0 <= index < phrases.size
  require solid(phrases[index]) == solid(before) + inner + solid(after)
  require remaining
    == phrases[..index] + [before, after].filter(part => not part.is_empty()) + phrases[index + 1..]
  claim is_spliced(all_solid(phrases), all_solid(remaining), inner)

  spec front = all_solid(phrases[..index])
  spec back = all_solid(phrases[index + 1..])
  splice(front + solid(before), inner, solid(after) + back)
}

proof fn empty_fields(division: Division, fields: [Field]) {
  require every field in fields { division.fields.get(field).is_empty() }
  claim in_order(division, fields).is_empty()
}

// Giving a piece to one field, and skipping those before it, keeps the marks in order.
proof fn one_more_field(
  one: Division,
  so_far: Division,
  next: Division,
  fields: [Field],
  at: Int,
  left: [Mark],
) {
  require 0 <= at < fields.size and fields.all_distinct(field => field)
  require every field in fields { so_far.fields.get(field).is_empty() }
  require next.announcement == so_far.announcement and next.apartment == so_far.apartment
  require every field: Field {
    field == fields[at] or next.fields.get(field) == so_far.fields.get(field)
  }

  require completes(one, next, fields[at + 1..], left)
  claim completes(one, so_far, fields, solid(next.fields.get(fields[at])) + left)

  empty_fields(one, fields[..at])
}
