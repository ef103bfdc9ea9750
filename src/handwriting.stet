// How much of the clerk's reading has to be wrong for some marks to be a text. That's counted in
// points of doubt.
import unicode
import ./label { Mark }

const lookalike_doubt = 2   // A guess is really something that looks like it.
const misreading_doubt = 5  // A guess is something else, or a character was missed or imagined.

// Any two characters in a group are often confused, as capitals or as small letters.
const lookalike_groups: List<Text> = [
  "0ODQ", "06", "1IL", "17", "27", "2Z", "38", "49", "56", "5S", "6BG", "7T", "8B", "9GQ", "AO",
  "CE", "CG", "EF", "FT", "HK", "HN", "IJ", "MN", "NU", "PR", "RV", "UV", "VY",
]

// Two characters that run together look like one.
const run_together: List<(Char, Char, Char)> = [
  ('R', 'N', 'M'),
  ('N', 'N', 'M'),
  ('C', 'L', 'D'),
  ('V', 'V', 'W'),
  ('L', 'I', 'U'),
  ('1', '3', 'B'),
]

fn without_accent(character: Char) -> Char {
  if Int(character) < 128 { character } else { unicode.nfd("{character}").char_list()[0] }
}

fn look_alike(a: Char, b: Char) -> Bool {
  without_accent(a) == without_accent(b)
    or lookalike_groups.any(group => group.chars.has(a) and group.chars.has(b))
}

fn guess_doubt(guessed: Char, actual: Char) -> Int {
  if guessed == actual {
    0
  } else if look_alike(guessed, actual) {
    lookalike_doubt
  } else {
    misreading_doubt
  }
}

// Some marks are read as some characters, which are credited to the mark at `owner`.
data Step { marks: Int, characters: Int, doubt: Int, owner: Int }

// Offers each way to go on, once `done` marks have been read as `size` characters.
fn each_step(marks: [Mark], done: Int, text: [Char], size: Int, offer: fn(Step)) {
  left = text[size..]
  if done > 0 and marks[done - 1].ink is :guess(_) and left.size > 0 {
    offer(Step { marks: 0, characters: 1, doubt: misreading_doubt, owner: done - 1 })
  }

  mark = marks.get(done) else return
  one = Step { marks: 1, characters: 1, doubt: 0, owner: done }
  if mark.is_gap() and left.first() == ' ' { each_wide_gap(marks, done, offer) }

  match mark.ink {
    :certain(character) => if left.first() == character { offer(one) }
    :blot => if left.size > 0 { offer(one) }
    :smear => {
      offer(Step { ..one, characters: 0 })
      if left.size > 0 { offer(Step { ..one, marks: 0 }) }
    }
    :guess(guessed) => {
      offer(Step { ..one, characters: 0, doubt: misreading_doubt })
      actual = left.first() else return
      offer(Step { ..one, doubt: guess_doubt(guessed, actual) })
      offer(Step { ..one, marks: 0, doubt: misreading_doubt })
      if left.size > 1 and run_together.has((actual, left[1], guessed)) {
        offer(Step { ..one, characters: 2, doubt: lookalike_doubt })
      }

      if marks.get(done + 1)?.ink is some(:guess(next))
          and run_together.has((guessed, next, actual)) {
        offer(Step { ..one, marks: 2, doubt: lookalike_doubt })
      }
    }
  }
}

// Two gaps are one wide gap, if the smears and guesses between them are nothing.
fn each_wide_gap(marks: [Mark], first: Int, offer: fn(Step)) {
  var total = 0
  for at in first + 1..marks.size {
    if marks[at].is_gap() {
      offer(Step { marks: at + 1 - first, characters: 1, doubt: total, owner: first })
    } else if marks[at].ink is :guess(_) {
      total += misreading_doubt
    } else if marks[at].ink is not :smear {
      return
    }
  }
}

// At [done][size], the least doubt with which `done` marks can be read as `size` characters.
fn least_doubts(marks: [Mark], text: [Char]) -> List<List<Int?>> {
  var least: List<List<Int?>> = List.filled(marks.size + 1, List.filled(text.size + 1, none))
  least[0][0] = 0
  for done in 0..=marks.size {
    for size in 0..=text.size {
      so_far = least[done][size] else continue
      each_step(marks, done, text, size, step => {
        edit best = least[done + step.marks][size + step.characters]
        total = so_far + step.doubt
        best = min(total, best else total)
      })
    }
  }

  least
}

// The doubt of the best way to read the marks as the text. There's one just if they fit it.
pub fn doubt(marks: [Mark], text: [Char]) -> Int? {
  least_doubts(marks, text)[marks.size][text.size]
}

// The reading of the mark at `owner` is being traced back from `end` in the text.
data Trail { owner: Int, end: Int }

// For each mark, all that it could turn out to be in a best way. There may be several, as the first
// smear of "M*L*" is "I" or "IL" in "MILL".
pub fn readings(marks: [Mark], text: [Char]) -> List<Set<Text>> {
  least = least_doubts(marks, text)
  var found = List.filled(marks.size + 1, Set<Text>())
  var trails = List.filled(marks.size + 1, List.filled(text.size + 1, Set<Trail>()))
  trails[marks.size][text.size].add(Trail { owner: marks.size, end: text.size })
  for done in reverse 0..=marks.size {
    for size in reverse 0..=text.size {
      so_far = least[done][size] else continue
      each_step(marks, done, text, size, step => {
        next = done + step.marks
        reached = size + step.characters
        if least[next][reached] != so_far + step.doubt { return }
        for trail in trails[next][reached].keys() {
          if step.owner == trail.owner {
            trails[done][size].add(trail)
          } else if step.owner < trail.owner {
            found[trail.owner].add(label.as_text(text[reached..trail.end]))
            for skipped in step.owner + 1..trail.owner { found[skipped].add("") }
            trails[done][size].add(Trail { owner: step.owner, end: reached })
          }
        }
      })
    }
  }

  for trail in trails[0][0] { found[trail.owner].add(label.as_text(text[..trail.end])) }
  found.truncate(marks.size)
  found
}

// Remembers doubts. Divisions share their pieces, and buildings their streets and
// towns, so a label that's mostly guesses asks for the same few over and over.
pub type Doubts { known: Map<List<Mark>, Map<Text, Int?>> }
  claim every marks, by_text in @known {
    every text, doubt in by_text { doubt == doubt_for(marks, text) }
  }

fn doubt_for(marks: [Mark], text: Str) -> Int? { doubt(marks, label.capitals(text)) }

pub fn Doubts.new() -> Doubts { Doubts { known: Map() } }

pub fn Doubts.of(edit self, marks: [Mark], text: Str) -> Int? {
  claim result == doubt_for(marks, text)

  edit by_text = @known.get_or_insert(marks, Map())
  by_text.get_or_insert_by(text, () => doubt_for(marks, text))
}
