// Whether a text could be what some marks were before the damage.
import ./label { Mark }

// Whether the mark is a certain gap, with only smears and guesses since the last one. If those are
// nothing, as they may be in "Mill * Lane", the two are one wide gap.
fn is_second_gap(marks: [Mark], at: Int) -> Bool {
  marks[at].ink == :certain(' ')
    and marks[..at].last_where(mark => mark.ink is :certain(_) | :blot)?.ink == :certain(' ')
}

// The first `count` marks could be the first `size` characters. A guess rules nothing out, since
// the clerk may have misread it, or mistaken a stroke for a character. It only adds doubt.
spec fn spells_start(marks: [Mark], count: Int, text: [Char], size: Int) -> Bool {
  decreases max(count, 0) + max(size, 0)

  if count < 0 or count > marks.size or size < 0 or size > text.size { return false }
  if count == 0 { return size == 0 }
  match marks[count - 1].ink {
    :certain(character) => size > 0
      and text[size - 1] == character
      and (spells_start(marks, count - 1, text, size - 1)
        or (is_second_gap(marks, count - 1) and spells_start(marks, count - 1, text, size)))
    :blot => size > 0 and spells_start(marks, count - 1, text, size - 1)
    :smear | :guess(_) => spells_start(marks, count - 1, text, size)
      or (size > 0 and spells_start(marks, count, text, size - 1))
  }
}

pub spec fn spells(marks: [Mark], text: [Char]) -> Bool {
  spells_start(marks, marks.size, text, text.size)
}

pub fn fits(marks: [Mark], text: [Char]) -> Bool {
  claim result == spells(marks, text)

  // No certain character is ever overlooked.
  claim if result {
    every mark in marks {
      if mark.ink is :certain(character) { text.has(character) }
    }
  } by {
    keeps_certain_characters(marks, marks.size, text, text.size)
  }

  // spelled[size] says whether the marks so far could be the text's first `size` characters.
  var spelled = List.filled_by(text.size + 1, size => size == 0)
  for count, mark in marks {
    invariant every size in 0..=text.size {
      spelled[size] == spells_start(marks, count, text, size)
    }

    var next = List<Bool>()
    for size in 0..text.size + 1 {
      invariant next.size == size

      next.push(match mark.ink {
        :certain(character) => size > 0
          and text[size - 1] == character
          and (spelled[size - 1] or (spelled[size] and is_second_gap(marks, count)))
        :blot => size > 0 and spelled[size - 1]
        :smear | :guess(_) => spelled[size] or (size > 0 and next[size - 1])
      })
    }

    spelled = next
  }

  spelled[text.size]
}

proof fn keeps_certain_characters(marks: [Mark], count: Int, text: [Char], size: Int) {
  require 0 <= count <= marks.size and 0 <= size <= text.size
  claim if spells_start(marks, count, text, size) {
    every at in 0..count {
      if marks[at].ink is :certain(character) { text.has(character) }
    }
  }

  decreases count + size

  if count > 0 { keeps_certain_characters(marks, count - 1, text, size) }
  if size > 0 { keeps_certain_characters(marks, count, text, size - 1) }
  if count > 0 and size > 0 { keeps_certain_characters(marks, count - 1, text, size - 1) }
}

// The marks with each guess taken at its word.
pub fn trusting(marks: [Mark]) -> List<Mark> {
  marks.map(mark => if mark.ink is :guess(character) {
    Mark { ..mark, ink: :certain(character) }
  } else {
    mark
  })
}

// How a server matches a pattern: ? is one character, and * any number.
pub spec fn matches(wanted: [Char], text: [Char]) -> Bool {
  decreases wanted.size + text.size

  last = wanted.last() else return text.is_empty()
  start = wanted[..wanted.size - 1]
  if last == '*' {
    return matches(start, text) or (text.size > 0 and matches(wanted, text[..text.size - 1]))
  }

  text.size > 0
    and (last == '?' or last == text[text.size - 1])
    and matches(start, text[..text.size - 1])
}

// The pattern that asks a server for the texts that these marks fit. It can't say that a second gap
// may be the first, so it leaves that out, and finds a few more.
pub fn pattern(marks: [Mark]) -> Text {
  claim every text: List<Char> {
    if spells(marks, text) { matches(result.chars.remaining(), text) }
  } by {
    finds_what_is_spelled(marks, marks.size, text, text.size)
  }

  var written = List<Char>()
  for count, mark in marks {
    invariant written == pattern_start(marks, count)

    match mark.ink {
      :certain(character) if not is_second_gap(marks, count) => written.push(character)
      :blot => written.push('?')
      else => if written.last() != '*' { written.push('*') }
    }
  }

  label.as_text(written)
}

spec fn pattern_start(marks: [Mark], count: Int) -> [Char] {
  decreases max(count, 0)

  if count <= 0 or count > marks.size { return [] }
  before = pattern_start(marks, count - 1)
  match marks[count - 1].ink {
    :certain(character) if not is_second_gap(marks, count - 1) => before + [character]
    :blot => before + ['?']
    else => if before.last() == '*' { before } else { before + ['*'] }
  }
}

proof fn finds_what_is_spelled(marks: [Mark], count: Int, text: [Char], size: Int) {
  require 0 <= count <= marks.size and 0 <= size <= text.size
  claim if spells_start(marks, count, text, size) {
    matches(pattern_start(marks, count), text[..size])
  }

  decreases count + size

  if count > 0 { finds_what_is_spelled(marks, count - 1, text, size) }
  if size > 0 { finds_what_is_spelled(marks, count, text, size - 1) }
  if count > 0 and size > 0 { finds_what_is_spelled(marks, count - 1, text, size - 1) }
}

// A name finds itself, even if it has a ? or a * in it.
pub proof fn matches_itself(text: [Char]) {
  claim matches(text, text)

  if text.last() is some(last) {
    start = text[..text.size - 1]
    matches_itself(start)
  }
}
