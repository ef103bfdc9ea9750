import ./helpers { marks_of, server_matches }

fn typed_fits(typed: Str, text: Str) -> Bool { fits(marks_of(typed), label.capitals(text)) }

test typed_fits {
  "mill lane", "Mill Lane" => true
  "mill", "Mill Lane"      => false
  "Mill Ln", "Mill Lane"   => false
  "M?ll L*n*", "Mill Lane" => true
  "Mill?", "Mill"          => false
  "Mill*", "Mill"          => true
  "Caf?", "Cafe\u{301}"    => true
  "Cafe", "Café"           => false
  "1[7]", "11"             => true
  "1[7]", "77"             => false
  "[rn]ill", "Mill"        => true
}

test "a guess is searched for as anything, unless it's trusted" {
  expect pattern(marks_of("[Mi]*l? L[a]ne")) == "*L? L*NE"
  expect pattern(trusting(marks_of("[Mi]*l? L[a]ne"))) == "MI*L? LANE"
}

type Letter = a | b
type Typed = plain(Letter) | guessed(Letter) | question | star
type FewMarks = List<Typed> where it.size <= 8
type FewLetters = List<Letter> where it.size <= 8

test "a server finds just the texts that fit" (typed: FewMarks, letters: FewLetters) {
  marks = marks_of(
    "a"
      + typed
        .map(one => match one {
          :plain(letter) => "{letter.name}"
          :guessed(letter) => "[{letter.name}]"
          :question => "?"
          :star => "*"
        })
        .join("")
  )
  text = "a" + letters.map(letter => letter.name).join("")
  expect server_matches(pattern(marks), text) == fits(marks, label.capitals(text))
}
