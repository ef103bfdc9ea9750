import ./helpers { FewLetters, FewMarks, marks_from, text_from, marks_of, server_matches }

fn typed_fits(typed: Str, text: Str) -> Bool { fits(marks_of(typed), label.capitals(text)) }

test typed_fits {
  "mill lane", "Mill Lane"     => true
  "mill", "Mill Lane"          => false
  "Mill Ln", "Mill Lane"       => false
  "M?ll L*n*", "Mill Lane"     => true
  "Mill?", "Mill"              => false
  "Mill*", "Mill"              => true
  "Caf?", "Cafe\u{301}"        => true
  "STRAẞE", "Straße"           => true
  "Cafe", "Café"               => false
  "1[7]", "11"                 => true
  "1[7]", "77"                 => false
  "[rn]ill", "Mill"            => true
  "Mill * Lane", "Mill Lane"   => true
  "Mill * Lane", "Mill Dolane" => false
  "Mill ? Lane", "Mill Lane"   => false
  "Mill?* Lane", "Mill Lane"   => false
}

test "a guess is searched for as anything, unless it's trusted" {
  expect pattern(marks_of("[Mi]*l? L[a]ne")) == "*L? L*NE"
  expect pattern(trusting(marks_of("[Mi]*l? L[a]ne"))) == "MI*L? LANE"
}

test "a server finds just the texts that fit" (typed: FewMarks, letters: FewLetters) {
  marks = marks_from(typed)
  text = text_from(letters)
  expect server_matches(pattern(marks), text) == fits(marks, text.char_list())
}
