import random
import ./fit
import ./helpers { FewLetters, FewMarks, marks_from, text_from, marks_of }
import ./worlds { pick }

fn doubt_of(typed: Str, text: Str) -> Int? { align(marks_of(typed), label.capitals(text))?.doubt }

test doubt_of {
  "M?ll L*", "Mill Lane"         => 0
  "Mill", "Hill"                 => none
  "1[7]", "17"                   => 0
  "1[7]", "11"                   => 2
  "1[1]", "17"                   => 2
  "1[7]", "14"                   => 5
  "1[7]", "1"                    => 5
  "1[7]", "107"                  => 5
  "1[7]", "170"                  => 5
  "[rn]ill", "Mill"              => 2
  "Ba[m]", "Barn"                => 2
  "Caf[e]", "Café"               => 2
  "~Mil Lone", "Mill Lane"       => 7
  "Mill [x] * Lane", "Mill Lane" => 5
}

fn readings_of(typed: Str, text: Str) -> Text? {
  align(marks_of(typed), label.capitals(text)).map(found => found.readings.join("|"))
}

test readings_of {
  "M?*ne", "Mill Lane" => "M|I|LL LA|N|E"
  "Ba[m]*", "Barn"     => "B|A|RN|"
  "1[7]", "170"        => "1|70"
}

test "there's an alignment just if the marks fit" (typed: FewMarks, letters: FewLetters) {
  marks = marks_from(typed)
  text = text_from(letters)
  found = align(marks, text.char_list())
  expect (found is not none) == fit.fits(marks, text.char_list())
  alignment = found else return
  expect alignment.readings.join("") == text
  expect (alignment.doubt == 0) == fit.fits(fit.trusting(marks), text.char_list())
}

test "that holds however the gaps fall" (seed: u64) {
  var rng = random.new(seed)
  strokes: [Str] = [" ", " ", "[ ]", "*", "?", "N", "[N]"]
  for _ in 0..20 {
    var typed = "A", text: List<Char> = ['A']
    for _ in 0..rng.below(7) { typed += pick(edit rng, strokes) }
    for _ in 0..rng.below(5) { text.push(pick(edit rng, [' ', 'N'])) }
    marks = marks_of(typed)
    expect (align(marks, text) is not none) == fit.fits(marks, text)
  }
}
