import random
import ./fit
import ./helpers { FewLetters, FewMarks, marks_from, text_from, marks_of }
import ./worlds { pick }

fn doubt_of(typed: Str, text: Str) -> Int? { doubt(marks_of(typed), label.capitals(text)) }

test doubt_of {
  "M?ll L*", "Mill Lane"         => 0
  "Mill", "Hill"                 => none
  "1[7]", "17"                   => 0
  "1[7]", "11"                   => 2
  "1[1]", "17"                   => 2
  "1[7]", "14"                   => 5
  "1[7]", "1"                    => 5
  "1[7]", "107"                  => 5
  "1[7]", "170"                  => 5
  "[rn]ill", "Mill"              => 2
  "Ba[m]", "Barn"                => 2
  "Caf[e]", "Café"               => 2
  "~Mil Lone", "Mill Lane"       => 7
  "Mill [x] * Lane", "Mill Lane" => 5
}

fn readings_of(typed: Str, text: Str) -> Text {
  readings(marks_of(typed), label.capitals(text))
    .map(own => own.keys().sorted().join("/"))
    .join("|")
}

test readings_of {
  "M?*ne", "Mill Lane" => "M|I|LL LA|N|E"
  "Ba[m]*", "Barn"     => "B|A|RN|"
  "1[7]", "170"        => "1|70"
  "M*l*", "Mill"       => "M|I/IL|L|/L"
  "[rn]ill", "Mill"    => "M||I|L|L"
  "[mr]", "mnrr"       => "M/MN/MNR|NRR/R/RR"
}

test "there's an alignment just if the marks fit" (typed: FewMarks, letters: FewLetters) {
  marks = marks_from(typed)
  text = text_from(letters)
  found = doubt(marks, text.char_list())
  expect (found is not none) == fit.fits(marks, text.char_list())
  if found is none { return }
  expect (found == 0) == fit.fits(fit.trusting(marks), text.char_list())

  // Each of a mark's readings goes with some of the others' to make the text.
  options = readings(marks, text.char_list())
  for at, own in options {
    expect not own.is_empty()
    for reading in own {
      expect can_spell(options[..at] + [Set.of([copy reading])] + options[at + 1..], text)
    }
  }
}

fn can_spell(options: [Set<Text>], text: Str) -> Bool {
  first = options.first() else return text.is_empty()
  first.any(start => text.strip_prefix(start) is some(rest) and can_spell(options[1..], rest))
}

test "that holds however the gaps fall" (seed: u64) {
  var rng = random.new(seed)
  strokes: [Str] = [" ", " ", "[ ]", "*", "?", "N", "[N]"]
  for _ in 0..20 {
    var typed = "A", text: List<Char> = ['A']
    for _ in 0..rng.below(7) { typed += pick(edit rng, strokes) }
    for _ in 0..rng.below(5) { text.push(pick(edit rng, [' ', 'N'])) }
    marks = marks_of(typed)
    expect (doubt(marks, text) is not none) == fit.fits(marks, text)
  }
}
