import ./helpers { as_typed }

fn phrases_of(typed: Str) -> Text {
  parse(typed).phrases.map(phrase => as_typed(phrase)).join("|")
}

test phrases_of {
  "12 Mill Lane\r\nAshford, 4021\n" => "12 MILL LANE|ASHFORD|4021"
  "  1?  M**l\t[La]ne ,,\n\n"       => "1? M*L [LA]NE"
  "12\n ~ Mi?l Lane\nAshford"       => "12|[MI]?[L LANE]|ASHFORD"
  "\u{feff}Cafe\u{301}\u{a0}Row"    => "CAFÉ ROW"
  "a[b ] c [ d]"                    => "A[B] C [D]"
  "a~b"                             => "A~B"
}

test "a mark knows where it was typed" {
  expect parse("12\n\n~é[a]?").phrases[1][2].place == Place { line: 3, column: 6 }
}

test "mistakes are refused, with their place" {
  expect parse("12\nM[ill\nLane]") fails :unclosed_bracket(Place { line: 2, column: 2 })
  expect parse("1]") fails :stray_bracket(Place { line: 1, column: 2 })
  expect parse("[[1]]") fails :stray_bracket(Place { line: 1, column: 2 })
  expect parse("1\u{1b}") fails :control_character(Place { line: 1, column: 2 })
  expect parse(each("", "\n", "?? *", "~", "[ ]")) fails :illegible
}

test "any text is refused or gives tidy phrases" (typed: Text) {
  parsed = parse(typed) catch _ { return }
  for phrase in parsed.phrases {
    expect not phrase[0].is_gap() and not phrase[phrase.size - 1].is_gap()
  }
}

// Some letters and digits, and the punctuation that isn't part of the notation.
const ordinary = `ABZ0189!"#$%&'()+-./:;<=>@\^_{|}ÉßΩ`

test "each ordinary character is kept, as certain" { expect phrases_of(ordinary) == ordinary }

type Stroke = plain(u8) | guessed(u8) | blot | smear | gap | comma
data Line { is_uncertain: Bool, strokes: List<Stroke> }

test "every character and blot is kept in order, and is as sure as it was typed" (
  lines: List<Line>,
) {
  characters = ordinary.char_list()
  var typed = "A", expected: List<Ink> = [:certain('A')]
  for line in lines {
    typed += if line.is_uncertain { "\n~" } else { "\n" }
    for stroke in line.strokes {
      match stroke {
        :plain(pick) | :guessed(pick) => {
          character = characters[pick % characters.size]
          typed += if stroke is :plain(_) { "{character}" } else { "[{character}]" }
          is_certain = stroke is :plain(_) and not line.is_uncertain
          expected.push(if is_certain { :certain(character) } else { :guess(character) })
        }
        :blot => {
          typed += "?"
          expected.push(:blot)
        }
        :smear => typed += "*"
        :gap => typed += " "
        :comma => typed += ","
      }
    }
  }

  marks = parse(typed).phrases.join([]).filter(mark => not mark.is_gap() and mark.ink is not :smear)
  expect marks.map(mark => mark.ink) == expected
}
