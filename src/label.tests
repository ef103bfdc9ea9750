import ./helpers { as_typed }

fn phrases_of(typed: Str) -> Text {
  parse(typed).phrases.map(phrase => as_typed(phrase)).join("|")
}

test phrases_of {
  "12 Mill Lane\r\nAshford, 4021\n" => "12 MILL LANE|ASHFORD|4021"
  "  1?  M**l\t[La]ne ,,\n\n"       => "1? M*L [LA]NE"
  "12\n ~ Mi?l Lane\nAshford"       => "12|[MI]?[L LANE]|ASHFORD"
  "\u{feff}Cafe\u{301}\u{a0}Row"    => "CAFÉ ROW"
  "a[b ] c [ d]"                    => "A[B] C [D]"
  "a~b"                             => "A~B"
}

test "a mark knows where it was typed" {
  expect parse("12\n\n~é[a]?").phrases[1][2].place == Place { line: 3, column: 6 }
}

test "mistakes are refused, with their place" {
  expect parse("12\nM[ill\nLane]") fails :unclosed_bracket(Place { line: 2, column: 2 })
  expect parse("1]") fails :stray_bracket(Place { line: 1, column: 2 })
  expect parse("[[1]]") fails :stray_bracket(Place { line: 1, column: 2 })
  expect parse("1\u{1b}") fails :control_character(Place { line: 1, column: 2 })
  expect parse(each("", "\n", "?? *", "~", "[ ]")) fails :illegible
}

test "any text is refused or gives tidy phrases" (typed: Text) {
  parsed = parse(typed) catch _ { return }
  for phrase in parsed.phrases {
    expect not phrase[0].is_gap() and not phrase[phrase.size - 1].is_gap()
  }
}
