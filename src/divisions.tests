import ./helpers { as_typed }

// Each division as building/street/town/postcode.
fn divisions_of(typed: Str) -> List<Text> {
  divide(label.parse(typed))
    .map(division => Field.all.map(field => as_typed(division.fields.get(field))).join("/"))
}

test "a whole label divides in few ways" {
  expect divisions_of("12, Mill Lane\nAshford\n4021") == ["12/MILL LANE/ASHFORD/4021"]
  expect divisions_of("12 Mill Lane\nAshford 4021").sorted() == [
    "/12 MILL LANE/ASHFORD 4021/",
    "/12 MILL LANE/ASHFORD/4021",
    "12/MILL LANE/ASHFORD 4021/",
    "12/MILL LANE/ASHFORD/4021",
  ]
}

test "each layout is tried" {
  typed = each(
    "12 Mill Lane New Ash 4021",
    "Mill Lane 12, 4021 New Ash",
    "12 Mill Lane\n4021 New Ash",
    "Mill Lane 12 New Ash 4021",
  )
  expect divisions_of(typed).has("12/MILL LANE/NEW ASH/4021")
}

test "numbers may have two words" {
  expect divisions_of("12 A Mill Lane Ashford TN24 8AB").has("12 A/MILL LANE/ASHFORD/TN24 8AB")
}

test "a smear may run across fields, or hide whole ones" {
  expect divisions_of("1*ill L*ford").has("1*/*ILL L*/*FORD/")
  expect divisions_of("12 Mi*21").has("12/MI*//*21")
  expect divisions_of("* * Mill Lane *\n*\nAshford *").has("/MILL LANE/ASHFORD/")
}

test "a field stays inside its phrase" {
  expect divisions_of("Mill, Lane") == ["/MILL/LANE/"]
  expect divisions_of("Ann Lee\n12 Mill Lane\nAshford\n4021").is_empty()
}

type Key = letter | digit | space | comma | question | star | guess
type Keys = List<Key> where it.size <= 14

test "a division has each mark once, apart from gaps and smears" (keys: Keys) {
  typed = keys.map(key => ["a", "1", " ", ",", "?", "*", "[b]"][Int(key)]).join("")
  scraps = label.parse("a" + typed)
  for division in divide(scraps) {
    used = Field.all.flat_map(field => copy division.fields.get(field))
    for mark in scraps.phrases.join([]) {
      if not mark.is_gap() and mark.ink is not :smear {
        expect used.count(other => other == mark) == 1
      }
    }
  }
}
