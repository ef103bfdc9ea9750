import ./helpers { as_typed }

// Each division as building/street/town/postcode.
fn divisions_of(typed: Str) -> List<Text> {
  divide(label.parse(typed))
    .map(division => Field.all.map(field => as_typed(division.fields.get(field))).join("/"))
}

test "a whole label divides in few ways" {
  expect divisions_of("12, Mill Lane\nAshford\n4021") == ["12/MILL LANE/ASHFORD/4021"]
  expect divisions_of("12 Mill Lane\nAshford 4021").sorted() == [
    "/12 MILL LANE/ASHFORD 4021/",
    "/12 MILL LANE/ASHFORD/4021",
    "12/MILL LANE/ASHFORD 4021/",
    "12/MILL LANE/ASHFORD/4021",
  ]
}

test "each layout is tried" {
  typed = each(
    "12 Mill Lane New Ash 4021",
    "Mill Lane 12, 4021 New Ash",
    "12 Mill Lane\n4021 New Ash",
    "Mill Lane 12 New Ash 4021",
  )
  expect divisions_of(typed).has("12/MILL LANE/NEW ASH/4021")
}

test "numbers may have two words" {
  expect divisions_of("12 A Mill Lane Ashford TN24 8AB").has("12 A/MILL LANE/ASHFORD/TN24 8AB")
  expect divisions_of("12 * A Mill Lane TN24 * 8AB").has("12 * A/MILL LANE//TN24 * 8AB")
  expect divisions_of("12 bis Mill Lane 1012 AB Ash").has("12 BIS/MILL LANE/ASH/1012 AB")
}

test "a smear may run across fields, or hide whole ones" {
  expect divisions_of("1*ill L*ford").has("1*/*ILL L*/*FORD/")
  expect divisions_of("12 Mi*21").has("12/MI*//*21")
  expect divisions_of("* * Mill Lane *\n*\nAshford *").has("/MILL LANE/ASHFORD/")
}

test "a field stays inside its phrase" {
  expect divisions_of("Mill, Lane") == ["/MILL/LANE/"]
  expect divisions_of("Ann Lee\n12 Mill Lane\nAshford\n4021").is_empty()
}

// The apartments of the divisions that find 12 Mill Lane, Ashford.
fn apartments_of(typed: Str) -> Text {
  divide(label.parse(typed))
    .filter(
      division => as_typed(division.fields.street) == "MILL LANE"
        and as_typed(division.fields.building) == "12"
    )
    .filter(division => as_typed(division.fields.town) == "ASHFORD")
    .map(division => as_typed(division.apartment))
    .join("|")
}

test apartments_of {
  "Flat 3, 12 Mill Lane, Ashford, 4021"  => "3"
  "12 Mill Lane Apt. #3B Ashford 4021"   => "3B"
  "12 Mill Lane #1?, Ashford, 4021"      => "1?"
  "12 Mill Lane, A?[t] *, Ashford, 4021" => "*"
  "12 Mill Lane, ??? 3, Ashford, 4021"   => ""
}

test "each word that README.md lists announces an apartment" {
  word = each("Apt", "Apartment", "Flat", "Unit", "Suite", "#")
  expect apartments_of("12 Mill Lane {word} 3, Ashford, 4021") == "3"
}

test "a # may follow the word, however it's spaced or damaged" {
  word = each("", "Apt", "Apt.", "Apartment", "Flat", "Unit", "Suite")
  sign = each("#", " #", "# ", " # ", " [#] ", " *# ", " #* ")
  expect apartments_of("12 Mill Lane, {word}{sign}3, Ashford, 4021").split('|').has("3")
}

test "a street may be named Flat" {
  expect divisions_of("12 Flat Rock Road, Ashford").has("12/FLAT ROCK ROAD/ASHFORD/")
}

table Key  | typed: Str {
  hash     | "#"
  letter   | "x"
  digit    | "1"
  space    | " "
  comma    | ","
  question | "?"
  star     | "*"
  guess    | "[b]"
  apt      | " Apt "
  flat_end | "at"
  unit_top | " U"
}

type Keys = List<Key> where it.size <= 14

fn is_within(piece: [Mark], phrase: [Mark]) -> Bool {
  for end in piece.size..phrase.size + 1 {
    if phrase[end - piece.size..end] == piece { return true }
  }

  false
}

test "a division cuts phrases into pieces, and loses only gaps and smears" (keys: Keys) {
  scraps = label.parse("x" + keys.map(key => copy key.typed).join(""))
  for division in divide(scraps) {
    pieces = Field.all.map(field => copy division.fields.get(field))
      + [division.announcement, division.apartment]
    expect pieces.all(piece => scraps.phrases.any(phrase => is_within(piece, phrase)))

    used = pieces.join([])
    for mark in scraps.phrases.join([]) {
      if not mark.is_gap() and mark.ink is not :smear {
        expect used.count(other => other == mark) == 1
      }
    }

    expect division.announcement.is_empty() == division.apartment.is_empty()
    expect not division.announcement.any(mark => mark.ink is :certain('X' | '1'))
  }
}
