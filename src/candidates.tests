import random
import time
import ./helpers { building_at, ranked_for }
import ./scraps
import ./worlds { House }

fn ranking(typed: Str) -> Text {
  street: [Str] = [
    "170/Mill Lane/Ashford/4021",
    "14/Mill Lane/Ashford/4021",
    "11/Mill Lane/Ashford/4021",
    "17/Mill Lane/Ashford/4021",
    "17/Hill Lane/Ashford/4022",
  ]
  ranked_for(typed, street)
    .map(one => "{one.building.number} {one.building.street}={one.doubt}")
    .join(", ")
}

test ranking {
  "17 mill lane ashford 4021" => "17 Mill Lane=0"
  "17 ?ill Lane"              => "17 Hill Lane=0, 17 Mill Lane=0"
  "1[7] Mill Lane"            => "17 Mill Lane=0, 11 Mill Lane=2, 14 Mill Lane=5, 170 Mill Lane=5"
  "~17 Mil Lane\n402?"        => "17 Mill Lane=5, 11 Mill Lane=7, 17 Hill Lane=10, 14 Mill Lane=10, 170 Mill Lane=10"
  "17 Mill Lane 4022"         => ""
  "17 Mill Lane Apt 1"        => ""
}

fn apartment_for(typed: Str) -> Apartment? {
  ranked_for(typed, ["3/Mill Lane/Ashford/4021/3/12/4b"]).first()?.apartment
}

test apartment_for {
  "3 Mill Lane Apt 12"   => :known("12")
  "Flat 4B, * Mill Lane" => :known("4b")
  "3 Mill Lane"          => :unknown
  "3 Mill Lane Apt 1?"   => :unknown
  "3 Mill Lane Apt 12*"  => :unknown
  "3 Mill Lane Apt [3]"  => :unknown
  "3 Mill Lane Apt 7"    => none
  "Mill* [Flat] 3"       => :unknown
  "Mill* *a* 3"          => :unknown
}

fn two_word_apartment_for(typed: Str) -> Apartment? {
  ranked_for(typed, ["5/Quay Street/Ashford/4022/1/1 A/B 2/2/3"]).first()?.apartment
}

test two_word_apartment_for {
  "5 Quay Street Apt 1 *"         => :unknown
  "Flat 1 ?, Quay Street"         => :unknown
  "5 Quay Street Apt 1 [A]"       => :unknown
  "5 Quay Street Apt * 2"         => :unknown
  "5 Quay Street Apt 1 A Ashford" => :known("1 A")
  "Flat B 2, 5 Quay Street"       => :known("B 2")
  "5 Quay Street Apt 1 Ashford"   => :known("1")
  "5 Quay Street Apt 3 *"         => :known("3")
}

fn quay_street_for(typed: Str) -> Apartment? {
  ranked_for(typed, ["5/Quay Street/Ashford/4022/1/2/12"]).first()?.apartment
}

// A smear may run into an apartment, through it or out of it.
test quay_street_for {
  "5 Quay St*Apt 12, Ashford"    => :known("12")
  "5 Quay *pt 12, Ashford"       => :known("12")
  "5 Quay St*t 12, Ashford"      => :known("12")
  "5 Quay St*#12 Ashford"        => :known("12")
  "5 Quay Street Apt * 12"       => :known("12")
  "5 Quay Street Apt # 12"       => :known("12")
  "5 Quay Street Apt ? 12"       => :known("12")
  "5 Quay Street A*#12"          => :known("12")
  "5 Quay Street Apt 1*ford"     => :unknown
  "5 Quay Street Apt 12*ford"    => :unknown
  "5 Quay Street #1*ford"        => :unknown
  "5 Quay Street Apt*2, Ashford" => :unknown
  "5 Quay Street A*2, Ashford"   => :unknown
  "5 Quay St*Apt*ford"           => :unknown
  "Flat 1* Street, Ashford"      => :unknown
  "Fl*uay Street"                => :unknown
  "5 Quay Street Apt [#]2"       => :unknown
  "5 Quay St*Apt [lz], Ashford"  => :unknown
  "5 Quay Street Apt 3*ford"     => none
  "5 Quay St*Apt 7, Ashford"     => none
  "5 Quay St?Apt 12, Ashford"    => none
}

fn quay_street_doubt(typed: Str) -> Int? {
  ranked_for(typed, ["5/Quay Street/Ashford/4022/1/2/12"]).first()?.doubt
}

// A wrong guess in the word or the number adds doubt, as it does anywhere else.
test quay_street_doubt {
  "5 Quay Street [Apt] 12"    => 0
  "5 Quay Street Ap[f] 12"    => 2
  "5 Quay Street Fl[x]t 1[7]" => 7
  "5 Quay Street [Xyz] 12"    => none
}

test "one letter beside a smear isn't taken for Apt, unless the label has both numbers" {
  blocks: [Str] = ["12/Mill Lodge/Ashford/4021/1/2", "5/Mill Lane/Oxford/7300/12"]
  expect ranked_for(each("12 Mill L*n*", "5 Mill Lane A*ford", "Mill L*e 12, Oxford"), blocks)
    .is_empty()
}

test "a label can't mix a current address with a former one" {
  building = building_at("14/Harbour Way/Ashford/4021")
  forms = [
    Form { address: building.address() },
    Form {
      address: building_at("12/Dock Road/Ashford/4021").address(),
      until: time.Date.of(1998, 4, 1),
    },
  ]
  var doubts = Doubts.new()
  for (typed, expected) in [
    ("14 Harbour Way", some(0)),
    ("12 Dock Road", some(1)),
    ("14 Dock Road", none),
  ] {
    expect weigh(building, forms, divisions.divide(label.parse(typed)), edit doubts)?.doubt
      == expected
  }
}

// Each house's doubt, or none if it's ruled out.
fn doubts_for(typed: Str, houses: [House]) -> List<Int?> {
  all_divisions = divisions.divide(label.parse(typed))
  var doubts = Doubts.new()
  houses.map(house => weigh(house.building, house.forms(), all_divisions, edit doubts)?.doubt)
}

test "a smear in a gap counts against no house, since it may hide nothing" (seed: u64) {
  set_time_limit(120s)
  var rng = random.new(seed)
  houses = worlds.generate(edit rng).houses
  typed = scraps.generate(edit rng, houses[0]).typed
  before = doubts_for(typed, houses) catch :illegible { return }
  for at, byte in typed.bytes {
    if byte != ' ' { continue }
    for house, doubt in doubts_for("{typed[..at]} *{typed[at..]}", houses) {
      if before[house] is some(was) { expect doubt is some(now) and now <= was }
    }
  }
}

test "however a label is damaged, its house fits, with the sender's apartment or none" (seed: u64) {
  set_time_limit(120s)
  var rng = random.new(seed)
  var doubts = Doubts.new()
  for house in worlds.generate(edit rng).houses {
    if house.building.apartments.is_empty() { continue }
    label_left = scraps.generate(edit rng, house)
    if not label_left.is_laid_out { continue }
    all_divisions = divisions.divide(label.parse(label_left.typed) catch :illegible { continue })
    found = weigh(house.building, house.forms(), all_divisions, edit doubts)
    expect found is not none
    if found?.apartment is some(:known(number)) { expect label_left.apartment == number }
  }
}
