// These tests run the real main against fake servers, on a simulated network and clock.
import json
import random
import time
import server/scenarios {
  Behavior, CommandResult, Peers, peer_address, run_command, set_peer, set_peer_behavior,
  write_file,
}
import ./address { Address }
import ./fakes { Servers }
import ./handwriting
import ./history { Street }
import ./scraps { Scraps }
import ./worlds { World }

with scenarios
with Peers = Servers {}

fn with_servers(story: fn()) {
  variables: [Str] = [
    "DIRECTORY_URL={peer_address("directory")}",
    "HISTORY_URL={peer_address("history")}",
  ]
  scenarios.run(main, autostart: false, settings: variables, story)
}

// Ashford's Harbour Way was Fish Row and then Dock Road, and two of its houses were renumbered.
const harbour_way = `
  {"name": "Harbour Way", "town": "Ashford", "postcodes": ["4021"], "changes": [
    {"on": "1980-01-01", "former_name": "Fish Row"},
    {"on": "1998-04-01", "former_name": "Dock Road"},
    {"on": "2010-06-01", "moves": [{"from": "90", "to": "12"}, {"from": "12", "to": "14"}]}]}
  `

// Two towns, each with the same three streets of 25 houses, and one block of apartments.
fn with_towns(story: fn()) {
  for (town, postcode) in [("Ashford", "4021"), ("Oxford", "7300")] {
    for street in ["Mill Lane", "Hill Lane", "Harbour Way"] {
      for number in 1..=25 { Peers.add("{number}/{street}/{town}/{postcode}") }
    }
  }

  Peers.add("5/Quay Street/Ashford/4022/1/2/12")
  Peers.add_past(json.decode<Street>(harbour_way))
  with_servers(story)
}

fn recover(typed: Str, options: Str = "") -> CommandResult { run_command(options, input: typed) }

// The exit code and the first line.
fn outcome(typed: Str, options: Str = "") -> Text {
  run = recover(typed, options)
  "{run.exit_code} {run.stdout.cut('\n').0}"
}

// A row of the ranking. `was` is a former number and street, and the date until which it had them.
data Row { doubt: Int, address: Text, was: Text? }

fn shown(run: CommandResult) -> List<Row> {
  ranking = run.stdout.cut_text("Rank  Doubt  Address\n").1 else return []
  ranking.cut_text("\n\n").0.lines().map(line => {
    (address, was) = line[13..].trim_suffix(" (apartment unknown)").cut_text(" (was ")
    doubt = line[6..11].trim().to_int() else panic("a row has its doubt")
    Row { doubt, address, was: was.map(former => copy former.trim_suffix(")")) }
  })
}

const unread = "No recommendation: some lists weren't read in full."

test "a damaged label is recovered from one narrow list" {
  with_towns(() => {
    expect outcome("24 M?ll L*\n*ford 40??") == "0 Deliver to: 24 Mill Lane, Ashford 4021"
    expect Peers.listed == ["number=24"] and Peers.rows_sent == 6
    expect Set.of(Peers.counted).size == Peers.counted.size
  })
}

test "two fields are searched together when each alone is broad" {
  with_towns(() => {
    expect recover("1? Mill Lane, Oxford", "--top 2") == CommandResult {
      exit_code: 1,
      stdout: """
        No recommendation: no address clearly leads.

        Rank  Doubt  Address
           1      0  10 Mill Lane, Oxford 7300
           2      0  11 Mill Lane, Oxford 7300
          and 8 more

        Look again at line 1, column 2:
          "0" points to 10 Mill Lane, Oxford 7300
          "1" points to 11 Mill Lane, Oxford 7300
          and 8 more

        """,
    }

    expect Peers.listed == ["number=1?&street=MILL LANE"]
  })
}

test "a label that counts rule out fetches nothing" {
  with_towns(() => {
    expect outcome("99 Mill Lane") == "1 No recommendation: no address fits the certain characters."
    expect Peers.listed.is_empty()
  })
}

test "nothing is recommended unless the rival lists were read in full" {
  with_towns(() => {
    expect outcome("[20] Mill Lane, Oxford", "--max-rows 25")
      == "0 Deliver to: 20 Mill Lane, Oxford 7300"
    expect outcome("[20] Mill Lane, Oxford", "--max-rows 24") == "1 {unread}"

    Peers.miscount()
    expect outcome("20 Mill Lane, Oxford") == "3 {unread}"
  })
}

test "when a list is too long, the guesses are followed up, though nothing is recommended" {
  with_towns(() => {
    run = recover("~20 Mill Lone\n~Oxford", "--max-rows 30 --top 1")
    expect run.exit_code == 1 and run.stdout.starts_with("""
      {unread}
        - too many to read: the whole directory (151 addresses)

      Rank  Doubt  Address
         1      2  20 Mill Lane, Oxford 7300
      """)
    expect Peers.rows_sent <= 30
  })
}

test "one fitting address in the start of a list isn't recommended" {
  with_towns(() => {
    expect recover("Mill Lane, Oxford", "--max-rows 1").stdout == """
      {unread}
        - too many to read: street MILL LANE and town OXFORD (25 addresses)

      Rank  Doubt  Address
         1      0  1 Mill Lane, Oxford 7300

      """
  })
}

test "a directory that fails, or talks nonsense, is reported" {
  with_towns(() => {
    path = each("/count", "/addresses")
    set_peer_behavior(
      "directory",
      each(
        Behavior { path, response: :status(503) },
        Behavior { path, response: :status(404) },
        Behavior { path, delay: 1m },
        Behavior { path, body: "<html>" },
        Behavior { path, body: `{"count":-1,"total":-1,"items":[]}` },
      ),
    )
    run = recover("20 Mill Lane, Oxford")
    expect run.exit_code == 3 and run.stdout.starts_with("{unread}\n  - the directory failed: ")
  })
}

test "the pages that came before a failure are ranked" {
  with_towns(() => {
    Peers.go_down_after("directory", pages: 2)
    run = recover("Mill Lane, Oxford", "--top 99")
    expect run.exit_code == 3 and shown(run).size == 14
    expect run.stdout.contains("  - the directory failed: the peer responded with 503\n")
  })
}

test "a former address is followed to the current one" {
  with_towns(() => {
    expect outcome("3 Dock Road") == "0 Deliver to: 3 Harbour Way, Ashford 4021"
    expect outcome("90 Harb*, Ashford") == "0 Deliver to: 12 Harbour Way, Ashford 4021"
    expect outcome("90, *, 4021") == "0 Deliver to: 12 Harbour Way, Ashford 4021"
    expect recover("12 F?sh Row\n4021").stdout == """
      Deliver to: 14 Harbour Way, Ashford 4021

      Rank  Doubt  Address
         1      1  14 Harbour Way, Ashford 4021 (was 12 Fish Row until 1980-01-01)

      """
    expect outcome("3 Dock Road, Oxford").starts_with("1 No recommendation: no address fits")
  })
}

test "a renamed street is searched in each of its postal codes" {
  Peers.add("1/Harbour Way/Ashford/4021")
  Peers.add("2/Harbour Way/Ashford/4022")
  Peers.add("2/Dock Road/Oxford/7300")
  Peers.add_past(Street { ..json.decode<Street>(harbour_way), postcodes: ["4021", "4022"] })
  with_servers(() => {
    expect outcome("2 Dock Road, Ashford") == "0 Deliver to: 2 Harbour Way, Ashford 4022"
    expect outcome("2 Dock Road") == "1 No recommendation: no address clearly leads."
  })
}

test "a postal code's list doesn't stand in for a rival's" {
  for town in ["Ash", "Oak"] { Peers.add("41/Mill Way/{town}/40") }
  Peers.add("1/Mill Way/Ash/41")
  with_servers(() => {
    expect shown(recover("Mill Way 41")).size == 3
    expect Peers.listed == ["postcode=41", "number=41"]
  })
}

test "a smear may touch an apartment" {
  with_towns(() => {
    expect outcome("5 Quay St*Apt 12, Ashford")
      == "0 Deliver to: 5 Quay Street, Apt 12, Ashford 4022"
    expect shown(recover("5 Quay Street Apt 1*ford")).map(row => row.address)
      == ["5 Quay Street, Ashford 4022"]
  })
}

test "a smear between two words may hide a word, or nothing" {
  for street in ["Mill Lane", "Mill Pond Lane"] { Peers.add("12/{street}/Ashford/4021") }
  with_servers(() => {
    run = recover(each("12 Mill * Lane, Ashford", "~12 Mill * Lane"))
    expect run.exit_code == 1 and shown(run).map(row => row.doubt) == [0, 0]
    expect run.stdout.ends_with("""
        nothing points to 12 Mill Lane, Ashford 4021
        "POND" points to 12 Mill Pond Lane, Ashford 4021

      """)
  })
}

test "a number that has changed hands is too close to call" {
  with_towns(() => {
    expect recover("12 Harbour Way, Ashford").stdout == """
      No recommendation: no address clearly leads.

      Rank  Doubt  Address
         1      0  12 Harbour Way, Ashford 4021
         2      1  14 Harbour Way, Ashford 4021 (was 12 Harbour Way until 2010-06-01)

      No unreadable spot tells the leading addresses apart.

      """
  })
}

test "what a spot really says never points away from the right address" {
  for street in ["Mill Hill", "Mill Lane", "Mill Road"] { Peers.add("17/{street}/Ashford/4021") }
  with_servers(() => {
    // The first smear hides "il" whichever street it is.
    advice = recover("17 M*l*, Ashford, 4021").stdout.cut_text("Look again ").1
    expect advice?.starts_with("at line 1, column 7:") == true
    expect advice?.contains(`" LANE" points to 17 Mill Lane`) == true
  })
}

test "a spot may say what a former address had there" {
  with_towns(() => {
    expect recover("12, *, Ashford").stdout.contains(`"DOCK ROAD" points to 14 Harbour Way`)
    expect recover("1? Harbour Way, Ashford").stdout
      .contains(`"2" points to 12 Harbour Way, Ashford 4021, or 1 more`)
  })
}

test "an address that only lay between two changes of one day never existed" {
  moved = `{"on": "1998-04-01", "moves": [{"from": "12", "to": "14"}, {"from": "90", "to": "12"}]}`
  renamed = `{"on": "1998-04-01", "former_name": "Dock Road"}`
  in_order: [Str] = if each(true, false) { [moved, renamed] } else { [renamed, moved] }
  changes = in_order.map(change => json.decode<history.Change>(change))
  Peers.add_past(Street { name: "Harbour Way", town: "Ashford", postcodes: ["4021"], changes })
  for number in [12, 14] { Peers.add("{number}/Harbour Way/Ashford/4021") }
  with_servers(() => {
    expect outcome("14 Dock Road").starts_with("1 No recommendation: no address fits")
    expect outcome("12 Dock Road") == "0 Deliver to: 14 Harbour Way, Ashford 4021"
    expect outcome("90 Harbour Way").starts_with("1 No recommendation: no address fits")
  })
}

test "where two streets were joined, one's moves don't take the other's mail" {
  changes = [
    `{"on": "1998-04-01", "former_name": "Dock Road"}`,
    `{"on": "1998-04-01", "former_name": "Fish Row", "moves": [{"from": "1", "to": "101"}]}`,
  ].map(change => json.decode<history.Change>(change))
  Peers.add_past(Street { name: "Harbour Way", town: "Ashford", postcodes: ["4021"], changes })
  for number in [1, 101] { Peers.add("{number}/Harbour Way/Ashford/4021") }
  with_servers(() => {
    expect outcome("1 Dock Road") == "1 No recommendation: no address clearly leads."
  })
}

test "without the whole history, current addresses are ranked but not recommended" {
  with_towns(() => {
    set_peer_behavior(
      "history",
      each(
        Behavior { response: :status(500) },
        Behavior { response: :status(404) },
        Behavior { body: `{"total":1,"items":[]}` },
      ),
    )
    run = recover("12 Harbour Way, Ashford")
    expect run.exit_code == 3 and run.stdout.starts_with("{unread}\n  - the history server")
    expect run.stdout.ends_with("   1      0  12 Harbour Way, Ashford 4021\n")
  })
}

test "too many changed streets hold back a recommendation" {
  with_towns(() => {
    for name in ["Mill Road", "Mill Way"] {
      Peers.add_past(Street { name, town: "Oxford", postcodes: ["7300"], changes: [] })
    }

    expect outcome("3, Mill *, Oxford", "--max-rows 2") == "0 Deliver to: 3 Mill Lane, Oxford 7300"
    run = recover("3, Mill *, Oxford", "--max-rows 1")
    expect run.exit_code == 1 and run.stdout.starts_with("{unread}\n  - too many changed streets")
  })
}

test "the label may be in a file" {
  with_towns(() => {
    write_file("label.txt", "Flat 12\nQuay St*\n")
    expect outcome("", "label.txt") == "0 Deliver to: 5 Quay Street, Apt 12, Ashford 4022"
  })
}

test "the options may be as large as an Int" {
  with_towns(() => {
    options = "--top {Int.max_value()} --max-rows {Int.max_value()}"
    expect outcome("3 Dock Road", options) == "0 Deliver to: 3 Harbour Way, Ashford 4021"
  })
}

test "bad input is refused before any call" {
  with_servers(() => {
    expect recover("1[2") == CommandResult {
      exit_code: 2,
      stderr: "half-an-address: line 1, column 2: this [ isn't closed on its line\n",
    }

    expect run_command("", input: [0xff]).exit_code == 2
    expect recover("12 Mill Lane", each("missing.txt", "--top 0", "DIRECTORY_URL=")).exit_code == 2
    expect Peers.counted.is_empty()
  })
}

// ## Generated towns and damage

type Few = Int where 0 <= it <= 2
data House { number: Few, street: Few, is_renumbered: Bool, has_apartments: Bool }
type Houses = List<House> where 1 <= it.size <= 8
type Harm = intact | blotted | smeared | guessed | misguessed
type Harms = List<Harm> where it.size <= 30

// Street 0 used to have street 1's name, and a renumbered house used to have a lower number.
const numbers: List<Text> = ["1", "11", "17", "71"]
const street_names: List<Text> = ["Mill Way", "Hill Way", "Hall Row"]

fn add_houses(houses: [House]) {
  var placed = Set<(Int, Int)>(), moves = List.filled(3, List<history.Move>())
  for house in houses {
    if placed.has((house.street, house.number)) { continue }
    placed.add((house.street, house.number))
    apartments = if house.has_apartments { "/8/9" } else { "" }
    Peers.add("{numbers[house.number + 1]}/{street_names[house.street]}/Ash/40{apartments}")
    moves[house.street].push(history.Move {
      from: old_number(house),
      to: numbers[house.number + 1],
    })
  }

  on = time.Date.of(2000, 1, 1) else panic("a real date")
  for street, name in street_names {
    former_name: Text? = if street == 0 { street_names[1] } else { none }
    changes: List<history.Change> = [history.Change { on, former_name, moves: moves[street] }]
    Peers.add_past(Street { name, town: "Ash", postcodes: ["40"], changes })
  }
}

fn old_number(house: House) -> Text {
  numbers[house.number + if house.is_renumbered { 0 } else { 1 }]
}

// Only a smear can hide the gap between two fields.
fn damaged(written: Str, harms: [Harm]) -> Text {
  var typed = ""
  for at, character in written.char_list() {
    harm = harms.get(at) else Harm.intact
    typed += match harm {
      :smeared => "*"
      _ if character is ' ' | '\n' => "{character}"
      :intact => "{character}"
      :blotted => "?"
      :guessed => "[{character}]"
      :misguessed => "[x]"
    }
  }

  typed
}

test "however a label is damaged, its house is ranked, and no other is recommended" (
  houses: Houses,
  harms: Harms,
  is_old: Bool,
  is_continental: Bool,
) {
  set_time_limit(120s)
  add_houses(houses)
  house = houses[0]
  number = if is_old { old_number(house) } else { numbers[house.number + 1] }
  street = street_names[if is_old and house.street == 0 { 1 } else { house.street }]
  written: Text = if is_continental {
    "{street} {number}\n40 Ash"
  } else {
    "{number} {street}\nAsh 40"
  }

  typed = damaged(written, harms)
  _ = label.parse(typed) catch :illegible { return }

  with_servers(() => {
    run = recover(typed)
    truth = " {numbers[house.number + 1]} {street_names[house.street]}, Ash 40"
    expect run.stdout.lines()
      .any(line => line.contains(" {truth}") and not line.contains("points to"))
    expect not run.stdout.contains("Apt") and not run.stdout.contains("read in full")
    if house.has_apartments { expect not run.stdout.starts_with("Deliver to:{truth}") }
    if run.exit_code == 0 and not typed.contains("[x]") {
      expect run.stdout.starts_with("Deliver to:{truth}\n")
    }
  })
}

// ## Generated histories and layouts

fn add_world(world: World) {
  for house in world.houses { Peers.add_building(house.building) }
  for street in world.streets { Peers.add_past(street) }
}

fn printed_as(house: worlds.House, apartment: Str = "") -> Text {
  home = house.building
  "{home.number} {home.street}{apartment}, {home.town} {home.postcode}"
}

// The house that a row shows, and the apartment that it gives, which has to be one of the house's.
fn house_in(row: Row, world: World) -> (worlds.House, Text?) {
  for house in world.houses {
    if printed_as(house) == row.address { return (house, none) }
    for number in house.building.apartments {
      if printed_as(house, ", Apt {number}") == row.address { return (house, number) }
    }
  }

  panic("{row.address} isn't in the directory")
}

fn has_in_order(text: Str, characters: [Char]) -> Bool {
  var found = 0
  for character in text.upper_ascii().chars {
    if characters.get(found) == character { found += 1 }
  }

  found == characters.size
}

// Whether some way of writing the address has every certain character, in order.
fn could_have_been(label_left: Scraps, at: Address, apartments: [Text]) -> Bool {
  certain = label_left.certain()
  words = ["Apt.#", "Apartment#", "Flat#", "Suite#", "Unit#"]
  inserts = apartments.flat_map(number => words.map(word => "{word}{number}")) + [""]
  [(at.building, at.street), (at.street, at.building)].any(((a, b)) => {
    [(at.town, at.postcode), (at.postcode, at.town)].any(((c, d)) => {
      parts: List<Text> = [a, b, c, d]
      [0, 1, 2, 3, 4].any(split => inserts.any(apartment => {
        has_in_order(parts[..split].join("") + apartment + parts[split..].join(""), certain)
      }))
    })
  })
}

// The doubt of each house that fits, with no searching and no working back from the changes.
fn weigh_every_house(world: World, typed: Str) -> List<(Int, Text)> {
  all_divisions = divisions.divide(label.parse(typed))
  var doubts = handwriting.Doubts.new()
  world.houses
    .filter_map(
      house => candidates.weigh(house.building, house.forms(), all_divisions, edit doubts)
        .map(found => (found.doubt, printed_as(house)))
    )
    .sorted()
}

fn check_rules(world: World, truth: worlds.House, label_left: Scraps, max_rows: Int) {
  run = recover(label_left.typed, "--top 99 --max-rows {max_rows}")
  expect run.exit_code <= 1
  var ranked = List<(Int, Text)>()
  for row in shown(run) {
    (house, apartment) = house_in(row, world)
    ranked.push((row.doubt, printed_as(house)))

    // Rule 1, for the very address that the row says it matched.
    expect house.forms().any(form => {
      was = form.until.map(date => "{form.address.building} {form.address.street} until {date}")
      was == row.was and could_have_been(label_left, form.address, house.building.apartments)
    })

    // Rule 4.
    if apartment is some(number) {
      spaced = label_left.typed.replace("[#]", " ").replace("#", " ").replace(",", " ")
      expect " {spaced.words().list().join(" ")} ".contains(" {number} ")
      if label_left.is_laid_out and house == truth { expect label_left.apartment == number }
    }
  }

  // Rule 3.
  if run.stdout.starts_with(unread) {
    expect run.exit_code == 1 and max_rows < 1000
    return
  }

  expect ranked.sorted() == weigh_every_house(world, label_left.typed)

  // Rule 5.
  if label_left.is_laid_out {
    expect ranked.any(((_, house)) => house == printed_as(truth))
  }

  // Rule 2.
  expect run.stdout.starts_with("Deliver to: ") == (run.exit_code == 0)
  if run.exit_code == 0 {
    expect run.stdout.starts_with("Deliver to: {shown(run)[0].address}\n")
    expect ranked[1..].all(((doubt, _)) => doubt >= ranked[0].0 + 4)
    if label_left.is_laid_out and not label_left.has_wrong_guess {
      expect ranked[0].1 == printed_as(truth)
    }
  }
}

test "the rules hold in any town, for any layout and damage" (seed: u64) {
  set_time_limit(120s)
  var rng = random.new(seed)
  world = worlds.generate(edit rng)
  add_world(world)
  with_servers(() => {
    for truth in world.houses.first_items(4) {
      label_left = scraps.generate(edit rng, truth)
      _ = label.parse(label_left.typed) catch :illegible { continue }
      check_rules(world, truth, label_left, worlds.pick(edit rng, [3, 12, 1000, 1000]))
    }
  })
}

// ## Faults

test "whatever fails, one of two equal rivals is never recommended" {
  with_towns(() => {
    run = simulate(() => recover("12 Harbour Way, Ashford"))
    expect not run.stdout.contains("Deliver to") and run.exit_code != 0
    if run.exit_code == 1 { expect run.stdout.contains("(was 12 Harbour Way") }
  })
}

test "whenever a server goes down, all that was sent is ranked, and it isn't asked again" {
  on = time.Date.of(2000, 1, 1) else panic("a real date")
  for n in 10..26 {
    for number in 1..=9 { Peers.add("{number}/Quay {n}/Ash/4021") }
    changes: List<history.Change> = [history.Change { on, former_name: "Dock {n}" }]
    Peers.add_past(Street { name: "Quay {n}", town: "Ash", postcodes: ["4021"], changes })
  }

  server = each("directory", "history")
  Peers.go_down_after(server, pages: each(1..=6))
  with_servers(() => {
    run = recover("Dock ??, Ash", "--top 999")
    expect shown(run).size == Peers.rows_sent
    if server == "history" { expect shown(run).size == 9 * Peers.streets_sent }
    expect (run.exit_code, Peers.refused) is (1, 0) | (3, 3)
  })
}

test "flaky servers give the right address or own up" {
  with_towns(() => {
    set_peer("directory", :flaky(20))
    set_peer("history", :flaky(20))
    run = simulate(only: [], () => recover("[1]2 Fish Row, Ashford"))
    expect run.exit_code == 3
      or run.stdout.starts_with("Deliver to: 14 Harbour Way, Ashford 4021\n")
    expect (run.exit_code == 3) == run.stdout.starts_with(unread)
  })
}
