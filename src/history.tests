import random
import ./helpers { building_at }
import ./worlds

// The changes are out of order, as a server may send them.
const harbour_way = `
  {"name": "Harbour Way", "town": "Ashford", "postcodes": ["4021"], "changes": [
  {"on": "1980-01-01", "former_name": "Fish Row", "moves": [{"from": "1", "to": "12"}]},
  {"on": "2010-01-01", "moves": [
    {"from": "12", "to": "14"}, {"from": "14", "to": "16"},
    {"from": "20", "to": "20a"}, {"from": "20", "to": "20b"},
    {"from": "30", "to": "30"}, {"from": "32", "to": "30"}]},
  {"on": "1998-04-01", "former_name": "Dock Road"}]}
  `

fn formerly(written: Str, streets: [Str] = [harbour_way]) -> Text {
  var register = Register.new()
  for street in streets { register.add(json.decode<Street>(street)) }
  register.forms(building_at(written))[1..]
    .map(form => "{form.address.building} {form.address.street} {form.until?.year else 0}")
    .join(", ")
}

test "renamings and renumberings are followed back in order" {
  expect formerly("3/HARBOUR WAY/Ashford/4021") == "3 Dock Road 1998, 3 Fish Row 1980"
  expect formerly("14/Harbour Way/Ashford/4021")
    == "12 Harbour Way 2010, 12 Dock Road 1998, 1 Fish Row 1980"
}

test "moves on one day don't chain" {
  expect formerly("16/Harbour Way/Ashford/4021")
    == "14 Harbour Way 2010, 14 Dock Road 1998, 14 Fish Row 1980"
}

test "a building on a freed number doesn't inherit its past" {
  expect formerly("12/Harbour Way/Ashford/4021") == ""
}

test "buildings may be split or joined" {
  expect formerly("20B/Harbour Way/Ashford/4021").starts_with("20 Harbour Way 2010, 20 Dock Road")
  expect formerly("30/Harbour Way/Ashford/4021")
    .starts_with("32 Harbour Way 2010, 30 Dock Road 1998, 32 Dock Road 1998")
}

test "another street of the same name has a past of its own" {
  expect formerly(
    each("3/Harbour Way/Oxford/4021", "3/Harbour Way/Ashford/4022", "3/Dock Road/Ashford/4021")
  ) == ""
}

fn harbour_way_with(changes: [Str], postcodes: Str = `"4021"`) -> Text {
  `{"name": "Harbour Way", "town": "Ashford", "postcodes": [`
    + postcodes
    + `], "changes": [`
    + changes.join(",")
    + "]}"
}

test "a town's streets that share a name each keep their past" {
  north = harbour_way_with([`{"on": "1998-04-01", "former_name": "Dock Road"}`], `"4021", "4023"`)
  south = harbour_way_with([`{"on": "1980-01-01", "former_name": "Fish Row"}`], `"4022"`)
  streets: [Str] = if each(true, false) { [north, south, north] } else { [south, north] }
  expect formerly("3/Harbour Way/Ashford/{each(4021, 4023)}", streets) == "3 Dock Road 1998"
  expect formerly("3/Harbour Way/Ashford/4022", streets) == "3 Fish Row 1980"
}

test "a day's changes happen at once, however they're ordered or split" {
  renamed = `{"on": "1998-04-01", "former_name": "Dock Road"}`
  moved = `{"on": "1998-04-01", "moves": [{"from": "12", "to": "14"}, {"from": "90", "to": "12"}]}`
  first_move = `{"on": "1998-04-01", "moves": [{"from": "12", "to": "14"}]}`
  the_rest =
    `{"on": "1998-04-01", "former_name": "Dock Road", "moves": [{"from": "90", "to": "12"}]}`
  street = each(
    harbour_way_with([moved, renamed]),
    harbour_way_with([renamed, moved]),
    harbour_way_with([first_move, the_rest]),
    harbour_way_with([the_rest, first_move]),
  )
  expect formerly("14/Harbour Way/Ashford/4021", [street]) == "12 Dock Road 1998"
  expect formerly("12/Harbour Way/Ashford/4021", [street]) == "90 Dock Road 1998"
}

test "a street that lost two names on one day had both" {
  dock = `{"on": "1998-04-01", "former_name": "Dock Road"}`
  fish = `{"on": "1998-04-01", "former_name": "Fish Row"}`
  street = each(harbour_way_with([dock, fish]), harbour_way_with([fish, dock]))
  expect formerly("3/Harbour Way/Ashford/4021", [street]) == "3 Dock Road 1998, 3 Fish Row 1998"
}

test "a house's forms are just the addresses that it has had" (seed: u64) {
  var rng = random.new(seed)
  for _ in 0..5 {
    world = worlds.generate(edit rng)
    var register = Register.new(), backwards = Register.new()
    for street in world.streets {
      register.add(street)
      backwards.add(Street { ..street, changes: street.changes.reversed() })
    }

    for house in world.houses {
      forms = register.forms(house.building)
      expect forms.all(form => house.forms().has(form))
      expect house.forms().all(had => forms.any(form => form.address == had.address))
      expect backwards.forms(house.building) == forms
    }
  }
}

test "no house loses an address that it had before its street was joined to another" (seed: u64) {
  var rng = random.new(seed)
  (street, houses) = worlds.joined_streets(edit rng)
  var register = Register.new()
  register.add(street)
  for house in houses {
    forms = register.forms(house.building)
    expect house.forms().all(had => forms.any(form => form.address == had.address))
  }
}
