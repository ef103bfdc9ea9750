import ./helpers { building_at }

// The changes are out of order, as a server may send them.
const harbour_way = `
  {"name": "Harbour Way", "town": "Ashford", "postcodes": ["4021"], "changes": [
  {"on": "1980-01-01", "former_name": "Fish Row", "moves": [{"from": "1", "to": "12"}]},
  {"on": "2010-01-01", "moves": [
    {"from": "12", "to": "14"}, {"from": "14", "to": "16"},
    {"from": "20", "to": "20a"}, {"from": "20", "to": "20b"},
    {"from": "30", "to": "30"}, {"from": "32", "to": "30"}]},
  {"on": "1998-04-01", "former_name": "Dock Road"}]}
  `

fn formerly(written: Str) -> Text {
  var register = Register.new()
  register.add(json.decode<Street>(harbour_way))
  register.forms(building_at(written))[1..]
    .map(form => "{form.address.building} {form.address.street} {form.until?.year else 0}")
    .join(", ")
}

test "renamings and renumberings are followed back in order" {
  expect formerly("3/HARBOUR WAY/Ashford/4021") == "3 Dock Road 1998, 3 Fish Row 1980"
  expect formerly("14/Harbour Way/Ashford/4021")
    == "12 Harbour Way 2010, 12 Dock Road 1998, 1 Fish Row 1980"
}

test "moves on one day don't chain" {
  expect formerly("16/Harbour Way/Ashford/4021")
    == "14 Harbour Way 2010, 14 Dock Road 1998, 14 Fish Row 1980"
}

test "a building on a freed number doesn't inherit its past" {
  expect formerly("12/Harbour Way/Ashford/4021") == ""
}

test "buildings may be split or joined" {
  expect formerly("20B/Harbour Way/Ashford/4021").starts_with("20 Harbour Way 2010, 20 Dock Road")
  expect formerly("30/Harbour Way/Ashford/4021")
    .starts_with("32 Harbour Way 2010, 30 Dock Road 1998, 32 Dock Road 1998")
}

test "another street of the same name has a past of its own" {
  expect formerly(
    each("3/Harbour Way/Oxford/4021", "3/Harbour Way/Ashford/4022", "3/Dock Road/Ashford/4021")
  ) == ""
}
