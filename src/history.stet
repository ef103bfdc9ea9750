// A street's past, and the addresses that its buildings used to have.
import json { Json }
import time
import ./address { Building, Form, Parts }
import ./label { capitals }

pub data Move is Json { from: Text, to: Text }

// On one day, the street may lose a name, and buildings may change their numbers all at once. A
// building that isn't in `moves` keeps its number.
pub data Change is Json { on: time.Date, former_name: Text? = none, moves: List<Move> = [] }

// `name` is the current one. The postal codes tell apart a town's streets that share it.
pub data Street is Json { name: Text, town: Text, postcodes: List<Text>, changes: List<Change> }

// The streets whose past we know, by name and town.
pub type Register { streets: Map<(List<Char>, List<Char>), List<Street>> }

pub fn Register.new() -> Register { Register { streets: Map() } }

pub fn Register.add(edit self, street: Street) {
  @streets.get_or_insert((capitals(street.name), capitals(street.town)), []).push_unique(street)
}

// The building's current address, and then each former one, newest first.
pub fn Register.forms(self, building: Building) -> List<Form> {
  var found: List<Form> = [Form { address: building.address() }]
  namesakes = @streets.get((capitals(building.street), capitals(building.town))) else return found
  for street in namesakes {
    if street.postcodes.any(postcode => same(postcode, building.postcode)) {
      found.append(street.former_forms(building))
    }
  }

  found
}

fn same(a: Str, b: Str) -> Bool { capitals(a) == capitals(b) }

// Undoes the changes from the newest back, so that a number only goes with a name of its own time.
fn Street.former_forms(self, building: Building) -> List<Form> {
  var found = List<Form>(), name = building.street, numbers: List<Text> = [building.number]
  for change in reverse @changes.sorted_by(change => change.on) {
    earlier_name = change.former_name else name
    earlier_numbers = Set.of(numbers.flat_map(number => change.numbers_before(number))).keys()
    for number in earlier_numbers {
      if same(earlier_name, name) and numbers.any(later => same(later, number)) { continue }
      address = Parts { ..building.address(), building: number, street: earlier_name }
      found.push(Form { address, until: change.on })
    }

    name = earlier_name
    numbers = earlier_numbers
  }

  found
}

// There are several if buildings were joined, and none if the number was left free that day, since
// whatever has it now was built later.
fn Change.numbers_before(self, number: Str) -> List<Text> {
  if not @moves.any(move => same(move.from, number) or same(move.to, number)) {
    return [copy number]
  }

  @moves.filter(move => same(move.to, number)).map(move => move.from)
}
