// A street's past, and the addresses that its buildings used to have.
import json { Json }
import time
import ./address { Building, Form, Parts }
import ./label { capitals }

pub data Move is Json { from: Text, to: Text }

// On one day, the street may lose a name, and buildings may change their numbers all at once. A
// building that isn't in any of that day's `moves` keeps its number.
pub data Change is Json { on: time.Date, former_name: Text? = none, moves: List<Move> = [] }

// `name` is the current one. The postal codes tell apart a town's streets that share it.
pub data Street is Json { name: Text, town: Text, postcodes: List<Text>, changes: List<Change> }

// The streets whose past we know, by name and town.
pub type Register { streets: Map<(List<Char>, List<Char>), List<Street>> }

pub fn Register.new() -> Register { Register { streets: Map() } }

pub fn Register.add(edit self, street: Street) {
  @streets.get_or_insert((capitals(street.name), capitals(street.town)), []).push_unique(street)
}

// The building's current address, and then each former one, newest first.
pub fn Register.forms(self, building: Building) -> List<Form> {
  var found: List<Form> = [Form { address: building.address() }]
  namesakes = @streets.get((capitals(building.street), capitals(building.town))) else return found
  for street in namesakes {
    if street.postcodes.any(postcode => same(postcode, building.postcode)) {
      found.append(street.former_forms(building))
    }
  }

  found
}

fn same(a: Str, b: Str) -> Bool { capitals(a) == capitals(b) }

// Undoes the changes from the newest day back, so that a number only goes with a name of its own
// time. A day's changes are undone together, since nothing had an address between them.
fn Street.former_forms(self, building: Building) -> List<Form> {
  var found = List<Form>()
  var names: List<Text> = [building.street], numbers: List<Text> = [building.number]
  by_date = @changes.sorted_by(change => change.on)
  for day in reverse by_date.chunks_by(change => change.on) {
    lost_names = day.filter_map(change => change.former_name)
    moves = day.flat_map(change => change.moves)
    earlier_names = if lost_names.is_empty() { names } else { each_once(lost_names) }
    earlier_numbers = each_once(numbers.flat_map(number => numbers_before(moves, number)))
    for name in earlier_names {
      for number in earlier_numbers {
        if is_among(name, names) and is_among(number, numbers) { continue }
        address = Parts { ..building.address(), building: number, street: name }
        found.push(Form { address, until: day[0].on })
      }
    }

    names = earlier_names
    numbers = earlier_numbers
  }

  found
}

fn is_among(text: Str, others: [Text]) -> Bool { others.any(other => same(other, text)) }

// They're sorted, so that nothing depends on the order in which the server sent them.
fn each_once(texts: [Text]) -> List<Text> { Set.of(texts).keys().sorted() }

// There are several if buildings were joined, and none if the number was left free that day, since
// whatever has it now was built later.
fn numbers_before(moves: [Move], number: Str) -> List<Text> {
  if not moves.any(move => same(move.from, number) or same(move.to, number)) {
    return [copy number]
  }

  moves.filter(move => same(move.to, number)).map(move => move.from)
}
