// A street's past, and the addresses that its buildings used to have.
import json { Json }
import time
import ./address { Address, Building, Form, Parts }
import ./label { capitals }

pub data Move is Json { from: Text, to: Text }

// On one day, the street may lose a name, and buildings may change their numbers all at once. A
// building that isn't in any of that day's `moves` keeps its number.
pub data Change is Json { on: time.Date, former_name: Text? = none, moves: List<Move> = [] }

// `name` is the current one. The postal codes tell apart a town's streets that share it.
pub data Street is Json { name: Text, town: Text, postcodes: List<Text>, changes: List<Change> }

pub spec fn Street.holds(self, building: Building) -> Bool {
  capitals(@name) == capitals(building.street)
    and capitals(@town) == capitals(building.town)
    and any postcode in @postcodes { capitals(postcode) == capitals(building.postcode) }
}

pub spec fn Street.lost_name(self, name: Str) -> Bool {
  any change in @changes { change.former_name is some(former) and former == name }
}

pub spec fn Street.lost_number(self, number: Str) -> Bool {
  any change in @changes {
    any move in change.moves { move.from == number }
  }
}

// Whatever the dates, a former address can only be made of these names and numbers.
pub spec fn Street.could_have_had(self, building: Building, written: Address) -> Bool {
  written.town == building.town
    and written.postcode == building.postcode
    and (written.street == building.street or @lost_name(written.street))
    and (written.building == building.number or @lost_number(written.building))
}

// The streets whose past we know, by name and town.
pub type Register { streets: Map<(List<Char>, List<Char>), List<Street>> }
  claim every key, namesakes in @streets {
    every street in namesakes {
      key.0 == capitals(street.name) and key.1 == capitals(street.town)
    }
  }

pub spec fn Register.has(self, street: Street) -> Bool {
  @streets.get((capitals(street.name), capitals(street.town))) is some(namesakes)
    and namesakes.has(street)
}

pub fn Register.new() -> Register { Register { streets: Map() } }

pub fn Register.add(edit self, street: Street) {
  claim every other: Street { @has(other) == (other == street or (old self).has(other)) }

  @streets.get_or_insert((capitals(street.name), capitals(street.town)), []).push_unique(street)
}

// The building's current address, and then each former one, newest first.
pub fn Register.forms(self, building: Building) -> List<Form> {
  claim result.has(Form { address: building.address() })

  // No street's past is left out, and none is lent to another street's buildings.
  claim every street: Street {
    if @has(street) and street.holds(building) {
      every form in street.former_forms(building) { result.has(form) }
    }
  }

  claim every form in result {
    form == Form { address: building.address() } or any street: Street {
      @has(street) and street.holds(building) and street.could_have_had(building, form.address)
    }
  }

  current: List<Form> = [Form { address: building.address() }]
  namesakes = @streets.get((capitals(building.street), capitals(building.town))) else return current
  own = namesakes.filter(
    street => street.postcodes.any(postcode => same(postcode, building.postcode))
  )
  former = own.flat_map(street => street.former_forms(building))
  prove every street in own { @has(street) and street.holds(building) }
  prove every form in former {
    any street in own { street.could_have_had(building, form.address) }
  }

  current + former
}

fn same(a: Str, b: Str) -> Bool { capitals(a) == capitals(b) }

// Undoes the changes from the newest day back, so that a number only goes with a name of its own
// time. A day's changes are undone together, since nothing had an address between them.
pub fn Street.former_forms(self, building: Building) -> List<Form> {
  claim every form in result { @could_have_had(building, form.address) }

  var found = List<Form>()
  var names: List<Text> = [building.street], numbers: List<Text> = [building.number]
  var was_several = false
  by_date = @changes.sorted_by(change => change.on)
  for day in reverse by_date.chunks_by(change => change.on) {
    invariant every name in names { name == building.street or @lost_name(name) }
    invariant every number in numbers { number == building.number or @lost_number(number) }

    prove every change in day { @changes.has(change) }
    lost_names = day.filter_map(change => change.former_name)
    moves = day.flat_map(change => change.moves)

    // A street that lost two names at once was two streets. From then back, the history doesn't say
    // which one a change was on, so any building may have been left out of it.
    keeps_names = was_several or lost_names.is_empty()
    earlier_names = each_once(if keeps_names { lost_names + copy names } else { lost_names })
    was_several = was_several or earlier_names.size > 1
    renumbered = numbers_before(moves, numbers)
    earlier_numbers = each_once(if was_several { renumbered + copy numbers } else { renumbered })
    prove every move in moves { @lost_number(move.from) }
    for name in earlier_names {
      for number in earlier_numbers {
        if is_among(name, names) and is_among(number, numbers) { continue }
        address = Parts { ..building.address(), building: number, street: name }
        found.push(Form { address, until: day[0].on })
      }
    }

    names = earlier_names
    numbers = earlier_numbers
  }

  found
}

fn is_among(text: Str, others: [Text]) -> Bool { others.any(other => same(other, text)) }

// They're sorted, so that nothing depends on the order in which the server sent them.
fn each_once(texts: [Text]) -> List<Text> {
  claim every text in result { texts.has(text) }

  Set.of(texts).keys().sorted()
}

fn numbers_before(moves: [Move], numbers: [Text]) -> List<Text> {
  claim every before in result {
    numbers.has(before) or any move in moves { move.from == before }
  }

  // A number that nothing moved to or from was the same before. Otherwise it had several if
  // buildings were joined, and none if it was left free, since whatever has it now was built later.
  kept = numbers.filter(
    number => not moves.any(move => same(move.from, number) or same(move.to, number))
  )
  moved = moves.filter(move => is_among(move.to, numbers)).map(move => move.from)
  each_once(kept + moved)
}
