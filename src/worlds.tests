// Generates small towns by living through their history from its start, so that every address that
// a house has had is known without working back from the changes.
import random { Rng }
import time
import ./address { Building, Form }
import ./history { Change, Move, Street }

// `past` has each address that the house had until some day's changes.
pub data House { building: Building, past: List<Form> = [] }

pub fn House.forms(self) -> List<Form> { [Form { address: @building.address() }] + @past }

pub data World { houses: List<House> = [], streets: List<Street> = [] }

// There are few of each, and they overlap, so that rivals are common.
const numbers: List<Text> = ["1", "11", "17", "71", "41", "7B"]
const names: List<Text> = ["Mill Way", "Hill Way", "Hall Row", "Flat Row"]
const apartment_lists: List<List<Text>> = [[], [], [], ["1"], ["1", "17", "2B", "1 A", "B 1"]]

pub fn pick<T: Copy>(edit rng: Rng, items: [T]) -> T { items[rng.below(items.size)] }

// Two streets share their postal codes, and two towns one of theirs. The other two streets often
// share the first one's name.
pub fn generate(edit rng: Rng) -> World {
  var world = World {}
  pair = rng.sample(names, 2)
  world.add_street(edit rng, pair[0], "Ash", ["40", "41"])
  world.add_street(edit rng, pair[1], "Ash", ["41", "40"])
  world.add_street(edit rng, pick(edit rng, pair), "Ash", ["42"])
  world.add_street(edit rng, pick(edit rng, pair), "New Ash", ["40", "71"])
  rng.shuffle(edit world.houses)
  rng.shuffle(edit world.streets)
  world
}

// Two streets, each with a past of its own, become one. A house whose number is taken gets a new
// one.
pub fn joined_streets(edit rng: Rng) -> (Street, List<House>) {
  var world = World {}
  pair = rng.sample(names, 2)
  for name in pair { world.add_street(edit rng, name, "Ash", ["40"]) }

  on = time.Date.of(2000, 1, 1) else panic("a real date")
  var changes = world.streets.flat_map(street => copy street.changes)
    + pair.map(name => Change { on, former_name: name })
  var taken = Set<Text>()
  for edit house in world.houses {
    house.past.push(Form { address: house.building.address(), until: on })
    house.building.street = "New Way"
    from = copy house.building.number
    if taken.has(from) {
      house.building.number = "10{from}"
      changes.push(Change { on, moves: [Move { from, to: house.building.number }] })
    }

    taken.add(from)
  }

  (Street { name: "New Way", town: "Ash", postcodes: ["40"], changes }, world.houses)
}

fn World.add_street(edit self, edit rng: Rng, last_name: Str, town: Str, postcodes: [Text]) {
  days = rng.below(4)
  var name: Text = if days == 0 { last_name } else { pick(edit rng, names) }
  var houses = rng.sample(numbers, 3).map(number => House {
    building: Building {
      number,
      street: name,
      town,
      postcode: pick(edit rng, postcodes),
      apartments: pick(edit rng, apartment_lists),
    },
  })

  var changes = List<Change>()
  for day in 0..days {
    on = time.Date.of(1990 + day, 1, 1) else panic("a real date")
    for edit house in houses {
      house.past.push(Form { address: house.building.address(), until: on })
    }

    // The server may send a day's moves together or one by one.
    moves = renumber(edit rng, edit houses)
    for some_moves in moves.chunks(pick(edit rng, [1, 9])) {
      changes.push(Change { on, moves: copy some_moves })
    }

    next_name: Text = if day == days - 1 { last_name } else { pick(edit rng, names) }
    if next_name != name { changes.push(Change { on, former_name: name }) }
    name = next_name
    for edit house in houses { house.building.street = name }
  }

  rng.shuffle(edit changes)
  @houses.append(houses)
  if not changes.is_empty() {
    @streets.push(Street { name: last_name, town, postcodes: copy postcodes, changes })
  }
}

// Some houses take new numbers. One may be split, or joined to another, and a new one may be built
// on a number that was left free.
fn renumber(edit rng: Rng, edit houses: List<House>) -> List<Move> {
  rng.shuffle(edit houses)
  moving = houses.split_off(rng.below(houses.size + 1))
  var free = numbers.filter(number => not houses.any(house => house.building.number == number))
  rng.shuffle(edit free)
  var moves = List<Move>()
  for at, house in moving {
    from = house.building.number
    edit last = houses.last() else {
      houses.push(moved(house, edit free, edit moves))
      continue
    }

    if at > 0 and last.building.postcode == house.building.postcode and rng.chance(0.3) {
      last.past.extend(house.past)
      moves.push(Move { from, to: last.building.number })
      continue
    }

    houses.push(moved(house, edit free, edit moves))
    if free.size > moving.size and rng.chance(0.3) {
      houses.push(moved(house, edit free, edit moves))
    }
  }

  if moving.first() is some(left) and free.has(left.building.number) and rng.chance(0.5) {
    houses.push(House { building: left.building })
  }

  moves
}

fn moved(house: House, edit free: List<Text>, edit moves: List<Move>) -> House {
  number = free.pop() else panic("there's a number for each house")
  moves.push(Move { from: house.building.number, to: number })
  House { ..house, building: Building { ..house.building, number } }
}
