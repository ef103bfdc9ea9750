import random { Rng }
import ./helpers { clue_among }
import ./worlds { pick }

fn clue_for(typed: Str) -> Text? {
  town: [Str] = [
    "11/Mill Lane/Ashford/4021",
    "17/Mill Lane/Ashford/4021",
    "14/Hill Lane/Ashford/4021",
    "17/Hill Lane/Ashford/4022",
    "5/Quay Street/Ashford/4021/1",
    "5/Quay Street/Oxford/4021/2",
  ]
  clue = try clue_among(typed, town)
  spot = match clue.spot {
    :marked(mark) => "{mark.place.line}:{mark.place.column}"
    :missing(field) => "{field.name}"
  }

  "{spot} " + clue.outcomes.map(outcome => "{outcome.reading}{outcome.positions}").join(" ")
}

test "the spot that leaves the fewest rivals together wins" {
  expect clue_for("1? ?ill Lane\nAshford 402?") == "1:2 4[0] 7[1, 3] 1[2]"
  expect clue_for("17 M?ll Lane") is none
}

test "a mark beats a missing field, and the earlier mark wins a tie" {
  expect clue_for("17 ?ill Lane") == "1:4 H[0] M[1]"
  expect clue_for("17 ?ill Lane\n402?") == "1:4 H[0] M[1]"
}

test "a missing field is a spot" {
  expect clue_for("* Mill Lane\nAshf?rd") == "building 11[0] 17[1]"
}

test "a guess is a spot, and far rivals don't count" {
  expect clue_for("1[7] [M]ill Lane") == "1:3 7[0] 1[1]"
}

test "it's better to part the two leaders than to drop a third" {
  town: [Str] = ["17/Hill Lane/Ash/1", "17/Mill Lane/Ash/1", "11/Mill Lane/Ash/1"]
  expect clue_among("1[7] ?ill Lane", town)?.outcomes[0].reading == "H"
}

test "a smear across fields reads as one" {
  expect clue_for("5 Quay St*ford") == "1:10 REET ASH[0] REET OX[1]"
}

test "an apartment's number is never offered as a reading" {
  expect clue_for("Apt ?, 5 Quay Street, 4021") == "town ASHFORD[0] OXFORD[1]"
}

// A label of one line, with what each unreadable mark hides, by its column.
data Smudged { typed: Text = "", hidden: Map<Int, Text> = Map() }

fn Smudged.add_part(edit self, edit rng: Rng, part: Str) {
  var left = part
  while not left.is_empty() {
    mark = pick(edit rng, ["", "", "", "*", "?"])
    size = if mark == "*" { rng.below(min(left.size, 4) + 1) } else { 1 }

    // Two smears in a row would be read as one.
    if mark == "*" and @typed.ends_with("*") { continue }
    @typed += if mark == "" { left[..size] } else { mark }
    @hidden[@typed.size] = left[..size].upper_ascii()
    left = left[size..]
  }

  @typed += ","
}

test "what the spot really hides points to the right house" (seed: u64) {
  set_time_limit(120s)
  var rng = random.new(seed)
  world = worlds.generate(edit rng)
  var register = Register.new()
  for street in world.streets { register.add(street) }
  buildings = world.houses.map(house => copy house.building)

  for truth in world.houses {
    written = pick(edit rng, truth.forms()).address
    var smudged = Smudged {}
    for field in Field.all {
      if rng.chance(0.7) { smudged.add_part(edit rng, written.get(field)) }
    }

    all_divisions = divisions.divide(label.parse(smudged.typed) catch :illegible { continue })
    ranked = candidates.rank_all(buildings, register, all_divisions)
    clue = best_clue(ranked, register, all_divisions) else continue
    really: Text = match clue.spot {
      :marked(mark) => smudged.hidden[mark.place.column]
      :missing(field) => written.get(field).upper_ascii()
    }

    own = clue.outcomes.filter(
      outcome => outcome.positions.any(at => ranked[at].building == truth.building)
    )
    expect own.any(outcome => outcome.reading == really) or own == clue.outcomes
  }
}
