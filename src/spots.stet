// Finds the one unreadable spot that would best tell the leading addresses apart.
import ./address { Field }
import ./candidates { Candidate }
import ./handwriting
import ./label { Mark, capitals }
import ./verdict

pub type Spot = marked(Mark) | missing(Field)

// The candidates at these positions in the ranking would have this reading at the spot.
pub data Outcome { reading: Text, positions: List<Int> }
pub data Clue { spot: Spot, outcomes: List<Outcome> }

// Returns the spot that leaves the least confusion among the contenders, or none if no spot
// separates any. In a tie, a mark beats a missing field, and an earlier spot beats a later one.
pub fn best_clue(ranked: [Candidate]) -> Clue? {
  readings = contenders(ranked).map(candidate => readings_of(candidate))
  clues = Set.of(readings.flat_map(own => own.keys())).map(spot => clue_at(spot, readings))
  clues
    .filter(clue => clue.outcomes.size > 1)
    .min_by(clue => (confusion_left(clue, ranked), reading_order(clue.spot)))
}

// Those that are close to the leader, or if none is, the leader and the runners-up.
fn contenders(ranked: [Candidate]) -> [Candidate] {
  [leader, runner_up, ..] = ranked else return ranked
  ranked[..ranked.count(one => verdict.is_close(one, leader) or one.doubt == runner_up.doubt)]
}

// What each spot would say if the label were this candidate's. An apartment's marks are left out,
// so that no apartment number is ever suggested.
fn readings_of(candidate: Candidate) -> Map<Spot, Text> {
  var readings = Map<Spot, Text>()
  for field in Field.all {
    marks = candidate.division.fields.get(field)
    text = capitals(candidate.form.address.get(field))
    if marks.is_empty() {
      readings[:missing(field)] = label.as_text(text)
      continue
    }

    alignment = handwriting.align(marks, text) else panic("a candidate's marks fit its address")
    for at, mark in marks {
      if mark.ink is :certain(_) { continue }

      // A smear that runs across fields has a reading in each.
      edit reading = readings.get_or_insert(:marked(mark), "")
      if not reading.is_empty() and not alignment.readings[at].is_empty() { reading.add(" ") }
      reading.add(alignment.readings[at])
    }
  }

  readings
}

// A contender that divides the label differently may not have the spot. It then survives whatever
// is read there, so it's in every outcome.
fn clue_at(spot: Spot, readings: [Map<Spot, Text>]) -> Clue {
  var by_reading = Map<Text, List<Int>>(), unaffected = List<Int>()
  for position, own in readings {
    if own.get(spot) is some(reading) {
      by_reading.get_or_insert(reading, []).push(position)
    } else {
      unaffected.push(position)
    }
  }

  outcomes = by_reading.map((reading, positions) => Outcome {
    reading,
    positions: (positions + unaffected).sorted(),
  })

  Clue { spot, outcomes }
}

// Counts the pairs that would still be together. The nearer they are to the lead, the more they
// weigh.
fn confusion_left(clue: Clue, ranked: [Candidate]) -> Int {
  clue.outcomes.sum(outcome => {
    var pairs = 0, earlier = 0
    for position in outcome.positions {
      weight = max(verdict.clear_lead - (ranked[position].doubt - ranked[0].doubt), 1)
      pairs += earlier * weight
      earlier += weight
    }

    pairs
  })
}

fn reading_order(spot: Spot) -> (Bool, Int, Int) {
  match spot {
    :marked(mark) => (false, mark.place.line, mark.place.column)
    :missing(field) => (true, Int(field), 0)
  }
}
