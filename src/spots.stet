// Finds the one unreadable spot that would best tell the leading addresses apart.
import ./address { Address, Field }
import ./candidates { Candidate }
import ./divisions { Division }
import ./handwriting { Doubts }
import ./history { Register }
import ./label { Mark, capitals }
import ./verdict

pub type Spot = marked(Mark) | missing(Field)

// The candidates at these positions in the ranking could have this reading at the spot.
pub data Outcome { reading: Text, positions: List<Int> }
pub data Clue { spot: Spot, outcomes: List<Outcome> }

// All that each spot could say, if the label were one contender's.
type Readings = Map<Spot, Set<Text>>

// Returns the spot that leaves the least confusion among the contenders, or none if no spot
// separates any. In a tie, a mark beats a missing field, and an earlier spot beats a later one.
pub fn best_clue(ranked: [Candidate], register: Register, all_divisions: [Division]) -> Clue? {
  [leader, runner_up, ..] = ranked else return none

  // The contenders are those that are close to the leader, or if none is, the runners-up too.
  most_doubt = max(leader.doubt + verdict.clear_lead - 1, runner_up.doubt)
  var reader = Reader {}, readings = List<Readings>()
  for one in ranked {
    if one.doubt > most_doubt { break }
    readings.push(reader.for_contender(one, register, all_divisions, most_doubt))
  }

  Set.of(readings.flat_map(own => own.keys()))
    .map(spot => clue_at(spot, readings))
    .filter(clue => clue.outcomes.any(outcome => outcome.positions.size < readings.size))
    .min_by(clue => (confusion_left(clue, ranked[..readings.size]), reading_order(clue.spot)))
}

// Remembers what it has worked out, since contenders share their streets and towns.
type Reader {
  doubts: Doubts = Doubts.new(),
  known: Map<List<Mark>, Map<Text, List<Set<Text>>>> = Map(),
}

// A building may fit under several of its addresses, and by several divisions. A spot that one of
// those doesn't have is left out, since nothing that's read there could rule the building out.
fn Reader.for_contender(
  edit self,
  contender: Candidate,
  register: Register,
  all_divisions: [Division],
  most_doubt: Int,
) -> Readings {
  building = contender.building
  var found = @for_division(contender.division, contender.form.address)
  for (form, division) in candidates.ways_to_fit(
    building,
    register.forms(building),
    all_divisions,
  ) {
    if candidates.doubt(division, form, building.apartments, edit @doubts) > most_doubt { continue }
    more = @for_division(division, form.address)
    found.retain((spot, _) => more.has(spot))
    for spot, texts in more {
      if edit found.get(spot) is some(known) { known.add_all(texts) }
    }
  }

  found
}

// An apartment's marks are left out, so that no apartment number is ever suggested.
fn Reader.for_division(edit self, division: Division, written: Address) -> Readings {
  var found = Readings()
  for field in Field.all {
    marks = division.fields.get(field)
    text = written.get(field)
    if marks.is_empty() {
      found[:missing(field)] = Set.of([label.as_text(capitals(text))])
      continue
    }

    edit by_text = @known.get_or_insert(marks, Map())
    readings = by_text.get_or_insert_by(text, () => handwriting.readings(marks, capitals(text)))
    for at, mark in marks {
      if mark.ink is :certain(_) { continue }

      // A smear that runs across fields has a reading in each.
      found[:marked(mark)] = match found.get(:marked(mark)) {
        some(starts) =>
          Set.of(starts.keys().flat_map(start => readings[at].map(end => joined(start, end))))
        none => readings[at]
      }
    }
  }

  found
}

fn joined(start: Str, end: Str) -> Text {
  if start.is_empty() or end.is_empty() { start + end } else { "{start} {end}" }
}

// A contender that doesn't have the spot survives whatever is read there, so it's in every outcome.
fn clue_at(spot: Spot, readings: [Readings]) -> Clue {
  var by_reading = Map<Text, List<Int>>(), unaffected = List<Int>()
  for position, own in readings {
    if own.get(spot) is some(texts) {
      for reading in texts.keys().sorted() { by_reading.get_or_insert(reading, []).push(position) }
    } else {
      unaffected.push(position)
    }
  }

  outcomes = by_reading.map((reading, positions) => Outcome {
    reading,
    positions: (positions + unaffected).sorted(),
  })

  Clue { spot, outcomes }
}

// Counts the rivals that each contender would be left with, on average over its readings. The
// nearer they are to the lead, the more they weigh.
fn confusion_left(clue: Clue, contenders: [Candidate]) -> F64 {
  weights = contenders.map(one => max(verdict.clear_lead - (one.doubt - contenders[0].doubt), 1))
  var rivals = List.filled(contenders.size, 0), readings = List.filled(contenders.size, 0)
  for outcome in clue.outcomes {
    together = outcome.positions.sum(position => weights[position])
    for position in outcome.positions {
      rivals[position] += together - weights[position]
      readings[position] += 1
    }
  }

  var total = 0.0
  for at, weight in weights { total += F64(weight * rivals[at]) / F64(readings[at]) }
  total
}

fn reading_order(spot: Spot) -> (Bool, Int, Int) {
  match spot {
    :marked(mark) => (false, mark.place.line, mark.place.column)
    :missing(field) => (true, Int(field), 0)
  }
}
