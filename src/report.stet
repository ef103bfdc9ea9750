// What the clerk is shown.
import printf
import ./candidates { Candidate }
import ./spots { Clue, Spot }
import ./verdict { Verdict }

// `unread` describes each list that wasn't read in full. Each table has at most `top` rows.
pub fn write(
  decision: Verdict,
  ranked: [Candidate],
  clue: Clue?,
  unread: [Text],
  top: Int,
) -> Text {
  claim result.starts_with(printable(headline(decision, ranked)))

  var written = printable(headline(decision, ranked)) + printable_lines(bullets(unread, top))
  for section in [ranking(ranked, top), advice(ranked, clue, top)] {
    if not section.is_empty() { written += "\n" + printable_lines(section) }
  }

  written
}

fn printable_lines(lines: [Text]) -> Text { lines.map(line => printable(line)).join("") }

// The addresses come from other people's servers, so they may hold anything.
fn printable(line: Str) -> Text { printf.replace_control_chars(line) + "\n" }

fn headline(decision: Verdict, ranked: [Candidate]) -> Text {
  claim if decision is :deliver {
    result == "Deliver to: {destination(ranked[0])}"
  } else {
    result.starts_with("No recommendation: ")
  }

  reason: Text = match decision {
    :deliver => return "Deliver to: {destination(ranked[0])}"
    :lists_unread => "some lists weren't read in full."
    :nothing_fits => "no address fits the certain characters."
    :too_doubtful => "even the best address needs too many guesses to be wrong."
    :too_close => "no address clearly leads."
    :apartment_unknown => "the building is clear, but the label doesn't show which apartment."
  }

  "No recommendation: {reason}"
}

// Always the current address, with an apartment only if the clerk read it.
fn destination(candidate: Candidate) -> Text {
  spec home = candidate.building
  claim result == "{home.number} {home.street}, {home.town} {home.postcode}"
    or any number in home.apartments {
      candidates.was_read(candidate.division.apartment, number)
        and result == "{home.number} {home.street}, Apt {number}, {home.town} {home.postcode}"
    }

  // An apartment that was read is never left off.
  claim if candidate.apartment is :known(number) {
    result == "{home.number} {home.street}, Apt {number}, {home.town} {home.postcode}"
  }

  building = candidate.building
  apartment: Text = if candidate.apartment is :known(number) { ", Apt {number}" } else { "" }
  "{building.number} {building.street}{apartment}, {building.town} {building.postcode}"
}

fn bullets(unread: [Text], top: Int) -> List<Text> {
  unread.first_items(top).map(line => "  - {line}") + overflow(unread.size, top)
}

fn ranking(ranked: [Candidate], top: Int) -> List<Text> {
  if ranked.is_empty() { return [] }
  var lines: List<Text> = ["Rank  Doubt  Address"]
  for at, candidate in ranked.first_items(top) {
    var line =
      "{"{at + 1}".pad_start(4)}  {"{candidate.doubt}".pad_start(5)}  {destination(candidate)}"
    if candidate.form.until is some(date) {
      line += " (was {candidate.form.address.building} {candidate.form.address.street} until {date})"
    }

    if candidate.apartment is :unknown { line += " (apartment unknown)" }
    lines.push(line)
  }

  lines + overflow(ranked.size, top)
}

fn advice(ranked: [Candidate], best_clue: Clue?, top: Int) -> List<Text> {
  if ranked.size < 2 { return [] }
  clue = best_clue else return ["No unreadable spot tells the leading addresses apart."]
  var lines: List<Text> = ["Look again {spot_name(clue.spot)}:"]
  for outcome in clue.outcomes.first_items(top) {
    reading: Text = if outcome.reading.is_empty() { "nothing" } else { "\"{outcome.reading}\"" }
    others: Text = if outcome.positions.size > 1 {
      ", or {outcome.positions.size - 1} more"
    } else {
      ""
    }

    lines.push("  {reading} points to {destination(ranked[outcome.positions[0]])}{others}")
  }

  lines + overflow(clue.outcomes.size, top)
}

fn spot_name(spot: Spot) -> Text {
  match spot {
    :marked(mark) => "at line {mark.place.line}, column {mark.place.column}"
    :missing(field) => "where the {field.title} should be"
  }
}

fn overflow(size: Size, top: Int) -> List<Text> {
  if size > top { ["  and {size - top} more"] } else { [] }
}
