import ./helpers { ranked_for }

fn clue_for(typed: Str) -> Text? {
  town: [Str] = [
    "11/Mill Lane/Ashford/4021",
    "17/Mill Lane/Ashford/4021",
    "14/Hill Lane/Ashford/4021",
    "17/Hill Lane/Ashford/4022",
    "5/Quay Street/Ashford/4021/1",
    "5/Quay Street/Oxford/4021/2",
  ]
  clue = try best_clue(ranked_for(typed, town))
  spot = match clue.spot {
    :marked(mark) => "{mark.place.line}:{mark.place.column}"
    :missing(field) => "{field.name}"
  }

  "{spot} " + clue.outcomes.map(outcome => "{outcome.reading}{outcome.positions}").join(" ")
}

test "the spot that leaves the fewest rivals together wins" {
  expect clue_for("1? ?ill Lane\nAshford 402?") == "1:2 4[0] 7[1, 3] 1[2]"
  expect clue_for("17 M?ll Lane") is none
}

test "a mark beats a missing field, and the earlier mark wins a tie" {
  expect clue_for("17 ?ill Lane") == "1:4 H[0] M[1]"
  expect clue_for("17 ?ill Lane\n402?") == "1:4 H[0] M[1]"
}

test "a missing field is a spot" {
  expect clue_for("* Mill Lane\nAshf?rd") == "building 11[0] 17[1]"
}

test "a guess is a spot, and far rivals don't count" {
  expect clue_for("1[7] [M]ill Lane") == "1:3 7[0] 1[1]"
}

test "it's better to part the two leaders than to drop a third" {
  town: [Str] = ["17/Hill Lane/Ash/1", "17/Mill Lane/Ash/1", "11/Mill Lane/Ash/1"]
  expect best_clue(ranked_for("1[7] ?ill Lane", town))?.outcomes[0].reading == "H"
}

test "a smear across fields reads as one" {
  expect clue_for("5 Quay St*ford") == "1:10 REET ASH[0] REET OX[1]"
}

test "an apartment's number is never offered as a reading" {
  expect clue_for("Apt ?, 5 Quay Street, 4021") == "town ASHFORD[0] OXFORD[1]"
}
