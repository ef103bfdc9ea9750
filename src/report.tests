import ./helpers { clue_among, ranked_for }

fn report_for(typed: Str, unread: [Text] = [], top: Size = 10) -> Text {
  town: [Str] = [
    "11/Mill Lane/Ashford/4021",
    "17/Mill Lane/Ashford/4021",
    "1/Mill Lane/Ashford/4021",
    "5/Quay Street/Ashford/4022/1/2",
    "6/Quay Street/Ashford/4022/7",
    "9/Bad\u{1b}[2J\nRoad/Ashford/4023",
  ]
  ranked = ranked_for(typed, town)
  write(verdict.decide(ranked, unread.size), ranked, clue_among(typed, town), unread, top)
}

test "a recommendation comes first" {
  expect report_for("5 Quay St* #2") == """
    Deliver to: 5 Quay Street, Apt 2, Ashford 4022

    Rank  Doubt  Address
       1      0  5 Quay Street, Apt 2, Ashford 4022

    """
}

test "rivals come with the spot to look at" {
  expect report_for("1* Mill Lane", top: 2) == """
    No recommendation: no address clearly leads.

    Rank  Doubt  Address
       1      0  1 Mill Lane, Ashford 4021
       2      0  11 Mill Lane, Ashford 4021
      and 1 more

    Look again at line 1, column 2:
      nothing points to 1 Mill Lane, Ashford 4021
      "1" points to 11 Mill Lane, Ashford 4021
      and 1 more

    """
}

test "an apartment that wasn't read isn't shown" {
  expect report_for("5 Quay Street Apt [2]") == """
    No recommendation: the building is clear, but the label doesn't show which apartment.

    Rank  Doubt  Address
       1      0  5 Quay Street, Ashford 4022 (apartment unknown)

    """
}

test "a building's only apartment isn't shown unless it was read" {
  report =
    report_for(each("6 Quay Street", "? Quay Street", "6 Quay Street Apt ?", "6 Quay St*#[7]"))
  expect report.contains("6 Quay Street, Ashford 4022 (apartment unknown)")
  expect not report.contains("7") and not report.contains("Apt") and not report.contains("Deliver")
  expect report_for("6 Quay Street #7").starts_with("Deliver to: 6 Quay Street, Apt 7, Ashford")
}

test "unread lists are named" {
  expect report_for("99 Mill Lane", ["a long one"])
    == "No recommendation: some lists weren't read in full.\n  - a long one\n"
}

test "a server can't write to the terminal, or add a line" {
  expect report_for("9 Bad*")
    .starts_with("Deliver to: 9 Bad\u{fffd}[2J\u{fffd}Road, Ashford 4023\n")
}
