fn division_of(typed: Str) -> Division { divisions.divide(label.parse(typed))[0] }

test "a query has the patterns of the fields that can be searched by" {
  division = division_of("[12], M[i]l? Lane, Ashford, 40*")
  expect describe(of(division)) == "street M*L? LANE and town ASHFORD and postal code 40*"
  expect of(division.trusting()).building == "12" and of(division.trusting()).street == "MIL? LANE"
}

test "each search covers its query, and uses at most two fields" {
  query = of(division_of("12, Mill Lane, Ashford, 4021"))
  expect singles(query).size == 4 and Set.of(pairs(query)).size == 6
  for search in singles(query) + pairs(query) {
    expect covers(search, query) and not covers(query, search) and fields_used(search).size <= 2
  }
}

test "a label that's all guesses can only be covered by the whole directory" {
  query = of(division_of("~12, Mill Lane"))
  expect singles(query).map(search => describe(search)) == ["the whole directory"]
    and pairs(query).is_empty()
}

test "patterns are escaped in a URL" {
  query = Parts { ..everything, street: "A&B ?*", postcode: "1" }
  expect Str(url("/count", query)) == "/count?street=A%26B%20%3F%2A&postcode=1"
}
