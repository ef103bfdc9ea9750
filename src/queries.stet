// What to ask the directory. It can search by one field or by two, but not by a whole address.
import ./address { Address, Field, Parts }
import ./divisions { Division }
import ./fit
import ./label { Mark, capitals }

// A pattern for each field.
pub type Query = Parts<Text>

pub const anything = "*"

const everything: Query = Parts {
  building: anything,
  street: anything,
  town: anything,
  postcode: anything,
}

// Whether a server would find the text by this pattern. It's never sent one that's just a *.
pub spec fn finds(pattern: Str, text: Str) -> Bool {
  pattern == "*" or fit.matches(pattern.chars.remaining(), capitals(text))
}

pub spec fn describes(query: Query, written: Address) -> Bool {
  finds(query.building, written.building)
    and finds(query.street, written.street)
    and finds(query.town, written.town)
    and finds(query.postcode, written.postcode)
}

// The search is the query, with any of its patterns left out.
pub spec fn widens(search: Query, query: Query) -> Bool {
  (search.building == "*" or search.building == query.building)
    and (search.street == "*" or search.street == query.street)
    and (search.town == "*" or search.town == query.town)
    and (search.postcode == "*" or search.postcode == query.postcode)
}

// Describes every address that could fit the division.
pub fn of(division: Division) -> Query {
  claim every written: Address {
    if division.agrees_with(written) { describes(result, written) }
  }

  Parts {
    building: pattern_for(division.fields.building),
    street: pattern_for(division.fields.street),
    town: pattern_for(division.fields.town),
    postcode: pattern_for(division.fields.postcode),
  }
}

fn pattern_for(marks: [Mark]) -> Text {
  claim every text: Text {
    if divisions.part_agrees(marks, text) { finds(result, text) }
  }

  if marks.is_empty() { anything } else { fit.pattern(marks) }
}

// The pattern for a name that's known in full.
pub fn exactly(name: Str) -> Text {
  claim every text: Text {
    if capitals(text) == capitals(name) { finds(result, text) }
  }

  proof fit.matches_itself(capitals(name))
  label.as_text(capitals(name))
}

pub fn fields_used(query: Query) -> List<Field> {
  Field.all.filter(field => query.get(field) != anything)
}

// The search by just these fields of the query.
pub fn only(query: Query, fields: [Field]) -> Query {
  claim every field: Field {
    result.get(field) == if fields.has(field) { query.get(field) } else { "*" }
  }

  claim widens(result, query)

  var search = everything
  for field in fields { search.get(field) = query.get(field) }

  search
}

// The searches by one field. If the query says nothing, there's only the whole directory.
pub fn singles(query: Query) -> List<Query> {
  claim every search in result { widens(search, query) }

  used = fields_used(query)
  if used.is_empty() { [everything] } else { used.map(field => only(query, [field])) }
}

pub fn pairs(query: Query) -> List<Query> {
  claim every search in result { widens(search, query) }

  used = fields_used(query)
  var searches = List<Query>()
  for at, first in used {
    for second in used[at + 1..] { searches.push(only(query, [first, second])) }
  }

  searches
}

// Whether the search's list is sure to have every address that the query describes.
pub fn covers(search: Query, query: Query) -> Bool {
  claim result == widens(search, query)
  claim every written: Address {
    if result and describes(query, written) { describes(search, written) }
  }

  Field.all.all(field => search.get(field) == anything or search.get(field) == query.get(field))
}

pub fn describe(query: Query) -> Text {
  used = fields_used(query)
  if used.is_empty() { return "the whole directory" }
  used.map(field => "{field.title} {query.get(field)}").join(" and ")
}

// Adds the query's patterns to a path.
pub fn url(path: Url, query: Query) -> Url {
  path
    .add_query_param("number", parameter(query.building))
    .add_query_param("street", parameter(query.street))
    .add_query_param("town", parameter(query.town))
    .add_query_param("postcode", parameter(query.postcode))
}

fn parameter(pattern: Str) -> Str? {
  if pattern == anything { none } else { pattern }
}
