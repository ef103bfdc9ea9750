// What to ask the directory. It can search by one field or by two, but not by a whole address.
import ./address { Field, Parts }
import ./divisions { Division }
import ./fit
import ./label

// A pattern for each field.
pub type Query = Parts<Text>

pub const anything = "*"

const everything: Query = Parts {
  building: anything,
  street: anything,
  town: anything,
  postcode: anything,
}

// Describes every address that could fit the division.
pub fn of(division: Division) -> Query {
  var query = everything
  for field in Field.all {
    marks = division.fields.get(field)
    if not marks.is_empty() { query.get(field) = fit.pattern(marks) }
  }

  query
}

// The pattern for a name that's known in full.
pub fn exactly(name: Str) -> Text { label.as_text(label.capitals(name)) }

pub fn fields_used(query: Query) -> List<Field> {
  Field.all.filter(field => query.get(field) != anything)
}

// The search by just these fields of the query.
pub fn only(query: Query, fields: [Field]) -> Query {
  var search = everything
  for field in fields { search.get(field) = query.get(field) }
  search
}

// The searches by one field. If the query says nothing, there's only the whole directory.
pub fn singles(query: Query) -> List<Query> {
  used = fields_used(query)
  if used.is_empty() { [everything] } else { used.map(field => only(query, [field])) }
}

pub fn pairs(query: Query) -> List<Query> {
  used = fields_used(query)
  var searches = List<Query>()
  for at, first in used {
    for second in used[at + 1..] { searches.push(only(query, [first, second])) }
  }

  searches
}

// Whether the search's list is sure to have every address that the query describes.
pub fn covers(search: Query, query: Query) -> Bool {
  Field.all.all(field => search.get(field) == anything or search.get(field) == query.get(field))
}

pub fn describe(query: Query) -> Text {
  used = fields_used(query)
  if used.is_empty() { return "the whole directory" }
  used.map(field => "{field.title} {query.get(field)}").join(" and ")
}

// Adds the query's patterns to a path.
pub fn url(path: Url, query: Query) -> Url {
  path
    .add_query_param("number", parameter(query.building))
    .add_query_param("street", parameter(query.street))
    .add_query_param("town", parameter(query.town))
    .add_query_param("postcode", parameter(query.postcode))
}

fn parameter(pattern: Str) -> Str? {
  if pattern == anything { none } else { pattern }
}
