// Finds every building that a label could be addressed to, reading as little as it can.
import ./address { Building }
import ./directory { Counted, Directory }
import ./divisions { Division }
import ./history { Register }
import ./queries { Query }
import ./renamings { Renamings }

// A list this short is cheaper to read than to narrow down with more counts.
const short_list = 20

// Why a list that could hold a rival wasn't read in full.
pub type Unread =
  | too_many_addresses(Query, Size)
  | too_many_streets(Query)
  | inconsistent(Server, Query)
  | failed(Server, Text)

pub table Server | title: Str {
  directory      | "the directory"
  history        | "the history server"
}

pub fn Unread.describe(self) -> Text {
  match self {
    :too_many_addresses(search, size) =>
      "too many to read: {queries.describe(search)} ({size} addresses)"
    :too_many_streets(search) => "too many changed streets to read for {queries.describe(search)}"
    :inconsistent(server, search) =>
      "{server.title}'s pages didn't add up for {queries.describe(search)}"
    :failed(server, reason) => "{server.title} failed: {reason}"
  }
}

pub fn Unread.is_server_fault(self) -> Bool { self is :inconsistent(_, _) | :failed(_, _) }

pub data Findings { buildings: Set<Building>, register: Register, unread: Set<Unread> }

type Search {
  directory: Directory,
  renamings: Renamings,
  rows_left: Int,
  fetched: List<Query> = [],
  buildings: Set<Building> = Set(),
  unread: Set<Unread> = Set(),
}

pub data Urls { directory: Url, history: Url }

// Reads about `max_rows` rows from each server at most. If one fails, it returns what it could
// find.
pub fn run(urls: Urls, all_divisions: [Division], max_rows: Int) -> Findings {
  var search = Search {
    directory: directory.at(urls.directory),
    renamings: renamings.at(urls.history, max_rows),
    rows_left: max_rows,
  }

  search.find(all_divisions) catch e {
    search.unread.add(:failed(:directory, e.operator_message()))
  }

  Findings {
    buildings: search.buildings,
    register: search.renamings.register,
    unread: search.unread,
  }
}

fn Search.find(edit self, all_divisions: [Division]) {
  located = @in_known_places(all_divisions)
  @ask_history(located) catch e { @unread.add(:failed(:history, e.operator_message())) }

  uncovered = @cover(located.flat_map(division => @queries_for(division)))
  too_broad = located.filter(division => @queries_for(division).any(query => uncovered.has(query)))
  @sample(too_broad.flat_map(division => @queries_for(division.trusting())))
  @sample(uncovered.keys())
}

// Towns and postal codes don't change, so a count of 0 for either rules out former addresses too.
fn Search.in_known_places(edit self, all_divisions: [Division]) -> List<Division> {
  @directory.count(all_divisions.flat_map(division => queries.singles(place_of(division))))
  all_divisions.filter(division => @narrowest(place_of(division)).size > 0)
}

fn place_of(division: Division) -> Query { queries.only(queries.of(division), [:town, :postcode]) }

// The most specific questions go first, so that a vague one can't use up their rows. A street
// that's all guesses is asked for as it was guessed, too.
fn Search.ask_history(edit self, located: [Division]) {
  var questions = Set<Query>()
  for division in located {
    question = renamings.question(division)
    questions.add(question)
    if question.street == queries.anything {
      questions.add(renamings.question(division.trusting()))
    }
  }

  for question in questions.keys().sorted_by(question => -queries.fields_used(question).size) {
    match @renamings.ask(question) {
      :whole => {}
      :too_long => @unread.add(:too_many_streets(question))
      :inconsistent => @unread.add(:inconsistent(:history, question))
    }
  }
}

// Between them, these describe every building whose current or former address fits the division.
fn Search.queries_for(self, division: Division) -> List<Query> {
  [queries.of(division)] + @renamings.leads(division)
}

// For each query, reads a whole list that covers it, or notes why not. Returns the queries whose
// lists were too long.
fn Search.cover(edit self, wanted: [Query]) -> Set<Query> {
  var uncovered = Set<Query>()
  for (query, best) in @plan(wanted) {
    if @has_fetched(query) { continue }
    if best.size > @rows_left {
      @unread.add(:too_many_addresses(best.search, best.size))
      uncovered.add(query)
    } else if not @fetch(best) {
      @unread.add(:inconsistent(:directory, best.search))
    }
  }

  uncovered
}

// Spends the rows that are left on the start of some lists. That can't lead to a recommendation,
// but it gives the clerk something to go on.
fn Search.sample(edit self, wanted: [Query]) {
  if @rows_left == 0 { return }
  @directory.count(wanted.flat_map(query => queries.singles(query)))
  relaxed = wanted.map(query => @without_misread_fields(query))
  for (query, best) in @plan(relaxed) {
    if @rows_left > 0 and not @has_fetched(query) { _ = @fetch(best) }
  }
}

// A field that matches nothing was guessed wrongly, but the others may still be right.
fn Search.without_misread_fields(self, query: Query) -> Query {
  matching =
    queries.fields_used(query).filter(field => @narrowest(queries.only(query, [field])).size > 0)
  queries.only(query, matching)
}

fn Search.has_fetched(self, query: Query) -> Bool {
  @fetched.any(search => queries.covers(search, query))
}

// Pairs each query with its narrowest search, and puts the shortest lists first. It leaves out the
// queries that a count of 0 rules out. Single fields are counted first, since divisions share them,
// and they rule out most.
fn Search.plan(edit self, wanted: [Query]) -> List<(Query, Counted)> {
  @directory.count(wanted.flat_map(query => queries.singles(query)))
  broad = wanted.filter(query => @narrowest(query).size > min(short_list, @rows_left))
  @directory.count(broad.flat_map(query => queries.pairs(query)))
  wanted
    .map(query => (query, @narrowest(query)))
    .filter(((_, best)) => best.size > 0)
    .sorted_by(((_, best)) => best.size)
}

// In a tie, the search by fewer fields is the more revealing, since it covers more divisions.
fn Search.narrowest(self, query: Query) -> Counted {
  @directory.counted(queries.singles(query) + queries.pairs(query)).min_by(one => one.size)
    else panic("a query's single fields are counted first")
}

// Returns whether the list was read in full.
fn Search.fetch(edit self, list: Counted) -> Bool {
  listing = @directory.list(list, min(list.size, @rows_left))
  @rows_left -= min(listing.items.size, @rows_left)
  @fetched.push(list.search)
  @buildings.extend(listing.items)
  listing.extent is :whole
}
