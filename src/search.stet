// Finds every building that a label could be addressed to, reading as little as it can.
import ./address { Building }
import ./directory { Counted, Directory }
import ./divisions { Division }
import ./queries { Query }

// A list this short is cheaper to read than to narrow down with more counts.
const short_list = 20

// Why a list that could hold a rival wasn't read in full.
pub type Unread = too_long(Query, Size) | inconsistent(Query) | directory_failed(Text)

pub fn Unread.describe(self) -> Text {
  match self {
    :too_long(search, size) => "too many to read: {queries.describe(search)} ({size} addresses)"
    :inconsistent(search) => "the directory's pages didn't add up for {queries.describe(search)}"
    :directory_failed(reason) => "the directory failed: {reason}"
  }
}

pub fn Unread.is_server_fault(self) -> Bool { self is not :too_long(_, _) }

pub data Findings { buildings: Set<Building> = Set(), unread: Set<Unread> = Set() }

type Search {
  directory: Directory,
  rows_left: Size,
  fetched: List<Query> = [],
  findings: Findings = Findings {},
}

// Reads up to about `max_rows` addresses. If a server fails, it returns what it has found so far.
pub fn run(take server: Directory, all_divisions: [Division], max_rows: Size) -> Findings {
  var search = Search { directory: server, rows_left: max_rows }
  search.find(all_divisions) catch e {
    search.findings.unread.add(:directory_failed(e.operator_message()))
  }

  search.findings
}

fn Search.find(edit self, all_divisions: [Division]) {
  uncovered = @cover(all_divisions.map(division => queries.of(division)))
  too_broad = all_divisions.filter(division => uncovered.has(queries.of(division)))
  @sample(too_broad.map(division => queries.trusting(division)))
  @sample(uncovered.keys())
}

// For each query, reads a whole list that covers it, or notes why not. Returns the queries whose
// lists were too long.
fn Search.cover(edit self, wanted: [Query]) -> Set<Query> {
  var uncovered = Set<Query>()
  for (query, best) in @plan(wanted) {
    if @has_fetched(query) { continue }
    if best.size > @rows_left {
      @findings.unread.add(:too_long(best.search, best.size))
      uncovered.add(query)
    } else if not @fetch(best) {
      @findings.unread.add(:inconsistent(best.search))
    }
  }

  uncovered
}

// Spends the rows that are left on the start of some lists. That can't lead to a recommendation,
// but it gives the clerk something to go on.
fn Search.sample(edit self, wanted: [Query]) {
  if @rows_left == 0 { return }
  @directory.count(wanted.flat_map(query => queries.singles(query)))
  relaxed = wanted.map(query => @without_misread_fields(query))
  for (query, best) in @plan(relaxed) {
    if @rows_left > 0 and not @has_fetched(query) { _ = @fetch(best) }
  }
}

// A field that matches nothing was guessed wrongly, but the others may still be right.
fn Search.without_misread_fields(self, query: Query) -> Query {
  matching =
    queries.fields_used(query).filter(field => @narrowest(queries.only(query, [field])).size > 0)
  queries.only(query, matching)
}

fn Search.has_fetched(self, query: Query) -> Bool {
  @fetched.any(search => queries.covers(search, query))
}

// Pairs each query with its narrowest search, and puts the shortest lists first. It leaves out the
// queries that a count of 0 rules out. Single fields are counted first, since divisions share them,
// and they rule out most.
fn Search.plan(edit self, wanted: [Query]) -> List<(Query, Counted)> {
  @directory.count(wanted.flat_map(query => queries.singles(query)))
  broad = wanted.filter(query => @narrowest(query).size > short_list)
  @directory.count(broad.flat_map(query => queries.pairs(query)))
  wanted
    .map(query => (query, @narrowest(query)))
    .filter(((_, best)) => best.size > 0)
    .sorted_by(((_, best)) => best.size)
}

// In a tie, the search by fewer fields is the more revealing, since it covers more divisions.
fn Search.narrowest(self, query: Query) -> Counted {
  @directory.counted(queries.singles(query) + queries.pairs(query)).min_by(one => one.size)
    else panic("a query's single fields are counted first")
}

// Returns whether the list was read in full.
fn Search.fetch(edit self, list: Counted) -> Bool {
  listing = @directory.list(list, min(list.size, @rows_left))
  @rows_left -= min(listing.items.size, @rows_left)
  @fetched.push(list.search)
  @findings.buildings.extend(listing.items)
  listing.extent is :whole
}
