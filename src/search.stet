// Finds every building that a label could be addressed to, reading as little as it can.
part proofs/search

import error
import system
import ./address { Address, Building }
import ./answers { Answers, Fetched, is_read, is_ruled_out }
import ./directory { Counted, Directory }
import ./divisions { Division }
import ./history { Register, Street }
import ./queries { Query, describes, widens }
import ./renamings { Renamings, once_fitted }

// A list this short is cheaper to read than to narrow down with more counts.
const short_list = 20

// Why a list that could hold a rival wasn't read in full.
pub type Unread =
  | too_many_addresses(Query, Size)
  | too_many_streets(Query)
  | inconsistent(Server, Query)
  | failed(Server, Text)

pub table Server | title: Str {
  directory      | "the directory"
  history        | "the history server"
}

pub fn Unread.describe(self) -> Text {
  match self {
    :too_many_addresses(search, size) =>
      "too many to read: {queries.describe(search)} ({size} addresses)"
    :too_many_streets(search) => "too many changed streets to read for {queries.describe(search)}"
    :inconsistent(server, search) =>
      "{server.title}'s pages didn't add up for {queries.describe(search)}"
    :failed(server, reason) => "{server.title} failed: {reason}"
  }
}

pub fn Unread.is_server_fault(self) -> Bool { self is :inconsistent(_, _) | :failed(_, _) }

pub data Findings {
  buildings: Set<Building>,
  register: Register,
  unread: Set<Unread>,
  answers: ProofOnly<Answers>,
}

type Search {
  directory: Directory,
  renamings: Renamings,
  rows_left: Int,
  fetched: List<Fetched> = [],
  unread: Set<Unread> = Set(),
}

pub data Urls { directory: Url, history: Url }

// Reads about `max_rows` rows from each server at most. If one fails, it returns what it could
// find.
pub fn run(urls: Urls, all_divisions: [Division], max_rows: Int) -> Findings {
  // Unless a list is noted as unread, it finds every building that a division fits.
  claim if succeeds and result.unread.is_empty() {
    every division in all_divisions {
      every building: Building {
        if result.answers.admit(building) and division.agrees_with(building.address()) {
          result.buildings.has(building)
        }
      }
    }
  }

  // It also finds every one that a division once fitted, along with its street's past.
  claim if succeeds and result.unread.is_empty() {
    every division in all_divisions {
      every building: Building {
        every street: Street {
          if result.answers.admit(building)
              and result.answers.admit_street(street)
              and once_fitted(division, street, building) {
            result.buildings.has(building) and result.register.has(street)
          }
        }
      }
    }
  }

  var search = Search {
    directory: directory.at(urls.directory),
    renamings: renamings.at(urls.history, max_rows),
    rows_left: max_rows,
  }

  search.find(all_divisions) catch e {
    search.unread.add(:failed(:directory, e.operator_message()))
  }

  buildings = Set.of(search.fetched.flat_map(list => list.listing.items))
  prove every building: Building {
    if search.has_listed(building) { buildings.has(building) }
  }

  prove every division in all_divisions {
    if search.unread.is_empty() { search.has_every_rival(division) }
  }

  Findings {
    buildings,
    register: search.renamings.register,
    unread: search.unread,
    answers: proof_only(search.answers()),
  }
}

fn Search.find(edit self, all_divisions: [Division]) {
  proved require @fetched.is_empty()
  claim if succeeds and @unread.is_empty() {
    every division in all_divisions { @has_every_rival(division) }
  }

  located = @in_known_places(all_divisions)
  spec places = @directory
  @ask_history(located) catch e { @unread.add(:failed(:history, e.operator_message())) }

  wanted = located.flat_map(division => @queries_for(division))
  prove every division in located {
    if @has_asked(renamings.question(division)) { @leads_to_rivals(wanted, division) }
  }

  spec planned = self
  uncovered = @cover(wanted)
  if uncovered.is_empty() {
    prove every division in all_divisions {
      if @unread.is_empty() { @has_every_rival(division) }
    } by {
      if located.has(division) {
        prove planned.has_asked(renamings.question(division))
        prove planned.leads_to_rivals(wanted, division)
        prove @leads_to_rivals(wanted, division)
        settled_has_rivals(self, wanted, division)
      } else {
        nowhere_has_no_rivals(places, self, division)
      }
    }

    return
  }

  too_broad = located.filter(division => @queries_for(division).any(query => uncovered.has(query)))
  @sample(too_broad.flat_map(division => @queries_for(division.trusting())))
  @sample(uncovered.keys())
}

// Towns and postal codes don't change, so a count of 0 for either rules out former addresses too.
fn Search.in_known_places(edit self, all_divisions: [Division]) -> List<Division> {
  claim identical(self, Search { ..old self, directory: @directory })
  claim if succeeds {
    every division in all_divisions {
      result.has(division) or is_nowhere(division, @directory.counts)
    }
  }

  @directory.count(all_divisions.flat_map(division => queries.singles(place_of(division))))
  all_divisions.filter(division => @narrowest(place_of(division)).size > 0)
}

fn place_of(division: Division) -> Query {
  claim every search: Query {
    if widens(search, result) { surrounds(search, division) }
  }

  queries.only(queries.of(division), [:town, :postcode])
}

// The most specific questions go first, so that a vague one can't use up their rows. A street
// that's all guesses is asked for as it was guessed, too.
fn Search.ask_history(edit self, located: [Division]) {
  claim identical(self, Search { ..old self, renamings: @renamings, unread: @unread })
  claim if succeeds and @unread.is_empty() {
    every division in located { @has_asked(renamings.question(division)) }
  }

  var questions = Set<Query>()
  for at, division in located {
    invariant every earlier in located[..at] { questions.has(renamings.question(earlier)) }

    question = renamings.question(division)
    questions.add(question)
    if question.street == queries.anything {
      questions.add(renamings.question(division.trusting()))
    }
  }

  in_turn = questions.keys().sorted_by(question => -queries.fields_used(question).size)
  for at, question in in_turn {
    invariant if @unread.is_empty() {
      every earlier in in_turn[..at] { @has_asked(earlier) }
    }

    match @renamings.ask(question) {
      :whole => {}
      :too_long => @unread.add(:too_many_streets(question))
      :inconsistent => @unread.add(:inconsistent(:history, question))
      :broken_off(reason) => return @unread.add(:failed(:history, reason))
    }
  }
}

fn Search.queries_for(self, division: Division) -> List<Query> {
  claim if @has_asked(renamings.question(division)) { @leads_to_rivals(result, division) }

  own = queries.of(division)
  leads = @renamings.leads(division)
  proof leads_suffice(self, division, renamings.question(division), own, leads)
  [own] + leads
}

// For each query, reads a whole list that covers it, or notes why not. Returns the queries whose
// lists were too long.
fn Search.cover(edit self, wanted: [Query]) -> Set<Query> {
  proved require @fetched.is_empty()
  claim identical(@renamings, old @renamings) and keeps(old @directory, @directory)
  claim if @unread.is_empty() { (old @unread).is_empty() }
  claim if succeeds and @unread.is_empty() {
    result.is_empty() and every query in wanted { @has_settled(query) }
  }

  var uncovered = Set<Query>()
  planned = @plan(wanted)
  for at, (query, best) in planned {
    invariant if @unread.is_empty() {
      (old @unread).is_empty()
        and uncovered.is_empty()
        and (every list in @fetched { list.listing.extent is :whole })
        and every done in planned[..at] { is_read(done.0, @fetched) }
    }

    if @has_fetched(query) { continue }
    if best.size > @rows_left {
      @unread.add(:too_many_addresses(best.search, best.size))
      uncovered.add(query)
    } else if not @fetch(best) {
      @unread.add(:inconsistent(:directory, best.search))
    }
  }

  uncovered
}

// Spends the rows that are left on the start of some lists. That can't lead to a recommendation,
// but it gives the clerk something to go on.
fn Search.sample(edit self, wanted: [Query]) {
  claim identical(@unread, old @unread)

  if @rows_left == 0 { return }
  @directory.count(wanted.flat_map(query => queries.singles(query)))
  relaxed = wanted.map(query => @without_misread_fields(query))
  for (query, best) in @plan(relaxed) {
    if @rows_left > 0 and not @has_fetched(query) { _ = @fetch(best) }
  }
}

// A field that matches nothing was guessed wrongly, but the others may still be right.
fn Search.without_misread_fields(self, query: Query) -> Query {
  matching =
    queries.fields_used(query).filter(field => @narrowest(queries.only(query, [field])).size > 0)
  queries.only(query, matching)
}

fn Search.has_fetched(self, query: Query) -> Bool {
  @fetched.any(list => queries.covers(list.search, query))
}

// Pairs each query with its narrowest search, and puts the shortest lists first. It leaves out the
// queries that a count of 0 rules out. Single fields are counted first, since divisions share them,
// and they rule out most.
fn Search.plan(edit self, wanted: [Query]) -> List<(Query, Counted)> {
  claim identical(self, Search { ..old self, directory: @directory })
  claim keeps(old @directory, @directory)
  claim if succeeds {
    every one in result {
      widens(one.1.search, one.0) and @directory.counts.has(one.1.search)
    }
  }

  claim if succeeds {
    every query in wanted {
      is_ruled_out(query, @directory.counts) or any one in result { one.0 == query }
    }
  }

  @directory.count(wanted.flat_map(query => queries.singles(query)))
  broad = wanted.filter(query => @narrowest(query).size > min(short_list, @rows_left))
  @directory.count(broad.flat_map(query => queries.pairs(query)))
  wanted
    .map(query => (query, @narrowest(query)))
    .filter(((_, best)) => best.size > 0)
    .sorted_by(((_, best)) => best.size)
}

// In a tie, the search by fewer fields is the more revealing, since it covers more divisions.
fn Search.narrowest(self, query: Query) -> Counted {
  claim widens(result.search, query) and @directory.counts.get(result.search) == result.size

  @directory.counted(queries.singles(query) + queries.pairs(query)).min_by(one => one.size)
    else panic("a query's single fields are counted first")
}

// Returns whether the list was read in full. If the directory fails partway, so does this, but the
// rows that came are kept.
fn Search.fetch(edit self, list: Counted) -> Bool {
  proved require @directory.counts.has(list.search)
  claim identical(self, Search { ..old self, rows_left: @rows_left, fetched: @fetched })
  claim if succeeds {
    @fetched.size == (old @fetched).size + 1
      and @fetched[..@fetched.size - 1] == old @fetched
      and @fetched.last() is some(latest)
      and latest.search == list.search
      and result == (latest.listing.extent is :whole)
  }

  // What's kept is what the directory listed for that search.
  claim if succeeds {
    last Directory.list(_, asked, _) returned listing
      and asked == list
      and @fetched.last()?.listing == listing
  }

  listing = @directory.list(list, min(list.size, @rows_left))
  @rows_left -= min(listing.items.size, @rows_left)
  extent = copy listing.extent
  @fetched.push(Fetched { search: list.search, listing })
  if extent is :broken_off(reason) { fail error.other("{system.unquoted_line(reason)}") }
  extent is :whole
}
