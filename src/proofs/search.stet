// The terms and lemmas by which the search is proved to miss no rival.
part of search

spec fn Search.answers(self) -> Answers {
  Answers { counts: @directory.counts, fetched: @fetched, streets: @renamings.answers }
}

// Every count that there was is still there.
spec fn keeps(earlier: Directory, later: Directory) -> Bool {
  every search, size in earlier.counts { later.counts.get(search) == size }
}

spec fn Search.has_listed(self, building: Building) -> Bool {
  any list in @fetched { list.listing.items.has(building) }
}

spec fn Search.has_asked(self, question: Query) -> Bool {
  @renamings.answers.get(question) is some(answer) and answer.extent is :whole
}

spec fn Search.has_settled(self, query: Query) -> Bool {
  is_ruled_out(query, @directory.counts) or is_read(query, @fetched)
}

spec fn Search.has_every_rival(self, division: Division) -> Bool {
  opaque

  every building: Building {
    if @answers().admit(building) {
      (if division.agrees_with(building.address()) { @has_listed(building) })
        and every street: Street {
          if @answers().admit_street(street) and once_fitted(division, street, building) {
            @has_listed(building) and @renamings.register.has(street)
          }
        }
    }
  }
}

// The query describes every building that the division fits, or once fitted.
spec fn surrounds(query: Query, division: Division) -> Bool {
  opaque

  every building: Building {
    (if division.agrees_with(building.address()) { describes(query, building.address()) })
      and every street: Street {
        if once_fitted(division, street, building) { describes(query, building.address()) }
      }
  }
}

spec fn is_nowhere(division: Division, counts: Map<Query, Size>) -> Bool {
  opaque

  any search, size in counts { size == 0 and surrounds(search, division) }
}

// Between them, the queries describe every building whose current or former address fits the
// division.
spec fn Search.leads_to_rivals(self, wanted: [Query], division: Division) -> Bool {
  every building: Building {
    (if division.agrees_with(building.address()) {
      any query in wanted { describes(query, building.address()) }
    })
      and every street: Street {
        if @answers().admit_street(street) and once_fitted(division, street, building) {
          @renamings.register.has(street)
            and any query in wanted { describes(query, building.address()) }
        }
      }
  }
}

proof fn settled_has_rivals(search: Search, wanted: [Query], division: Division) {
  require search.leads_to_rivals(wanted, division)
  require every query in wanted { search.has_settled(query) }
  claim search.has_every_rival(division)

  prove every building: Building {
    every query in wanted {
      if search.answers().admit(building) and describes(query, building.address()) {
        search.has_listed(building)
      }
    }
  }
}

proof fn nowhere_has_no_rivals(earlier: Directory, search: Search, division: Division) {
  require is_nowhere(division, earlier.counts), keeps(earlier, search.directory)
  claim search.has_every_rival(division)
}

proof fn leads_suffice(
  search: Search,
  division: Division,
  question: Query,
  own: Query,
  leads: [Query],
) {
  require every written: Address {
    if division.agrees_with(written) { describes(own, written) }
  }

  require every street: Street {
    every building: Building {
      if once_fitted(division, street, building) { renamings.asks_for(question, street) }
    }
  }

  require if search.renamings.answers.get(question) is some(answer) {
    every street in answer.items {
      every building: Building {
        if once_fitted(division, street, building) {
          describes(own, building.address())
            or any lead in leads { describes(lead, building.address()) }
        }
      }
    }
  }

  claim if search.has_asked(question) { search.leads_to_rivals([own] + leads, division) }

  if not search.has_asked(question) { return }
  answer = search.renamings.answers[question]
  both = [own] + leads
  prove both.has(own) and every lead in leads { both.has(lead) }
  prove every street in answer.items { search.renamings.register.has(street) }
  prove every street: Street {
    every building: Building {
      if search.answers().admit_street(street) and once_fitted(division, street, building) {
        answer.items.has(street)
      }
    }
  }
}
