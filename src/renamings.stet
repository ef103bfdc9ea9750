// The second server, which knows the streets that were renamed or renumbered.
import web
import ./address { Address, Building, Parts }
import ./divisions { Division }
import ./fit
import ./history { Register, Street }
import ./label { capitals }
import ./lists { Extent, Listing }
import ./queries { Query, describes, finds }

pub type Renamings {
  api: web.Client,
  rows_left: Int,
  pub readonly answers: Map<Query, Listing<Street>> = Map(),
  pub readonly register: Register = Register.new(),
}
  claim every _, answer in @answers {
    every street in answer.items { @register.has(street) }
  }

// Whether the server's list for the question has to have this street.
pub spec fn asks_for(asked: Query, street: Street) -> Bool {
  finds(asked.town, street.town)
    and (any postcode in street.postcodes { finds(asked.postcode, postcode) })
    and (finds(asked.street, street.name) or any change in street.changes {
      change.former_name is some(name) and finds(asked.street, name)
    })
}

// The division fits an address that the building could have had on this street.
pub spec fn once_fitted(division: Division, street: Street, building: Building) -> Bool {
  street.holds(building) and any written: Address {
    street.could_have_had(building, written) and division.agrees_with(written)
  }
}

// It reads about `max_rows` streets at most.
pub fn at(url: Url, max_rows: Int) -> Renamings {
  Renamings { api: lists.client(url), rows_left: max_rows }
}

// Describes the streets that a division could have meant, under any name that they've had.
pub fn question(division: Division) -> Query {
  claim every street: Street {
    every building: Building {
      if once_fitted(division, street, building) { asks_for(result, street) }
    }
  }

  queries.only(queries.of(division), [:street, :town, :postcode])
}

// With no rows left it still asks for one, since most questions turn out to have no answers.
pub fn Renamings.ask(edit self, streets: Query) -> Extent {
  claim if succeeds {
    last lists.read_list<Street>(_, _, _) returned listing
      and @answers.get(streets) == listing
      and result == listing.extent
  }

  claim if succeeds { @answers.get(streets)?.extent == result }
  claim every other: Query {
    other == streets or @answers.get(other) == (old @answers).get(other)
  }

  listing = lists.read_list<Street>(@api, queries.url("/streets", streets), max(@rows_left, 1))
  @rows_left -= min(listing.items.size, @rows_left)
  for at, street in listing.items {
    invariant every earlier in listing.items[..at] { @register.has(earlier) }
    invariant every _, answer in @answers {
      every known in answer.items { @register.has(known) }
    }

    @register.add(street)
  }

  extent = listing.extent
  @answers[streets] = listing
  extent
}

// Describes where the addresses that once fitted the division are today.
pub fn Renamings.leads(self, division: Division) -> List<Query> {
  claim if @answers.get(question(division)) is some(answer) {
    every street in answer.items {
      every building: Building {
        if once_fitted(division, street, building) {
          describes(queries.of(division), building.address())
            or any lead in result { describes(lead, building.address()) }
        }
      }
    }
  }

  own = queries.of(division)
  answer = @answers.get(question(division)) else return []
  leads = answer.items.map(street => lead_to(street, division, own))

  // A label with no street to go by already covers the renamed ones.
  leads.filter(lead => own.street != queries.anything or own.building != lead.building)
}

fn lead_to(street: Street, division: Division, own: Query) -> Query {
  proved require every written: Address {
    if division.agrees_with(written) { describes(own, written) }
  }

  proved require if division.fields.building.is_empty() { own.building == "*" }
  claim every building: Building {
    if once_fitted(division, street, building) { describes(result, building.address()) }
  }

  Parts {
    building: if may_have_moved(division, street) { queries.anything } else { own.building },
    street: queries.exactly(street.name),
    town: queries.exactly(street.town),
    postcode: own.postcode,
  }
}

fn may_have_moved(division: Division, street: Street) -> Bool {
  claim every number: Text {
    if street.lost_number(number) and fit.spells(division.fields.building, capitals(number)) {
      result
    }
  }

  street.changes.any(change => {
    change.moves.any(move => fit.fits(division.fields.building, capitals(move.from)))
  })
}
