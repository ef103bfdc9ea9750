// The second server, which knows the streets that were renamed or renumbered.
import web
import ./address { Parts }
import ./divisions { Division }
import ./fit
import ./history { Register, Street }
import ./label { capitals }
import ./lists { Extent }
import ./queries { Query }

pub type Renamings {
  api: web.Client,
  rows_left: Int,
  answers: Map<Query, List<Street>> = Map(),
  pub readonly register: Register = Register.new(),
}

// It reads about `max_rows` streets at most.
pub fn at(url: Url, max_rows: Int) -> Renamings {
  Renamings { api: lists.client(url), rows_left: max_rows }
}

// Describes the streets that a division could have meant, under any name that they've had.
pub fn question(division: Division) -> Query {
  queries.only(queries.of(division), [:street, :town, :postcode])
}

// With no rows left it still asks for one, since most questions turn out to have no answers.
pub fn Renamings.ask(edit self, streets: Query) -> Extent {
  listing = lists.read_list<Street>(@api, queries.url("/streets", streets), max(@rows_left, 1))
  @rows_left -= min(listing.items.size, @rows_left)
  for street in listing.items { @register.add(street) }
  @answers[streets] = listing.items
  listing.extent
}

// Describes where the addresses that once fitted the division are today.
pub fn Renamings.leads(self, division: Division) -> List<Query> {
  own = queries.of(division)
  streets = @answers.get(question(division)) else return []
  leads = streets.map(street => Parts {
    building: if may_have_moved(division, street) { queries.anything } else { own.building },
    street: queries.exactly(street.name),
    town: queries.exactly(street.town),
    postcode: own.postcode,
  })

  // A label with no street to go by already covers the renamed ones.
  leads.filter(lead => own.street != queries.anything or own.building != lead.building)
}

fn may_have_moved(division: Division, street: Street) -> Bool {
  street.changes.any(change => {
    change.moves.any(move => fit.fits(division.fields.building, capitals(move.from)))
  })
}
