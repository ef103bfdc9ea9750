// What the servers told us in one run. The claims about the search are stated in these terms, since
// it can only be as complete as they were truthful.
import ./address { Building }
import ./history { Street }
import ./lists { Listing }
import ./queries { Query, describes, widens }
import ./renamings

pub data Fetched { search: Query, listing: Listing<Building> }

pub spec data Answers {
  counts: Map<Query, Size>,
  fetched: List<Fetched>,
  streets: Map<Query, Listing<Street>>,
}

// The directory didn't deny that there's such a building, by a count of 0 or by leaving it out of a
// whole list.
pub spec fn Answers.admit(self, building: Building) -> Bool {
  (every search, size in @counts {
    if describes(search, building.address()) { size > 0 }
  })
    and every list in @fetched {
      if list.listing.extent is :whole and describes(list.search, building.address()) {
        list.listing.items.has(building)
      }
    }
}

// Nor did the history server leave this street out of a whole list.
pub spec fn Answers.admit_street(self, street: Street) -> Bool {
  every question, listing in @streets {
    if listing.extent is :whole and renamings.asks_for(question, street) {
      listing.items.has(street)
    }
  }
}

pub spec fn is_ruled_out(query: Query, counts: Map<Query, Size>) -> Bool {
  any search, size in counts { size == 0 and widens(search, query) }
}

pub spec fn is_read(query: Query, fetched: [Fetched]) -> Bool {
  any list in fetched { list.listing.extent is :whole and widens(list.search, query) }
}
