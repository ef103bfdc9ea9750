// The address directory. Nothing is listed before it has been counted, and nothing is counted
// twice.
import json { Json }
import tasks
import web
import ./address { Building }
import ./lists { Listing }
import ./queries { Query }

pub type Directory { api: web.Client, pub readonly counts: Map<Query, Size> }

// Only this module can make one, so a list can't be asked for without its count.
pub type Counted { pub readonly search: Query, pub readonly size: Size }

data CountReply is Json { count: Size }

pub fn at(url: Url) -> Directory { Directory { api: lists.client(url), counts: Map() } }

pub fn Directory.count(edit self, searches: [Query]) {
  claim every search, size in old @counts { @counts.get(search) == size }

  fresh = Set.of(searches).keys().filter(search => not @counts.has(search))
  api = @api
  sizes = tasks.map(fresh, max_tasks: lists.calls_at_once, search => {
    api.get_json<CountReply>(queries.url("/count", search)).count
  })

  for at, search in fresh { @counts[search] = sizes[at] }
}

// Those of the searches that have been counted.
pub fn Directory.counted(self, searches: [Query]) -> List<Counted> {
  claim every one in result {
    searches.has(one.search) and @counts.get(one.search) == one.size
  }

  searches.filter_map(search => @counts.get(search).map(size => Counted { search, size }))
}

pub fn Directory.list(self, wanted: Counted, limit: Int) -> Listing<Building> {
  proved require @counts.has(wanted.search)
  claim if succeeds and result.extent is :whole { result.items.size == wanted.size }

  listing = lists.read_list<Building>(@api, queries.url("/addresses", wanted.search), limit)
  if listing.total == wanted.size or listing.extent is :broken_off(_) { return listing }
  Listing { ..listing, extent: :inconsistent }
}
