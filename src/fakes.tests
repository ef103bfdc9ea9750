// The servers as they behave on a good day, written from the API's description.
import json
import server/scenarios { FakeResponse, PeerRequest, Peers }
import ./address { Building }
import ./history { Street }
import ./helpers { building_at, server_matches }

pub shared type Servers {
  pub buildings: List<Building> = [],
  pub streets: List<Street> = [],
  pub counted: List<Text> = [],  // each search that was counted, such as "street=MILL*"
  pub listed: List<Text> = [],   // each search whose first page was fetched
  pub rows_sent: Int = 0,
  pub streets_sent: Int = 0,
  pub refused: Int = 0,
  pub overcount: Int = 0,                  // added to each count that isn't 0
  pub pages_left: Map<Text, Int> = Map(),  // until each server that's named here goes down
}

const page_size = 7

pub fn Servers.add(edit self, written: Str) { @buildings.push(building_at(written)) }

pub fn Servers.add_building(edit self, building: Building) { @buildings.push(building) }

pub fn Servers.add_past(edit self, street: Street) { @streets.push(street) }

pub fn Servers.miscount(edit self) { @overcount = 1 }

pub fn Servers.go_down_after(edit self, server: Str, pages: Int) { @pages_left[server] = pages }

pub Servers is Peers {
  fn respond(edit self, request: PeerRequest) -> FakeResponse {
    if edit @pages_left.get(request.peer) is some(left) {
      if left == 0 {
        @refused += 1
        return FakeResponse { status: 503 }
      }

      if request.query.has("limit") { left -= 1 }
    }

    if request.peer == "history" {
      (reply, rows) = changed_streets(request, @streets)
      @streets_sent += rows
      return reply
    }

    terms = ["number", "street", "town", "postcode"].filter_map(name => {
      request.query.get(name).map(pattern => "{name}={pattern}")
    })

    search = terms.join("&")
    expect terms.size <= 2

    found = @buildings.filter(building => {
      allows(request, "number", building.number)
        and allows(request, "street", building.street)
        and allows(request, "town", building.town)
        and allows(request, "postcode", building.postcode)
    })

    match request.route {
      ["GET", "count"] => {
        @counted.push(search)
        size = if found.is_empty() { 0 } else { found.size + @overcount }
        FakeResponse { body: json.object().put("count", size).finish() }
      }
      ["GET", "addresses"] => {
        expect @counted.has(search)  // No list is fetched before it has been counted.
        if not request.query.has("after") { @listed.push(search) }
        (reply, rows) = page(request, found.map(building => json.encode(building)))
        @rows_sent += rows
        reply
      }
      else => FakeResponse { status: 404 }
    }
  }
}

fn changed_streets(request: PeerRequest, streets: [Street]) -> (FakeResponse, Int) {
  if request.route != ["GET", "streets"] { return (FakeResponse { status: 404 }, 0) }
  found = streets.filter(street => {
    names = street.changes.filter_map(change => change.former_name) + [street.name]
    names.any(name => allows(request, "street", name))
      and allows(request, "town", street.town)
      and street.postcodes.any(postcode => allows(request, "postcode", postcode))
  })

  page(request, found.map(street => json.encode(street)))
}

fn allows(request: PeerRequest, name: Str, value: Str) -> Bool {
  server_matches(request.query.get(name) else "*", value)
}

// Returns the page that's asked for, and how many rows it has.
fn page(request: PeerRequest, rows: [Text]) -> (FakeResponse, Int) {
  start = (request.query.get("after") else "0").to_int() else panic("a bad cursor")
  limit = request.query.get("limit")?.to_int() else panic("no limit")
  expect limit > 0

  end = min(start + min(limit, page_size), rows.size)
  var body = json.object().put("total", rows.size).raw_list("items", rows[start..end])
  if end < rows.size { body = body.put("next", "{end}") }
  (FakeResponse { body: body.finish() }, end - start)
}
