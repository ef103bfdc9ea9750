// Reads a list that a server sends a page at a time, and says whether that was all of it.
import json { Json }
import web

// `total` is the size of the whole list. `next` is the cursor of the next page, if there's one.
data Page<T> { total: Size, items: List<T>, next: Text? = none }

Page<T: Json> is Json

pub type Extent =
  | whole
  | too_long  // It has more items than we were willing to read.
  // Its pages didn't add up, so it changed as we read it, or the server cut it short.
  | inconsistent
  | broken_off(Text)  // A page after the first couldn't be fetched, for this reason.

// `total` is how many items the server first said that there were.
pub data Listing<T> { items: List<T>, total: Size, extent: Extent }

// How many calls a server gets from us at a time.
pub const calls_at_once = 4

// Both servers are only asked questions, so a call that fails can simply be made again.
pub fn client(url: Url) -> web.Client {
  web.Client { site: web.site(url), retry: web.Retry { max_attempts: 3 } }
}

// Reads up to about `limit` items.
pub fn read_list<T: Json + Owned + Key + Copy>(
  api: web.Client,
  url: Url,
  limit: Int,
) -> Listing<T> {
  // A list only counts as whole if we hold as many different items as the server said that it has.
  claim if succeeds and result.extent is :whole {
    result.items.size == result.total and every a in 0..result.items.size {
      every b in 0..a { result.items[a] != result.items[b] }
    }
  }

  var page = api.get_json<Page<T>>(url.add_query_param("limit", "{limit}"))
  total = page.total
  var items = Set<T>()
  loop {
    before = items.size
    items.extend(page.items)

    // A page with nothing new ends the list too, or a server that repeats itself would never stop.
    is_sound =
      page.total == total and items.size <= total and (items.size > before or page.next is none)
    extent: Extent? = if not is_sound {
      :inconsistent
    } else if page.next is none {
      if items.size == total { :whole } else { :inconsistent }
    } else if limit <= items.size < total {
      :too_long
    } else {
      none
    }

    if extent is some(reached) {
      return Listing { items: items.keys(), total, extent: reached }
    }

    page = api.get_json<Page<T>>(
      url
        .add_query_param("limit", "{max(limit - items.size, 1)}")
        .add_query_param("after", page.next)
    ) catch e {
      return Listing { items: items.keys(), total, extent: :broken_off(e.operator_message()) }
    }
  }
}
