// Reads a list whose pages are these, and returns what was read and how many calls it took.
fn read_pages(pages: [Str], limit: Size) -> (Listing<Int>, Int) {
  var http = web.FakeHttp { replies: pages.map(page => web.reply(200, page)) }
  listing = with Http = edit http {
    read_list<Int>(client("https://lists.example"), "/numbers", limit)
  }

  (listing, http.sent.size)
}

const first_page = `{"total":3,"items":[1,2],"next":"b"}`

test "a list is read to its end" {
  expect read_pages([first_page, `{"total":3,"items":[3]}`], 3)
    == (Listing { items: [1, 2, 3], total: 3, extent: :whole }, 2)
  expect read_pages([`{"total":0,"items":[]}`], 3).0.extent == :whole
}

test "a list may end with an empty page" {
  pages: [Str] = [`{"total":2,"items":[1,2],"next":"b"}`, `{"total":2,"items":[]}`]
  expect read_pages(pages, each(2, 9)).0.extent == :whole
}

test "reading stops at the limit" {
  expect read_pages([first_page], 2) == (Listing { items: [1, 2], total: 3, extent: :too_long }, 1)
}

test "pages that don't add up are never taken for the whole list" {
  second_page = each(
    `{"total":3,"items":[]}`,
    `{"total":3,"items":[2]}`,
    `{"total":4,"items":[3]}`,
    `{"total":2,"items":[]}`,
    `{"total":3,"items":[3,4]}`,
    first_page,
  )
  expect read_pages([first_page, second_page], 9).0.extent == :inconsistent
}
