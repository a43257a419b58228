// Listings that drop rows from each page after it has been cut, which may leave it empty.

import ../paging { Listing, Options, Page, Request, Verdict }
import ./shelf { Mark, Row, Shelf, Trouble }

type Filter =
  // Pages are cut from a snapshot, by their offset in it, and lose the rows that are gone.
  | drops_deleted
  // Pages are cut as usual, and lose the rows that the snapshot doesn't have.
  | drops_added

// A walk's first fetch takes the snapshot.
type Filtered { shelf: Shelf, filter: Filter, stops_if_empty: Bool, snapshot: List<Row> = [] }

Filtered is Listing {
  fn fetch(edit self, request: Request<Mark>) -> Page<Row, Mark> fails Trouble {
    if request.cursor is none {
      @snapshot = @shelf.fetch(Request { ..request, size: 1000 }).items
    }

    var page = match @filter {
      :drops_deleted => @snapshot_page(request.cursor?.offset else 0, request.size)
      :drops_added => @shelf.fetch(request)
    }

    page.items.retain(row => @shelf.rows.has(row) and @snapshot.has(row))
    if @stops_if_empty and page.items.is_empty() { page.next = none }
    page
  }

  fn insert(edit self, key: Int) -> Row fails Trouble { @shelf.insert(key) }
  fn delete(edit self, row: Row) fails Trouble { @shelf.delete(row) }
  fn comes_before(self, a: Row, b: Row) -> Bool { @shelf.comes_before(a, b) }
}

fn Filtered.snapshot_page(self, start: Int, size: Size) -> Page<Row, Mark> {
  items = copy @snapshot[start..].first_items(size)
  offset = start + items.size
  Page { items, next: @snapshot.get(offset).map(row => Mark { row, offset }) }
}

fn verdict_of_each(stops_if_empty: Bool) -> Verdict<Row, Mark, Trouble> {
  options = each(
    Options { page_sizes: [2] },
    Options { page_sizes: [10] },
    Options { page_sizes: [20] },
    Options { page_sizes: [20], max_calls: 3000 },
    Options { max_calls: 3000 },
  )

  shelf = Shelf { is_descending: each(false, true) }
  var listing = Filtered { shelf, filter: each(Filter.all), stops_if_empty }
  verdict = paging.check(edit listing, options)
  expect listing.shelf.rows.is_empty()
  verdict
}

test "a listing that stops at a page which its filter has emptied skips an item" {
  expect verdict_of_each(stops_if_empty: true) is :broken(story) and story.fault is :skipped(_)
}

test "one that goes on past that page holds" {
  expect verdict_of_each(stops_if_empty: false) is :holds(_)
}
