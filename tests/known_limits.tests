// Verdicts that may surprise a user, each of which README.md or NOTES.md warns of.

import ../paging { Listing, Options, Page, Request }
import ./checking { in_twos }
import ./shelf { Mark, Row, Shelf, Trouble, rows_keyed }

fn in_ones(max_calls: Size? = none) -> Options { Options { ..in_twos(max_calls), page_sizes: [1] } }

fn snapshot_of(shelf: Shelf) -> List<Row> { shelf.rows.sorted_by(row => (row.key, row.id)) }

// A walk's first fetch takes a snapshot, and exchanges its first two rows. A cursor is a position.
type Swapping { shelf: Shelf = Shelf {}, snapshot: List<Row> = [] }

Swapping is Listing {
  fn fetch(edit self, request: Request<Int>) -> Page<Row, Int> fails Trouble {
    if request.cursor is none {
      @snapshot = snapshot_of(@shelf)
      if @snapshot.size >= 2 { @snapshot.swap(0, 1) }
    }

    start = request.cursor else 0
    end = min(start + request.size, @snapshot.size)
    Page { items: copy @snapshot[start..end], next: if end < @snapshot.size { end } else { none } }
  }

  fn insert(edit self, key: Int) -> Row fails Trouble { @shelf.insert(key) }
  fn delete(edit self, row: Row) fails Trouble { @shelf.delete(row) }
  fn comes_before(self, a: Row, b: Row) -> Bool { @shelf.comes_before(a, b) }
}

test "a row that comes too late is called skipped if the limit cuts its walk short" {
  var listing = Swapping {}
  :broken(story) = paging.check(edit listing, in_ones(10)) else panic("it held")
  expect story.setup.map(insertion => insertion.key) == [10, 10, 10, 10]
  expect story.steps is [:fetched(page)] and page.items == [story.setup[1].item]
  expect story.fault == :skipped(story.setup[0].item) and listing.shelf.rows.is_empty()
}

test "with one more call, it's called misordered" {
  var listing = Swapping {}
  :broken(story) = paging.check(edit listing, in_ones(11)) else panic("it held")
  expect story.steps is [:fetched(_), :fetched(_)]
  expect story.fault == :misordered(story.setup[1].item, story.setup[0].item)
  expect listing.shelf.rows.is_empty()
}

// Each page is cut from a walk's snapshot, and then loses its deleted rows. Every page but the last
// has the same cursor.
type FilteredScroll { shelf: Shelf = Shelf {}, unread: List<Row> = [] }

FilteredScroll is Listing {
  fn fetch(edit self, request: Request<Text>) -> Page<Row, Text> fails Trouble {
    if request.cursor is none { @unread = snapshot_of(@shelf) }
    end = min(request.size, @unread.size)
    items = @unread[..end].filter(row => @shelf.rows.has(row))
    @unread.remove_range(0, end)
    Page { items, next: if @unread.is_empty() { none } else { "scroll" } }
  }

  fn insert(edit self, key: Int) -> Row fails Trouble { @shelf.insert(key) }
  fn delete(edit self, row: Row) fails Trouble { @shelf.delete(row) }
  fn comes_before(self, a: Row, b: Row) -> Bool { @shelf.comes_before(a, b) }
}

test "a cursor that never changes is stuck once a deletion has emptied a page" {
  var listing = FilteredScroll {}
  :broken(story) = paging.check(edit listing, in_ones()) else panic("it held")
  expect story.setup.map(insertion => insertion.key) == [40, 20, 10, 30]
  expect story.steps is [:fetched(first), :fetched(second), :deleted(gone), :fetched(last)]
    and first.items is [Row { key: 10, .. }]
    and second.items is [Row { key: 20, .. }]
    and gone.key == 30
    and last.items.is_empty()
  expect story.fault is :stuck(_) and listing.shelf.rows.is_empty()
}

// It gives its first page again when nothing lies beyond the cursor that it's sent.
type Restarting { shelf: Shelf }

Restarting is Listing {
  fn fetch(edit self, request: Request<Mark>) -> Page<Row, Mark> fails Trouble {
    page = @shelf.fetch(request)
    if page.items.is_empty() { @shelf.fetch(Request { ..request, cursor: none }) } else { page }
  }

  fn insert(edit self, key: Int) -> Row fails Trouble { @shelf.insert(key) }
  fn delete(edit self, row: Row) fails Trouble { @shelf.delete(row) }
  fn comes_before(self, a: Row, b: Row) -> Bool { @shelf.comes_before(a, b) }
  fn existing(edit self) -> List<Row> fails Trouble { @shelf.rows }
}

test "an existing row at each end hides a fault at the ends" {
  var empty = Restarting { shelf: Shelf {} }
  expect paging.check(edit empty) is :broken(story) and story.fault is :repeated(_)
  expect empty.shelf.rows.is_empty()

  rows = rows_keyed([0, 900])
  var bounded = Restarting { shelf: Shelf { rows } }
  expect paging.check(edit bounded) is :holds(_) and bounded.shelf.rows == rows
}
