// Correct listings that work in unusual ways. None of them may be blamed.

import server/store
import ../paging { Listing, Options, Page, Request }
import ./shelf { Mark, Row, Shelf, Trouble }

// The first fetch takes a snapshot on the server, and every page has the same cursor. So deleted
// rows still appear, and new ones don't.
type Scroll { shelf: Shelf = Shelf { reuses_ids: true }, is_live: Bool, unread: List<Row> = [] }

Scroll is Listing {
  fn fetch(edit self, request: Request<Text>) -> Page<Row, Text> fails Trouble {
    if request.cursor is none {
      everything = Request<Mark> { direction: request.direction, size: 1000, cursor: none }
      @unread = @shelf.fetch(everything).items
    }

    items = copy @unread.first_items(request.size)
    @unread.remove_range(0, items.size)
    Page { items, next: if @unread.is_empty() { none } else { "scroll" } }
  }

  fn insert(edit self, key: Int) -> Row fails Trouble {
    row = @shelf.insert(key)
    if @is_live and not @unread.is_empty() and not @unread.has(row) { @unread.insert(0, row) }
    row
  }

  fn delete(edit self, row: Row) fails Trouble { @shelf.delete(row) }
  fn comes_before(self, a: Row, b: Row) -> Bool { @shelf.comes_before(a, b) }
}

// If it's live, a new row is shown at once, even if it equals one that was shown and then deleted.
test "a scroll whose cursor never changes holds" {
  var scroll = Scroll { is_live: each(false, true) }
  expect paging.check(edit scroll) is :holds(_)
}

// Deleted rows stay where they are, and are taken out of each page after it has been cut.
type Tombstones { rows: List<Row> = [], deleted: Set<Row> = Set() }

Tombstones is Listing {
  fn fetch(edit self, request: Request<Row>) -> Page<Row, Row> {
    start = @rows.partition_point(row => request.cursor is some(last) and not is_before(last, row))
    cut = @rows[start..].first_items(request.size)
    Page {
      items: cut.filter(row => not @deleted.has(row)),
      next: if start + cut.size < @rows.size { cut[cut.size - 1] } else { none },
    }
  }

  fn insert(edit self, key: Int) -> Row {
    row = Row { key, id: @rows.size }
    @rows.insert(@rows.partition_point(other => is_before(other, row)), row)
    row
  }

  fn delete(edit self, row: Row) { @deleted.add(row) }
  fn comes_before(self, a: Row, b: Row) -> Bool { is_before(a, b) }
}

fn is_before(a: Row, b: Row) -> Bool { (a.key, a.id) < (b.key, b.id) }

test "long runs of empty pages hold, unless the caller sets a lower limit" {
  options = Options { page_sizes: [1], directions: [:forward] }
  var listing = Tombstones {}
  expect paging.check(edit listing, options) is :holds(_)
  expect paging.check(edit listing, Options { ..options, max_idle_pages: 10 }) is :broken(story)
    and story.fault is :endless(11)
}

test "they hold within a limit on calls too, though each walk is dearer than the last" {
  var listing = Tombstones {}
  options = Options { page_sizes: [1], directions: [:forward], max_calls: each(500, 3000) }
  expect paging.check(edit listing, options) is :holds(tried) and tried.left_out > 0
  expect listing.deleted.size == listing.rows.size
}

// Paging that somebody else wrote. Its ids are random, and its ordering says nothing about ties.
type Stored { table: store.Table<(Int, Int), Bool> = store.Table() }

Stored is Listing {
  fn fetch(edit self, request: Request<Text>) -> Page<(Int, Int), Text> {
    rows = if request.direction is :forward { @table.all() } else { @table.all().reversed() }
    page = rows.page(request.cursor else "", request.size, (id, _) => id)
    Page { items: page.items, next: page.next }
  }

  fn insert(edit self, key: Int) -> (Int, Int) {
    id = (key, Random.below(1 << 60))
    @table.insert(id, true)
    id
  }

  fn delete(edit self, id: (Int, Int)) { @table.remove(id) }
  fn comes_before(self, a: (Int, Int), b: (Int, Int)) -> Bool { a.0 < b.0 }
}

test "the server library's own paging holds" {
  var stored = Stored {}
  expect paging.check(edit stored) is :holds(_)
  expect stored.table.size() == 0
}

// Its items are bare ids, so it has to look their rows up to compare them.
type ById { shelf: Shelf = Shelf {} }

ById is Listing {
  fn fetch(edit self, request: Request<Mark>) -> Page<Int, Mark> fails Trouble {
    page = @shelf.fetch(request)
    Page { items: page.items.map(row => row.id), next: page.next }
  }

  fn insert(edit self, key: Int) -> Int fails Trouble { @shelf.insert(key).id }
  fn delete(edit self, id: Int) fails Trouble { @shelf.delete(@row(id)) }
  fn comes_before(self, a: Int, b: Int) -> Bool { @shelf.comes_before(@row(a), @row(b)) }
}

fn ById.row(self, id: Int) -> Row {
  @shelf.rows.first_where(row => row.id == id) else panic("no row has that id")
}

test "a listing whose ordering looks its items up holds" {
  var listing = ById {}
  expect paging.check(edit listing) is :holds(_)
}

// It holds something that has to be given back, as one that owns a scratch database does.
unique type Leased { shelf: Shelf = Shelf {} } cleanup Log.line("given back")

Leased is Listing {
  fn fetch(edit self, request: Request<Mark>) -> Page<Row, Mark> fails Trouble {
    @shelf.fetch(request)
  }

  fn insert(edit self, key: Int) -> Row fails Trouble { @shelf.insert(key) }
  fn delete(edit self, row: Row) fails Trouble { @shelf.delete(row) }
  fn comes_before(self, a: Row, b: Row) -> Bool { @shelf.comes_before(a, b) }
}

test "a listing that has a cleanup can be checked" {
  var leased = Leased {}
  expect paging.check(edit leased, Options { page_sizes: [2] }) is :holds(_)
}
