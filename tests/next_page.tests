// Watches a check from the listing's side, to see that it empties a whole page and fills one.

import ../paging { Direction, Listing, Options, Page, Request }
import ./shelf { Mark, Row, Shelf, Trouble, rows_keyed }

// What became of the next page between two fetches. Either way, older rows lay beyond it.
type Fate = deleted | filled

type NextPageSpy {
  shelf: Shelf,
  seen: Set<(Direction, Int, Fate)> = Set(),
  // The rows that there were at the latest fetch.
  rows: List<Row> = [],
}

NextPageSpy is Listing {
  fn fetch(edit self, request: Request<Mark>) -> Page<Row, Mark> fails Trouble {
    if request.cursor is not none and @rows != @shelf.rows and @fate(request) is some(fate) {
      @seen.add((request.direction, request.size, fate))
    }

    @rows = @shelf.rows
    @shelf.fetch(request)
  }

  fn insert(edit self, key: Int) -> Row fails Trouble { @shelf.insert(key) }
  fn delete(edit self, row: Row) fails Trouble { @shelf.delete(row) }
  fn comes_before(self, a: Row, b: Row) -> Bool { @shelf.comes_before(a, b) }
  fn existing(edit self) -> List<Row> fails Trouble { @shelf.rows }
}

fn NextPageSpy.fate(self, request: Request<Mark>) -> Fate? fails Trouble {
  size = request.size
  was_due = rows_due(Shelf { ..@shelf, rows: @rows }, request)
  due = rows_due(@shelf, request)
  growth = @shelf.rows.size - @rows.size
  if growth == -size and was_due.size > size and due == was_due[size..] { return :deleted }
  if growth == size and due.size > size and was_due == due[size..] { return :filled }
  none
}

fn rows_due(take shelf: Shelf, request: Request<Mark>) -> List<Row> fails Trouble {
  shelf.fetch(Request { ..request, size: 1000 }).items
}

fn expect_both_fates(take shelf: Shelf, options: Options) {
  var spy = NextPageSpy { shelf }
  expect paging.check(edit spy, options) is :holds(_)
  for direction in options.directions {
    for size in options.page_sizes {
      missing = Fate.all.filter(fate => not spy.seen.has((direction, size, fate)))
      expect (direction, size, missing) == (direction, size, [])
    }
  }
}

test "the next page is deleted and filled at any page size, whatever rows lie at either end" (
  size: u8,
  direction: Direction,
  low_rows: u8,
  high_rows: u8,
  is_descending: Bool,
  leaves_ties_open: Bool,
  is_limited: Bool,
) {
  set_time_limit(120s)
  rows = rows_keyed(List.filled(low_rows % 16, 1) + List.filled(high_rows % 16, 900))
  options = Options {
    page_sizes: [Int(size) % 12 + 1],
    directions: [direction],
    max_calls: if is_limited { 1000 } else { none },
  }

  expect_both_fates(Shelf { rows, is_descending, leaves_ties_open }, options)
}

test "so it is at each default size, with a limit or without, though rows lie among the new ones" {
  keys = each(List<Int>(), [5, 10, 10, 25, 900])
  shelf = Shelf { rows: rows_keyed(keys), is_descending: each(false, true) }
  expect_both_fates(shelf, each(Options {}, Options { max_calls: 3000 }))
}

test "a whole check also gets past rows that alternate with the new ones" {
  rows = rows_keyed(List.filled_by(24, at => 15 + 10 * at))
  expect_both_fates(Shelf { rows, is_descending: each(false, true) }, Options {})
}
