// Watches whole checks from the listing's side, to see that they leave it as they found it. The
// shelf panics if it's asked to delete a row that isn't there.

import ../paging { Listing, Options, Page, Request }
import ./shelf { Design, Mark, Row, Shelf, Trouble, rows_keyed }

// It notes the rows that were inserted, and those that it failed to delete.
type DeletionSpy { shelf: Shelf, inserted: List<Row> = [], undeleted: List<Row> = [] }

DeletionSpy is Listing {
  fn fetch(edit self, request: Request<Mark>) -> Page<Row, Mark> fails Trouble {
    @shelf.fetch(request)
  }

  fn insert(edit self, key: Int) -> Row fails Trouble {
    row = @shelf.insert(key)
    @inserted.push(row)
    row
  }

  fn delete(edit self, row: Row) fails Trouble {
    expect @inserted.has(row)
    @shelf.delete(row) catch trouble {
      @undeleted.push(row)
      fail trouble
    }
  }

  fn comes_before(self, a: Row, b: Row) -> Bool { @shelf.comes_before(a, b) }
  fn existing(edit self) -> List<Row> fails Trouble { @shelf.existing() }
}

const own_rows = rows_keyed([0, 10, 15])

fn small_check() -> Options {
  Options { page_sizes: [1], directions: [:forward], max_idle_pages: 20 }
}

test "a check leaves the listing as it was, whatever its design" {
  var spy = DeletionSpy {
    shelf: Shelf { design: each(Design.all), rows: own_rows, reuses_ids: each(false, true) },
  }

  _ = (paging.check(edit spy, small_check()) is :holds(_)) catch paging.Misuse(_) { false }
  expect spy.shelf.rows == own_rows
}

// The offset's fault needs an edit, so this fails each call of walks with edits and without, of
// their cleanups, and of the shortening.
test "whichever call fails, only a row that couldn't be deleted is left" {
  shelf = Shelf { design: :offset, rows: own_rows }
  var probe = copy shelf
  expect paging.check(edit probe, small_check()) is :broken(_)

  run_length = each(1, 2)
  for first in 1..=probe.calls {
    var spy = DeletionSpy {
      shelf: Shelf { ..shelf, failing_calls: List.filled_by(run_length, at => first + at) },
    }

    has_verdict = (paging.check(edit spy, small_check())
        is :broken(_)) catch Trouble(:unavailable) {
      false
    }

    rows = spy.shelf.rows
    expect rows.first_items(own_rows.size) == own_rows
    expect rows[own_rows.size..].all(row => spy.undeleted.has(row))
    if has_verdict { expect rows == own_rows and spy.undeleted.is_empty() }
  }
}

// It doesn't say what it starts with, and inserting a key that it has changes nothing.
type Unlisted { keys: List<Int>, changes: Int = 0 }

Unlisted is Listing {
  fn fetch(edit self, _request: Request<Int>) -> Page<Int, Int> {
    Page { items: @keys.sorted(), next: none }
  }

  fn insert(edit self, key: Int) -> Int {
    @changes += 1
    @keys.push_unique(key)
    key
  }

  fn delete(edit self, key: Int) {
    @changes += 1
    @keys.retain(other => other != key)
  }

  fn comes_before(self, a: Int, b: Int) -> Bool { a < b }
}

test "items that `existing` leaves out are reported before anything is inserted or deleted" {
  var listing = Unlisted { keys: [10] }
  options = each(Options {}, Options { max_calls: 1 }, Options { max_calls: 3000 })
  expect paging.check(edit listing, options) is :broken(story) and story.fault is :unknown(10)
  expect listing.keys == [10] and listing.changes == 0
}
