// Whole checks whose calls are counted, and limited.

import ../paging { Coverage, Listing, Misuse, Options, Page, Request }
import ./checking { in_twos }
import ./pager { Pager, Quirk }
import ./shelf { Row, Shelf, Trouble, rows_keyed }

// Checks a listing that has to hold, be left as it was, and get as many calls as the verdict says.
fn coverage_of(take pager: Pager, options: Options) -> Coverage {
  rows_before = copy pager.rows
  :holds(tried) = paging.check(edit pager, options) else panic("it was blamed")
  expect tried.calls == pager.calls and tried.turns == pager.turns
  expect pager.rows == rows_before
  tried
}

fn counts(take pager: Pager, options: Options) -> (Int, Int, Int) {
  tried = coverage_of(pager, options)
  (tried.walks, tried.calls, tried.left_out)
}

test "with no limit, every walk is made, and the calls are counted" {
  pager = Pager { can_start_at_end: true }
  expect counts(pager, in_twos()) == (278, 4028, 0)
  expect counts(pager, Options {}) == (2148, 47_674, 0)
  expect counts(pager, Options { turning: true }) == (2930, 69_571, 0)
}

test "a limit that's high enough leaves nothing out" {
  expect counts(Pager {}, in_twos(10_000)) == (278, 4028, 0)
  expect counts(Pager {}, Options { ..in_twos(10_000), turning: true }) == (385, 6090, 0)

  rows = rows_keyed([5, 10, 10, 25, 900])
  expect counts(Pager { rows }, in_twos(20_000)) == (390, 6892, 0)
}

test "nor does one that's just high enough" {
  pager = Pager { can_start_at_end: true }
  expect counts(pager, in_twos(4028)) == (278, 4028, 0)
  expect coverage_of(pager, in_twos(4027)).left_out == 1
  expect counts(pager, Options { max_calls: 47_674 }) == (2148, 47_674, 0)
  expect counts(pager, Options { max_calls: 69_571, turning: true }) == (2930, 69_571, 0)
  expect counts(pager, Options { max_calls: Int.max_value() }) == (2148, 47_674, 0)
}

test "that goes for any one page size and direction" {
  pager = Pager { quirk: each(Quirk.plain, :always_has_next), can_start_at_end: true }
  options = Options {
    page_sizes: [each(1, 2, 3, 7)],
    directions: [each(:forward, :backward)],
    turning: each(false, true),
  }

  in_full = coverage_of(pager, options)
  expect coverage_of(pager, Options { ..options, max_calls: in_full.calls }) == in_full
}

test "a lower limit leaves walks out, and the same ones each time" {
  tried = coverage_of(Pager {}, in_twos(3000))
  expect tried.calls <= 3000 and tried.left_out >= 1 and tried.walks + tried.left_out == 278
  expect coverage_of(Pager {}, in_twos(3000)) == tried
}

test "a limit of 0 is refused, with no call" {
  var pager = Pager {}
  expect paging.check(edit pager, in_twos(0)) fails Misuse.too_few_calls(:forward, 2)
  expect pager.calls == 0
  expect "{Misuse.too_few_calls(:forward, 2)}"
    == "max_calls is too small for a proper check of forward pages of 2, so raise the limit"
}

// Its fetch compares keys alone.
type ByKey { pager: Pager = Pager {} }

ByKey is Listing {
  fn fetch(edit self, request: Request<Row>) -> Page<Row, Row> fails Trouble {
    cursor = request.cursor.map(row => Row { ..row, id: Int.max_value() })
    @pager.fetch(Request { ..request, cursor })
  }

  fn insert(edit self, key: Int) -> Row fails Trouble { @pager.insert(key) }
  fn delete(edit self, row: Row) fails Trouble { @pager.delete(row) }
  fn comes_before(self, a: Row, b: Row) -> Bool { @pager.comes_before(a, b) }
}

test "a fault is found and its story shortened within the limit" {
  var listing = ByKey {}
  expect paging.check(edit listing, in_twos(3000)) is :broken(story)
    and story.fault is :skipped(_)
    and story.setup.size == 3
  expect listing.pager.calls <= 3000 and listing.pager.rows.is_empty()
}

test "a story is left longer if the limit has no room to shorten it" {
  var listing = ByKey {}
  expect paging.check(edit listing, in_twos(17)) is :broken(story)
    and story.fault is :skipped(_)
    and story.setup.size == 7
  expect listing.pager.calls == 17 and listing.pager.rows.is_empty()
}

test "if every fetch fails, the story is the same as with no limit" {
  // It can't start at its end.
  var limited = Pager {}, unlimited = Pager {}
  verdict = paging.check(edit limited, Options { ..in_twos(3000), directions: [:backward] })
  expect verdict is :broken(story) and story.fault is :fetch_failed(_) and limited.calls == 1
  expect verdict == paging.check(edit unlimited, Options { ..in_twos(), directions: [:backward] })
}

test "a listing that ends if its next page's first row is gone is caught in pages of 25" {
  options = Options { page_sizes: [25], max_calls: 3000 }
  var faulty = Shelf { design: :looks_up_next_row }, correct = Shelf { design: :from_next_row }
  expect paging.check(edit faulty, options) is :broken(story) and story.fault is :skipped(_)
  expect paging.check(edit correct, options) is :holds(_)
  expect faulty.rows.is_empty() and correct.rows.is_empty()
}

test "no limit up to 4,000 lets it pass" {
  set_time_limit(120s)
  for limit in 0..=4000 {
    var shelf = Shelf { design: :looks_up_next_row }
    options = Options { page_sizes: [25], max_calls: limit, max_shrinking_walks: 0 }
    passed = (paging.check(edit shelf, options) is :holds(_)) catch Misuse(:too_few_calls(_, _)) {
      false
    }

    expect not passed and shelf.rows.is_empty()
  }
}

test "3,000 calls are enough for turning, for pages of 50, and among existing rows" {
  pager = Pager { can_start_at_end: true }
  rows = rows_keyed([5, 10, 10, 25, 900])
  options = Options { max_calls: 3000 }
  expect coverage_of(pager, options).calls <= 3000
  expect coverage_of(pager, Options { ..options, turning: true }).calls <= 3000
  expect coverage_of(pager, Options { ..options, page_sizes: [50] }).calls <= 3000
  expect coverage_of(Pager { ..pager, rows }, options).calls <= 3000
}

// Its ordering leaves every row tied, so it never says which is due next.
type AllTied { pager: Pager = Pager {} }

AllTied is Listing {
  fn fetch(edit self, request: Request<Row>) -> Page<Row, Row> fails Trouble {
    @pager.fetch(request)
  }

  fn insert(edit self, key: Int) -> Row fails Trouble { @pager.insert(key) }
  fn delete(edit self, row: Row) fails Trouble { @pager.delete(row) }
  fn comes_before(self, _a: Row, _b: Row) -> Bool { false }
}

test "a listing whose ordering leaves every row tied holds if no walk is left out" {
  var listing = AllTied {}
  expect paging.check(edit listing, each(in_twos(), in_twos(10_000))) is :holds(tried)
    and (tried.walks, tried.calls, tried.left_out) == (278, 4028, 0)
  expect listing.pager.calls == 4028 and listing.pager.rows.is_empty()
}

test "otherwise it's refused, since no deletion is known to be of the row due next" {
  var listing = AllTied {}
  expect paging.check(edit listing, in_twos(3000)) fails Misuse.too_few_calls(:forward, 2)
  expect listing.pager.rows.is_empty()
}
