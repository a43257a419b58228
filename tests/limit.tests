// Whole checks whose calls are counted, and limited.

import ../paging { Coverage, Options }
import ./pager { Pager }
import ./shelf { Row }

fn in_twos() -> Options { Options { page_sizes: [2], directions: [:forward] } }

// Checks a listing that has to hold, be left as it was, and get as many calls as the verdict says.
fn coverage_of(take pager: Pager, options: Options) -> Coverage {
  rows_before = copy pager.rows
  :holds(tried) = paging.check(edit pager, options) else panic("it was blamed")
  expect tried.calls == pager.calls and tried.turns == pager.turns
  expect pager.rows == rows_before
  tried
}

fn counts(take pager: Pager, options: Options) -> (Int, Int) {
  tried = coverage_of(pager, options)
  (tried.walks, tried.calls)
}

test "with no limit, every walk is made, and the calls are counted" {
  pager = Pager { can_start_at_end: true }
  expect counts(pager, in_twos()) == (275, 3981)
  expect counts(pager, Options {}) == (2124, 47_138)
  expect counts(pager, Options { turning: true }) == (2906, 69_035)
}
