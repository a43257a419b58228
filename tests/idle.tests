// Checks of listings that give runs of pages with no new item, during which the calls may run out.

import ../paging { Listing, Options, Page, Request }
import ./checking { Ending, ending_of, in_twos }
import ./shelf { Mark, Row, Shelf, Trouble }

// When the listing gives an empty page with a new cursor, in place of the usual page.
type Stall =
  | if_nothing_is_beyond
  | after_calls(Int)
  | before_each_cursor(Int)
  // The number of them before each usual cursor in turn.
  | in_runs(List<Int>)

// The usual cursor, and the number of empty pages that have been given for it.
data Cursor { mark: Mark?, stalls: Int }

type Stalling { stall: Stall, shelf: Shelf = Shelf {}, cursors_served: Int = 0 }

Stalling is Listing {
  fn fetch(edit self, request: Request<Cursor>) -> Page<Row, Cursor> fails Trouble {
    (mark, stalls) = (request.cursor?.mark, request.cursor?.stalls else 0)
    page = @shelf.fetch(Request { direction: request.direction, size: request.size, cursor: mark })
    is_stalled = match @stall {
      :if_nothing_is_beyond => mark is not none and page.items.is_empty()
      :after_calls(calls) => @shelf.calls > calls
      :before_each_cursor(pages) => mark is not none and stalls < pages
      :in_runs(runs) => mark is not none and stalls < (runs.get(@cursors_served) else 0)
    }

    if is_stalled {
      return Page { items: [], next: Cursor { mark, stalls: stalls + 1 } }
    }

    if mark is not none { @cursors_served += 1 }
    Page { items: page.items, next: page.next.map(next => Cursor { mark: next, stalls: 0 }) }
  }

  fn insert(edit self, key: Int) -> Row fails Trouble { @shelf.insert(key) }
  fn delete(edit self, row: Row) fails Trouble { @shelf.delete(row) }
  fn comes_before(self, a: Row, b: Row) -> Bool { @shelf.comes_before(a, b) }
}

fn ending_with(stall: Stall, options: Options) -> Ending<Row, Cursor, Trouble> {
  var listing = Stalling { stall }
  ending = ending_of(edit listing, options)
  expect listing.shelf.rows.is_empty()
  ending
}

test "a listing that never ends is refused under a limit" {
  stall = each(Stall.if_nothing_is_beyond, :after_calls(8000))
  expect ending_with(stall, Options { max_calls: 10_000 }) is :refused(:idle_at_limit(_))
}

test "with no limit it's endless" {
  expect ending_with(:if_nothing_is_beyond, Options {}) is :broken(story)
    and story.fault is :endless(_)
}

test "a listing whose long runs of empty pages end holds" {
  expect ending_with(:before_each_cursor(150), in_twos(each(20_000, 20_050, 20_100))) is :holds
}

test "a run may be as long as max_idle_pages, and no longer" {
  var listing = Stalling { stall: :before_each_cursor(3) }
  expect paging.check(edit listing, Options { ..in_twos(), max_idle_pages: 3 }) is :holds(tried)
    and tried.calls == 5666
  expect listing.shelf.rows.is_empty()
  expect ending_with(listing.stall, Options { ..in_twos(), max_idle_pages: 2 }) is :broken(story)
    and story.fault is :endless(3)
}

test "a listing with no such run holds when max_idle_pages is 0" {
  var shelf = Shelf {}
  expect ending_of(edit shelf, Options { ..in_twos(), max_idle_pages: 0 }) is :holds
  expect shelf.rows.is_empty()
}

test "lowering max_idle_pages, as a refusal advises, shows that the listing is endless" {
  options = in_twos(3000)
  expect ending_with(:if_nothing_is_beyond, options) is :refused(:idle_at_limit(2844))
  lowered = Options { ..options, max_idle_pages: 100 }
  expect ending_with(:if_nothing_is_beyond, lowered) is :broken(story)
    and story.fault is :endless(101)
}

// It measures the run of empty pages that it's in, and the longest in the walks that it has ended.
type IdleRunSpy {
  listing: Stalling,
  run: Int = 0,
  longest_in_walk: Int = 0,
  longest_ended: Int = 0,
}

IdleRunSpy is Listing {
  fn fetch(edit self, request: Request<Cursor>) -> Page<Row, Cursor> fails Trouble {
    if request.cursor is none { (@run, @longest_in_walk) = (0, 0) }
    page = @listing.fetch(request)
    @run = if page.items.is_empty() { @run + 1 } else { 0 }
    @longest_in_walk = max(@longest_in_walk, @run)
    if page.next is none { @longest_ended = max(@longest_ended, @longest_in_walk) }
    page
  }

  fn insert(edit self, key: Int) -> Row fails Trouble { @listing.insert(key) }
  fn delete(edit self, row: Row) fails Trouble { @listing.delete(row) }
  fn comes_before(self, a: Row, b: Row) -> Bool { @listing.comes_before(a, b) }
}

// Returns the length of the run that the check was refused for, if it was.
fn refused_run(runs: [Int], limit: Size) -> Int? {
  var spy = IdleRunSpy { listing: Stalling { stall: :in_runs(copy runs) } }
  ending = ending_of(edit spy, in_twos(limit))
  expect spy.listing.shelf.rows.is_empty()
  if spy.run > 100 and spy.run > spy.longest_ended {
    expect ending == :refused(:idle_at_limit(spy.run))
    return spy.run
  }

  expect ending is :holds | :refused(:too_few_calls(:forward, 2))
  none
}

type FewRuns = List<u8> where it.size <= 20

test "a check is refused just when it ends in a run of over 100 pages that outlasts the others" (
  runs: FewRuns,
  limit: u16,
) {
  set_time_limit(120s)
  lengths = runs.map(run => Int(run))
  _ = refused_run(lengths, Int(limit) % (lengths.sum() + 200))
}

test "that holds to the page, and a run in the same walk excuses nothing" {
  set_time_limit(120s)

  // The first walk with any cursors sends three.
  (runs, first) = each(
    ([0, 0, 0, 130].list(), 101),
    ([0, 120, 0, 130].list(), 121),
    ([0, 0, 0, 120, 130].list(), 101),
  )

  earlier = runs.sum() - 130
  refused =
    List.filled_by(200, at => earlier + 50 + at).filter_map(limit => refused_run(runs, limit))
  expect refused == List.filled_by(131 - first, at => first + at)
}
