// Checks whose calls run out during a run of pages with no new item.

import ../paging { Listing, Misuse, Options, Page, Request }
import ./shelf { Mark, Row, Shelf, Trouble }

// When the listing gives an empty page with a new cursor, in place of the usual page.
type Stall = if_nothing_is_beyond | after_calls(Int) | before_each_cursor(Int)

// The usual cursor, and the number of empty pages that have been given for it.
data Cursor { mark: Mark?, stalls: Int }

type Stalling { stall: Stall, shelf: Shelf = Shelf {} }

Stalling is Listing {
  fn fetch(edit self, request: Request<Cursor>) -> Page<Row, Cursor> fails Trouble {
    (mark, stalls) = (request.cursor?.mark, request.cursor?.stalls else 0)
    page = @shelf.fetch(Request { direction: request.direction, size: request.size, cursor: mark })
    is_stalled = match @stall {
      :if_nothing_is_beyond => mark is not none and page.items.is_empty()
      :after_calls(calls) => @shelf.calls > calls
      :before_each_cursor(pages) => mark is not none and stalls < pages
    }

    if is_stalled {
      return Page { items: [], next: Cursor { mark, stalls: stalls + 1 } }
    }

    Page { items: page.items, next: page.next.map(next => Cursor { mark: next, stalls: 0 }) }
  }

  fn insert(edit self, key: Int) -> Row fails Trouble { @shelf.insert(key) }
  fn delete(edit self, row: Row) fails Trouble { @shelf.delete(row) }
  fn comes_before(self, a: Row, b: Row) -> Bool { @shelf.comes_before(a, b) }
}

// "holds", or the words of the fault or the refusal.
fn answer<L: Listing>(edit listing: L, options: Options) -> Text {
  verdict = paging.check(edit listing, options) catch Misuse(misuse) { return "{misuse}" }
  :broken(story) = verdict else return "holds"
  if story.fault is :endless(_) { "endless" } else { "another fault" }
}

fn answer_for(stall: Stall, options: Options) -> Text {
  var listing = Stalling { stall }
  text = answer(edit listing, options)
  expect listing.shelf.rows.is_empty()
  text
}

const advice = "pages in a row with no new item, so raise max_calls or lower max_idle_pages"

test "a listing that never ends is refused under a limit" {
  stall = each(Stall.if_nothing_is_beyond, :after_calls(8000))
  expect answer_for(stall, Options { max_calls: 10_000 }).ends_with(advice)
}

test "with no limit it's endless" {
  expect answer_for(:if_nothing_is_beyond, Options {}) == "endless"
}

fn in_twos(max_calls: Size) -> Options {
  Options { page_sizes: [2], directions: [:forward], max_calls }
}

test "a listing whose long runs of empty pages end holds" {
  expect answer_for(:before_each_cursor(150), in_twos(each(20_000, 20_050, 20_100))) == "holds"
}
