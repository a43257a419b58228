// Checks large listings in a built program: pages of a thousand, and many existing items.

import paging { Listing, Misuse, Options, Page, Request }
import tasks

// A key and an id.
type Row = (Int, Int)

// A cursor has both the last row and an offset, and `uses_offsets` says which of them is followed.
type Sorted {
  uses_offsets: Bool = false,
  turns_from_last_row: Bool = false,
  rows: List<Row> = [],
  last_id: Int = 0,
}

Sorted is Listing {
  fn fetch(edit self, request: Request<(Row, Int)>) -> Page<Row, (Row, Int)> {
    is_forward = request.direction is :forward
    done = match request.cursor {
      none => 0
      some((_, offset)) if @uses_offsets => min(offset, @rows.size)
      some((last, _)) if is_forward => @rows.partition_point(row => row <= last)
      some((last, _)) => @rows.size - @rows.partition_point(row => row < last)
    }

    end = min(done + request.size, @rows.size)
    items = List.filled_by(
      end - done,
      at => @rows[if is_forward { done + at } else { @rows.size - 1 - done - at }],
    )
    var page = Page {
      items,
      next: if end < @rows.size { (items[items.size - 1], end) } else { none },
    }

    if done > 0 and not items.is_empty() {
      page.back = (items[if @turns_from_last_row { items.size - 1 } else { 0 }], @rows.size - done)
    }

    page
  }

  fn insert(edit self, key: Int) -> Row {
    @last_id += 1
    row = (key, @last_id)
    @rows.insert(@rows.partition_point(other => other < row), row)
    row
  }

  fn delete(edit self, row: Row) {
    _ = @rows.remove(@rows.partition_point(other => other < row))
  }

  fn comes_before(self, a: Row, b: Row) -> Bool { a < b }
  fn existing(edit self) -> List<Row> { @rows }
}

fn insist_it_holds(edit listing: Sorted, options: Options) {
  :broken(story) = paging.check(edit listing, options) else return
  Console.print("{story}")
  panic("a correct listing was blamed")
}

fn insist_it_holds_within(edit listing: Sorted, options: Options, limit: Size) {
  :holds(tried) = paging.check(edit listing, Options { ..options, max_calls: limit })
    else panic("a correct listing was blamed")
  if tried.calls > limit or tried.left_out == 0 { panic("the limit wasn't kept to") }
}

// The listing never waits, so only the check can notice the deadline.
fn insist_it_is_interrupted(edit listing: Sorted, options: Options) {
  _ = tasks.limit_waits(5ms, () => paging.check(edit listing, options)) catch Misuse(:interrupted) {
    return
  }

  panic("the deadline wasn't noticed")
}

fn main() {
  large_pages = Options { page_sizes: [1000], turning: true }
  var correct = Sorted {}
  insist_it_holds(edit correct, large_pages)
  insist_it_holds_within(edit correct, large_pages, 100_000)
  insist_it_is_interrupted(edit correct, large_pages)
  if not correct.rows.is_empty() { panic("rows were left behind") }

  var by_offset = Sorted { uses_offsets: true }
  :broken(story) = paging.check(edit by_offset, large_pages) else panic("offsets held")
  Console.print("{story}")
  if "{story}".size > 1000 { panic("the story isn't short") }

  var badly_turned = Sorted { turns_from_last_row: true }
  :broken(turned) = paging.check(edit badly_turned, large_pages) else panic("a wrong turn held")
  Console.print("{turned}")
  if "{turned}".size > 1200 { panic("the turn's story isn't short") }

  rows = List.filled_by(20_000, at => (at * 3, -at))
  var crowded = Sorted { rows }
  insist_it_holds(edit crowded, Options { page_sizes: [50], turning: true })
  insist_it_holds_within(edit crowded, Options { page_sizes: [50], turning: true }, 10_000)
  if crowded.rows != rows { panic("the existing rows were changed") }
}
