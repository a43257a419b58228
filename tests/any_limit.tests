// Watches checks from the listing's side, at many limits on their calls.

import ../paging { Direction, Listing, Misuse, Options, Page, Request }
import ./checking { ending_of }
import ./pager { Pager, Quirk }
import ./shelf { Design, Mark, Row, Shelf, Trouble, rows_keyed }

// Each deletion is all that changed at its boundary, and the next row has another beyond it.
type Sighting = tie | insertion | last_row_deleted | next_row_deleted

type FinishedWalkSpy {
  shelf: Shelf,
  // The walks that got to a last page, and what they had found at the boundaries that they crossed.
  finished: Int = 0,
  seen: Set<(Direction, Int, Sighting)> = Set(),
  // What the current walk has found, and the rows that there were at its latest fetch.
  sightings: Set<Sighting> = Set(),
  rows: List<Row> = [],
}

FinishedWalkSpy is Listing {
  fn fetch(edit self, request: Request<Mark>) -> Page<Row, Mark> fails Trouble {
    page = @shelf.fetch(request)
    if request.cursor is some(mark) {
      if page.items.first()?.key == mark.row.key { @sightings.add(:tie) }
      if @shelf.rows.any(row => not @rows.has(row)) { @sightings.add(:insertion) }
      if @lost_just(mark.row) { @sightings.add(:last_row_deleted) }
      if @shelf.rows.size < @rows.size and @were_due(request) is [next, _] and @lost_just(next) {
        @sightings.add(:next_row_deleted)
      }
    } else {
      @sightings.clear()
    }

    @rows = @shelf.rows
    if page.next is none {
      @finished += 1

      // The two deletions have to be in separate walks.
      if @sightings.has(:last_row_deleted) { @sightings.swap_remove(:next_row_deleted) }
      for sighting in @sightings { @seen.add((request.direction, request.size, sighting)) }
    }

    page
  }

  fn insert(edit self, key: Int) -> Row fails Trouble { @shelf.insert(key) }
  fn delete(edit self, row: Row) fails Trouble { @shelf.delete(row) }
  fn comes_before(self, a: Row, b: Row) -> Bool { @shelf.comes_before(a, b) }
  fn existing(edit self) -> List<Row> fails Trouble { @shelf.rows }
}

fn FinishedWalkSpy.lost_just(self, gone: Row) -> Bool {
  @rows.size == @shelf.rows.size + 1 and @rows.filter(row => row != gone) == @shelf.rows
}

// The first two rows that lay beyond the cursor when it was given.
fn FinishedWalkSpy.were_due(self, request: Request<Mark>) -> List<Row> fails Trouble {
  var earlier = Shelf { ..@shelf, rows: @rows }
  earlier.fetch(Request { ..request, size: 2 }).items
}

// Checks a correct listing, and says whether the limit was enough.
fn is_enough(take shelf: Shelf, options: Options, limit: Size, planned: Int) -> Bool {
  var spy = FinishedWalkSpy { shelf }
  verdict = paging.check(edit spy, Options { ..options, max_calls: limit }) catch Misuse(misuse) {
    expect misuse is :too_few_calls(_, _) and spy.shelf.calls <= limit
    expect spy.shelf.rows == shelf.rows
    return false
  }

  :holds(tried) = verdict else panic("a correct listing was blamed")
  expect tried.calls == spy.shelf.calls and tried.calls <= limit and spy.shelf.rows == shelf.rows
  expect tried.walks == spy.finished and tried.left_out == planned - spy.finished
  expect spy.seen.size == options.page_sizes.size * options.directions.size * Sighting.all.size
  true
}

test "at each limit, a check is either refused or lands every hazard everywhere, and counts truly" {
  set_time_limit(120s)
  enough = List.filled_by(1100, limit => is_enough(Shelf {}, Options {}, limit, 2148))
  expect enough.is_sorted() and enough.find(true) == 869
}

type FewKeys = List<u8> where it.size <= 12

test "so it is whatever rows the listing starts with" (
  keys: FewKeys,
  size: u8,
  limit: u16,
  is_descending: Bool,
  reuses_ids: Bool,
  leaves_ties_open: Bool,
) {
  set_time_limit(120s)
  rows = rows_keyed(keys.map(key => Int(key) % 64))
  shelf = Shelf { rows, is_descending, reuses_ids, leaves_ties_open }
  options = Options { page_sizes: [Int(size) % 4 + 1], directions: [:backward] }
  var probe = copy shelf
  :holds(in_full) = paging.check(edit probe, options) else panic("a correct listing was blamed")

  _ = is_enough(shelf, options, Int(limit) % 500, in_full.walks)
  expect is_enough(shelf, options, 500, in_full.walks)
}

test "if an existing row ties with the one due next, another walk is tried at once" {
  shelf = Shelf { rows: rows_keyed([30, 12]), leaves_ties_open: true }
  options = Options { page_sizes: [1], directions: [:backward] }
  var probe = copy shelf
  :holds(in_full) = paging.check(edit probe, options) else panic("a correct listing was blamed")
  expect is_enough(shelf, options, 150, in_full.walks)
}

test "with turning, the turns are counted truly too, wherever a walk is cut short" {
  quirk = each(Quirk.plain, :always_has_next)
  for limit in 0..1500 by 7 {
    var pager = Pager { quirk, can_start_at_end: true }
    verdict = paging.check(edit pager, Options {
      turning: true,
      max_calls: limit,
    }) catch Misuse(misuse) {
      expect misuse is :too_few_calls(_, _) and limit < 1200 and pager.calls <= limit
      continue
    }

    :holds(tried) = verdict else panic("a correct listing was blamed")
    expect tried.calls == pager.calls and tried.calls <= limit and pager.rows.is_empty()
    expect tried.walks + tried.left_out == 2930 and tried.turns == pager.turns and pager.turns >= 16
  }
}

test "no design gets more calls than the limit, or keeps a row, and no correct one is blamed" {
  design = each(Design.all)
  rows = rows_keyed([15])
  for limit in 0..300 {
    var shelf = Shelf { design, rows }
    ending = ending_of(edit shelf, Options { page_sizes: [2], max_calls: limit })
    expect shelf.calls <= limit and shelf.rows == rows
    expect ending is :holds | :broken(_) | :refused(:too_few_calls(_, _))
    if design is :keyset | :from_next_row | :whole_ties | :empty_last_page {
      expect ending is :holds or (ending is :refused(_) and limit < 200)
    }
  }
}

test "nor does it if any call fails, in a walk, its cleanup or the shortening" {
  options = Options { page_sizes: [1], directions: [:forward] }
  design = each(Design.keyset, :offset)
  run_length = each(1, 2, 100)
  for limit in 0..70 {
    for first in 1..=limit {
      var shelf = Shelf { design, failing_calls: List.filled_by(run_length, at => first + at) }
      ending = ending_of(edit shelf, Options { ..options, max_calls: limit })
      expect shelf.calls <= limit
      if ending is not :failed(_) { expect shelf.rows.is_empty() }
      if ending is :holds { expect shelf.calls < first }
    }
  }
}

test "a few thousand calls catch each wrong design" {
  shelf = Shelf { is_descending: each(false, true), leaves_ties_open: each(false, true) }
  options = Options { max_calls: 3000 }
  missed = Design.all.filter(design => {
    var listing = Shelf { ..shelf, design }
    design.is_wrong_both_ways() and ending_of(edit listing, options) is not :broken(_)
  })

  expect missed == []
}

test "and each wrong turn" {
  page_sizes = each(Options {}.page_sizes, [2])
  options = Options { page_sizes, directions: [:forward], turning: true, max_calls: 3000 }
  var pager = Pager { quirk: each(Quirk.all) }
  ending = ending_of(edit pager, options)
  expect if pager.quirk.is_fault { ending is :broken(_) } else { ending is :holds }
}

test "a listing that never turns a page doesn't pass, whatever the limit" {
  var shelf = Shelf { design: :ignores_size }
  options = Options { page_sizes: [2], directions: [:forward] }
  expect paging.check(edit shelf, Options {
    ..options,
    max_calls: 1000,
  }) fails Misuse.too_few_calls(:forward, 2)

  expect paging.check(edit shelf, Options {
    ..options,
    max_calls: 10_000,
  }) fails Misuse.never_paged(:forward, 2)
}

test "a walk that repeats a page until the calls run out is blamed" {
  var shelf = Shelf { design: :ignores_cursor }
  expect paging.check(edit shelf, Options { max_calls: 3000 }) is :broken(story)
    and story.fault is :repeated(_)
  expect shelf.calls == 3000 and shelf.rows.is_empty()
}

// Its pages are all empty, and its cursors never repeat.
type Bottomless { shelf: Shelf = Shelf {}, fetches: Int = 0 }

Bottomless is Listing {
  fn fetch(edit self, _request: Request<Int>) -> Page<Row, Int> fails Trouble {
    @fetches += 1
    Page { items: [], next: @fetches }
  }

  fn insert(edit self, key: Int) -> Row fails Trouble { @shelf.insert(key) }
  fn delete(edit self, row: Row) fails Trouble { @shelf.delete(row) }
  fn comes_before(self, a: Row, b: Row) -> Bool { @shelf.comes_before(a, b) }
}

test "a check whose calls all go on empty pages is refused" {
  var listing = Bottomless {}
  expect paging.check(edit listing, Options { max_calls: 3000 }) fails Misuse.idle_at_limit(3000)
  expect listing.fetches == 3000 and listing.shelf.calls == 0
}
