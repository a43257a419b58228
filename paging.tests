import ./tests/checking { expect_it_replays, in_twos }
import ./tests/shelf { Design, Mark, Row, Shelf, Trouble, rows_keyed }

// Checks a shelf, which has to be left as it was.
fn fault_in(take shelf: Shelf, options: Options = Options {}) -> Fault<Row, Mark, Trouble>? {
  rows_before = copy shelf.rows
  verdict = check(edit shelf, options)
  expect shelf.rows == rows_before
  if verdict is :broken(story) { story.fault } else { none }
}

test "correct designs hold" {
  design = each(Design.keyset, :from_next_row, :whole_ties, :empty_last_page)
  expect fault_in(Shelf { design, is_descending: each(false, true), reuses_ids: each(false, true) })
    is none
}

test "each wrong design is caught at any one page size, in either direction" {
  options = Options {
    page_sizes: [each(1, 2, 5)],
    directions: [each(Direction.all)],
    max_idle_pages: 20,
  }

  is_descending = each(false, true)
  for design in [Design.after_key, :key_and_id, :loses_last_row] {
    expect fault_in(Shelf { design, is_descending }, options) is some(:skipped(_))
  }

  expect fault_in(Shelf { design: :after_id, is_descending }, options)
    is some(:skipped(_) | :repeated(_))
  expect fault_in(Shelf { design: :from_key, is_descending }, options)
    is some(:stuck(_) | :repeated(_))
  expect fault_in(Shelf { design: :ignores_cursor, is_descending }, options) == :endless(21)
}

test "designs that are only wrong when the listing changes are caught" {
  options = Options { page_sizes: [each(1, 2, 5)], directions: [each(Direction.all)] }
  is_descending = each(false, true)
  for design in [Design.offset, :key_and_offset, :looks_up_next_row, :counts_once] {
    expect fault_in(Shelf { design, is_descending }, options) is some(:skipped(_))
  }

  expect fault_in(Shelf { design: :looks_up_row, is_descending }, options)
    == :fetch_failed(Trouble.no_such_row)
}

test "a listing that starts again when its cursor's row is gone is caught at any one page size" {
  options = Options { page_sizes: [each(1, 2, 5)], directions: [each(Direction.all)] }
  shelf = Shelf { design: :restarts_if_gone, is_descending: each(false, true) }
  expect fault_in(shelf, options) is some(:repeated(_))
}

test "a cursor that rounds its key is caught, whatever it rounds to" {
  options = Options { page_sizes: [each(1, 2, 5)], directions: [each(Direction.all)] }
  design = each(Design.rounds_down, :rounds_up, :rounds_to_nearest)
  is_descending = each(false, true)
  for unit in [2, 3, 5, 10, 60, 1000] {
    expect fault_in(Shelf { design, is_descending, unit }, options)
      is some(:skipped(_) | :repeated(_) | :stuck(_))
  }

  expect fault_in(Shelf { design, is_descending, unit: 1 }, options) is none
}

test "a cursor that's only wrong once its row is gone is caught" {
  options = Options { page_sizes: [each(1, 2, 5)], directions: [each(Direction.all)] }
  shelf = Shelf { is_fallback: true, is_descending: each(false, true) }
  for design in [Design.after_key, :from_key, :after_id, :key_and_id, :offset, :zero_is_no_cursor] {
    expect fault_in(Shelf { ..shelf, design }, options) is some(:skipped(_) | :repeated(_))
  }

  for design in [Design.rounds_down, :rounds_up, :rounds_to_nearest] {
    for unit in [2, 5, 10, 1000] {
      expect fault_in(Shelf { ..shelf, design, unit }, options) is some(:skipped(_) | :repeated(_))
    }
  }

  expect fault_in(shelf, options) is none
}

test "the row that a cursor points to is deleted from a tie that the ordering leaves open" {
  shelf = Shelf { design: :after_key_if_next_is_gone, is_descending: true, leaves_ties_open: true }
  expect fault_in(shelf, Options { directions: [:forward] }) is some(:skipped(_))
}

test "a newest-first feed whose cursor rounds down is shown to lose a post" {
  shelf = Shelf { design: :rounds_down, is_descending: true, unit: each(2, 5, 10) }
  story = story_in(shelf, Options { directions: [:forward] })
  expect story.fault is :skipped(_) and story.setup.size == 2 and story.steps.size == 2
}

test "a cursor whose key is 0 is tried, at any one page size, in either direction" {
  options = Options { page_sizes: [each(1, 2, 5)], directions: [each(Direction.all)] }
  shelf = Shelf { design: :zero_is_no_cursor, is_descending: each(false, true) }
  expect fault_in(shelf, options) is some(:stuck(mark)) and mark.row.key == 0
}

// Rows that come before the planted ones, tie with them and come after them.
fn residents(count: Size) -> List<Row> {
  rows_keyed(List.filled_by(count, at => [0, 10, 1000, 15][at % 4]))
}

test "a listing needn't start empty" {
  rows = residents(each(1, 2, 9))
  options = Options { page_sizes: [each(1, 3)], directions: [each(Direction.all)] }
  expect fault_in(Shelf { rows }, options) is none
  expect fault_in(Shelf { rows, design: :after_key }, options) is some(:skipped(_))
  expect fault_in(Shelf { rows, design: :offset }, options) is some(:skipped(_))
  expect fault_in(Shelf { rows, design: :looks_up_row }, options) is some(:fetch_failed(_))
}

test "existing rows don't hide a cursor that rounds, starts again or is lost at key 0" {
  rows = rows_keyed(List.filled_by(each(1, 2, 9), at => [1000, 500, 3000][at % 3]))
  options = Options { page_sizes: [each(1, 2, 3)], directions: [each(Direction.all)] }
  for design in [Design.rounds_down, :restarts_if_gone, :zero_is_no_cursor] {
    expect fault_in(Shelf { rows, design, is_descending: each(false, true) }, options)
      is some(:skipped(_) | :repeated(_) | :stuck(_))
  }
}

test "three existing rows don't hide a fault on the last page of seven" {
  shelf = Shelf { design: each(Design.loses_last_row, :counts_once), rows: residents(3) }
  expect fault_in(shelf, Options { page_sizes: [7] }) is some(:skipped(_))
}

test "nor do existing rows that end the pages of most walks" {
  rows = rows_keyed([31, 21, 61, 61, 21])
  shelf = Shelf { design: :counts_once, is_descending: true, rows }
  expect fault_in(shelf, Options { page_sizes: [5], directions: [:forward] }) is some(:skipped(_))
}

type FewKeys = List<u8> where it.size <= 12

test "each wrong design is caught, whatever rows it starts with and however ties are ordered" (
  keys: FewKeys,
  size: u8,
  direction: Direction,
  is_descending: Bool,
  leaves_ties_open: Bool,
) {
  set_time_limit(120s)
  rows = rows_keyed(keys.map(key => Int(key)))
  options = Options {
    page_sizes: [Int(size) % 7 + 1],
    directions: [direction],
    max_idle_pages: 20,
    max_shrinking_walks: 0,
  }

  missed = Design.all.filter(
    design => design.is_wrong_both_ways()
      and fault_in(Shelf { design, is_descending, leaves_ties_open, rows }, options) is none
  )
  expect missed == []
}

test "a design that's only wrong going backward holds going forward" {
  shelf = Shelf { design: each(Design.unreversed, :ties_unreversed) }
  expect fault_in(shelf) is some(:misordered(_, _))
  expect fault_in(shelf, Options { directions: [:forward] }) is none
}

fn story_in(take shelf: Shelf, options: Options) -> Story<Row, Mark, Trouble> {
  :broken(story) = check(edit shelf, options) else panic("it held")
  story
}

test "a story has just a page, one more item and one deletion, if that's enough" {
  page_size = each(1, 3, 10)
  story = story_in(Shelf { design: :offset }, Options { page_sizes: [page_size] })
  expect story.setup.size == page_size + 1
  expect story.steps is [:fetched(_), :deleted(_), :fetched(_)]
}

test "a story is left as it was found if no walks may be spent on it" {
  story = story_in(Shelf { design: :offset }, Options { page_sizes: [3], max_shrinking_walks: 0 })
  expect story.setup.size == 6
}

test "a story's steps give the same pages when they're made by hand" {
  design = each(
    Design.offset, :key_and_offset, :counts_once, :after_key, :from_key, :after_id, :unreversed,
  )
  options = Options { page_sizes: [each(2, 3)], directions: [:backward] }
  story = story_in(Shelf { design }, options)

  var shelf = Shelf { design, last_id: story.setup[0].item.id - 1 }
  expect_it_replays(edit shelf, story)
}

test "a verdict's complaint is its story, if it has one" {
  var correct = Shelf {}, faulty = Shelf { design: :looks_up_row }
  expect check(edit correct, Options { page_sizes: [1] }).complaint() == ""
  expect check(edit faulty).complaint().lines().last()
    == "Failed: the next fetch failed with no_such_row"
}

test "shortening a story doesn't swap its fault for another" {
  // The call that fails is the first of the shortening, which is a fetch from an empty listing.
  options = Options { page_sizes: [1], directions: [:forward] }
  var probe = Shelf { design: :from_key }
  expect check(edit probe, Options { ..options, max_shrinking_walks: 0 }) is :broken(_)

  story = story_in(Shelf { design: :from_key, failing_calls: [probe.calls + 1] }, options)
  expect story.fault is :stuck(_) and story.setup.size == 2
}

test "nor does it swap a fetch's failure for one that has another cause" {
  options = Options { page_sizes: [2], directions: [:forward] }
  var probe = Shelf { design: :looks_up_row }
  expect check(edit probe, Options { ..options, max_shrinking_walks: 0 }) is :broken(_)

  // This would be the first fetch of a shorter walk, after its four insertions.
  story = story_in(Shelf { design: :looks_up_row, failing_calls: [probe.calls + 5] }, options)
  expect story.fault == :fetch_failed(Trouble.no_such_row)
}

test "an insertion that fails while a story is being shortened is passed on, with no story" {
  var probe = Shelf { design: :offset }
  expect check(edit probe, Options { ..in_twos(), max_shrinking_walks: 0 }) is :broken(story)
    and story.fault is :skipped(_)
  expect probe.calls == 1151 and probe.last_id == 450 and probe.rows.is_empty()

  var shelf = Shelf { design: :offset, failing_calls: [1152] }
  expect check(edit shelf, in_twos()) fails Trouble.unavailable
  expect shelf.calls == 1152 and shelf.last_id == 450 and shelf.rows.is_empty()
}

test "a failure of `existing` is passed on, before any other call" {
  var shelf = Shelf { existing_fails: true }
  expect check(edit shelf, in_twos()) fails Trouble.unavailable
  expect shelf.calls == 0
}

test "a misuse says what went wrong, or what to change" {
  expect "{Misuse.indistinct_items}".ends_with("so give each an id")
  expect "{Misuse.never_paged(:backward, 2)}"
    == "asked for backward pages of 2, the listing never broke a page among the inserted items, so "
      + "set page_sizes to the sizes that it serves"
  expect "{Misuse.interrupted}"
    == "the check was interrupted by a deadline or a cancel, so it has no verdict"
  expect "{Misuse.idle_at_limit(130)}"
    == "the calls ran out after 130 pages in a row with no new item, so raise max_calls or lower "
      + "max_idle_pages"
}

test "existing rows that can't be told apart are refused, and the paging isn't blamed" {
  var shelf = Shelf { rows: [Row { key: 1, id: -1 }, Row { key: 1, id: -1 }] }
  expect check(edit shelf, Options { page_sizes: [3] }) fails Misuse.indistinct_items
  expect shelf.calls == 0
}

test "a listing that never turns a page doesn't pass" {
  var shelf = Shelf { design: :ignores_size }
  expect check(edit shelf, Options { page_sizes: [4, 2] }) fails Misuse.never_paged(:forward, 2)
  expect shelf.rows.is_empty()
}

type FixedPages { shelf: Shelf }

FixedPages is Listing {
  fn fetch(edit self, request: Request<Mark>) -> Page<Row, Mark> fails Trouble {
    @shelf.fetch(Request { ..request, size: 20 })
  }

  fn insert(edit self, key: Int) -> Row fails Trouble { @shelf.insert(key) }
  fn delete(edit self, row: Row) fails Trouble { @shelf.delete(row) }
  fn comes_before(self, a: Row, b: Row) -> Bool { @shelf.comes_before(a, b) }
  fn existing(edit self) -> List<Row> fails Trouble { @shelf.rows }
}

test "nor does one whose only boundaries are among its existing items" {
  rows = rows_keyed(List.filled(25, 1000))
  var listing = FixedPages { shelf: Shelf { rows } }
  expect check(edit listing, Options { page_sizes: [2] }) fails Misuse.never_paged(:forward, 2)
  expect check(edit listing, Options { page_sizes: [20], directions: [:forward] }) is :holds(_)
}

test "nor does one whose boundaries are never edited" {
  // A page ends after an inserted row with key 0, and after none with a key from 10 up.
  rows = rows_keyed(List.filled(19, 0) + List.filled(5, 9))
  var listing = FixedPages { shelf: Shelf { design: :offset, rows } }
  expect check(edit listing, Options {
    page_sizes: [2],
    directions: [:forward],
  }) fails Misuse.never_paged(:forward, 2)
}
