// Watches a check from the listing's side, to see that it does what it says at page boundaries.

import ../paging { Direction, Listing, Page, Request }
import ./shelf { Mark, Row, Shelf, Trouble }

type Sighting =
  | tie_across_boundary
  | tie_of_just_two_across_boundary
  | page_inside_one_tie
  | cursor_row_deleted
  // A row on an earlier page is still there, so that a walk which starts again would repeat it.
  | cursor_row_deleted_after_an_untouched_page
  | next_row_deleted
  | tie_inserted_at_cursor
  | inserted_right_behind_cursor
  | inserted_right_ahead_of_cursor
  | cursor_with_key_zero
  | keys_one_apart_across_boundary
  | empty_listing
  | full_last_page

type BoundarySpy {
  shelf: Shelf,
  seen: Set<(Direction, Int, Sighting)> = Set(),
  // The request that would continue the walk, if one is under way.
  pending: Request<Mark>? = none,
  // Whether the latest walk has been edited, and how many pages it had fetched before that.
  is_edited: Bool = false,
  untouched_pages: Int = 0,
}

BoundarySpy is Listing {
  fn fetch(edit self, request: Request<Mark>) -> Page<Row, Mark> fails Trouble {
    page = @shelf.fetch(request)
    if request.cursor is none { (@is_edited, @untouched_pages) = (false, 0) }
    if not @is_edited { @untouched_pages += 1 }
    if @shelf.rows.is_empty() and request.cursor is none { @note(request, :empty_listing) }
    if page.next is none and page.items.size == request.size { @note(request, :full_last_page) }

    @pending = page.next.map(cursor => Request { ..request, cursor })
    if @pending is some(pending) and @next_row(pending) is some(next) {
      ties = @shelf.rows.count(row => row.key == next.key)
      if next.key == pending.cursor?.row.key {
        @note(request, :tie_across_boundary)
        if ties == 2 { @note(request, :tie_of_just_two_across_boundary) }
      }

      if request.cursor?.row.key == next.key { @note(request, :page_inside_one_tie) }
      if pending.cursor?.row.key == 0 { @note(request, :cursor_with_key_zero) }
      if pending.cursor?.row.key == next.key - 1 or pending.cursor?.row.key == next.key + 1 {
        @note(request, :keys_one_apart_across_boundary)
      }
    }

    page
  }

  fn insert(edit self, key: Int) -> Row fails Trouble {
    expect key >= 0
    row = @shelf.insert(key)
    if @pending is some(pending) and pending.cursor is some(cursor) {
      @is_edited = true
      if key == cursor.row.key { @note(pending, :tie_inserted_at_cursor) }
      if @next_row(pending) == row { @note(pending, :inserted_right_ahead_of_cursor) }

      opposite: Direction = if pending.direction is :forward { :backward } else { :forward }
      if @next_row(Request { ..pending, direction: opposite }) == row {
        @note(pending, :inserted_right_behind_cursor)
      }
    }

    row
  }

  fn delete(edit self, row: Row) fails Trouble {
    if @pending is some(pending) {
      if pending.cursor?.row == row {
        @note(pending, :cursor_row_deleted)
        if @untouched_pages > 1 { @note(pending, :cursor_row_deleted_after_an_untouched_page) }
      }

      @is_edited = true
      if @next_row(pending) == row { @note(pending, :next_row_deleted) }
    }

    @shelf.delete(row)
  }

  fn comes_before(self, a: Row, b: Row) -> Bool { @shelf.comes_before(a, b) }
}

fn BoundarySpy.note(edit self, request: Request<Mark>, sighting: Sighting) {
  @seen.add((request.direction, request.size, sighting))
}

fn BoundarySpy.next_row(edit self, request: Request<Mark>) -> Row? fails Trouble {
  try @shelf.fetch(request).items.first()
}

test "every hazard is planted at every page size, in each direction" {
  var spy = BoundarySpy { shelf: Shelf { is_descending: each(false, true) } }
  expect paging.check(edit spy) is :holds(_)
  for direction in Direction.all {
    for size in [1, 2, 3, 7] {
      missing = Sighting.all.filter(sighting => not spy.seen.has((direction, size, sighting)))
      expect (direction, size, missing) == (direction, size, [])
    }
  }
}
