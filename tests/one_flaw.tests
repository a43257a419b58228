// Gives each of the shelf's designs to just one kind of cursor in a walk that turns, so that a
// fault can't be found anywhere else.

import ../paging { Direction, Listing, Options, Page, Request }
import ./shelf { Design, Mark, Row, Shelf, Trouble, rows_keyed }

// The number of turns that a walk has made once it sends the cursor, and whether that's one of
// them.
data Role { leg: Int, is_way_back: Bool }

data Cursor { mark: Mark, role: Role }

const roles: List<Role> = [
  Role { leg: 1, is_way_back: true },
  Role { leg: 1, is_way_back: false },
  Role { leg: 2, is_way_back: true },
  Role { leg: 2, is_way_back: false },
]

// Cursors in the flawed role are made and followed by the shelf's design, and the rest by keyset.
type OneFlaw { shelf: Shelf, flawed: Role }

OneFlaw is Listing {
  fn fetch(edit self, request: Request<Cursor>) -> Page<Row, Cursor> fails Trouble {
    Request { direction, size, cursor } = request
    role = cursor?.role else Role { leg: 0, is_way_back: false }
    var shelf = @shelf_for(role)
    page = shelf.fetch(Request { direction, size, cursor: cursor?.mark })
    (first, last) = (page.items.first(), page.items.last())

    onward = Role { ..role, is_way_back: false }
    next = if (onward == @flawed) == (role == @flawed) {
      page.next.map(mark => Cursor { mark, role: onward })
    } else {
      @cursor_after(last, direction, onward)
    }

    opposite: Direction = if direction is :forward { :backward } else { :forward }
    back = @cursor_after(first, opposite, Role { leg: role.leg + 1, is_way_back: true })
    Page { items: page.items, next, back }
  }

  fn insert(edit self, key: Int) -> Row fails Trouble { @shelf.insert(key) }
  fn delete(edit self, row: Row) fails Trouble { @shelf.delete(row) }
  fn comes_before(self, a: Row, b: Row) -> Bool { @shelf.comes_before(a, b) }
  fn existing(edit self) -> List<Row> fails Trouble { @shelf.rows }
}

fn OneFlaw.shelf_for(self, role: Role) -> Shelf {
  if role == @flawed { @shelf } else { Shelf { ..@shelf, design: :keyset, is_fallback: false } }
}

// The cursor of a first page that's just long enough to end with this row.
fn OneFlaw.cursor_after(self, end: Row?, direction: Direction, role: Role) -> Cursor?
    fails Trouble {
  row = try end
  var shelf = @shelf_for(role)
  everything = shelf.fetch(Request { direction, size: 1000, cursor: none }).items
  size = (try everything.find(row)) + 1
  Cursor { mark: try shelf.fetch(Request { direction, size, cursor: none }).next, role }
}

fn holds(take shelf: Shelf, flawed: Role, page_size: Int, direction: Direction) -> Bool {
  var listing = OneFlaw { shelf, flawed }
  options = Options {
    page_sizes: [page_size],
    directions: [direction],
    max_idle_pages: 20,
    max_shrinking_walks: 0,
    turning: true,
  }

  paging.check(edit listing, options) is :holds(_)
}

// Whether the flaw has to be found, in cursors of this role and pages of this size.
fn must_be_found(shelf: Shelf, role: Role, page_size: Int) -> Bool {
  if not role.is_way_back { return true }

  // A count that's only read by one fetch can't go stale.
  if shelf.design is :counts_once { return false }

  // A known gap: before its first turn, no walk leaves just one row behind a page of over two.
  if shelf.design is :loses_last_row { return role.leg == 2 or page_size <= 2 }

  // Once a page's only row is deleted, a leg that starts too early has nothing steady to repeat.
  needs_deletion = shelf.is_fallback or shelf.design is :restarts_if_gone
  page_size > 1
    or not needs_deletion
    or shelf.design is :after_key | :after_id | :key_and_id | :offset
}

fn missed(shelves: [Shelf], role: Role, page_size: Int, direction: Direction) -> List<Design> {
  shelves
    .filter(
      shelf => must_be_found(shelf, role, page_size) and holds(shelf, role, page_size, direction)
    )
    .map(shelf => shelf.design)
}

fn wrong_designs() -> List<Design> { Design.all.filter(design => design.is_wrong_both_ways()) }

test "correct designs hold in any role" {
  set_time_limit(120s)
  shelf = Shelf {
    design: each(Design.keyset, :from_next_row, :empty_last_page),
    is_descending: true,
    leaves_ties_open: true,
    reuses_ids: each(false, true),
  }

  expect holds(shelf, each(roles), each(1, 3), each(Direction.all))
}

test "each wrong design is caught in any role, at any one page size, from either end" {
  set_time_limit(120s)
  shelf = Shelf { is_descending: each(false, true), leaves_ties_open: true }
  shelves = wrong_designs().map(design => Shelf { ..shelf, design })
  expect missed(shelves, each(roles), each(1, 2, 5), each(Direction.all)) == []
}

test "so is one that's only wrong once its cursor's row is gone" {
  set_time_limit(120s)
  shelf = Shelf { is_fallback: true, is_descending: each(false, true) }
  shelves = [
    Design.after_key,
    :from_key,
    :after_id,
    :key_and_id,
    :offset,
    :zero_is_no_cursor,
    :rounds_down,
    :rounds_up,
    :rounds_to_nearest,
  ].list().map(design => Shelf { ..shelf, design })
  expect missed(shelves, each(roles), each(1, 2, 5), each(Direction.all)) == []
}

type FewKeys = List<u8> where it.size <= 8

test "existing rows don't hide the usual faults in any role" (
  keys: FewKeys,
  role: u8,
  size: u8,
  direction: Direction,
  is_descending: Bool,
) {
  set_time_limit(120s)
  rows = rows_keyed(keys.map(key => Int(key)))
  shelves = [Design.after_key, :from_key, :offset, :looks_up_row, :looks_up_next_row].list()
    .map(design => Shelf { design, is_descending, rows })
  expect missed(shelves, roles[role % 4], Int(size) % 4 + 1, direction) == []
}
