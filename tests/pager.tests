// A listing in memory with Previous and Next, which can get turning wrong in several ways. It's
// sorted by key and then id, and a cursor is the row that a page starts beyond.

import ../paging { Direction, Listing, Page, Request }
import ./shelf { Row, Trouble }

pub table Quirk                   | is_fault: Bool {
  plain                           | false
  // The first page has a way back too, which leads to an empty last page.
  always_has_way_back             | false
  // Every page with rows has a next cursor, so the last page is empty.
  always_has_next                 | false
  forward_way_back_from_last_row  | true
  backward_way_back_from_last_row | true
  backward_by_key_alone           | true
  // Going backward, it gives an empty last page if the cursor's row is gone.
  backward_looks_up_row           | true
  // Going backward, it gives the lowest rows and not the nearest, as the last page.
  backward_takes_lowest           | true
  last_page_has_no_way_back       | true
  // A backward page's next cursor is the one that it was sent.
  backward_echoes_cursor          | true
}

pub data Pager {
  quirk: Quirk = :plain,
  can_start_at_end: Bool = false,
  // Whether `comes_before` only compares keys.
  leaves_ties_open: Bool = false,
  // The page size that it serves, whatever it's asked for.
  fixed_size: Size? = none,
  rows: List<Row> = [],
  last_id: Int = 0,
  // The number of calls so far, the one that fails, and the row that it then didn't delete.
  calls: Int = 0,
  failing_call: Int? = none,
  undeleted: Row? = none,
  // How often it was sent a cursor, and how often in the opposite direction to the fetch before.
  cursors: Int = 0,
  turns: Int = 0,
  last_direction: Direction = :forward,
}

pub Pager is Listing {
  fn fetch(edit self, request: Request<Row>) -> Page<Row, Row> fails Trouble {
    @count_call()
    is_forward = request.direction is :forward
    if request.cursor is none and not is_forward and not @can_start_at_end { fail :unavailable }
    if request.cursor is not none and request.direction != @last_direction { @turns += 1 }
    if request.cursor is not none { @cursors += 1 }
    @last_direction = request.direction

    var rows = @rows.sorted_by(row => (row.key, row.id))
    if not is_forward { rows.reverse() }
    var start = 0
    if request.cursor is some(cursor) {
      start = rows.count(row => not @is_beyond(row, cursor, request.direction))
    }

    if @quirk is :backward_takes_lowest and not is_forward {
      start = max(start, rows.size - request.size)
    }

    items = copy rows[start..].first_items(@fixed_size else request.size)
    if items.is_empty() { return Page { items, next: none } }

    (first, last) = (items[0], items[items.size - 1])
    has_more = start + items.size < rows.size
    var page = Page<Row, Row> {
      items,
      next: if has_more { last } else { none },
      back: if start > 0 { first } else { none },
    }

    match @quirk {
      :always_has_way_back => page.back = first
      :always_has_next => page.next = last
      :forward_way_back_from_last_row if is_forward and start > 0 => page.back = last
      :backward_way_back_from_last_row if not is_forward and start > 0 => page.back = last
      :last_page_has_no_way_back if is_forward and not has_more => page.back = none
      :backward_echoes_cursor if not is_forward and has_more => page.next = request.cursor
      else => {}
    }

    page
  }

  fn insert(edit self, key: Int) -> Row fails Trouble {
    @count_call()
    @last_id += 1
    row = Row { key, id: @last_id }
    @rows.push(row)
    row
  }

  fn delete(edit self, row: Row) fails Trouble {
    @count_call() catch trouble {
      @undeleted = row
      fail trouble
    }

    _ = @rows.remove(@rows.find(row) else panic("deleted a row that isn't there"))
  }

  fn existing(edit self) -> List<Row> fails Trouble { @rows }

  fn comes_before(self, a: Row, b: Row) -> Bool {
    if not @rows.has(a) or not @rows.has(b) { panic("compared a row that isn't there") }
    if @leaves_ties_open { a.key < b.key } else { (a.key, a.id) < (b.key, b.id) }
  }
}

fn Pager.count_call(edit self) fails Trouble {
  @calls += 1
  if @calls == @failing_call { fail :unavailable }
}

fn Pager.is_beyond(self, row: Row, cursor: Row, direction: Direction) -> Bool {
  if direction is :forward { return (row.key, row.id) > (cursor.key, cursor.id) }
  if @quirk is :backward_looks_up_row and not @rows.has(cursor) { return false }
  if @quirk is :backward_by_key_alone { return row.key < cursor.key }
  (row.key, row.id) < (cursor.key, cursor.id)
}
