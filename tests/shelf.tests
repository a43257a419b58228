// A listing in memory, which can page in any of several ways, both right and wrong.

import ../paging { Direction, Listing, Page, Request }

pub data Row { key: Int, id: Int }

// A cursor. Its offset is 0 unless the design counts rows.
pub data Mark { row: Row, offset: Int }

pub type Trouble = no_such_row | unavailable

pub type Design =
  // Starts after the cursor's key and id.
  | keyset
  // Starts after the cursor's key, and so loses the rest of a tie.
  | after_key
  // Starts at the cursor's key, and so shows a tie again.
  | from_key
  // Always gives the first page, with a cursor that's never the same.
  | ignores_cursor
  // Gives a backward page's items from first to last.
  | unreversed

pub data Shelf {
  design: Design = :keyset,
  rows: List<Row> = [],
  last_id: Int = 0,
  // The number of calls so far, and those among them that fail.
  calls: Int = 0,
  failing_calls: List<Int> = [],
}

pub Shelf is Listing {
  fn fetch(edit self, request: Request<Mark>) -> Page<Row, Mark> fails Trouble {
    @count_call()
    var rows = @rows.sorted_by(row => @rank(row, request.direction))
    offset = request.cursor?.offset else 0
    start = if request.cursor is some(mark) { @start(rows, mark, request.direction) } else { 0 }
    end = min(start + request.size, rows.size)

    var items = copy rows[start..end]
    if @design is :unreversed and request.direction is :backward { items.reverse() }

    if end == rows.size { return Page { items, next: none } }
    Page { items, next: @mark(rows[end - 1], offset + request.size) }
  }

  fn insert(edit self, key: Int) -> Row fails Trouble {
    @count_call()
    @last_id += 1
    row = Row { key, id: @last_id }
    @rows.push(row)
    row
  }

  fn delete(edit self, row: Row) fails Trouble {
    @count_call()
    _ = @rows.remove(@rows.find(row) else panic("deleted a row that isn't there"))
  }

  fn comes_before(self, a: Row, b: Row) -> Bool { @rank(a, :forward) < @rank(b, :forward) }
}

fn Shelf.count_call(edit self) fails Trouble {
  @calls += 1
  if @failing_calls.has(@calls) { fail :unavailable }
}

// Rows with lower ranks come earlier in a walk.
fn Shelf.rank(self, row: Row, direction: Direction) -> (Int, Int) {
  sign = if direction is :forward { 1 } else { -1 }
  (sign * row.key, sign * row.id)
}

fn Shelf.mark(self, row: Row, offset: Int) -> Mark {
  Mark { row, offset: if @design is :ignores_cursor { offset } else { 0 } }
}

// Where a page starts, among the rows in the walk's order.
fn Shelf.start(self, rows: [Row], mark: Mark, direction: Direction) -> Int {
  cursor = @rank(mark.row, direction)
  match @design {
    :keyset | :unreversed => rows.count(row => @rank(row, direction) <= cursor)
    :after_key => rows.count(row => @rank(row, direction).0 <= cursor.0)
    :from_key => rows.count(row => @rank(row, direction).0 < cursor.0)
    :ignores_cursor => 0
  }
}
