// A listing in memory, which can page in any of several ways, both right and wrong.

import ../paging { Direction, Listing, Page, Request }

pub data Row { key: Int, id: Int }

// A cursor. Its offset is 0 unless the design counts rows.
pub data Mark { row: Row, offset: Int }

pub type Trouble = no_such_row | unavailable

pub type Design =
  // Starts after the cursor's key and id.
  | keyset
  // Starts at the cursor's key and id, which are those of the next page's first row.
  | from_next_row
  // Stretches a page to the end of its last tie, and then starts after that key.
  | whole_ties
  // Has a cursor after each full page, so the last page may be empty.
  | empty_last_page
  // Starts after the cursor's key, and so loses the rest of a tie.
  | after_key
  // Starts at the cursor's key, and so shows a tie again.
  | from_key
  // Always gives the first page, with a cursor that's never the same.
  | ignores_cursor
  // Gives a backward page's items from first to last.
  | unreversed
  // Sorts by key, and starts after the cursor's id.
  | after_id
  // Asks for `key >= k and id > i`, where it needs `key > k or (key == k and id > i)`.
  | key_and_id
  // Going backward, it reverses the order of keys and not that of ids.
  | ties_unreversed
  // Has no cursor if just one row is left.
  | loses_last_row
  // Gives every row, whatever size was asked for.
  | ignores_size

pub data Shelf {
  design: Design = :keyset,
  is_descending: Bool = false,
  rows: List<Row> = [],
  last_id: Int = 0,
  // The number of calls so far, and those among them that fail.
  calls: Int = 0,
  failing_calls: List<Int> = [],
}

pub Shelf is Listing {
  fn fetch(edit self, request: Request<Mark>) -> Page<Row, Mark> fails Trouble {
    @count_call()
    direction = request.direction
    var rows = @rows.sorted_by(row => @actual_rank(row, direction))
    if request.cursor is some(mark) { rows = @rows_from(rows, mark, direction) }

    var items = copy rows.first_items(@page_size(rows, request.size))
    next = @next_mark(request, items, rows[items.size..])
    if @design is :unreversed and direction is :backward { items.reverse() }
    Page { items, next }
  }

  fn insert(edit self, key: Int) -> Row fails Trouble {
    @count_call()
    @last_id += 1
    row = Row { key, id: @last_id }
    @rows.push(row)
    row
  }

  fn delete(edit self, row: Row) fails Trouble {
    @count_call()
    _ = @rows.remove(@rows.find(row) else panic("deleted a row that isn't there"))
  }

  fn comes_before(self, a: Row, b: Row) -> Bool { @rank(a, :forward) < @rank(b, :forward) }
}

fn Shelf.count_call(edit self) fails Trouble {
  @calls += 1
  if @failing_calls.has(@calls) { fail :unavailable }
}

// Rows with lower ranks belong earlier in a walk.
fn Shelf.rank(self, row: Row, direction: Direction) -> (Int, Int) {
  sign = if (direction is :forward) == @is_descending { -1 } else { 1 }
  (sign * row.key, sign * row.id)
}

fn Shelf.actual_rank(self, row: Row, direction: Direction) -> (Int, Int) {
  (key, id) = @rank(row, direction)
  if @design is :ties_unreversed { (key, @rank(row, :forward).1) } else { (key, id) }
}

// The rows that the design takes to be left, at this cursor.
fn Shelf.rows_from(self, rows: [Row], mark: Mark, direction: Direction) -> List<Row> {
  cursor = @actual_rank(mark.row, direction)
  rows.filter(row => {
    rank = @actual_rank(row, direction)
    match @design {
      :from_next_row => rank >= cursor
      :after_key | :whole_ties => rank.0 > cursor.0
      :from_key => rank.0 >= cursor.0
      :after_id => rank.1 > cursor.1
      :key_and_id => rank.0 >= cursor.0 and rank.1 > cursor.1
      :ignores_cursor => true
      else => rank > cursor
    }
  })
}

fn Shelf.page_size(self, rows: [Row], asked: Size) -> Size {
  match @design {
    :ignores_size => rows.size
    :whole_ties if asked < rows.size =>
      asked + rows[asked..].count(row => row.key == rows[asked - 1].key)
    else => asked
  }
}

fn Shelf.next_mark(self, request: Request<Mark>, shown: [Row], rest: [Row]) -> Mark? {
  has_more = match @design {
    :empty_last_page => shown.size == request.size
    :loses_last_row => rest.size > 1
    else => rest.size > 0
  }

  if not has_more { return none }
  Mark {
    row: if @design is :from_next_row { rest[0] } else { shown[shown.size - 1] },
    offset: if @design is :ignores_cursor {
      (request.cursor?.offset else 0) + shown.size
    } else {
      0
    },
  }
}
