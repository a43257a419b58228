// A listing in memory, which can page in any of several ways, both right and wrong.

import ../paging { Direction, Listing, Page, Request }

pub data Row { key: Int, id: Int }

// Rows for a listing to start with. Their ids are negative, so no inserted row equals one.
pub fn rows_keyed(keys: [Int]) -> List<Row> {
  List.filled_by(keys.size, at => Row { key: keys[at], id: -at - 1 })
}

// A cursor. Its offset is 0 unless the design counts rows.
pub data Mark { row: Row, offset: Int }

pub type Trouble = no_such_row | unavailable

pub type Design =
  // Starts after the cursor's key and id.
  | keyset
  // Starts at the cursor's key and id, which are those of the next page's first row.
  | from_next_row
  // Stretches a page to the end of its last tie, and then starts after that key.
  | whole_ties
  // Has a cursor after each full page, so the last page may be empty.
  | empty_last_page
  // Starts after the cursor's key, and so loses the rest of a tie.
  | after_key
  // Starts at the cursor's key, and so shows a tie again.
  | from_key
  // Always gives the first page, with a cursor that's never the same.
  | ignores_cursor
  // Gives a backward page's items from first to last.
  | unreversed
  // Sorts by key, and starts after the cursor's id.
  | after_id
  // Asks for `key >= k and id > i`, where it needs `key > k or (key == k and id > i)`.
  | key_and_id
  // Going backward, it reverses the order of keys and not that of ids.
  | ties_unreversed
  // Has no cursor if just one row is left.
  | loses_last_row
  // Gives every row, whatever size was asked for.
  | ignores_size
  // Skips as many rows as it has shown.
  | offset
  // Looks the cursor's row up to find its key, and fails if it's gone.
  | looks_up_row
  // The same, but the cursor's row is the next page's first, and the listing ends if it's gone.
  | looks_up_next_row
  // The same, but it starts after that row's key if it's gone, and so loses the rest of a tie.
  | after_key_if_next_is_gone
  // Starts at the cursor's key, and skips as many rows as it has shown with that key.
  | key_and_offset
  // Counts the rows for the first page, and stops when it has shown that many.
  | counts_once
  // Has a cursor on its last page too, which leads back to the start.
  | wraps_around
  // The cursor's key is rounded to a multiple of the shelf's `unit`.
  | rounds_down
  | rounds_up
  | rounds_to_nearest
  // Takes a cursor whose key is 0 for no cursor.
  | zero_is_no_cursor
  // Looks the cursor's row up, and starts again from the top if it's gone.
  | restarts_if_gone

// Whether a check has to find a fault, in whichever direction it walks.
pub fn Design.is_wrong_both_ways(self) -> Bool {
  match self {
    :keyset | :from_next_row | :whole_ties | :empty_last_page | :ignores_size => false
    :unreversed | :ties_unreversed => false
    else => true
  }
}

pub data Shelf {
  design: Design = :keyset,
  is_descending: Bool = false,
  // Whether `comes_before` only compares keys, and doesn't say that ids break their ties.
  leaves_ties_open: Bool = false,
  // Whether a new row gets the lowest id that's free.
  reuses_ids: Bool = false,
  unit: Int = 10,
  // Whether it looks the cursor's row up by its id, and only follows its design if that's gone.
  is_fallback: Bool = false,
  rows: List<Row> = [],
  last_id: Int = 0,
  // The number of calls so far, and those among them that fail.
  calls: Int = 0,
  failing_calls: List<Int> = [],
  existing_fails: Bool = false,
}

pub Shelf is Listing {
  fn fetch(edit self, request: Request<Mark>) -> Page<Row, Mark> fails Trouble {
    @count_call()
    direction = request.direction
    var rows = @rows.sorted_by(row => @actual_rank(row, direction))
    if request.cursor is some(mark) { rows = @rows_from(rows, mark, direction) }

    var items = copy rows.first_items(@page_size(rows, request.size))
    next = @next_mark(request, items, rows[items.size..])
    if @design is :unreversed and direction is :backward { items.reverse() }
    Page { items, next }
  }

  fn insert(edit self, key: Int) -> Row fails Trouble {
    @count_call()
    if @reuses_ids { @last_id = 0 }
    @last_id += 1
    while @rows.any(row => row.id == @last_id) { @last_id += 1 }
    row = Row { key, id: @last_id }
    @rows.push(row)
    row
  }

  fn delete(edit self, row: Row) fails Trouble {
    @count_call()
    _ = @rows.remove(@rows.find(row) else panic("deleted a row that isn't there"))
  }

  fn existing(edit self) -> List<Row> fails Trouble {
    if @existing_fails { fail :unavailable }
    @rows
  }

  fn comes_before(self, a: Row, b: Row) -> Bool {
    if not @rows.has(a) or not @rows.has(b) { panic("compared a row that isn't there") }
    if @leaves_ties_open and a.key == b.key { return false }
    @rank(a, :forward) < @rank(b, :forward)
  }
}

fn Shelf.count_call(edit self) fails Trouble {
  @calls += 1
  if @failing_calls.has(@calls) { fail :unavailable }
}

// Rows with lower ranks belong earlier in a walk.
fn Shelf.rank(self, row: Row, direction: Direction) -> (Int, Int) {
  sign = if (direction is :forward) == @is_descending { -1 } else { 1 }
  (sign * row.key, sign * row.id)
}

fn Shelf.actual_rank(self, row: Row, direction: Direction) -> (Int, Int) {
  (key, id) = @rank(row, direction)
  if @design is :ties_unreversed { (key, @rank(row, :forward).1) } else { (key, id) }
}

// The rows that the design takes to be left, at this cursor.
fn Shelf.rows_from(self, rows: [Row], mark: Mark, direction: Direction) -> List<Row> fails Trouble {
  if @is_fallback and rows.find_where(row => row.id == mark.row.id) is some(at) {
    return rows[at + 1..]
  }

  if @design is :looks_up_row and not rows.has(mark.row) { fail :no_such_row }
  if @design is :looks_up_next_row and not rows.has(mark.row) { return [] }
  if @design is :zero_is_no_cursor and mark.row.key == 0 { return rows }
  if @design is :restarts_if_gone and not rows.has(mark.row) { return rows }

  cursor = @actual_rank(mark.row, direction)
  left = rows.filter(row => {
    rank = @actual_rank(row, direction)
    match @design {
      :from_next_row | :looks_up_next_row => rank >= cursor
      :after_key_if_next_is_gone => if rows.has(mark.row) {
        rank >= cursor
      } else {
        rank.0 > cursor.0
      }
      :after_key | :whole_ties => rank.0 > cursor.0
      :from_key | :key_and_offset => rank.0 >= cursor.0
      :after_id => rank.1 > cursor.1
      :key_and_id => rank.0 >= cursor.0 and rank.1 > cursor.1
      :ignores_cursor | :offset => true
      else => rank > cursor
    }
  })

  if @design is :wraps_around and left.is_empty() { return rows }
  if @design is :offset | :key_and_offset { left[min(mark.offset, left.size)..] } else { left }
}

fn Shelf.page_size(self, rows: [Row], asked: Size) -> Size {
  match @design {
    :ignores_size => rows.size
    :whole_ties if asked < rows.size =>
      asked + rows[asked..].count(row => row.key == rows[asked - 1].key)
    else => asked
  }
}

fn Shelf.next_mark(self, request: Request<Mark>, shown: [Row], rest: [Row]) -> Mark? {
  uncounted = (request.cursor?.offset else @rows.size) - shown.size
  has_more = match @design {
    :wraps_around => not shown.is_empty()
    :counts_once => rest.size > 0 and uncounted > 0
    :empty_last_page => shown.size == request.size
    :loses_last_row => rest.size > 1
    else => rest.size > 0
  }

  if not has_more { return none }

  last = shown[shown.size - 1]
  skipped = request.cursor?.offset else 0
  match @design {
    :from_next_row | :looks_up_next_row | :after_key_if_next_is_gone => Mark {
      row: rest[0],
      offset: 0,
    }
    :ignores_cursor | :offset => Mark { row: last, offset: skipped + shown.size }
    :counts_once => Mark { row: last, offset: uncounted }
    :key_and_offset => {
      earlier = if request.cursor?.row.key == last.key { skipped } else { 0 }
      Mark { row: last, offset: earlier + shown.count(row => row.key == last.key) }
    }
    :rounds_down => @rounded_mark(last, 0)
    :rounds_up => @rounded_mark(last, @unit - 1)
    :rounds_to_nearest => @rounded_mark(last, @unit / 2)
    else => Mark { row: last, offset: 0 }
  }
}

fn Shelf.rounded_mark(self, row: Row, bias: Int) -> Mark {
  Mark { row: Row { ..row, key: (row.key + bias) / @unit * @unit }, offset: 0 }
}
