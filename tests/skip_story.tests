// The text of a story in which an item is skipped, among enough existing rows for it to be folded.

import ../paging { Direction, Listing, Options, Page, Request, Story }
import ./pager { Pager }
import ./shelf { Design, Mark, Row, Shelf, Trouble, rows_keyed }

fn keys_from(first: Int, last: Int) -> List<Int> {
  List.filled_by(last - first + 1, at => first + at)
}

test "the text has the fetches on either side of a tie's lost item" {
  rows = rows_keyed(keys_from(1, 5) + keys_from(900, each(904, 1099)))
  var shelf = Shelf { design: :after_key, rows }
  options = Options { page_sizes: [1], directions: [:forward] }
  :broken(story) = paging.check(edit shelf, options) else panic("it held")
  [first, second] = story.setup else panic("it wasn't shortened")
  expect first.key == 10 and second.key == 10 and story.fault == :skipped(second.item)

  fetches =
    [first.item, rows[5]].map(row => "  fetch  [{row}], with next cursor {Mark { row, offset: 0 }}")
  expect "{story}".contains(fetches.join("\n"))
  expect "{story}".lines().size <= 20 and shelf.rows == rows
}

// The text has to show the rows nearest to the skipped one among those that its leg gave, each in
// its fetch and with that fetch's cursor.
fn expect_its_place_is_shown<Cursor: Copy + Owned + Shown>(story: Story<Row, Cursor, Trouble>) {
  :skipped(lost) = story.fault else return
  opening = story.turns.get(story.faulty_leg - 1)
  start = opening?.step else 0
  last = story.turns.get(story.faulty_leg)?.step else (story.steps.size - 1)

  var given = List<(Row, Text)>()
  for step in story.steps[start..last + 1] {
    :fetched(page) = step else continue
    ending = if page.next is some(next) { "with next cursor {next}" } else { "the last page" }
    for row in page.items { given.push((row, ending)) }
  }

  given.sort_by(((row, _)) => (row.key, row.id))
  place = given.count(((row, _)) => (row.key, row.id) < (lost.key, lost.id))
  text = "{story}"
  for (row, ending) in given[max(place - 1, 0)..min(place + 1, given.size)] {
    expect text.lines()
      .any(line => line.cut(']').0.contains("{row}") and line.ends_with("], {ending}"))
  }

  expect text.lines().size <= 40
}

test "a skipped row's place is shown, whatever design lost it" (
  low_rows: u8,
  high_rows: u8,
  size: u8,
  direction: Direction,
  is_shortened: Bool,
) {
  set_time_limit(120s)
  rows = rows_keyed(keys_from(1, low_rows % 10) + keys_from(900, 900 + Int(high_rows) % 30))
  options = Options {
    page_sizes: [Int(size) % 10 + 1],
    directions: [direction],
    max_idle_pages: 20,
    max_shrinking_walks: if is_shortened { 200 } else { 0 },
    max_calls: 3000,
  }

  for design in [Design.after_key, :after_id, :offset, :looks_up_next_row, :loses_last_row] {
    var shelf = Shelf { design, rows }
    :broken(story) = paging.check(edit shelf, options) else panic("it held")
    expect_its_place_is_shown(story)
  }
}

// It leaves one row out of its page, in one leg of each walk.
type Hiding {
  pager: Pager,
  hidden: Row,
  faulty_leg: Int,
  earlier_turns: Int = 0,
  has_hidden: Bool = false,
}

Hiding is Listing {
  fn fetch(edit self, request: Request<Row>) -> Page<Row, Row> fails Trouble {
    if request.cursor is none { @earlier_turns = @pager.turns }
    var page = @pager.fetch(request)
    if @pager.turns - @earlier_turns == @faulty_leg and page.items.has(@hidden) {
      page.items.retain(row => row != @hidden)
      @has_hidden = true
    }

    page
  }

  fn insert(edit self, key: Int) -> Row fails Trouble { @pager.insert(key) }
  fn delete(edit self, row: Row) fails Trouble { @pager.delete(row) }
  fn comes_before(self, a: Row, b: Row) -> Bool { @pager.comes_before(a, b) }
  fn existing(edit self) -> List<Row> fails Trouble { @pager.rows }
}

test "so it is in any leg, and anywhere on a page of any size" (
  position: u8,
  leg: u8,
  size: u8,
  direction: Direction,
) {
  set_time_limit(120s)
  rows = rows_keyed(keys_from(900, 979))
  pager = Pager { rows, can_start_at_end: true }
  var listing = Hiding { pager, hidden: rows[position % 80], faulty_leg: leg % 3 }
  options = Options {
    page_sizes: [Int(size) % 12 + 1],
    directions: [direction],
    turning: true,
    max_calls: 100_000,
  }

  // A row on the page at either end may never be fetched in that leg, and then nothing is wrong.
  verdict = paging.check(edit listing, options)
  expect (verdict is :broken(_)) == listing.has_hidden
  :broken(story) = verdict else return
  expect story.fault == :skipped(listing.hidden)
  expect_its_place_is_shown(story)
}
