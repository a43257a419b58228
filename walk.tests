import tasks
import ./paging { Insertion, Misuse, Page }
import ./tests/shelf { Mark, Row, Shelf, Trouble }

fn trial(page_size: PageSize, keys: [Size], direction: Direction = :forward) -> Trial {
  Trial { direction, page_size, keys: copy keys, max_idle_pages: 5 }
}

fn run_once<L: Listing>(
  edit listing: L,
  trial: Trial,
  existing: [L.Item],
) -> Verdict<L.Item, L.Cursor, L.Failure> {
  var stock = Stock<L>.new(existing)
  run(edit listing, edit stock, trial)
}

fn story_of<L: Listing>(edit listing: L, trial: Trial) -> Story<L.Item, L.Cursor, L.Failure>? {
  if take run_once(edit listing, trial, []) is :broken(story) { story } else { none }
}

// The shelf takes time in proportion to its size for every call.
type FewKeys = List<u8> where it.size <= 40

test "a correct listing passes, and is left empty" (keys: FewKeys, size: u8, direction: Direction) {
  var shelf = Shelf {}
  expect story_of(edit shelf, trial(Int(size) % 4 + 1, keys.map(key => Int(key) % 8), direction))
    is none
  expect shelf.rows.is_empty()
}

test "a correct listing passes whatever is changed at its boundaries" (
  keys: FewKeys,
  changes: List<Change>,
  size: u8,
  direction: Direction,
  reuses_ids: Bool,
) {
  var shelf = Shelf { reuses_ids }
  var edited = trial(Int(size) % 3 + 1, keys.map(key => Int(key) % 8), direction)
  for at, change in changes { edited.edits.push(Edit { boundary: at % 3 + 1, change }) }
  expect story_of(edit shelf, edited) is none
  expect shelf.rows.is_empty()
}

test "an insertion behind an offset repeats an item" {
  var shelf = Shelf { design: :offset }
  edits = [Edit { boundary: 1, change: :insert(:just_below) }]
  story = story_of(edit shelf, Trial { ..trial(1, [10, 20]), edits }) else panic("it passed")
  expect story.steps[1] == :inserted(Insertion { key: 9, item: Row { key: 9, id: 3 } })
  expect story.fault == :repeated(Row { key: 10, id: 1 })
}

test "an edit's failure is passed on, and the listing is still emptied" {
  var shelf = Shelf { failing_calls: [4] }
  edits = [Edit { boundary: 1, change: each(Change.delete(:last_shown), :insert(:highest)) }]
  expect run_once(edit shelf, Trial { ..trial(1, [10, 20]), edits }, []) fails Trouble.unavailable
  expect shelf.rows.is_empty()
}

test "the story has what was inserted and fetched" {
  var shelf = Shelf { design: :after_key }
  first = Row { key: 10, id: 1 }
  second = Row { key: 10, id: 2 }
  expect story_of(edit shelf, trial(1, [10, 10])) == Story<Row, Mark, Trouble> {
    direction: :forward,
    page_size: 1,
    setup: [Insertion { key: 10, item: first }, Insertion { key: 10, item: second }],
    steps: [
      :fetched(Page { items: [first], next: Mark { row: first, offset: 0 } }),
      :fetched(Page { items: [], next: none }),
    ],
    fault: :skipped(second),
  }

  expect shelf.rows.is_empty()
}

test "a backward walk has to go from last to first" {
  var shelf = Shelf { design: :unreversed }
  expect story_of(edit shelf, trial(2, [10, 20], :backward))?.fault
    == :misordered(Row { key: 10, id: 1 }, Row { key: 20, id: 2 })
  expect story_of(edit shelf, trial(2, [10, 20], :forward)) is none
}

test "a cursor that comes around without progress ends the walk" {
  var shelf = Shelf { design: :from_key }
  story = story_of(edit shelf, trial(1, [10, 20])) else panic("it passed")
  expect story.fault == :stuck(Mark { row: Row { key: 10, id: 1 }, offset: 0 })
  expect story.steps.size == 2
}

test "so does a cycle of several cursors" {
  var shelf = Shelf { design: :wraps_around }
  story = story_of(edit shelf, trial(1, [10, 20, 30])) else panic("it passed")
  expect story.fault == :stuck(Mark { row: Row { key: 30, id: 3 }, offset: 0 })
  expect story.steps.size == 6
}

test "cursors that never repeat and get nowhere end the walk" {
  var shelf = Shelf { design: :ignores_cursor }
  story = story_of(edit shelf, trial(1, [10, 20])) else panic("it passed")
  expect story.fault == :endless(6) and story.steps.size == 7
}

test "an item that was never inserted is reported, and isn't deleted" {
  stray = Row { key: 5, id: -1 }
  var shelf = Shelf { rows: [stray] }
  expect story_of(edit shelf, trial(1, [10]))?.fault == :unknown(stray)
  expect shelf.rows == [stray]
}

test "an item that was deleted after an earlier walk is unknown" {
  var shelf = Shelf {}, stock = Stock<Shelf>.new([])
  expect run(edit shelf, edit stock, trial(1, [10])) is :holds(_)

  stale = Row { key: 10, id: 1 }
  shelf.rows.push(stale)
  expect run(edit shelf, edit stock, trial(1, [20])) is :broken(story)
    and story.fault == :unknown(stale)
  expect shelf.rows == [stale]
}

test "a fetch that fails is a fault" {
  var shelf = Shelf { failing_calls: [4] }
  story = story_of(edit shelf, trial(1, [10, 20])) else panic("it passed")
  expect story.fault == :fetch_failed(Trouble.unavailable) and story.steps.size == 1
  expect shelf.rows.is_empty()
}

test "an insertion that fails is passed on, after the earlier ones are undone" {
  var shelf = Shelf { failing_calls: [3] }
  expect run_once(edit shelf, trial(1, [10, 20, 30]), []) fails Trouble.unavailable
  expect shelf.rows.is_empty()
}

test "a deletion that fails is passed on, after the others are made" {
  var shelf = Shelf { failing_calls: [5] }
  expect run_once(edit shelf, trial(3, [10, 20, 30]), []) fails Trouble.unavailable
  expect shelf.rows == [Row { key: 10, id: 1 }]
}

// Each call takes a second, and does nothing once its task's time is up.
type Remote { shelf: Shelf = Shelf {} }

Remote is Listing {
  fn fetch(edit self, request: Request<Mark>) -> Page<Row, Mark> fails Trouble {
    round_trip()
    @shelf.fetch(request)
  }

  fn insert(edit self, key: Int) -> Row fails Trouble {
    round_trip()
    @shelf.insert(key)
  }

  fn delete(edit self, row: Row) fails Trouble {
    round_trip()
    @shelf.delete(row)
  }

  fn comes_before(self, a: Row, b: Row) -> Bool { @shelf.comes_before(a, b) }
}

fn round_trip() fails Trouble {
  if tasks.sleep(1s) is not :woke { fail :unavailable }
}

test "a walk that runs out of time still empties the listing" {
  var remote = Remote {}
  _ = tasks.within(each(2500ms, 4500ms), () => {
    _ = run_once(edit remote, trial(1, [10, 20, 30]), []) catch _ { return }
  })

  expect remote.shelf.last_id >= 2 and remote.shelf.rows.is_empty()
}

// Its items are bare keys, in an order that's written with `<=`.
type Bag { keys: List<Int> = [] }

Bag is Listing {
  fn fetch(edit self, _request: Request<Int>) -> Page<Int, Int> {
    Page { items: @keys, next: none }
  }

  fn insert(edit self, key: Int) -> Int {
    @keys.push(key)
    key
  }

  fn delete(edit self, item: Int) { @keys.retain(key => key != item) }
  fn comes_before(self, a: Int, b: Int) -> Bool { a / 10 <= b / 10 }
}

test "items that can't be told apart are refused" {
  var bag = Bag {}
  expect run_once(edit bag, trial(2, [10, 10]), []) fails Misuse.indistinct_items
  expect bag.keys.is_empty()
}

test "an insertion that returns an existing item is refused, and that item isn't deleted" {
  var bag = Bag { keys: [20] }
  expect run_once(edit bag, trial(2, [10, 20]), [20]) fails Misuse.indistinct_items
  expect bag.keys.has(20) and not bag.keys.has(10)
}

test "deleting a whole page spares the existing items on it" {
  first = Row { key: 5, id: -1 }
  var shelf = Shelf { rows: [first] }
  edits = [Edit { boundary: 1, change: :delete(:whole_page) }]
  expect run_once(edit shelf, Trial { ..trial(2, [10, 20]), edits }, [first]) is :holds(tried)
    and tried.edits == 1
  expect shelf.rows == [first]
}

test "an existing item has to be shown too" {
  last = Row { key: 99, id: -1 }
  var shelf = Shelf { design: :loses_last_row, rows: [last] }
  expect run_once(edit shelf, trial(1, [10]), [last]) is :broken(story)
    and story.fault == :skipped(last)
}

test "an ordering may say that tied items come before each other" {
  var bag = Bag {}
  expect story_of(edit bag, trial(3, [12, 11, 20])) is none
  expect story_of(edit bag, trial(3, [20, 11]))?.fault is some(:misordered(20, 11))
}
