import tasks
import ./calls { CurrentTask, Interruption }
import ./paging { CallLimit, Insertion, Misuse, Page }
import ./tests/pager { Pager, Quirk }
import ./tests/shelf { Mark, Row, Shelf, Trouble, rows_keyed }
import ./tests/slow { Slow }

with Interruption = CurrentTask {}

fn trial(page_size: PageSize, keys: [Size], direction: Direction = :forward) -> Trial {
  Trial { direction, page_size, keys: copy keys, max_idle_pages: 5 }
}

fn run_once<L: Listing>(
  edit listing: L,
  trial: Trial,
  existing: [L.Item],
) -> Outcome<L.Item, L.Cursor, L.Failure> {
  var stock = Stock<L>.new(existing)
  run(edit listing, edit stock, trial)
}

fn story_of<L: Listing>(edit listing: L, trial: Trial) -> Story<L.Item, L.Cursor, L.Failure>? {
  if take run_once(edit listing, trial, []) is :broken(story) { story } else { none }
}

// The shelf takes time in proportion to its size for every call.
type FewKeys = List<u8> where it.size <= 40

test "a correct listing passes, and is left empty" (keys: FewKeys, size: u8, direction: Direction) {
  var shelf = Shelf {}
  expect story_of(edit shelf, trial(Int(size) % 4 + 1, keys.map(key => Int(key) % 8), direction))
    is none
  expect shelf.rows.is_empty()
}

test "a correct listing passes whatever is changed at its boundaries" (
  keys: FewKeys,
  changes: List<Change>,
  size: u8,
  direction: Direction,
  reuses_ids: Bool,
) {
  var shelf = Shelf { reuses_ids }
  var edited = trial(Int(size) % 3 + 1, keys.map(key => Int(key) % 8), direction)
  for at, change in changes { edited.edits.push(Edit { boundary: at % 3 + 1, change }) }
  expect story_of(edit shelf, edited) is none
  expect shelf.rows.is_empty()
}

test "an insertion behind an offset repeats an item" {
  var shelf = Shelf { design: :offset }
  edits = [Edit { boundary: 1, change: :insert(:just_below) }]
  story = story_of(edit shelf, Trial { ..trial(1, [10, 20]), edits }) else panic("it passed")
  expect story.steps[1] == :inserted(Insertion { key: 9, item: Row { key: 9, id: 3 } })
  expect story.fault == :repeated(Row { key: 10, id: 1 })
}

test "an edit's failure is passed on, and the listing is still emptied" {
  var shelf = Shelf { failing_calls: [4] }
  edits = [Edit { boundary: 1, change: each(Change.delete(:last_shown), :insert(:highest)) }]
  expect run_once(edit shelf, Trial { ..trial(1, [10, 20]), edits }, []) fails Trouble.unavailable
  expect shelf.rows.is_empty()
}

test "the story has what was inserted and fetched" {
  var shelf = Shelf { design: :after_key }
  first = Row { key: 10, id: 1 }
  second = Row { key: 10, id: 2 }
  expect story_of(edit shelf, trial(1, [10, 10])) == Story<Row, Mark, Trouble> {
    direction: :forward,
    page_size: 1,
    setup: [Insertion { key: 10, item: first }, Insertion { key: 10, item: second }],
    steps: [
      :fetched(Page { items: [first], next: Mark { row: first, offset: 0 } }),
      :fetched(Page { items: [], next: none }),
    ],
    fault: :skipped(second),
    shown_before: first,
  }

  expect shelf.rows.is_empty()
}

test "a backward walk has to go from last to first" {
  var shelf = Shelf { design: :unreversed }
  expect story_of(edit shelf, trial(2, [10, 20], :backward))?.fault
    == :misordered(Row { key: 10, id: 1 }, Row { key: 20, id: 2 })
  expect story_of(edit shelf, trial(2, [10, 20], :forward)) is none
}

test "a cursor that comes around without progress ends the walk" {
  var shelf = Shelf { design: :from_key }
  story = story_of(edit shelf, trial(1, [10, 20])) else panic("it passed")
  expect story.fault == :stuck(Mark { row: Row { key: 10, id: 1 }, offset: 0 })
  expect story.steps.size == 2
}

test "so does a cycle of several cursors" {
  var shelf = Shelf { design: :wraps_around }
  story = story_of(edit shelf, trial(1, [10, 20, 30])) else panic("it passed")
  expect story.fault == :stuck(Mark { row: Row { key: 30, id: 3 }, offset: 0 })
  expect story.steps.size == 6
}

test "cursors that never repeat and get nowhere end the walk" {
  var shelf = Shelf { design: :ignores_cursor }
  story = story_of(edit shelf, trial(1, [10, 20])) else panic("it passed")
  expect story.fault == :endless(6) and story.steps.size == 7
}

test "an item that was never inserted is reported, and isn't deleted" {
  stray = Row { key: 5, id: -1 }
  var shelf = Shelf { rows: [stray] }
  expect story_of(edit shelf, trial(1, [10]))?.fault == :unknown(stray)
  expect shelf.rows == [stray]
}

test "an item that was deleted after an earlier walk is unknown" {
  var shelf = Shelf {}, stock = Stock<Shelf>.new([])
  expect run(edit shelf, edit stock, trial(1, [10])) is :finished(_)

  stale = Row { key: 10, id: 1 }
  shelf.rows.push(stale)
  expect run(edit shelf, edit stock, trial(1, [20])) is :broken(story)
    and story.fault == :unknown(stale)
  expect shelf.rows == [stale]
}

test "a fetch that fails is a fault" {
  var shelf = Shelf { failing_calls: [4] }
  story = story_of(edit shelf, trial(1, [10, 20])) else panic("it passed")
  expect story.fault == :fetch_failed(Trouble.unavailable) and story.steps.size == 1
  expect shelf.rows.is_empty()
}

test "an insertion that fails is passed on, after the earlier ones are undone" {
  var shelf = Shelf { failing_calls: [3] }
  expect run_once(edit shelf, trial(1, [10, 20, 30]), []) fails Trouble.unavailable
  expect shelf.rows.is_empty()
}

test "a deletion that fails is passed on, after the others are made" {
  var shelf = Shelf { failing_calls: [5] }
  expect run_once(edit shelf, trial(3, [10, 20, 30]), []) fails Trouble.unavailable
  expect shelf.rows == [Row { key: 10, id: 1 }]
}

test "a walk that runs out of time still empties the listing" {
  var listing = Slow { call_time: 1s }
  _ = tasks.within(each(2500ms, 4500ms), () => {
    _ = run_once(edit listing, trial(1, [10, 20, 30]), []) catch _ { return }
  })

  expect listing.shelf.last_id >= 2 and listing.shelf.rows.is_empty()
}

// Its items are bare keys, in an order that's written with `<=`.
type Bag { keys: List<Int> = [] }

Bag is Listing {
  fn fetch(edit self, _request: Request<Int>) -> Page<Int, Int> {
    Page { items: @keys, next: none }
  }

  fn insert(edit self, key: Int) -> Int {
    @keys.push(key)
    key
  }

  fn delete(edit self, item: Int) { @keys.retain(key => key != item) }
  fn comes_before(self, a: Int, b: Int) -> Bool { a / 10 <= b / 10 }
}

test "items that can't be told apart are refused" {
  var bag = Bag {}
  expect run_once(edit bag, trial(2, [10, 10]), []) fails Misuse.indistinct_items
  expect bag.keys.is_empty()
}

test "an insertion that returns an existing item is refused, and that item isn't deleted" {
  var bag = Bag { keys: [20] }
  expect run_once(edit bag, trial(2, [10, 20]), [20]) fails Misuse.indistinct_items
  expect bag.keys.has(20) and not bag.keys.has(10)
}

test "deleting a whole page spares the existing items on it" {
  first = Row { key: 5, id: -1 }
  var shelf = Shelf { rows: [first] }
  edits = [Edit { boundary: 1, change: :delete(:whole_page) }]
  expect run_once(edit shelf, Trial { ..trial(2, [10, 20]), edits }, [first]) is :finished(walked)
    and walked.tally.edits == 1
  expect shelf.rows == [first]
}

test "an existing item has to be shown too" {
  last = Row { key: 99, id: -1 }
  var shelf = Shelf { design: :loses_last_row, rows: [last] }
  expect run_once(edit shelf, trial(1, [10]), [last]) is :broken(story)
    and story.fault == :skipped(last)
}

test "an ordering may say that tied items come before each other" {
  var bag = Bag {}
  expect story_of(edit bag, trial(3, [12, 11, 20])) is none
  expect story_of(edit bag, trial(3, [20, 11]))?.fault is some(:misordered(20, 11))
}

const a_to_f: List<Size> = [10, 20, 30, 40, 50, 60]

fn turning(keys: [Size], turns: [TurningPoint], edits: [Edit] = []) -> Trial {
  Trial { ..trial(2, keys), turns: copy turns, edits: copy edits }
}

fn letter(row: Row) -> Char { "-ABCDEFGH".char_list()[row.id] }

// A walk in short, and then its faulty leg and its fault.
fn outline(quirk: Quirk, trial: Trial) -> Text {
  var pager = Pager { quirk }
  story = story_of(edit pager, trial) else return "passed"
  expect pager.rows.is_empty()

  var words = List<Text>()
  for at, step in story.steps {
    words.push(match step {
      :fetched(page) => "[{page.items.map(row => "{letter(row)}").join("")}]"
      :inserted(insertion) => "+{letter(insertion.item)}"
      :deleted(row) => "-{letter(row)}"
    })

    if story.turns.any(turn => turn.step == at) { words.push("turn") }
  }

  fault = match story.fault {
    :skipped(row) => "skipped {letter(row)}"
    :repeated(row) => "repeated {letter(row)}"
    :stuck(row) => "stuck at {letter(row)}"
    else => "{story.fault}"
  }

  "{words.join(" ")}: leg {story.faulty_leg} {fault}"
}

test "a walk may go back over what it has shown, and then forward again" {
  var pager = Pager {}
  expect run_once(edit pager, turning(a_to_f, [:last_page, :after(1)]), []) is :finished(walked)
    and walked.tally.turns == 2

  // Five fetches, and an insertion and a deletion for each row.
  expect pager.turns == 2 and pager.calls == 5 + 12
}

test "each way of getting a turn wrong is shown by its own walk" {
  a_to_d = a_to_f[..4]
  expect outline(:forward_way_back_from_last_row, turning(a_to_d, [:last_page]))
    == "[AB] [CD] turn [CB] [A]: leg 1 repeated C"
  expect outline(:backward_by_key_alone, turning([10, 20, 20, 30], [:last_page]))
    == "[AB] [CD] turn [A]: leg 1 skipped B"

  edits = [Edit { leg: 1, boundary: 1, change: :delete(:last_shown) }]
  expect outline(:backward_looks_up_row, turning(a_to_d, [:last_page], edits))
    == "[AB] [CD] turn -C []: leg 1 skipped A"
  expect outline(:backward_takes_lowest, turning(a_to_f, [:last_page]))
    == "[AB] [CD] [EF] turn [BA]: leg 1 skipped C"
  expect outline(:backward_takes_lowest, turning(a_to_f, [:after(1)])) == "passed"
  expect outline(:last_page_has_no_way_back, turning(a_to_f[..3], [:last_page]))
    == "[AB] [C] turn: leg 1 skipped A"
  expect outline(:backward_way_back_from_last_row, turning(a_to_f, [:last_page, :after(1)]))
    == "[AB] [CD] [EF] turn [DC] turn [DE] [F]: leg 2 repeated D"
  expect outline(:backward_echoes_cursor, turning(a_to_f, [:last_page, :last_page]))
    == "[AB] [CD] [EF] turn [DC] [DC]: leg 1 stuck at E"
}

test "the item beyond a turn's boundary is found, even in a tie that's left open" {
  var pager = Pager { quirk: :backward_by_key_alone, leaves_ties_open: true }
  edits = [Edit { leg: 1, boundary: 1, change: :delete(:next_due) }]
  story =
    story_of(edit pager, turning([5, 5, 5, 5, 5, 5], [:after(1)], edits)) else panic("it passed")
  expect story.steps[2] is :deleted(row) and letter(row) is 'A' | 'B'
}

test "a turn that finds no way back ends the walk, and isn't counted" {
  var pager = Pager {}
  expect run_once(edit pager, turning(a_to_f, [:after(0), :after(0)]), []) is :finished(walked)
    and walked.tally.turns == 0
  expect pager.calls == 1 + 12
}

test "a walk turns on the last page that has items, and never on an empty one" {
  var pager = Pager { quirk: :always_has_next, rows: rows_keyed([99]) }
  twice = turning(a_to_f, [:last_page, :last_page])
  expect run_once(edit pager, twice, copy pager.rows) is :finished(walked)
    and walked.tally.turns == 2

  // Four pages there, three back, and three more and an empty one.
  expect pager.calls == 11 + 12

  var emptied = Pager {}
  edits = [Edit { boundary: 1, change: :delete(:all_due) }]
  expect run_once(edit emptied, turning(a_to_f, [:after(1)], edits), []) is :finished(walked_too)
    and walked_too.tally.turns == 0
}

test "a correct listing passes wherever it's turned and changed" (
  keys: FewKeys,
  points: List<u8>,
  changes: List<(u8, Change)>,
  size: u8,
  direction: Direction,
  leaves_ties_open: Bool,
) {
  quirk = each(Quirk.plain, :always_has_way_back, :always_has_next)
  var pager = Pager { quirk, leaves_ties_open, can_start_at_end: true }
  var planned = trial(Int(size) % 3 + 1, keys.map(key => Int(key) % 8), direction)
  planned.turns = points.map(point => if point % 5 == 4 { :last_page } else { :after(point % 5) })
  planned.edits =
    changes.map(((at, change)) => Edit { leg: at % 3, boundary: at / 3 % 3 + 1, change })
  expect run_once(edit pager, planned, []) is :finished(walked)
    and walked.tally.turns == pager.turns
  expect pager.rows.is_empty()
}

fn run_within(edit pager: Pager, trial: Trial, limit: CallLimit) -> Outcome<Row, Row, Trouble> {
  var stock = Stock<Pager>.new([], limit)
  run(edit pager, edit stock, trial)
}

test "a walk isn't started unless it can be set up, fetched from and undone" {
  var pager = Pager {}
  expect run_within(edit pager, trial(2, a_to_f), each(0, 12)) is :left_out
  expect pager.calls == 0
}

// It takes 19 calls: five fetches, and two for each of seven rows.
fn busy_trial() -> Trial {
  turning(
    a_to_f,
    [:last_page],
    [
      Edit { boundary: 1, change: :delete(:last_shown) },
      Edit { leg: 1, boundary: 1, change: :insert(:tied_with_last) },
    ],
  )
}

test "a walk is cut short and undone if it runs out of calls, and only then" {
  limit = each(13..=20)
  var pager = Pager {}
  tally = match run_within(edit pager, busy_trial(), limit) {
    :cut_short(cut) if limit < 19 => cut.tally
    :finished(finished) if limit >= 19 => finished.tally
    else => panic("it ended in the wrong way")
  }

  expect pager.calls <= limit and pager.rows.is_empty() and tally.turns == pager.turns
}

test "whichever call fails, a walk stays within its limit and is undone" {
  limit = each(13..=20)
  var pager = Pager { failing_call: each(1..=20) }
  _ = (run_within(edit pager, busy_trial(), limit) is :broken(_)) catch Trouble(_) { false }
  expect pager.calls <= limit and pager.rows.all(row => row == pager.undeleted)
}

test "a walk that's cut short is still blamed for what it showed" {
  var pager = Pager { quirk: :forward_way_back_from_last_row }
  expect run_within(edit pager, turning(a_to_f, [:last_page]), 16) is :broken(story)
    and story.fault is :repeated(_)
    and story.steps.last() is some(:fetched(page))
    and page.next is not none
  expect pager.calls == 16 and pager.rows.is_empty()
}

test "a cursor that comes around on the last call that can be afforded is stuck" {
  var shelf = Shelf { design: :from_key }, stock = Stock<Shelf>.new([], 6)
  expect run(edit shelf, edit stock, trial(1, [10, 20])) is :broken(story)
    and story.fault is :stuck(_)
}
