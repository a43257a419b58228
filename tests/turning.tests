// Whole checks of a listing that has Previous and Next.

import ../paging { Misuse, Options, Story }
import ./checking { expect_it_replays, in_twos }
import ./pager { Pager, Quirk }
import ./shelf { Row, Trouble, rows_keyed }

fn turning_in_twos() -> Options { Options { ..in_twos(), turning: true } }

fn expect_it_holds(take pager: Pager, options: Options) {
  rows_before = copy pager.rows
  verdict = paging.check(edit pager, options)
  expect verdict.complaint() == ""
  expect verdict is :holds(tried) and tried.turns == pager.turns and tried.turns > 0
  expect pager.rows == rows_before
}

test "a listing that pages correctly both ways holds, and its turns are counted" {
  pager = Pager {
    quirk: each(Quirk.plain, :always_has_way_back, :always_has_next),
    leaves_ties_open: each(false, true),
    rows: rows_keyed(each(List<Int>(), [0, 10, 25, 25, 1000])),
  }

  expect_it_holds(pager, turning_in_twos())
  expect_it_holds(pager, Options { directions: [:forward], turning: true })
  expect_it_holds(Pager { ..pager, can_start_at_end: true }, Options { turning: true })
}

test "turning is off by default, and at most doubles a default check's calls" {
  var off = Pager { can_start_at_end: true }, on = Pager { can_start_at_end: true }
  expect paging.check(edit off) is :holds(tried) and tried.walks == 2148 and tried.turns == 0
  expect off.calls == 47_674 and off.turns == 0

  expect paging.check(edit on, Options { turning: true }) is :holds(_)
  expect on.calls <= 94_276
}

fn calls_made(take pager: Pager, options: Options) -> Int {
  expect paging.check(edit pager, options) is :holds(_)
  pager.calls
}

test "nor does it more than double them at any one page size, in either direction" {
  quirk = each(Quirk.plain, :always_has_way_back, :always_has_next)
  pager = Pager { quirk, can_start_at_end: true }
  options = Options {
    page_sizes: [each(1, 2, 3, 4, 7, 20)],
    directions: [each(:forward, :backward)],
  }

  expect calls_made(pager, Options { ..options, turning: true }) <= 2 * calls_made(pager, options)
}

// Otherwise a listing with a run of empty pages behind each cursor would get too many calls.
test "nor does it more than double the cursors that are sent, or the other calls" {
  var off = Pager { can_start_at_end: true }, on = Pager { can_start_at_end: true }
  options = Options {
    page_sizes: [each(1, 2, 3, 4, 7, 20)],
    directions: [each(:forward, :backward)],
  }

  expect paging.check(edit off, options) is :holds(_)
  expect paging.check(edit on, Options { ..options, turning: true }) is :holds(_)
  expect on.cursors <= 2 * off.cursors
  expect on.calls - on.cursors <= 2 * (off.calls - off.cursors)
}

// The story of a listing that holds with turning off.
fn story_of(quirk: Quirk) -> Story<Row, Row, Trouble> {
  var pager = Pager { quirk }
  expect paging.check(edit pager, in_twos()) is :holds(_)
  :broken(story) = paging.check(edit pager, turning_in_twos()) else panic("it held")
  expect pager.rows.is_empty()
  story
}

test "a way back from a forward page's last item repeats an item" {
  story = story_of(:forward_way_back_from_last_row)
  expect story.fault is :repeated(_) and story.faulty_leg == 1 and story.turns.size == 1
}

test "going backward by keys alone skips an item, which had appeared before the turn" {
  story = story_of(:backward_by_key_alone)
  expect story.fault is :skipped(_) and story.faulty_leg == 1
  expect not "{story}".contains("never appeared")
}

test "going backward from an item that's gone skips those before it, and it isn't blamed itself" {
  story = story_of(:backward_looks_up_row)
  expect story.steps is [:fetched(first), :fetched(second), :deleted(gone), :fetched(last)]
    and gone == second.items[0]
    and last.items.is_empty()
    and story.fault is :skipped(row)
    and first.items.has(row)
}

test "going backward to the lowest items skips the nearest" {
  story = story_of(:backward_takes_lowest)
  expect story.fault is :skipped(_) and story.faulty_leg == 1 and story.skipped_to is not none
}

test "a last page without a way back skips all before it" {
  story = story_of(:last_page_has_no_way_back)
  expect story.fault is :skipped(_) and story.setup.size == 3
  expect "{story}".contains("turn 1 backward, but there was no way back")
}

test "a way back from a backward page's last item takes two turns to show" {
  story = story_of(:backward_way_back_from_last_row)
  expect story.fault is :repeated(_) and story.faulty_leg == 2 and story.turns.size == 2
}

test "a backward page that gives back the cursor it was sent is stuck" {
  story = story_of(:backward_echoes_cursor)
  expect story.fault is :stuck(cursor) and story.turns[0].cursor == cursor
  expect story.steps.last_items(2) is [:fetched(page), :fetched(again)] and page == again
}

test "a listing that's never turned doesn't pass, though it's edited" {
  // Every row is on the first page, which is followed by an empty one.
  var pager = Pager { quirk: :always_has_next, fixed_size: 100 }
  expect paging.check(edit pager, in_twos()) is :holds(_)
  expect paging.check(edit pager, turning_in_twos()) fails Misuse.never_paged(:forward, 2)
  expect pager.rows.is_empty()
}

test "a story's steps and turns give the same pages when they're made by hand" {
  quirk = each(Quirk.all.filter(candidate => candidate.is_fault))
  story = story_of(quirk)

  // None of these faults needs an insertion.
  expect not story.steps.any(step => step is :inserted(_))

  var pager = Pager { quirk, last_id: story.setup[0].item.id - 1 }
  expect_it_replays(edit pager, story)
}

test "a story that isn't shortened still names the faulty leg, and shortening drops the next" {
  var pager = Pager { quirk: :backward_by_key_alone }
  expect paging.check(edit pager, Options { ..turning_in_twos(), max_shrinking_walks: 0 })
      is :broken(long)
    and long.turns.size == 2
    and long.faulty_leg == 1
  expect story_of(:backward_by_key_alone).turns.size == 1
}

test "whichever call of a walk that turns fails, only a row that couldn't be deleted is left" {
  set_time_limit(120s)
  own = rows_keyed([1])
  pager = Pager { quirk: :backward_looks_up_row, rows: own }
  options = Options { ..turning_in_twos(), page_sizes: [1] }
  var probe = copy pager
  expect paging.check(edit probe, options) is :broken(_)

  for call in calls_made(pager, Options { ..options, turning: false }) + 1..=probe.calls {
    var failing = Pager { ..pager, failing_call: call }
    _ = (paging.check(edit failing, options) is :broken(_)) catch Trouble(:unavailable) { false }
    expect failing.rows[..1] == own and failing.rows[1..].all(row => row == failing.undeleted)
  }
}

type FewKeys = List<u8> where it.size <= 12

test "each fault is caught, and no correct listing blamed, whatever rows it starts with" (
  keys: FewKeys,
  size: u8,
  leaves_ties_open: Bool,
) {
  set_time_limit(120s)
  rows = rows_keyed(keys.map(key => Int(key) % 64))
  options = Options { ..turning_in_twos(), page_sizes: [Int(size) % 4 + 2], max_shrinking_walks: 0 }
  passed = Quirk.all.filter(quirk => {
    var pager = Pager { quirk, leaves_ties_open, rows }
    paging.check(edit pager, options) is :holds(_)
  })

  expect passed == [Quirk.plain, :always_has_way_back, :always_has_next]
}

test "a listing that serves shorter or longer pages than it's asked for holds" {
  expect_it_holds(Pager { fixed_size: each(1, 3, 5) }, turning_in_twos())
}
