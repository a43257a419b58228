// Whole checks that run out of time, or are canceled.

import sim
import tasks
import ../paging { Options }
import ./checking { Ending, ending_of, in_twos }
import ./shelf { Design, Mark, Row, Shelf, Trouble, rows_keyed }
import ./slow { Slow, call_time }

type SlowEnding = Ending<Row, Mark, Trouble>

fn ending_by(deadline: Duration, edit listing: Slow, options: Options = in_twos()) -> SlowEnding {
  sim.set_max_delay(0ms)
  tasks.limit_waits(deadline, () => ending_of(edit listing, options))
}

// A time in the middle of the call at this position.
fn during(call: Int) -> Duration { call_time * call + call_time / 2 }

test "a deadline neither blames a correct listing nor leaves a row in it" {
  var listing = Slow {}
  expect ending_by(10ms + 40ms * each(0..40), edit listing) is :refused(:interrupted)
  expect listing.shelf.rows.is_empty()
}

test "nor does one that falls in a deletion between two pages" {
  var probe = Slow {}, listing = Slow {}
  expect ending_by(forever, edit probe) is :holds

  var at = 1
  while probe.calls[at - 1..at + 2] is not [:fetch, :delete, :fetch] { at += 1 }
  expect ending_by(during(at), edit listing) is :refused(:interrupted)
  expect listing.shelf.rows.is_empty()
}

test "a fetch that fails by itself, long before the deadline, is still a fault" {
  var probe = Slow {}
  expect ending_by(forever, edit probe) is :holds

  third = List.filled_by(100, at => at).filter(at => probe.calls[at] is :fetch)[2]
  var listing = Slow { shelf: Shelf { failing_calls: [third + 1] } }
  expect ending_by(1h, edit listing) is :broken(story)
    and story.fault is :fetch_failed(:unavailable)
  expect listing.shelf.rows.is_empty()
}

// Interrupts a check during one of its calls. It may only go on to delete what it inserted.
fn ending_in_call(call: Int, is_cancel: Bool, take listing: Slow, options: Options) -> SlowEnding {
  rows_before = copy listing.shelf.rows
  ending = if is_cancel {
    tasks.cancel_when(
      () => ending_of(edit listing, options),
      () => { _ = tasks.sleep(during(call)) },
    )
  } else {
    ending_by(during(call), edit listing, options)
  }

  expect listing.calls[call + 1..].all(late => late is :delete)
  expect listing.shelf.rows == rows_before
  ending
}

test "whichever call is interrupted, up to the last, a correct listing's check says so" {
  set_time_limit(120s)
  is_careless = each(false, true)
  listing = Slow {
    shelf: Shelf { rows: rows_keyed([1]) },
    deletes_before_waiting: is_careless,
    hides_interruptions: is_careless,
  }

  options = Options { ..in_twos(), max_calls: 200 }
  var probe = copy listing
  expect ending_by(forever, edit probe, options) is :holds

  is_cancel = each(false, true)
  for call in 0..probe.calls.size {
    expect ending_in_call(call, is_cancel, listing, options) is :refused(:interrupted)
  }
}

test "an interruption neither makes up a fault nor loses one that was found" (
  design: Design,
  position: u16,
  is_cancel: Bool,
  deletes_before_waiting: Bool,
  hides_interruptions: Bool,
) {
  set_time_limit(120s)
  listing = Slow { shelf: Shelf { design }, deletes_before_waiting, hides_interruptions }
  options = Options { ..in_twos(), max_calls: 300, max_idle_pages: 20, max_shrinking_walks: 0 }
  var probe = copy listing
  undisturbed = ending_by(forever, edit probe, options)

  call = probe.calls.size - 1 - Int(position) % probe.calls.size
  ending = ending_in_call(call, is_cancel, listing, options)
  if undisturbed is :broken(_) and not probe.calls[call..].has(:fetch) {
    expect ending == undisturbed
  } else if ending is :broken(story) {
    expect undisturbed is :broken(whole)
      and story.setup == whole.setup
      and story.steps == whole.steps.first_items(story.steps.size)
      and story.fault is :skipped(_) | :repeated(_) | :misordered(_, _)
  } else {
    expect ending is :refused(:interrupted)
  }
}

test "a walk that's interrupted is still blamed for what it had shown" {
  var listing = Slow { shelf: Shelf { design: :ignores_cursor } }
  expect ending_by(1m, edit listing) is :broken(story) and story.fault is :repeated(_)
  expect listing.shelf.rows.is_empty()
}

test "a story is still given if its shortening is interrupted" {
  listing = Slow { shelf: Shelf { design: :offset } }
  options = Options { ..in_twos(), max_calls: 3000 }
  var found = copy listing, shortened = copy listing
  expect ending_by(forever, edit found, Options { ..options, max_shrinking_walks: 0 }) is :broken(_)
  expect ending_by(forever, edit shortened, options) is :broken(_)

  call = each(found.calls.size..shortened.calls.size)
  expect ending_in_call(call, false, listing, options) is :broken(story)
    and story.fault is :skipped(_)
}

test "a check whose time has already run out makes no call" {
  var listing = Slow {}
  expect ending_by(0ms, edit listing) is :refused(:interrupted) and listing.calls.is_empty()
}

// The second call is an insertion. In three seconds it can finish, and its deletion then can't.
test "if five seconds aren't enough to leave the listing as it was, the failure is passed on" {
  var listing = Slow { call_time: each(3s, 6s) }
  expect ending_by(listing.call_time + 10ms, edit listing) == :failed(:unavailable)
  expect listing.shelf.rows.size == 1
}

test "with no interruption, a call may take longer than that" {
  var listing = Slow { call_time: 6s }
  expect ending_by(forever, edit listing, Options { ..in_twos(), max_calls: 200 }) is :holds
}
