// Whole checks that run out of time, or are canceled.

import sim
import tasks
import ../paging { Listing, Misuse, Options, Page, Request, Story }
import ./shelf { Mark, Row, Shelf, Trouble }

const call_time = 20ms

type Call = fetch | insert | delete

// Each call waits, and fails if it's interrupted. An insertion saves its row before it waits, and a
// deletion removes its row afterward.
type Slow { shelf: Shelf = Shelf {}, calls: List<Call> = [] }

Slow is Listing {
  fn fetch(edit self, request: Request<Mark>) -> Page<Row, Mark> fails Trouble {
    @wait(:fetch)
    @shelf.fetch(request)
  }

  fn insert(edit self, key: Int) -> Row fails Trouble {
    row = @shelf.insert(key)
    @wait(:insert)
    row
  }

  fn delete(edit self, row: Row) fails Trouble {
    @wait(:delete)
    @shelf.delete(row)
  }

  fn comes_before(self, a: Row, b: Row) -> Bool { @shelf.comes_before(a, b) }
}

fn Slow.wait(edit self, call: Call) fails Trouble {
  @calls.push(call)
  if tasks.sleep(call_time) is not :woke { fail :unavailable }
}

type Ending = holds | broken(Story<Row, Mark, Trouble>) | refused(Text) | failed(Trouble)

fn in_twos() -> Options { Options { page_sizes: [2], directions: [:forward] } }

fn ending_of(edit listing: Slow, options: Options) -> Ending {
  verdict = paging.check(edit listing, options) catch failure {
    return match failure {
      Misuse(misuse) => :refused("{misuse}")
      Trouble(trouble) => :failed(trouble)
    }
  }

  if take verdict is :broken(story) { :broken(story) } else { :holds }
}

fn ending_by(deadline: Duration, edit listing: Slow, options: Options = in_twos()) -> Ending {
  sim.set_max_delay(0ms)
  tasks.limit_waits(deadline, () => ending_of(edit listing, options))
}

fn interrupted() -> Ending {
  :refused("the check was interrupted by a deadline or a cancel, so it has no verdict")
}

// A time in the middle of the call at this position.
fn during(call: Int) -> Duration { call_time * call + call_time / 2 }

test "a deadline neither blames a correct listing nor leaves a row in it" {
  var listing = Slow {}
  expect ending_by(10ms + 40ms * each(0..40), edit listing) == interrupted()
  expect listing.shelf.rows.is_empty()
}

test "nor does one that falls in a deletion between two pages" {
  var probe = Slow {}, listing = Slow {}
  expect ending_by(forever, edit probe) is :holds

  var at = 1
  while probe.calls[at - 1..at + 2] is not [:fetch, :delete, :fetch] { at += 1 }
  expect ending_by(during(at), edit listing) == interrupted()
  expect listing.shelf.rows.is_empty()
}

test "a fetch that fails by itself, long before the deadline, is still a fault" {
  var probe = Slow {}
  expect ending_by(forever, edit probe) is :holds

  third = List.filled_by(100, at => at).filter(at => probe.calls[at] is :fetch)[2]
  var listing = Slow { shelf: Shelf { failing_calls: [third + 1] } }
  expect ending_by(1h, edit listing) is :broken(story)
    and story.fault is :fetch_failed(:unavailable)
  expect listing.shelf.rows.is_empty()
}
