// A shelf whose calls take time, so that a deadline or a cancel can fall in any of them.

import tasks
import ../paging { Listing, Page, Request }
import ./shelf { Mark, Row, Shelf, Trouble }

pub const call_time = 20ms

pub type Call = fetch | insert | delete | existing

// Each call waits, and fails if it's interrupted. An insertion saves its row before it waits.
pub data Slow {
  shelf: Shelf = Shelf {},
  call_time: Duration = call_time,
  deletes_before_waiting: Bool = false,
  // Whether a fetch that's interrupted gives an empty last page, and doesn't fail.
  hides_interruptions: Bool = false,
  calls: List<Call> = [],
}

pub Slow is Listing {
  fn fetch(edit self, request: Request<Mark>) -> Page<Row, Mark> fails Trouble {
    @wait(:fetch) catch trouble {
      if @hides_interruptions { return Page { items: [], next: none } }
      fail trouble
    }

    @shelf.fetch(request)
  }

  fn insert(edit self, key: Int) -> Row fails Trouble {
    row = @shelf.insert(key)
    @wait(:insert)
    row
  }

  fn delete(edit self, row: Row) fails Trouble {
    if @deletes_before_waiting { @shelf.delete(row) }
    @wait(:delete)
    if not @deletes_before_waiting { @shelf.delete(row) }
  }

  fn comes_before(self, a: Row, b: Row) -> Bool { @shelf.comes_before(a, b) }

  fn existing(edit self) -> List<Row> fails Trouble {
    if not @shelf.rows.is_empty() { @wait(:existing) }
    @shelf.rows
  }
}

fn Slow.wait(edit self, call: Call) fails Trouble {
  @calls.push(call)
  if tasks.sleep(@call_time) is not :woke { fail :unavailable }
}
