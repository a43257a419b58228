// The package's claims are proved for the listings that this folder gives it. The demo's never
// fails, and its answers follow from its code. This one may answer anything, or fail at any call.

import ./calls { CallLog, Fetch, Record }
import ./paging { Insertion, Listing, Options, Page, Request, Verdict }

pub port Database {
  fetch(request: Request<Int>) -> Page<Int, Int>?
  insert(key: Int) -> Int?
  delete(item: Int) -> Bool
  existing() -> List<Int>?
}

pub data Outage {}

pub type AnyListing { pub order: Set<(Int, Int)> }

AnyListing is Listing {
  fn fetch(edit self, request: Request<Int>) -> Page<Int, Int> fails Outage {
    Database.fetch(request) else fail Outage {}
  }

  fn insert(edit self, key: Int) -> Int fails Outage { Database.insert(key) else fail Outage {} }

  fn delete(edit self, item: Int) fails Outage {
    if not Database.delete(item) { fail Outage {} }
  }

  fn existing(edit self) -> List<Int> fails Outage { Database.existing() else fail Outage {} }
  fn comes_before(self, a: Int, b: Int) -> Bool { @order.has((a, b)) }
}

pub fn check_any(edit listing: AnyListing, options: Options) -> Verdict<Int, Int, Outage> {
  paging.check(edit listing, options)
}

// The rest shows that the log is true: each of its methods makes one call, counts it even if it
// fails, and notes just that.

pub fn logged_fetch(
  edit log: CallLog<AnyListing>,
  edit listing: AnyListing,
  request: Request<Int>,
) {
  spec was = old log.current

  proved require log.current.may_fetch(request) and log.has_room_for(1)
  claim Database.fetch.calls.size == 1 and Database.fetch(request) called
  claim log.calls == old log.calls + 1
  claim if fails { log.current == was }
  claim if succeeds {
    any Database.fetch(_) returned answer {
      answer is some(page)
        and log.current == Record {
          ..was,
          steps: was.steps + [:fetched(page)],
          last_fetch: Fetch {
            request,
            next: page.next,
            listing,
            start: was.last_fetch?.start else request.direction,
          },
        }
    }
  }

  _ = log.fetch(edit listing, request)
}

pub fn logged_insert(edit log: CallLog<AnyListing>, edit listing: AnyListing, key: Size) {
  spec was = old log.current

  proved require log.has_room_for(1)
  claim Database.insert.calls.size == 1 and Database.insert(key) called
  claim log.calls == old log.calls + 1
  claim if fails { log.current == was and Database.insert returned none }
  claim if succeeds {
    any Database.insert(_) returned answer {
      answer is some(item)
        and if was.steps.is_empty() {
          log.current.setup == was.setup + [Insertion { key, item }]
            and log.current.steps.is_empty()
        } else {
          log.current.setup == was.setup
            and log.current.steps == was.steps + [:inserted(Insertion { key, item })]
        }
    }
  }

  _ = log.insert(edit listing, key)
}

pub fn logged_delete(edit log: CallLog<AnyListing>, edit listing: AnyListing, item: Int) {
  spec was = old log.current

  proved require log.may_delete(item) and log.has_room_for(1)
  claim Database.delete.calls.size == 1 and Database.delete(item) called
  claim log.calls == old log.calls + 1
  claim succeeds == (Database.delete returned true)
  claim log.current
    == if succeeds { Record { ..was, steps: was.steps + [:deleted(item)] } } else { was }

  log.delete(edit listing, item)
}

pub fn logged_clean_up(edit log: CallLog<AnyListing>, edit listing: AnyListing, item: Int) {
  spec was = old log.current

  proved require log.may_delete(item) and log.has_room_for(1)
  claim Database.delete.calls.size == 1 and Database.delete(item) called
  claim log.calls == old log.calls + 1
  claim succeeds == (Database.delete returned true)
  claim log.current
    == if succeeds {
      Record { ..was, cleared: was.cleared + [item] }
    } else {
      Record { ..was, refused: was.refused + [item] }
    }

  log.clean_up(edit listing, item)
}
