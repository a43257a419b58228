// The package's claims are proved for the listings that this folder gives it. The demo's never
// fails, and its answers follow from its code. This one may answer anything, or fail at any call.

import ./calls { CallLog, Fetch, Interruption, Record }
import ./paging { Insertion, Listing, Options, Page, Request, Verdict }
import ./rules
import ./search
import ./stock { Stock }

pub port Database {
  fetch(request: Request<Int>) -> Page<Int, Int>?
  insert(key: Int) -> Int?
  delete(item: Int) -> Bool
  existing() -> List<Int>?
}

pub data Outage {}

pub type AnyListing { pub order: Set<(Int, Int)> }

AnyListing is Listing {
  fn fetch(edit self, request: Request<Int>) -> Page<Int, Int> fails Outage {
    Database.fetch(request) else fail Outage {}
  }

  fn insert(edit self, key: Int) -> Int fails Outage { Database.insert(key) else fail Outage {} }

  fn delete(edit self, item: Int) fails Outage {
    if not Database.delete(item) { fail Outage {} }
  }

  fn existing(edit self) -> List<Int> fails Outage { Database.existing() else fail Outage {} }
  fn comes_before(self, a: Int, b: Int) -> Bool { @order.has((a, b)) }
}

pub fn check_any(edit listing: AnyListing, options: Options) -> Verdict<Int, Int, Outage> {
  paging.check(edit listing, options)
}

// Here an interruption may come at any time, since nothing provides its port.
pub fn search_any(edit listing: AnyListing, options: Options) -> Verdict<Int, Int, Outage> {
  // A check ends, as long as each of the listing's calls does, and each test for an interruption.
  claim terminates

  var stock = Stock<AnyListing>.new(listing.existing(), options.max_calls)
  search.run(edit listing, edit stock, options)
}

// The rest shows that the log is true: each of its methods makes one call, counts it even if it
// fails, and notes just that. But no fetch or insertion starts after an interruption, and a fetch's
// answer only counts if there has still been none when it ends.

pub fn logged_fetch(
  edit log: CallLog<AnyListing>,
  edit listing: AnyListing,
  request: Request<Int>,
) {
  spec was = old log.current

  proved require log.current.may_fetch(request) and log.has_room_for(1)
  claim before Database.fetch(sent) {
    sent == request and last Interruption.has_come returned false
  }

  claim after Database.fetch(_) returned _ { Interruption.has_come called }
  claim log.is_interrupted == (old log.is_interrupted or Interruption.has_come returned true)
  claim Database.fetch.calls.size <= 1 and (log.is_interrupted or Database.fetch called)
  claim log.calls == old log.calls + Database.fetch.calls.size
  claim if fails { log.current == was and not log.is_interrupted }
  claim if log.is_interrupted {
    log.current
      == Record { ..was, last_fetch: was.last_fetch.map(last => Fetch { ..last, listing }) }
  }

  claim if succeeds and not log.is_interrupted {
    any Database.fetch(_) returned answer {
      answer is some(page)
        and log.current == Record {
          ..was,
          steps: was.steps + [:fetched(page)],
          last_fetch: Fetch {
            request,
            next: page.next,
            listing,
            start: was.last_fetch?.start else request.direction,
          },
        }
    }
  }

  _ = log.fetch(edit listing, request)
}

pub fn logged_insert(edit log: CallLog<AnyListing>, edit listing: AnyListing, key: Size) {
  spec was = old log.current

  proved require log.has_room_for(1)
  claim before Database.insert(sent) { sent == key and last Interruption.has_come returned false }
  claim log.is_interrupted == (old log.is_interrupted or Interruption.has_come returned true)
  claim Database.insert.calls.size == if log.is_interrupted { 0 } else { 1 }
  claim log.calls == old log.calls + Database.insert.calls.size
  claim if log.is_interrupted { log.current == was }
  claim if fails { log.current == was and Database.insert returned none }
  claim if succeeds and not log.is_interrupted {
    any Database.insert(_) returned answer {
      answer is some(item)
        and if was.steps.is_empty() {
          log.current.setup == was.setup + [Insertion { key, item }]
            and log.current.steps.is_empty()
        } else {
          log.current.setup == was.setup
            and log.current.steps == was.steps + [:inserted(Insertion { key, item })]
        }
    }
  }

  _ = log.insert(edit listing, key)
}

pub fn logged_delete(edit log: CallLog<AnyListing>, edit listing: AnyListing, item: Int) {
  spec was = old log.current

  proved require log.may_delete(item) and log.has_room_for(1)
  claim Database.delete.calls.size == 1 and Database.delete(item) called
  claim log.calls == old log.calls + 1
  claim succeeds == (Database.delete returned true)
  claim if fails { log.current == was }
  claim if succeeds {
    is_next = rules.is_due_next<AnyListing>(was, log.existing, old listing, item)
    log.current == Record {
      ..was,
      steps: was.steps + [:deleted(item)],
      next_deletions: was.next_deletions + if is_next { [was.steps.size] } else { [] },
    }
  }

  log.delete(edit listing, item)
}

pub fn logged_clean_up(edit log: CallLog<AnyListing>, edit listing: AnyListing, item: Int) {
  spec was = old log.current

  proved require log.may_delete(item) and log.has_room_for(1)
  claim Database.delete.calls.size == 1 and Database.delete(item) called
  claim log.calls == old log.calls + 1
  claim succeeds == (Database.delete returned true)
  claim log.current
    == if succeeds {
      Record { ..was, cleared: was.cleared + [item] }
    } else {
      Record { ..was, undeleted: was.undeleted + [item] }
    }

  log.clean_up(edit listing, item)
}
