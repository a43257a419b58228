// A walk does everything through the stock: it fetches, turns, inserts, deletes and notices
// interruptions. The stock keeps track of what's inserted, so that a check deletes only that, and
// always has the calls to leave the listing as it was.

import ./calls { CallLog, Record }
import ./judge
import ./paging { CallLimit, Insertion, Listing, Misuse, Page, Request, Turn }

pub unique type Stock<L: Listing> {
  // The items that were there before the check.
  pub readonly existing: Set<L.Item>,
  // Each item that has been inserted for this walk, with its key, even if it has since been
  // deleted.
  pub readonly keys: Map<L.Item, Int>,
  // Those that haven't been deleted.
  pub readonly planted: Set<L.Item>,
  pub readonly log: CallLog<L>,
}
  claim every item: L.Item { @existing.has(item) == @log.existing.has(item) }
  claim every item in @planted { @log.current.surplus(item) > 0 and not @existing.has(item) }
  claim every item: L.Item { @log.current.surplus(item) >= 0 }
  // It loses track of nothing but a twin.
  claim every item: L.Item {
    @log.current.surplus(item) == (if @planted.has(item) { 1 } else { 0 })
      or @log.current.twins.has(item)
  }
  claim @log.current.cleared.is_empty() and @log.current.undeleted.is_empty()
  claim every record in @log.finished { record.is_tidy() }
  // The limit always leaves enough calls to clean up.
  claim if @log.max_calls is some(limit) { @log.calls + @planted.size <= limit }

pub fn Stock.new(existing: [L.Item], max_calls: CallLimit? = none) -> Stock<L> {
  claim if succeeds {
    every item: L.Item { result.existing.has(item) == existing.has(item) }
  }

  // Each item that the stock knows stands for just one in the listing.
  claim succeeds == every item in existing { existing.count(other => other == item) == 1 }

  // Two equal items would be taken for one that's repeated.
  if judge.first_repeat(existing) is not none { fail Misuse.indistinct_items }
  Stock {
    existing: Set.of(existing),
    keys: Map(),
    planted: Set(),
    log: CallLog(existing, max_calls),
  }
}

// Whether this many more calls can be made, besides those that would delete what's planted.
pub fn Stock.can_afford(self, calls: Int) -> Bool { @log.has_room_for(calls + @planted.size) }

// Whether the item has been in the listing at any time since the walk was set up.
pub fn Stock.knows(self, item: L.Item) -> Bool { @keys.has(item) or @existing.has(item) }

pub fn Stock.notice_interruption(edit self) -> Bool { @log.notice_interruption() }

// Like `insert`, this returns none once the check is interrupted.
internal fn Stock.fetch(
  edit self,
  edit listing: L,
  request: Request<L.Cursor>,
) -> Page<L.Item, L.Cursor>? {
  spec was = old @log.current

  proved require @log.current.may_fetch(request) and @can_afford(1)
  claim @log.is_interrupted == (succeeds and result is none)
  claim if old @log.is_interrupted { @log.is_interrupted }
  claim identical(@log.current, Record {
    ..was,
    steps: was.steps + if succeeds and result is some(page) { [:fetched(page)] } else { [] },
    last_fetch: @log.current.last_fetch,
  })

  claim if succeeds and result is some(page) {
    @log.current.last_fetch is some(last)
      and last.start == (was.last_fetch?.start else request.direction)
      and last.request == request
      and last.next == page.next
      and last.turn is none
      and identical(last.listing, listing)
  } else {
    @log.current.last_fetch?.start == was.last_fetch?.start
      and @log.current.last_fetch?.request == was.last_fetch?.request
  }

  // An interrupted walk isn't finished, and is judged by the listing as it is now.
  claim if succeeds and result is none {
    not @log.current.reached_its_end()
      and if @log.current.last_fetch is some(last) { identical(last.listing, listing) }
  }

  @log.fetch(edit listing, request)
}

internal fn Stock.turn(edit self, turn: Turn<L.Cursor>) {
  proved require @log.current.may_turn(turn)

  @log.turn(turn)
}

internal fn Stock.insert(edit self, edit listing: L, key: Size) -> Insertion<L.Item>? {
  spec was = old @log.current

  // The item will have to be deleted too.
  proved require @can_afford(2)
  claim if succeeds and result is none {
    @log.is_interrupted and @log.calls == old @log.calls and identical(@log.current, was)
  } else {
    not @log.is_interrupted and not old @log.is_interrupted and @log.calls == old @log.calls + 1
  }

  claim @planted.size <= old @planted.size + 1
  claim identical(@log.finished, old @log.finished)
  claim if succeeds {
    @log.current.went_smoothly() == (old @log.current).went_smoothly()
  }

  claim identical(@log.current.last_fetch, was.last_fetch) and @log.current.turns == was.turns
  claim @log.current.next_deletions == was.next_deletions
  claim if succeeds and result is some(made) {
    made.key == key
      and if was.steps.is_empty() {
        @log.current.setup == was.setup + [made] and @log.current.steps.is_empty()
      } else {
        @log.current.setup == was.setup and @log.current.steps == was.steps + [:inserted(made)]
      }
  }

  insertion = try @log.insert(edit listing, key)
  item = insertion.item
  prove @log.current.surplus(item) > 0
  prove every other in @planted { @log.current.surplus(other) > 0 }

  // Two equal items would be taken for one that's repeated, and deleting one might delete the
  // other.
  if @existing.has(item) or not @planted.add(item) { fail Misuse.indistinct_items }
  @keys[item] = key
  insertion
}

// Deletes the item if it's one that was planted and is still there, and says whether it was.
internal fn Stock.delete(edit self, edit listing: L, item: L.Item) -> Bool {
  // A call is kept back for each item, but if this one fails, the cleanup makes another.
  proved require @can_afford(1)
  claim if succeeds {
    @log.calls + @planted.size == old @log.calls + old @planted.size
  }

  if not @planted.has(item) { return false }
  @log.delete(edit listing, item)
  @planted.swap_remove(item)
  true
}

// Ends a walk, by deleting all that's still planted. If some deletions fail, it tries the rest, and
// then fails as the first did.
pub fn Stock.clear(edit self, edit listing: L) {
  spec was = old @log.current

  claim @log.current.is_blank()
  claim identical(@log.finished, old @log.finished + [@log.latest()])
  claim identical(@log.latest(), Record {
    ..was,
    cleared: @log.latest().cleared,
    undeleted: @log.latest().undeleted,
  })

  claim succeeds == @log.latest().undeleted.is_empty()

  var first_failure: L.Failure? = none
  for item in @planted {
    invariant every other: L.Item {
      @log.current.surplus(other)
        == was.surplus(other)
          - if @planted.has(other)
              and not _rest.has(other)
              and not @log.current.undeleted.has(other) {
                1
              } else {
                0
              }
    }

    invariant identical(@log.current, Record {
      ..was,
      cleared: @log.current.cleared,
      undeleted: @log.current.undeleted,
    })

    invariant (first_failure is none) == @log.current.undeleted.is_empty()
    invariant every other in @log.current.undeleted { @planted.has(other) and not _rest.has(other) }

    @log.clean_up(edit listing, item) catch failure {
      if first_failure is none { first_failure = failure }
    }
  }

  @keys.clear()
  @planted.clear()
  @log.finish_walk()
  if take first_failure is some(failure) { fail failure }
}
