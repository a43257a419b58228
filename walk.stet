// Runs one trial: fills the listing, walks it from one end to the other while editing it, judges
// what it showed, and empties it again.

import ./calls { Record }
import ./changes { Boundary, Change, Edit }
import ./judge { Finding }
import ./paging {
  Coverage, Direction, Fault, Insertion, Listing, PageSize, Request, Step, Story, Verdict,
}
import ./progress { Progress }
import ./rules
import ./stock { Stock }

pub data Trial {
  direction: Direction,
  page_size: PageSize,
  // The keys to insert before the walk, in this order.
  keys: List<Size>,
  edits: List<Edit> = [],
  max_idle_pages: Int,
}

type Walk<Item: Key + Owned, Cursor: Key + Owned> {
  progress: Progress<Item, Cursor>,
  steps: List<Step<Item, Cursor>> = [],
  coverage: Coverage = Coverage { walks: 1 },
}

// The walk's own steps are those in the log, and it only counts edits if it made one.
spec fn is_in_step<L: Listing>(stock: Stock<L>, walk: Walk<L.Item, L.Cursor>) -> Bool {
  walk.steps == stock.log.current.steps
    and stock.log.current.went_smoothly()
    and (walk.coverage.edits == 0 or stock.log.current.has_edit())
}

// The walk that was logged is the one that the trial asked for, and the verdict is true of it.
spec fn is_right<L: Listing>(
  verdict: Verdict<L.Item, L.Cursor, L.Failure>,
  record: Record<L.Item, L.Cursor, L>,
  existing: [L.Item],
  trial: Trial,
) -> Bool {
  rules.is_walk_of<L>(record, trial) and match verdict {
    :holds(coverage) =>
      rules.has_passed<L>(record, existing) and (coverage.edits == 0 or record.has_edit())
    :broken(story) => rules.is_told_by<L>(record, existing, story)
  }
}

internal fn run<L: Listing>(
  edit listing: L,
  edit stock: Stock<L>,
  trial: Trial,
) -> Verdict<L.Item, L.Cursor, L.Failure> {
  proved require stock.log.current.is_blank()
  claim stock.log.current.is_blank()
  claim identical(stock.log.finished, old stock.log.finished + [stock.log.latest()])
  claim if succeeds {
    is_right(result, stock.log.latest(), stock.existing.keys(), trial)
  }

  claim if succeeds and (old stock).log.is_all_undone() { stock.log.is_all_undone() }

  verdict = fill_and_walk(edit listing, edit stock, trial) catch failure {
    stock.clear(edit listing) catch _ {}  // The first failure is the one to report.
    fail failure
  }

  stock.clear(edit listing)
  verdict
}

fn fill_and_walk<L: Listing>(
  edit listing: L,
  edit stock: Stock<L>,
  trial: Trial,
) -> Verdict<L.Item, L.Cursor, L.Failure> {
  proved require stock.log.current.is_blank()
  claim identical(stock.log.finished, old stock.log.finished)
  claim if succeeds {
    stock.log.current.went_smoothly()
      and is_right(result, stock.log.current, stock.existing.keys(), trial)
  }

  var setup = List<Insertion<L.Item>>()
  for done, key in trial.keys {
    invariant setup.map(insertion => insertion.key) == trial.keys[..done]
    invariant stock.log.current.setup == setup and stock.log.current.steps.is_empty()
    invariant stock.log.current.went_smoothly() and stock.log.current.last_fetch is none

    setup.push(stock.insert(edit listing, key))
  }

  at_start = setup.map(insertion => insertion.item) + stock.existing.keys()
  var walk = Walk<L.Item, L.Cursor> { progress: Progress() }
  found: Finding<L.Item, L.Cursor, L.Failure>? = match take follow_cursors(
    edit listing,
    edit stock,
    edit walk,
    trial,
  ) {
    some(fault) => Finding { leg: 0, fault }
    none =>
      judge.find_fault(at_start, walk.steps, [], (a, b) => precedes(listing, trial.direction, a, b))
  }

  Finding { leg, fault } = take found else return :holds(walk.coverage)
  :broken(Story {
    direction: trial.direction,
    page_size: trial.page_size,
    setup,
    steps: walk.steps,
    fault,
    faulty_leg: leg,
  })
}

// Fetches pages up to the last one, or up to a fault that ends the walk early. It can't go on
// forever, since only so many items are known, and only so many pages in a row may lack a new one.
fn follow_cursors<L: Listing>(
  edit listing: L,
  edit stock: Stock<L>,
  edit walk: Walk<L.Item, L.Cursor>,
  trial: Trial,
) -> Fault<L.Item, L.Cursor, L.Failure>? {
  proved require is_in_step(stock, walk)
    and walk.steps.is_empty()
    and stock.log.current.last_fetch is none
  claim identical(stock.log.finished, old stock.log.finished)
  claim if succeeds {
    is_in_step(stock, walk) and stock.log.current.setup == old stock.log.current.setup
  }

  claim stock.log.current.was_asked_for(trial.direction, trial.page_size)

  // It only stops without a fault at the last page, and leaves those about an item to the judge.
  claim if succeeds and result is none {
    stock.log.current.last_fetch is some(last)
      and last.next is none
      and identical(last.listing, listing)
  }

  claim if succeeds {
    result is not some(:skipped(_) | :repeated(_) | :misordered(_, _))
  }

  // Its own accusations are true.
  claim if succeeds and result is some(:unknown(item)) {
    not stock.knows(item) and walk.steps.last() is some(:fetched(page)) and page.items.has(item)
  }

  claim if succeeds and result is some(:stuck(cursor)) {
    walk.progress.has_come_around(cursor) and stock.log.current.last_fetch?.next == cursor
  }

  claim if succeeds and result is some(:endless(pages)) {
    pages == walk.progress.idle_pages and pages > trial.max_idle_pages
  }

  claim terminates

  var request = Request<L.Cursor> {
    direction: trial.direction,
    size: trial.page_size,
    cursor: none,
  }

  loop {
    decreases (
      trial.edits.count(each => each.boundary > walk.coverage.boundaries),
      known(stock).count(item => not walk.progress.seen.has(item)),
      max(trial.max_idle_pages - walk.progress.idle_pages, 0),
    )

    invariant is_in_step(stock, walk) and stock.log.current.may_fetch(request)

    page = stock.fetch(edit listing, request) catch failure { return :fetch_failed(failure) }
    walk.steps.push(:fetched(page))
    if page.items.first_where(item => not stock.knows(item)) is some(item) { return :unknown(item) }

    spec seen = walk.progress.seen
    walk.progress.record(request.cursor, page.items)
    prove every item in page.items { known(stock).has(item) }
    proof count_falls(
      known(stock),
      item => not seen.has(item),
      item => not walk.progress.seen.has(item),
    )
    next = page.next else return none
    if walk.progress.has_come_around(next) { return :stuck(next) }
    if walk.progress.idle_pages > trial.max_idle_pages { return :endless(walk.progress.idle_pages) }
    request.cursor = next

    // A boundary counts only if it follows an inserted item, since an existing one can't be deleted
    // and has no known key.
    if not (page.items.last() is some(last) and stock.keys.has(last)) { continue }
    spec boundaries = walk.coverage.boundaries
    walk.coverage.boundaries += 1
    proof count_falls(
      trial.edits,
      each => each.boundary > boundaries,
      each => each.boundary > boundaries + 1,
    )
    make_edits(edit listing, edit stock, edit walk, trial, page.items)
  }
}

// Makes the edits that the trial has for the boundary that the walk has reached.
fn make_edits<L: Listing>(
  edit listing: L,
  edit stock: Stock<L>,
  edit walk: Walk<L.Item, L.Cursor>,
  trial: Trial,
  page: [L.Item],
) {
  proved require is_in_step(stock, walk) and not walk.steps.is_empty()
  claim identical(stock.log.finished, old stock.log.finished)
  claim identical(stock.log.current.last_fetch, old stock.log.current.last_fetch)
  claim if succeeds { is_in_step(stock, walk) and not walk.steps.is_empty() }
  claim if succeeds { stock.log.current.setup == old stock.log.current.setup }

  claim every cursor: L.Cursor {
    walk.progress.has_come_around(cursor) == (old walk).progress.has_come_around(cursor)
  }

  claim walk.coverage.boundaries == old walk.coverage.boundaries
  claim if not trial.edits.any(each => each.boundary == old walk.coverage.boundaries) {
    identical(stock, old stock) and identical(walk, old walk)
  }

  for Edit { boundary, change } in trial.edits {
    if boundary == walk.coverage.boundaries {
      here = boundary_after(listing, stock, walk, trial.direction, page)
      make_change(edit listing, edit stock, edit walk, here, change)
    }
  }
}

// The items that a page may have.
spec fn known<L: Listing>(stock: Stock<L>) -> [L.Item] { stock.keys.keys() + stock.existing.keys() }

proof fn count_falls<T: Exact>(xs: [T], was: fn(T) -> Bool, now: fn(T) -> Bool) {
  require every x in xs {
    if now(x) { was(x) }
  }

  claim xs.count(now) <= xs.count(was)
  claim if any x in xs { was(x) and not now(x) } { xs.count(now) < xs.count(was) }
}

fn boundary_after<L: Listing>(
  listing: L,
  stock: Stock<L>,
  walk: Walk<L.Item, L.Cursor>,
  direction: Direction,
  page: [L.Item],
) -> Boundary<L.Item> {
  last = page[page.size - 1]
  var due = stock.planted.difference(walk.progress.seen).into_list()

  // This leaves out what was inserted behind the cursor. A deleted item can't be compared, since
  // the ordering may look it up.
  if stock.planted.has(last) {
    due.retain(item => not precedes(listing, direction, item, last))
  }

  due.sort_with((a, b) => precedes(listing, direction, a, b))
  Boundary { page: copy page, due }
}

fn make_change<L: Listing>(
  edit listing: L,
  edit stock: Stock<L>,
  edit walk: Walk<L.Item, L.Cursor>,
  boundary: Boundary<L.Item>,
  change: Change,
) {
  proved require is_in_step(stock, walk) and not walk.steps.is_empty()
  claim identical(stock.log.finished, old stock.log.finished)
  claim identical(stock.log.current.last_fetch, old stock.log.current.last_fetch)
  claim if succeeds { is_in_step(stock, walk) and not walk.steps.is_empty() }
  claim if succeeds { stock.log.current.setup == old stock.log.current.setup }

  match change {
    :delete(which) => for item in boundary.victims(which) {
      if stock.delete(edit listing, item) { walk.record_edit(:deleted(item)) }
    }
    :insert(place) => if boundary.key_at(place, stock.keys) is some(key) {
      insertion = stock.insert(edit listing, key)
      walk.progress.forget(insertion.item)
      walk.record_edit(:inserted(insertion))
    }
  }
}

fn Walk.record_edit(edit self, take step: Step<Item, Cursor>) {
  @steps.push(step)
  @coverage.edits += 1
}

// Whether a walk has to show a before b. Asking both ways lets `comes_before` be written with
// either `<` or `<=`.
fn precedes<L: Listing>(listing: L, direction: Direction, a: L.Item, b: L.Item) -> Bool {
  match direction {
    :forward => listing.comes_before(a, b) and not listing.comes_before(b, a)
    :backward => listing.comes_before(b, a) and not listing.comes_before(a, b)
  }
}
