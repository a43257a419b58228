// Runs one trial: fills the listing, walks it from one end while editing it and turning around,
// judges what it showed, and empties it again. A walk that can't be afforded is left out, or cut
// short, and so is one that's interrupted.

import ./calls { Record }
import ./changes { Boundary, Change, Edit }
import ./hazards { Hazard }
import ./judge { Finding }
import ./paging { Direction, Fault, Insertion, Listing, Page, PageSize, Request, Step, Story, Turn }
import ./priority { Purpose }
import ./progress { Progress }
import ./rules
import ./stock { Stock }

pub data Trial {
  direction: Direction,
  page_size: PageSize,
  // The keys to insert before the walk, in this order.
  keys: List<Size>,
  edits: List<Edit> = [],
  turns: List<TurningPoint> = [],
  purpose: Purpose = :variety,
  max_idle_pages: Int,
}

// Where a leg ends: on the first page with items once it has crossed this many boundaries, or on
// the last page with items. A leg that has too few boundaries turns on its last page too.
pub type TurningPoint = after(Int) | last_page

pub type Outcome<Item: Owned, Cursor: Owned, Failure: Owned> =
  // It got no page, since it couldn't be afforded or the check was interrupted.
  | left_out
  // The limit or an interruption stopped it, and it had shown no fault.
  | cut_short(CutShort)
  // It reached a last page, or a turn with no way back, and showed no fault.
  | finished(Finished)
  | broken(Story<Item, Cursor, Failure>)

// An idle run is a number of pages in a row with no new item.
pub data CutShort { tally: Tally, last_idle_run: Size }
pub data Finished { tally: Tally, landed: List<Hazard>, longest_idle_run: Size }

// What a walk adds to the check's `Coverage`, whether or not it was finished.
pub data Tally { boundaries: Int, edits: Int, turns: Int }

// Why a walk fetched no more pages.
type Stop<Item: Owned, Cursor: Owned, Failure: Owned> =
  | at_end
  | cut_short
  | at_fault(Fault<Item, Cursor, Failure>)

type Walk<Item: Key + Owned, Cursor: Key + Owned> {
  // These three are about the current leg. What's behind it is what the leg before still had ahead.
  progress: Progress<Item, Cursor>,
  boundaries: Int = 0,
  behind: Set<Item> = Set(),
  // The rest are about the whole walk.
  steps: List<Step<Item, Cursor>> = [],
  turns: List<Turn<Cursor>> = [],
  boundaries_in_all_legs: Int = 0,
  // The positions of steps that surely deleted the item due next, while another lay beyond it.
  next_deletions: List<Size> = [],
  longest_idle_run: Size = 0,
}

// A turn only counts if the walk went on from it.
fn Walk.tally(self) -> Tally {
  Tally {
    boundaries: @boundaries_in_all_legs,
    edits: @steps.count(step => step is not :fetched(_)),
    turns: @turns.count(turn => turn.step < @steps.size - 1),
  }
}

// The walk's own steps and turns are those in the log.
spec fn is_in_step<L: Listing>(stock: Stock<L>, walk: Walk<L.Item, L.Cursor>) -> Bool {
  walk.steps == stock.log.current.steps
    and walk.turns == stock.log.current.turns
    and stock.log.current.went_smoothly()
    and every at in walk.next_deletions { stock.log.current.next_deletions.has(at) }
}

// The walk that was logged is the one that the trial asked for, and the outcome is true of it. It
// takes a limit to leave a walk out or cut it short. An interrupted check never passes, so then
// only a story has to be right.
spec fn is_right<L: Listing>(
  outcome: Outcome<L.Item, L.Cursor, L.Failure>,
  record: Record<L.Item, L.Cursor, L>,
  stock: Stock<L>,
  trial: Trial,
) -> Bool {
  existing = stock.existing.keys()
  match outcome {
    :broken(story) => rules.is_walk_of<L>(record, trial)
      and rules.is_told_by<L>(record, existing, stock.log.may_cut_short(), story)
    _ if stock.log.is_interrupted => true
    :left_out => rules.has_passed<L>(record, existing)
      and record.last_fetch is none
      and stock.log.max_calls is not none
    :cut_short(_) => rules.has_passed<L>(record, existing)
      and rules.is_walk_of<L>(record, trial)
      and not record.reached_its_end()
      and stock.log.max_calls is not none
    :finished(finished) => rules.has_passed<L>(record, existing)
      and rules.is_walk_of<L>(record, trial)
      and record.reached_its_end()
      and every hazard in finished.landed { rules.has_landed<L>(record, hazard) }
  }
}

internal fn run<L: Listing>(
  edit listing: L,
  edit stock: Stock<L>,
  trial: Trial,
) -> Outcome<L.Item, L.Cursor, L.Failure> {
  proved require stock.log.current.is_blank()
  claim stock.log.current.is_blank()
  claim identical(stock.log.finished, old stock.log.finished + [stock.log.latest()])
  claim if succeeds { is_right(result, stock.log.latest(), stock, trial) }

  claim if succeeds and old stock.log.is_interrupted { stock.log.is_interrupted }
  claim if succeeds and (old stock).log.is_all_undone() { stock.log.is_all_undone() }

  outcome = fill_and_walk(edit listing, edit stock, trial) catch failure {
    stock.clear(edit listing) catch _ {}  // The first failure is the one to report.
    fail failure
  }

  stock.clear(edit listing)
  outcome
}

fn fill_and_walk<L: Listing>(
  edit listing: L,
  edit stock: Stock<L>,
  trial: Trial,
) -> Outcome<L.Item, L.Cursor, L.Failure> {
  proved require stock.log.current.is_blank()
  claim identical(stock.log.finished, old stock.log.finished)
  claim if succeeds and old stock.log.is_interrupted { stock.log.is_interrupted }
  claim if succeeds {
    stock.log.current.went_smoothly() and is_right(result, stock.log.current, stock, trial)
  }

  // The least that it can take is one fetch, and an insertion and a deletion for each key.
  if not stock.can_afford(1 + 2 * trial.keys.size) { return :left_out }

  var setup = List<Insertion<L.Item>>()
  for at, key in trial.keys {
    invariant stock.log.current.setup == setup and stock.log.current.steps.is_empty()
    invariant setup.map(insertion => insertion.key) == trial.keys[..at]

    insertion = stock.insert(edit listing, key) else return :left_out
    setup.push(insertion)
  }

  var walk = Walk<L.Item, L.Cursor> { progress: Progress() }
  stop = follow_cursors(edit listing, edit stock, edit walk, trial)

  // It was interrupted before its first page.
  if stop is :cut_short and walk.steps.is_empty() { return :left_out }

  is_finished = stop is :at_end
  found: Finding<L.Item, L.Cursor, L.Failure>? = match take stop {
    :at_fault(fault) => Finding { leg: walk.turns.size, fault }
    :at_end | :cut_short => judge_walk(listing, stock, setup, walk, trial.direction, is_finished)
  }

  if take found is some(finding) { return :broken(story_from(trial, setup, walk, finding)) }
  tally = walk.tally()
  if not is_finished {
    return :cut_short(CutShort { tally, last_idle_run: walk.progress.idle_pages })
  }

  landed = hazards.landed(walk.steps, walk.turns, stock.keys, trial.page_size, walk.next_deletions)
  :finished(Finished { tally, landed, longest_idle_run: walk.longest_idle_run })
}

fn story_from<Item: Key + Owned, Cursor: Key + Owned, Failure: Owned>(
  trial: Trial,
  take setup: List<Insertion<Item>>,
  take walk: Walk<Item, Cursor>,
  take finding: Finding<Item, Cursor, Failure>,
) -> Story<Item, Cursor, Failure> {
  Finding { leg, fault, skipped_to, shown_before, shown_after } = take finding
  Story {
    direction: trial.direction,
    page_size: trial.page_size,
    setup,
    steps: walk.steps,
    fault,
    turns: walk.turns,
    faulty_leg: leg,
    skipped_to,
    shown_before,
    shown_after,
  }
}

fn judge_walk<L: Listing>(
  listing: L,
  stock: Stock<L>,
  setup: [Insertion<L.Item>],
  walk: Walk<L.Item, L.Cursor>,
  direction: Direction,
  is_finished: Bool,
) -> Finding<L.Item, L.Cursor, L.Failure>? {
  spec record = stock.log.current

  proved require record.setup == setup and record.steps == walk.steps and record.turns == walk.turns
  proved require record.last_fetch is some(last)
    and record.reached_its_end() == is_finished
    and last.start == direction
    and identical(last.listing, listing)

  claim match result {
    none => rules.has_passed<L>(record, stock.existing.keys())
    some(found) => rules.is_at_fault<L>(record, stock.existing.keys(), found.leg, found.fault)
  }

  at_start = setup.map(insertion => insertion.item) + stock.existing.keys()
  prove identical(at_start[..], rules.at_start<L>(record, stock.existing.keys()))
  judge.find_fault(
    at_start,
    walk.steps,
    walk.turns,
    is_finished,
    (a, b) => precedes(listing, direction, a, b),
  )
}

// Fetches pages up to the last leg's last one, a fault that ends the walk early, the limit on calls
// or an interruption. It can't go on forever, since it only turns so often, only so many items are
// known, and only so many pages in a row may lack a new one.
fn follow_cursors<L: Listing>(
  edit listing: L,
  edit stock: Stock<L>,
  edit walk: Walk<L.Item, L.Cursor>,
  trial: Trial,
) -> Stop<L.Item, L.Cursor, L.Failure> {
  proved require is_in_step(stock, walk)
    and walk.steps.is_empty()
    and stock.log.current.last_fetch is none
    and stock.can_afford(1)
  claim identical(stock.log.finished, old stock.log.finished)
  claim if succeeds {
    is_in_step(stock, walk) and stock.log.current.setup == old stock.log.current.setup
  }

  claim stock.log.current.was_asked_for(trial.direction, trial.page_size)
  claim if succeeds and old stock.log.is_interrupted { stock.log.is_interrupted }

  // It only stops without a fault where there's no cursor to send, or it's cut short, and leaves
  // those about an item to the judge.
  claim if succeeds and result is not :at_fault(_) and walk.steps.is_empty() {
    result is :cut_short and stock.log.is_interrupted
  }

  claim if succeeds and result is not :at_fault(_) and not walk.steps.is_empty() {
    stock.log.current.last_fetch is some(last)
      and stock.log.current.reached_its_end() == (result is :at_end)
      and identical(last.listing, listing)
  }

  // A limit only cuts it short if the calls that are left might not cover its edits and a fetch.
  claim if succeeds and result is :cut_short and not stock.log.is_interrupted {
    not can_go_on(stock, trial.edits.sum(each => each.change.insertions(trial.page_size)))
  }

  claim if succeeds {
    result is not :at_fault(:skipped(_) | :repeated(_) | :misordered(_, _))
  }

  // Its own accusations are true, and none is made after an interruption.
  claim if succeeds and result is :at_fault(_) { not stock.log.is_interrupted }
  claim if succeeds and result is :at_fault(:unknown(item)) {
    not stock.knows(item) and walk.steps.last() is some(:fetched(page)) and page.items.has(item)
  }

  claim if succeeds and result is :at_fault(:stuck(cursor)) {
    walk.progress.has_come_around(cursor) and stock.log.current.last_fetch?.next == cursor
  }

  claim if succeeds and result is :at_fault(:endless(pages)) {
    pages == walk.progress.idle_pages and pages > trial.max_idle_pages
  }

  var request = Request<L.Cursor> {
    direction: trial.direction,
    size: trial.page_size,
    cursor: none,
  }

  loop {
    decreases (
      max(trial.turns.size - walk.turns.size, 0),
      edits_beyond(trial, walk.boundaries),
      unseen_count(stock, walk.progress),
      max(trial.max_idle_pages - walk.progress.idle_pages, 0),
    )

    invariant is_in_step(stock, walk) and stock.log.current.may_fetch(request)
    invariant (stock.log.current.last_fetch?.start else request.direction) == trial.direction
    invariant walk.steps.is_empty() or stock.log.current.last_fetch is not none

    // A cursor that has come around is never sent.
    invariant if request.cursor is some(cursor) { not walk.progress.has_come_around(cursor) }

    answer = stock.fetch(edit listing, request) catch failure {
      return :at_fault(:fetch_failed(failure))
    }

    var page = answer else return :cut_short
    walk.steps.push(:fetched(page))
    prove is_in_step(stock, walk)
    prove stands_at(stock, listing, trial, Request { ..request, cursor: page.next })

    if take watch_page(stock, edit walk.progress, request.cursor, page, trial.max_idle_pages)
        is some(fault) {
      return :at_fault(fault)
    }

    walk.longest_idle_run = max(walk.longest_idle_run, walk.progress.idle_pages)
    if turns_on(stock, walk, trial, page) {
      request.direction = request.direction.opposite()
      page = turn_around(edit stock, edit walk, request.direction, page)
    }

    prove is_in_step(stock, walk) and not walk.steps.is_empty()
    prove stands_at(stock, listing, trial, Request { ..request, cursor: page.next })
    request.cursor = page.next else return :at_end

    is_at_boundary = ends_at_boundary(stock, page.items)
    if not can_afford_next_page(stock, walk, trial, is_at_boundary) { return :cut_short }
    if is_at_boundary {
      cross_boundary(edit listing, edit stock, edit walk, trial, request.direction, page.items)
    }
  }
}

// Adds a page to its leg's progress, and returns the fault that ends the walk there, if any.
fn watch_page<L: Listing>(
  stock: Stock<L>,
  edit progress: Progress<L.Item, L.Cursor>,
  sent: L.Cursor?,
  page: Page<L.Item, L.Cursor>,
  max_idle_pages: Int,
) -> Fault<L.Item, L.Cursor, L.Failure>? {
  spec was = old progress

  proved require if sent is some(cursor) { not progress.has_come_around(cursor) }

  // Each page either has a new item or is one more idle page, so the leg gets nearer its end.
  claim if result is none {
    unseen_count(stock, progress) < unseen_count(stock, was)
      or (unseen_count(stock, progress) == unseen_count(stock, was)
        and progress.idle_pages == was.idle_pages + 1)
  }

  if page.items.first_where(item => not stock.knows(item)) is some(item) { return :unknown(item) }

  progress.record(sent, page.items)
  prove every item in page.items { known(stock).has(item) }

  next = try page.next
  if progress.has_come_around(next) { return :stuck(next) }
  if progress.idle_pages > max_idle_pages { return :endless(progress.idle_pages) }
  none
}

// A boundary counts only if it follows an inserted item, since an existing one can't be deleted and
// has no known key.
fn ends_at_boundary<L: Listing>(stock: Stock<L>, page: [L.Item]) -> Bool {
  page.last() is some(last) and stock.keys.has(last)
}

// Edits are only made if the next fetch can be too, and an insertion has to be undone.
fn can_afford_next_page<L: Listing>(
  stock: Stock<L>,
  walk: Walk<L.Item, L.Cursor>,
  trial: Trial,
  is_at_boundary: Bool,
) -> Bool {
  if not is_at_boundary { return stock.can_afford(1) }
  insertions = insertions_at(trial.edits, trial.page_size, walk.turns.size, walk.boundaries + 1)
  stock.can_afford(1 + 2 * insertions)
}

fn insertions_at(edits: [Edit], page_size: PageSize, leg: Int, boundary: Int) -> Int {
  claim result <= edits.sum(each => each.change.insertions(page_size))

  edits.sum(each => {
    if each.leg == leg and each.boundary == boundary {
      each.change.insertions(page_size)
    } else {
      0
    }
  })
}

// The same sum, for claims, where it can't overflow.
spec fn exact_insertions_at(edits: [Edit], page_size: PageSize, leg: Int, boundary: Int) -> Int {
  edits.sum(each => {
    if each.leg == leg and each.boundary == boundary {
      each.change.insertions(page_size)
    } else {
      0
    }
  })
}

// The limit has room to insert this many items, fetch a page, and then clean up.
spec fn can_go_on<L: Listing>(stock: Stock<L>, insertions: Int) -> Bool {
  if stock.log.max_calls is some(limit) {
    stock.log.calls + stock.planted.size + 2 * insertions < limit
  }
}

// The trial's walk has just fetched a page of this listing, and this is how it goes on.
spec fn stands_at<L: Listing>(
  stock: Stock<L>,
  listing: L,
  trial: Trial,
  onward: Request<L.Cursor>,
) -> Bool {
  stock.log.current.last_fetch is some(last)
    and last.start == trial.direction
    and last.request.size == trial.page_size
    and last.onward() == onward
    and identical(last.listing, listing)
}

// Whether the walk turns on the page that it has just fetched.
fn turns_on<L: Listing>(
  stock: Stock<L>,
  walk: Walk<L.Item, L.Cursor>,
  trial: Trial,
  page: Page<L.Item, L.Cursor>,
) -> Bool {
  point = trial.turns.get(walk.turns.size) else return false
  if page.items.is_empty() { return false }
  if point is :after(boundaries) and walk.boundaries >= boundaries { return true }

  // Some listings always end with an empty page, which would be too late.
  passed = walk.progress.seen.size + walk.behind.size
  page.next is none or passed >= stock.keys.size + stock.existing.size
}

// Starts a leg, and returns its opening page: the one that was just fetched, read the other way.
fn turn_around<L: Listing>(
  edit stock: Stock<L>,
  edit walk: Walk<L.Item, L.Cursor>,
  direction: Direction,
  page: Page<L.Item, L.Cursor>,
) -> Page<L.Item, L.Cursor> {
  proved require is_in_step(stock, walk) and not walk.steps.is_empty()
  proved require stock.log.current.may_turn(Turn {
    step: walk.steps.size - 1,
    direction,
    cursor: page.back,
  })

  claim is_in_step(stock, walk) and walk.steps == old walk.steps
  claim identical(stock.log.finished, old stock.log.finished)
  claim stock.log.current.setup == old stock.log.current.setup
  claim walk.turns.size == old walk.turns.size + 1 and result.next == page.back
  claim stock.log.current.last_fetch is some(last)
    and (old stock).log.current.last_fetch is some(was)
    and last.start == was.start
    and last.request == was.request
    and identical(last.listing, was.listing)
    and last.onward() == Request { ..was.request, direction, cursor: page.back }

  // The new leg's progress is judged afresh, with its opening page counted as seen.
  claim every cursor: L.Cursor { not walk.progress.has_come_around(cursor) }
  claim every item: L.Item { walk.progress.seen.has(item) == page.items.has(item) }

  turn = Turn { step: walk.steps.size - 1, direction, cursor: page.back }
  stock.turn(turn)
  walk.turns.push(turn)

  everything = Set.of(stock.keys.keys()).union(stock.existing)
  walk.behind = everything.difference(walk.progress.seen).difference(walk.behind)
  walk.boundaries = 0
  walk.progress = Progress()
  walk.progress.record(none, page.items)
  Page { items: page.items.reversed(), next: page.back }
}

// Counts the boundary after this page, and makes the edits that the trial has for it.
fn cross_boundary<L: Listing>(
  edit listing: L,
  edit stock: Stock<L>,
  edit walk: Walk<L.Item, L.Cursor>,
  trial: Trial,
  direction: Direction,
  page: [L.Item],
) {
  proved require is_in_step(stock, walk) and not walk.steps.is_empty()
  proved require stock.log.current.last_fetch?.start == trial.direction
  proved require can_go_on(
    stock,
    exact_insertions_at(trial.edits, trial.page_size, walk.turns.size, walk.boundaries + 1),
  )
  claim if succeeds { stock.can_afford(1) }
  claim identical(stock.log.finished, old stock.log.finished)
  claim identical(stock.log.current.last_fetch, old stock.log.current.last_fetch)
  claim if succeeds { is_in_step(stock, walk) and not walk.steps.is_empty() }
  claim if succeeds { stock.log.current.setup == old stock.log.current.setup }

  claim every cursor: L.Cursor {
    walk.progress.has_come_around(cursor) == (old walk).progress.has_come_around(cursor)
  }

  claim walk.boundaries == old walk.boundaries + 1 and walk.turns == old walk.turns

  // Only edits can set the leg's progress back, and they run out.
  claim edits_beyond(trial, walk.boundaries) <= edits_beyond(trial, old walk.boundaries)
  claim if trial.edits.any(each => each.boundary == walk.boundaries) {
    edits_beyond(trial, walk.boundaries) < edits_beyond(trial, old walk.boundaries)
  } else {
    identical(stock, old stock) and identical(walk, Walk {
      ..old walk,
      boundaries: walk.boundaries,
      boundaries_in_all_legs: walk.boundaries_in_all_legs,
    })
  }

  spec crossed = walk.boundaries
  proof count_falls(
    trial.edits,
    each => each.boundary > crossed,
    each => each.boundary > crossed + 1,
  )
  walk.boundaries += 1
  walk.boundaries_in_all_legs += 1
  for at, Edit { leg, boundary, change } in trial.edits {
    invariant can_go_on(
      stock,
      exact_insertions_at(trial.edits[at..], trial.page_size, walk.turns.size, walk.boundaries),
    )

    if leg == walk.turns.size and boundary == walk.boundaries {
      here = boundary_after(listing, stock, walk, direction, page)
      make_change(edit listing, edit stock, edit walk, trial, here, change)
    }
  }
}

spec fn edits_beyond(trial: Trial, boundary: Int) -> Int {
  trial.edits.count(each => each.boundary > boundary)
}

// The items that a page may have.
spec fn known<L: Listing>(stock: Stock<L>) -> [L.Item] { stock.keys.keys() + stock.existing.keys() }

spec fn unseen_count<L: Listing>(stock: Stock<L>, progress: Progress<L.Item, L.Cursor>) -> Int {
  known(stock).count(item => not progress.seen.has(item))
}

proof fn count_falls<T: Exact>(xs: [T], was: fn(T) -> Bool, now: fn(T) -> Bool) {
  require every x in xs {
    if now(x) { was(x) }
  }

  claim xs.count(now) <= xs.count(was)
  claim if any x in xs { was(x) and not now(x) } { xs.count(now) < xs.count(was) }
}

fn boundary_after<L: Listing>(
  listing: L,
  stock: Stock<L>,
  walk: Walk<L.Item, L.Cursor>,
  direction: Direction,
  page: [L.Item],
) -> Boundary<L.Item> {
  last = page[page.size - 1]
  var due = stock.planted.difference(walk.progress.seen).into_list()
  due.retain(item => not walk.behind.has(item))

  // This leaves out what was inserted behind the cursor. A deleted item can't be compared, since
  // the ordering may look it up.
  if stock.planted.has(last) {
    due.retain(item => not precedes(listing, direction, item, last))
  }

  due.sort_with((a, b) => precedes(listing, direction, a, b))
  Boundary { page: copy page, due }
}

// Whether a walk that hasn't turned has to show this item next, and then another. That's not so if
// an existing item comes first, and isn't known if the ordering leaves it tied.
fn is_surely_next<L: Listing>(
  listing: L,
  stock: Stock<L>,
  steps: [Step<L.Item, L.Cursor>],
  direction: Direction,
  item: L.Item,
) -> Bool {
  spec record = stock.log.current

  proved require record.steps == steps and record.turns.is_empty() and record.went_smoothly()
  proved require record.last_fetch?.start == direction
  claim if result {
    rules.is_due_next<L>(record, stock.log.existing, listing, item)
  }

  unshown = stock.existing.union(stock.planted).difference(shown_items(steps))
  prove every other: L.Item {
    unshown.has(other) == rules.is_due<L>(record, stock.log.existing, other)
  }

  unshown.has(item)
    and unshown.any(other => other != item)
    and unshown.all(other => other == item or precedes(listing, direction, item, other))
}

fn shown_items<Item: Key + Copy + Owned, Cursor: Owned>(steps: [Step<Item, Cursor>]) -> Set<Item> {
  claim every item: Item { result.has(item) == rules.was_shown(steps, item) }

  var shown = Set<Item>()
  for step in steps {
    if step is :fetched(page) { shown.extend(page.items) }
  }

  shown
}

fn make_change<L: Listing>(
  edit listing: L,
  edit stock: Stock<L>,
  edit walk: Walk<L.Item, L.Cursor>,
  trial: Trial,
  boundary: Boundary<L.Item>,
  change: Change,
) {
  proved require is_in_step(stock, walk) and not walk.steps.is_empty()
  proved require stock.log.current.last_fetch?.start == trial.direction
  proved require stock.can_afford(1 + 2 * change.insertions(trial.page_size))
  claim if succeeds {
    stock.log.calls + stock.planted.size
      <= old stock.log.calls + old stock.planted.size + 2 * change.insertions(trial.page_size)
  }

  claim identical(stock.log.finished, old stock.log.finished)
  claim identical(stock.log.current.last_fetch, old stock.log.current.last_fetch)
  claim if succeeds { is_in_step(stock, walk) and not walk.steps.is_empty() }
  claim if succeeds { stock.log.current.setup == old stock.log.current.setup }

  match change {
    :delete(which) => for item in boundary.victims(which, trial.page_size) {
      // Each deletion is noted in both the walk and the log.
      invariant is_in_step(stock, walk)

      is_next = which is :next_due
        and walk.turns.is_empty()
        and is_surely_next(listing, stock, walk.steps, trial.direction, item)
      if not stock.delete(edit listing, item) { continue }
      if is_next { walk.next_deletions.push(walk.steps.size) }
      walk.steps.push(:deleted(item))
    }
    :insert(place) | :fill(place) => if boundary.key_at(place, stock.keys) is some(key) {
      for _ in 0..change.insertions(trial.page_size) {
        // The prover can do without this, but only by a long search.
        invariant is_in_step(stock, walk)

        insertion = stock.insert(edit listing, key) else return
        walk.progress.forget(insertion.item)
        walk.steps.push(:inserted(insertion))
      }
    }
  }
}

// Whether a leg in this direction has to show a before b. Asking both ways lets `comes_before` be
// written with either `<` or `<=`.
fn precedes<L: Listing>(listing: L, direction: Direction, a: L.Item, b: L.Item) -> Bool {
  match direction {
    :forward => listing.comes_before(a, b) and not listing.comes_before(b, a)
    :backward => listing.comes_before(b, a) and not listing.comes_before(a, b)
  }
}
