// Tests any paged listing for skipped, repeated and misordered items, by planting ties, insertions
// and deletions right at its page boundaries.

pub module

import tasks
import ./calls { CurrentTask, Interruption }
import ./hazards { Hazard }
import ./plan { Course }
import ./priority
import ./rules
import ./shrink
import ./stock { Stock }
import ./telling
import ./walk { Tally, Trial }

// Walks the listing many times, and returns the story of the first fault that it finds. It deletes
// all that it inserts. A `fetch` that fails is a fault, but a failure of `insert` or `delete` is
// passed on. After a deadline or a cancel, it cleans up, and is refused unless it has found a
// fault.
pub fn check<L: Listing>(
  edit listing: L,
  options: Options = Options {},
) -> Verdict<L.Item, L.Cursor, L.Failure> fails L.Failure | Misuse uses tasks {
  existing = listing.existing() catch failure {
    if tasks.is_canceled() { fail Misuse.interrupted }
    fail failure
  }

  var stock = Stock<L>.new(existing, options.max_calls)
  with Interruption = CurrentTask {} { search(edit listing, edit stock, options) }
}

// This is the whole check. It's apart so that its claims can read the stock's log of calls.
internal fn search<L: Listing>(
  edit listing: L,
  edit stock: Stock<L>,
  options: Options,
) -> Verdict<L.Item, L.Cursor, L.Failure> {
  proved require stock.log.current.is_blank() and stock.log.finished.is_empty()
  proved require stock.log.calls == 0 and stock.log.max_calls == options.max_calls

  // However it ends, it has kept to the limit.
  claim if options.max_calls is some(limit) { stock.log.calls <= limit }

  // The paging only holds if every walk passed as far as it went, and enough was tried at each page
  // size and in each direction. That the edits and turns were the planned ones is only tested.
  claim if succeeds and result is :holds(tried) {
    all_passed(stock) and every size in options.page_sizes {
      every direction in options.directions {
        was_tried(
          stock,
          Course { direction, page_size: size, is_turning: false },
          options,
          tried.left_out,
        )
          and if options.turning {
            was_tried(
              stock,
              Course { direction, page_size: size, is_turning: true },
              options,
              tried.left_out,
            )
          }
      }
    }
  }

  // Its counts are true: each planned walk was either finished or left out.
  claim if succeeds and result is :holds(tried) {
    tried.calls == stock.log.calls
      and is_counted(stock, tried)
      and tried.walks + tried.left_out == planned_walks(stock, plan.courses(options), options)
      and if options.max_calls is none { tried.left_out == 0 }
  }

  claim if succeeds and result is :broken(story) { really_happened(stock, story) }

  // There's no second log.
  claim never uses calls.CallLog.new

  // A check that gives a verdict has deleted all that it inserted.
  claim if succeeds { stock.log.is_all_undone() }

  // One that fails has tried to.
  claim stock.log.current.is_blank() and every record in stock.log.finished { record.is_tidy() }

  courses = plan.courses(options)
  var total = Coverage {}, done = 0
  while done < courses.size {
    // With a limit there's only one batch, so no course is accepted before all walks are counted.
    invariant if options.max_calls is none {
      total.left_out == 0
    } else {
      done == 0 or done == courses.size
    }

    invariant total.walks + total.left_out == planned_walks(stock, courses[..done], options)
    invariant every course in courses[..done] { was_tried(stock, course, options, total.left_out) }

    // With a limit, the courses are mixed, so that the first don't use up the calls.
    end = if options.max_calls is none { done + 1 } else { courses.size }
    batch = courses[done..end]
    if take try_courses(edit listing, edit stock, edit total, batch, options) is some(story) {
      return :broken(story)
    }

    done = end
  }

  :holds(Coverage { ..total, calls: stock.log.calls })
}

// The limit on calls may cut a walk short after this many pages in a row with no new item, or after
// as many as a finished walk had. A longer run may be one that never ends.
const harmless_idle_run = 100

// Makes the walks of these courses until one has a fault, and adds those that pass to the total.
fn try_courses<L: Listing>(
  edit listing: L,
  edit stock: Stock<L>,
  edit total: Coverage,
  courses: [Course],
  options: Options,
) -> Story<L.Item, L.Cursor, L.Failure>? {
  proved require all_passed(stock) and stock.log.is_all_undone()
  proved require total.left_out >= 0 and is_counted(stock, total)
  claim stock.log.current.is_blank()
  claim if succeeds { stock.log.is_all_undone() }
  claim if succeeds and result is some(story) { really_happened(stock, story) }
  claim if succeeds and result is none {
    all_passed(stock)
      and (old stock.log.finished).is_prefix_of(stock.log.finished)
      and every course in courses { was_tried(stock, course, options, total.left_out) }
  }

  claim if succeeds and result is none {
    is_counted(stock, total)
      and total.walks + total.left_out
        == old total.walks + old total.left_out + planned_walks(stock, courses, options)
      and total.left_out >= old total.left_out
      and if stock.log.max_calls is none { total.left_out == old total.left_out }
  }

  var trials =
    courses.flat_map(course => course.trials(stock.existing.size, options.max_idle_pages))
  if options.max_calls is not none { trials = priority.ordered(trials) }

  var landings = Set<(Course, Hazard)>()
  var allowed_run = harmless_idle_run
  var suspect_run: Int? = none
  spec planned = trials
  for at in 0..trials.size {
    invariant is_permutation(trials, planned)

    // Each walk so far has passed, and been undone.
    invariant all_passed(stock) and stock.log.is_all_undone()
    invariant (old stock.log.finished).is_prefix_of(stock.log.finished)
    invariant is_counted(stock, total) and total.left_out >= old total.left_out
    invariant total.left_out > 0 or were_made(stock, trials[..at])
    invariant every landing in landings { was_landed(stock, landing.0, landing.1) }

    trial = trials[at]
    course = plan.course_of(trial)
    match take walk.run(edit listing, edit stock, trial) {
      :left_out => total.left_out += 1
      :cut_short(cut) => {
        total.left_out += 1
        total.add(cut.tally)
        if cut.last_idle_run > allowed_run { suspect_run = cut.last_idle_run }
      }
      :finished(finished) => {
        total.walks += 1
        total.add(finished.tally)
        for hazard in finished.landed { landings.add((course, hazard)) }
        allowed_run = max(allowed_run, finished.longest_idle_run)
      }
      :broken(story) => return shortest_story(edit listing, edit stock, trial, story, options)
    }

    if stock.notice_interruption() { fail Misuse.interrupted }
    if options.max_calls is not none and not landings.has((course, :next_deleted)) {
      priority.retry_next_due(edit trials, at)
    }
  }

  // Moving a trial up has lost none of those planned.
  prove total.left_out > 0 or were_made(stock, planned)

  // This waits for the other walks, since one that could still be afforded might find a fault.
  if suspect_run is some(pages) { fail Misuse.idle_at_limit(pages) }

  for course in courses {
    if refusal(course, landings, total.left_out) is some(misuse) { fail misuse }
  }

  none
}

// A pass says that hazards were tried at the course's boundaries, so it's refused if they weren't.
fn refusal(course: Course, landings: Set<(Course, Hazard)>, left_out: Int) -> Misuse? {
  needed: List<Hazard> = if course.is_turning {
    [:turn]
  } else {
    [:tie, :insertion, :last_deleted, :next_deleted]
  }

  if left_out > 0 and not needed.all(hazard => landings.has((course, hazard))) {
    return :too_few_calls(course.direction, course.page_size)
  }

  signs: List<Hazard> = if course.is_turning { [:turn] } else { [:insertion, :deletion] }
  if signs.any(hazard => landings.has((course, hazard))) { return none }
  :never_paged(course.direction, course.page_size)
}

spec fn all_passed<L: Listing>(stock: Stock<L>) -> Bool {
  every record in stock.log.finished { rules.has_passed<L>(record, stock.existing.keys()) }
}

// The log has a record of each walk that was considered, even if it was never started.
spec fn is_counted<L: Listing>(stock: Stock<L>, total: Coverage) -> Bool {
  total.walks == stock.log.finished.count(record => record.reached_its_end())
    and total.left_out == stock.log.finished.size - total.walks
}

spec fn planned_walks<L: Listing>(stock: Stock<L>, courses: [Course], options: Options) -> Int {
  courses.flat_map(course => course.trials(stock.existing.size, options.max_idle_pages)).size
}

// If no walk was left out, each of the course's lists of keys was walked, and at least one walk had
// an edit. Otherwise there was an insertion, and a deletion on each side of a boundary. A course
// that turns needs a turn.
spec fn was_tried<L: Listing>(
  stock: Stock<L>,
  course: Course,
  options: Options,
  left_out: Int,
) -> Bool {
  (left_out > 0 or were_made(stock, course.trials(stock.existing.size, options.max_idle_pages)))
    and if course.is_turning {
      was_landed(stock, course, :turn)
    } else if left_out > 0 {
      was_landed(stock, course, :insertion)
        and was_landed(stock, course, :last_deleted)
        and was_landed(stock, course, :next_deleted)
    } else {
      was_landed(stock, course, :insertion) or was_landed(stock, course, :deletion)
    }
}

spec fn were_made<L: Listing>(stock: Stock<L>, trials: [Trial]) -> Bool {
  every trial in trials {
    any record in stock.log.finished {
      record.reached_its_end() and rules.is_walk_of<L>(record, trial)
    }
  }
}

spec fn was_landed<L: Listing>(stock: Stock<L>, course: Course, hazard: Hazard) -> Bool {
  any record in stock.log.finished {
    record.was_asked_for(course.direction, course.page_size) and rules.has_landed<L>(record, hazard)
  }
}

spec fn really_happened<L: Listing>(
  stock: Stock<L>,
  story: Story<L.Item, L.Cursor, L.Failure>,
) -> Bool {
  any record in stock.log.finished {
    rules.is_told_by<L>(record, stock.existing.keys(), stock.log.may_cut_short(), story)
  }
}

// Every story comes from a walk that was really made, and has the same kind of fault as the first.
fn shortest_story<L: Listing>(
  edit listing: L,
  edit stock: Stock<L>,
  trial: Trial,
  take story: Story<L.Item, L.Cursor, L.Failure>,
  options: Options,
) -> Story<L.Item, L.Cursor, L.Failure> {
  proved require stock.log.is_all_undone() and really_happened(stock, story)
  claim stock.log.current.is_blank()
  claim if succeeds { stock.log.is_all_undone() and really_happened(stock, result) }

  // A failure that was found is the one that's reported.
  claim if succeeds and (old story).fault is :fetch_failed(_) {
    identical(result.fault, (old story).fault)
  }

  // Failures can't be compared, so one in a shorter walk might be an outage.
  if story.fault is :fetch_failed(_) { return story }

  shrink.shrink(trial, options.max_shrinking_walks, smaller => {
    invariant stock.log.is_all_undone() and really_happened(stock, story)

    :broken(shorter) = take walk.run(edit listing, edit stock, smaller) else return false
    if shorter.fault.kind() != story.fault.kind() { return false }
    story = shorter
    true
  })

  story
}

pub data Options {
  page_sizes: List<PageSize> where not it.is_empty() = [1, 2, 3, 7],
  // The directions that walks start in. One that turns goes the other way too.
  directions: List<Direction> where not it.is_empty() = [:forward, :backward],
  // How many pages in a row may have no new item, before a walk is called endless. Raise it for a
  // listing that gives long runs of empty pages, as one that filters each page afterward may.
  max_idle_pages: Size = 10_000,
  // How many more walks may be spent on making a story shorter.
  max_shrinking_walks: Size = 200,
  // Whether to add walks that turn around, as the Previous button does. Each page then has to give
  // its `back`.
  turning: Bool = false,
  // The most fetches, insertions and deletions that the check may make, including any that fail,
  // clean up or shorten a story. Walks that don't fit are left out.
  max_calls: CallLimit? = none,
}

pub type CallLimit = Int where it >= 0

pub type Verdict<Item: Owned, Cursor: Owned, Failure: Owned> =
  | holds(Coverage)
  | broken(Story<Item, Cursor, Failure>)

// The story as text, or "" if the paging holds. A test that expects "" shows the story line by line
// when it fails.
pub fn Verdict.complaint<Item: Equal + Copy + Owned + Shown, Cursor: Owned + Shown, Failure: Owned + Shown>(
  self,
) -> Text {
  match self {
    :holds(_) => ""
    :broken(story) => "{story}"
  }
}

// How much was tried. The boundaries are those that followed an inserted item, and the edits are
// the insertions and deletions that were made at them. The turns are those that sent a way back.
pub data Coverage {
  walks: Int = 0,
  boundaries: Int = 0,
  edits: Int = 0,
  turns: Int = 0,
  // The fetches, insertions and deletions of the whole check.
  calls: Int = 0,
  // The planned walks that the limit on calls left no room to start, or to finish. They aren't
  // among `walks`.
  left_out: Int = 0,
}

fn Coverage.add(edit self, tally: Tally) {
  @boundaries += tally.boundaries
  @edits += tally.edits
  @turns += tally.turns
}

// The listing under test. Nothing else may change it while it's being checked.
pub trait Listing {
  // An item's id, and what it's sorted by. Items are told apart by `==`, so leave out anything that
  // changes between fetches.
  type Item: Key + Copy + Owned
  type Cursor: Key + Copy + Owned
  type Failure

  fetch(edit self, request: Request<Self.Cursor>) -> Page<Self.Item, Self.Cursor> fails Self.Failure

  // Adds a new item, and returns it as a page would show it. Make its sort key from `key`, which is
  // never negative, so that equal keys tie and close keys are close.
  insert(edit self, key: Int) -> Self.Item fails Self.Failure

  // Removes an item that `insert` returned.
  delete(edit self, item: Self.Item) fails Self.Failure

  // The intended order of a forward walk. Items that it leaves tied may appear in either order.
  // It's only asked about items that are in the listing at the time.
  comes_before(self, a: Self.Item, b: Self.Item) -> Bool uses nothing

  // The items that are there before the check, if the listing doesn't start empty. Every walk has
  // to show them, and they're never deleted. Read them in some other way than by paging.
  existing(edit self) -> List<Self.Item> fails Self.Failure { [] }
}

// Going backward shows the items from last to first. A walk that starts so starts at the end.
pub type Direction = forward | backward

internal fn Direction.opposite(self) -> Direction {
  if self is :forward { :backward } else { :forward }
}

pub type PageSize = Size where it >= 1

// The cursor is none for a walk's first page, and after that it's the `next` of the page before, or
// its `back` if the walk has just turned.
pub data Request<Cursor: Owned> { direction: Direction, size: PageSize, cursor: Cursor? }

// The items are in the request's direction. `next` is none if this is the last page that way.
pub data Page<Item: Owned, Cursor: Owned> {
  items: List<Item>,
  next: Cursor?,
  // The way back: a cursor for going the other way from this page, or none if nothing lies there.
  // So a backward page's leads forward. It's only used by walks that turn.
  back: Cursor? = none,
}

// One walk that went wrong, as it happened.
pub data Story<Item: Owned, Cursor: Owned, Failure: Owned> {
  direction: Direction,
  page_size: PageSize,
  // What was inserted before the first fetch. The listing's existing items were there too.
  setup: List<Insertion<Item>>,
  steps: List<Step<Item, Cursor>>,
  fault: Fault<Item, Cursor, Failure>,
  // Turns cut a walk into legs. The fault is about one of them, which follows this many turns.
  turns: List<Turn<Cursor>> = [],
  faulty_leg: Size = 0,
  // If a walk that turned or was cut short skipped an item, the first in that leg that belongs
  // after it, if any.
  skipped_to: Item? = none,
  // If any walk skipped an item, the nearest on each side of it that the leg showed, among those
  // that were there for the whole walk.
  shown_before: Item? = none,
  shown_after: Item? = none,
}

// The walk turned on the page at this position in the story's steps. The next fetch went in this
// direction, and sent the page's way back. If there was none, the walk ended.
pub data Turn<Cursor: Owned> { step: Size, direction: Direction, cursor: Cursor? }

Story<Item: Equal + Copy + Owned + Shown, Cursor: Owned + Shown, Failure: Owned + Shown> is Shown {
  fn text(self) -> Text { telling.tell(self) }
}

// A call of `insert`, and what it returned.
pub data Insertion<Item: Owned> { key: Int, item: Item }

// One thing that was done during a walk. Each fetch used the `next` of the one before it, unless
// the walk turned on that one.
pub type Step<Item: Owned, Cursor: Owned> =
  | fetched(Page<Item, Cursor>)
  | inserted(Insertion<Item>)
  | deleted(Item)

// What went wrong in one leg. A leg after a turn begins with the page that it turned on.
pub type Fault<Item: Owned, Cursor: Owned, Failure: Owned> =
  // It was there for the whole walk, and the leg passed its place without showing it.
  | skipped(Item)
  // It was there for the whole walk, and appeared more than once.
  | repeated(Item)
  // Both were there for the whole walk. The first appeared before the second, and belongs after it.
  | misordered(Item, Item)
  // This cursor came around again, with no new item since it was last sent.
  | stuck(Cursor)
  // This many pages in a row had no new item, and the last of them still had a cursor.
  | endless(Int)
  // It appeared, though it wasn't in the listing at any time during the walk.
  | unknown(Item)
  // The fetch after the story's last step failed.
  | fetch_failed(Failure)

type FaultKind = skipped | repeated | misordered | stuck | endless | unknown | fetch_failed

fn Fault.kind(self) -> FaultKind {
  match self {
    :skipped(_) => :skipped
    :repeated(_) => :repeated
    :misordered(_, _) => :misordered
    :stuck(_) => :stuck
    :endless(_) => :endless
    :unknown(_) => :unknown
    :fetch_failed(_) => :fetch_failed
  }
}

// The listing can't be judged as it was described, or within the check's calls or time.
pub type Misuse =
  // Two existing items are equal, or `insert` returned one equal to another in the listing.
  | indistinct_items
  // No edit could be made, since no page boundary fell among the inserted items of a walk that has
  // edits, though there were over three pages' worth. Or no turn could be made, since no walk that
  // was to turn had a second page with items.
  | never_paged(Direction, PageSize)
  // Walks were left out for `max_calls`, and the others didn't land a tie, an insertion and a
  // deletion on each side of these pages' boundaries, or make a turn that was asked for.
  | too_few_calls(Direction, PageSize)
  // `max_calls` cut a walk short after this many pages in a row with no new item. That's over 100,
  // and more than any finished walk had, so the listing may never end.
  | idle_at_limit(Int)
  // The check's time ran out, or it was canceled, before it had found a fault.
  | interrupted

Misuse is Shown {
  fn text(self) -> Text {
    match self {
      :indistinct_items => "two items in the listing are equal, so give each an id"
      :never_paged(direction, size) =>
        "asked for {direction} pages of {size}, the listing never broke a page among the "
          + "inserted items, so set page_sizes to the sizes that it serves"
      :too_few_calls(direction, size) => "max_calls is too small for a proper check of {direction} pages of {size}, so raise the limit"
      :idle_at_limit(pages) =>
        "the calls ran out after {pages} pages in a row with no new item, so raise max_calls or "
          + "lower max_idle_pages"
      :interrupted => "the check was interrupted by a deadline or a cancel, so it has no verdict"
    }
  }
}
