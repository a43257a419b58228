// Tests any paged listing for skipped, repeated and misordered items, by planting ties, insertions
// and deletions right at its page boundaries.

pub module

import tasks
import ./calls { CurrentTask, Interruption }
import ./search
import ./stock { Stock }
import ./telling

// Walks the listing many times, and returns the story of the first fault that it finds. It deletes
// all that it inserts. A `fetch` that fails is a fault, but a failure of `existing`, `insert` or
// `delete` is passed on. After a deadline or a cancel, it cleans up, and is refused unless it has
// found a fault.
pub fn check<L: Listing>(
  edit listing: L,
  options: Options = Options {},
) -> Verdict<L.Item, L.Cursor, L.Failure> fails L.Failure | Misuse uses tasks {
  existing = listing.existing() catch failure {
    if tasks.is_canceled() { fail Misuse.interrupted }
    fail failure
  }

  var stock = Stock<L>.new(existing, options.max_calls)
  with Interruption = CurrentTask {} { search.run(edit listing, edit stock, options) }
}

// The listing under test. Nothing else may change it while it's being checked.
pub trait Listing {
  // An item's id, and what it's sorted by. Items are told apart by `==`, so leave out anything that
  // changes between fetches.
  type Item: Key + Copy + Owned
  type Cursor: Key + Copy + Owned
  type Failure

  fetch(edit self, request: Request<Self.Cursor>) -> Page<Self.Item, Self.Cursor> fails Self.Failure

  // Adds a new item, and returns it as a page would show it. Make its sort key from `key`, which is
  // never negative, so that equal keys tie and close keys are close.
  insert(edit self, key: Int) -> Self.Item fails Self.Failure

  // Removes an item that `insert` returned.
  delete(edit self, item: Self.Item) fails Self.Failure

  // The intended order of a forward walk. Items that it leaves tied may appear in either order.
  // It's only asked about items that are in the listing at the time.
  comes_before(self, a: Self.Item, b: Self.Item) -> Bool uses nothing

  // The items that are there before the check, if the listing doesn't start empty. Every walk has
  // to show them, and they're never deleted. Read them in some other way than by paging.
  existing(edit self) -> List<Self.Item> fails Self.Failure { [] }
}

// Going backward shows the items from last to first. A walk that starts so starts at the end.
pub type Direction = forward | backward

internal fn Direction.opposite(self) -> Direction {
  if self is :forward { :backward } else { :forward }
}

pub type PageSize = Size where it >= 1

// The cursor is none for a walk's first page, and after that it's the `next` of the page before, or
// its `back` if the walk has just turned.
pub data Request<Cursor: Owned> { direction: Direction, size: PageSize, cursor: Cursor? }

// The items are in the request's direction. `next` is none if this is the last page that way.
pub data Page<Item: Owned, Cursor: Owned> {
  items: List<Item>,
  next: Cursor?,
  // The way back: a cursor for going the other way from this page, or none if nothing lies there.
  // So a backward page's leads forward. It's only used by walks that turn.
  back: Cursor? = none,
}

pub data Options {
  page_sizes: List<PageSize> where not it.is_empty() = [1, 2, 3, 7],
  // The directions that walks start in. One that turns goes the other way too.
  directions: List<Direction> where not it.is_empty() = [:forward, :backward],
  // How many pages in a row may have no new item, before a walk is called endless. Raise it for a
  // listing that gives long runs of empty pages, as one that filters each page afterward may.
  max_idle_pages: Size = 10_000,
  // How many more walks may be spent on making a story shorter.
  max_shrinking_walks: Size = 200,
  // Whether to add walks that turn around, as the Previous button does. Each page then has to give
  // its `back`.
  turning: Bool = false,
  // The most fetches, insertions and deletions that the check may make, including any that fail,
  // clean up or shorten a story. Walks that don't fit are left out.
  max_calls: CallLimit? = none,
}

pub type CallLimit = Int where it >= 0

pub type Verdict<Item: Owned, Cursor: Owned, Failure: Owned> =
  | holds(Coverage)
  | broken(Story<Item, Cursor, Failure>)

// The story as text, or "" if the paging holds. A test that expects "" shows the story line by line
// when it fails.
pub fn Verdict.complaint<Item: Equal + Copy + Owned + Shown, Cursor: Owned + Shown, Failure: Owned + Shown>(
  self,
) -> Text {
  match self {
    :holds(_) => ""
    :broken(story) => "{story}"
  }
}

// How much was tried. The boundaries are those that followed an inserted item, and the edits are
// the insertions and deletions that were made at them. The turns are those that sent a way back.
pub data Coverage {
  walks: Int = 0,
  boundaries: Int = 0,
  edits: Int = 0,
  turns: Int = 0,
  // The fetches, insertions and deletions of the whole check.
  calls: Int = 0,
  // The planned walks that the limit on calls left no room to start, or to finish. They aren't
  // among `walks`.
  left_out: Int = 0,
}

// One walk that went wrong, as it happened.
pub data Story<Item: Owned, Cursor: Owned, Failure: Owned> {
  direction: Direction,
  page_size: PageSize,
  // What was inserted before the first fetch. The listing's existing items were there too.
  setup: List<Insertion<Item>>,
  steps: List<Step<Item, Cursor>>,
  fault: Fault<Item, Cursor, Failure>,
  // Turns cut a walk into legs. The fault is about one of them, which follows this many turns.
  turns: List<Turn<Cursor>> = [],
  faulty_leg: Size = 0,
  // If a walk that turned or was cut short skipped an item, the first in that leg that belongs
  // after it, if any.
  skipped_to: Item? = none,
  // If any walk skipped an item, the nearest on each side of it that the leg showed, among those
  // that were there for the whole walk.
  shown_before: Item? = none,
  shown_after: Item? = none,
}

// The walk turned on the page at this position in the story's steps. The next fetch went in this
// direction, and sent the page's way back. If there was none, the walk ended.
pub data Turn<Cursor: Owned> { step: Size, direction: Direction, cursor: Cursor? }

Story<Item: Equal + Copy + Owned + Shown, Cursor: Owned + Shown, Failure: Owned + Shown> is Shown {
  fn text(self) -> Text { telling.tell(self) }
}

// A call of `insert`, and what it returned.
pub data Insertion<Item: Owned> { key: Int, item: Item }

// One thing that was done during a walk. Each fetch used the `next` of the one before it, unless
// the walk turned on that one.
pub type Step<Item: Owned, Cursor: Owned> =
  | fetched(Page<Item, Cursor>)
  | inserted(Insertion<Item>)
  | deleted(Item)

// What went wrong in one leg. A leg after a turn begins with the page that it turned on.
pub type Fault<Item: Owned, Cursor: Owned, Failure: Owned> =
  // It was there for the whole walk, and the leg passed its place without showing it.
  | skipped(Item)
  // It was there for the whole walk, and appeared more than once.
  | repeated(Item)
  // Both were there for the whole walk. The first appeared before the second, and belongs after it.
  | misordered(Item, Item)
  // This cursor came around again, with no new item since it was last sent.
  | stuck(Cursor)
  // This many pages in a row had no new item, and the last of them still had a cursor.
  | endless(Int)
  // It appeared, though it wasn't in the listing at any time during the walk.
  | unknown(Item)
  // The fetch after the story's last step failed.
  | fetch_failed(Failure)

// Why a check is refused: the listing can't be judged as it was described, or within the check's
// calls or time.
pub type Misuse =
  // Two existing items are equal, or `insert` returned one equal to another in the listing.
  | indistinct_items
  // No edit could be made, since no page boundary fell among the inserted items of a walk that has
  // edits, though there were over three pages' worth. Or no turn could be made, since no walk that
  // was to turn had a second page with items.
  | never_paged(Direction, PageSize)
  // Walks were left out for `max_calls`, and the others didn't land a tie, an insertion and a
  // deletion on each side of these pages' boundaries, or make a turn that was asked for.
  | too_few_calls(Direction, PageSize)
  // `max_calls` cut a walk short after this many pages in a row with no new item. That's over 100,
  // and more than any finished walk had, so the listing may never end.
  | idle_at_limit(Int)
  // The check's time ran out, or it was canceled, before it had found a fault.
  | interrupted

Misuse is Shown {
  fn text(self) -> Text {
    match self {
      :indistinct_items => "two items in the listing are equal, so give each an id"
      :never_paged(direction, size) =>
        "asked for {direction} pages of {size}, the listing never broke a page among the "
          + "inserted items, so set page_sizes to the sizes that it serves"
      :too_few_calls(direction, size) => "max_calls is too small for a proper check of {direction} pages of {size}, so raise the limit"
      :idle_at_limit(pages) =>
        "the calls ran out after {pages} pages in a row with no new item, so raise max_calls or "
          + "lower max_idle_pages"
      :interrupted => "the check was interrupted by a deadline or a cancel, so it has no verdict"
    }
  }
}
