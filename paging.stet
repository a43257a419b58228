// Tests any paged listing for skipped, repeated and misordered items, by planting ties, insertions
// and deletions right at its page boundaries.

pub module

// The items are in the order of the walk. `next` is none if this is the last page.
pub data Page<Item: Owned, Cursor: Owned> { items: List<Item>, next: Cursor? }

// One thing that was done during a walk. Each fetch used the `next` of the one before it.
pub type Step<Item: Owned, Cursor: Owned> =
  | fetched(Page<Item, Cursor>)
  | inserted(Item)
  | deleted(Item)

pub type Fault<Item: Owned> =
  // It was there for the whole walk, and was on no page.
  | skipped(Item)
  // It was there for the whole walk, and appeared more than once.
  | repeated(Item)
  // Both were there for the whole walk. The first appeared before the second, and belongs after it.
  | misordered(Item, Item)
