// Makes a check's insertions and deletions, and keeps track of them, so that it deletes only what
// it inserted and can leave the listing as it was.

import ./paging { Insertion, Listing, Misuse }

pub type Stock<L: Listing> {
  // The items that were there before the check.
  pub readonly existing: Set<L.Item>,
  // Each item that has been inserted for this walk, with its key, even if it has since been
  // deleted.
  pub readonly keys: Map<L.Item, Int>,
  // Those that haven't been deleted.
  pub readonly planted: Set<L.Item>,
}

pub fn Stock.new(existing: [L.Item]) -> Stock<L> {
  Stock { existing: Set.of(existing), keys: Map(), planted: Set() }
}

// Whether the item has been in the listing at any time since the walk was set up.
pub fn Stock.knows(self, item: L.Item) -> Bool { @keys.has(item) or @existing.has(item) }

pub fn Stock.insert(edit self, edit listing: L, key: Size) -> Insertion<L.Item> {
  item = listing.insert(key)

  // Two equal items would be taken for one that's repeated, and deleting one might delete the
  // other.
  if @existing.has(item) or not @planted.add(item) { fail Misuse.indistinct_items }
  @keys[item] = key
  Insertion { key, item }
}

// Deletes the item if it's one that was planted and is still there, and says whether it was.
pub fn Stock.delete(edit self, edit listing: L, item: L.Item) -> Bool {
  if not @planted.has(item) { return false }
  listing.delete(item)
  @planted.swap_remove(item)
  true
}

// Ends a walk, by deleting all that's still planted. If some deletions fail, it tries the rest, and
// then fails as the first did.
pub fn Stock.clear(edit self, edit listing: L) {
  var first_failure: L.Failure? = none
  for item in @planted {
    as_cleanup(() => listing.delete(item)) catch failure {
      if first_failure is none { first_failure = failure }
    }
  }

  @keys.clear()
  @planted.clear()
  if take first_failure is some(failure) { fail failure }
}
