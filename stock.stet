// Makes one walk's insertions and deletions, and keeps track of them, so that it deletes only what
// it inserted and can leave the listing as it was.

import ./paging { Insertion, Listing, Misuse }

pub type Stock<Item: Key + Owned> {
  // The items that were there before the check.
  pub readonly existing: Set<Item>,
  // Each item that has been inserted, with its key, even if it has since been deleted.
  pub readonly keys: Map<Item, Int>,
  // Those that haven't been deleted.
  pub readonly planted: Set<Item>,
}

pub fn Stock.new<Item: Key + Copy + Owned>(existing: [Item]) -> Stock<Item> {
  Stock { existing: Set.of(existing), keys: Map(), planted: Set() }
}

// Whether the item has been in the listing at any time since the walk was set up.
pub fn Stock.knows(self, item: Item) -> Bool { @keys.has(item) or @existing.has(item) }

pub fn insert<L: Listing>(
  edit listing: L,
  edit stock: Stock<L.Item>,
  key: Size,
) -> Insertion<L.Item> {
  item = listing.insert(key)

  // Two equal items would be taken for one that's repeated, and deleting one might delete the
  // other.
  if stock.existing.has(item) or not stock.planted.add(item) { fail Misuse.indistinct_items }
  stock.keys[item] = key
  Insertion { key, item }
}

// Deletes the item if it's one that was planted and is still there, and says whether it was.
pub fn delete<L: Listing>(edit listing: L, edit stock: Stock<L.Item>, item: L.Item) -> Bool {
  if not stock.planted.has(item) { return false }
  listing.delete(item)
  stock.planted.swap_remove(item)
  true
}

// Deletes all that's still planted. If some deletions fail, it tries the rest, and then fails as
// the first did.
pub fn clear<L: Listing>(edit listing: L, take stock: Stock<L.Item>) {
  var first_failure: L.Failure? = none
  for item in stock.planted {
    as_cleanup(() => listing.delete(item)) catch failure {
      if first_failure is none { first_failure = failure }
    }
  }

  if take first_failure is some(failure) { fail failure }
}
