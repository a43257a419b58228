// Notices when a leg has stopped getting anywhere. Progress is a page with an item that the leg
// hasn't shown before. A cursor may repeat while there is progress, as a server-side scroll's does.

pub type Progress<Item: Key + Owned, Cursor: Key + Owned> {
  pub readonly seen: Set<Item>,
  // The cursors that have been sent, and the number of pages fetched, since the last progress.
  idle_cursors: Set<Cursor>,
  pub readonly idle_pages: Size,
}

pub fn Progress.new() -> Progress<Item, Cursor> {
  claim result.seen.is_empty() and result.idle_pages == 0
  claim every cursor: Cursor { not result.has_come_around(cursor) }

  Progress { seen: Set(), idle_cursors: Set(), idle_pages: 0 }
}

// Records the items that were fetched by sending a cursor.
internal fn Progress.record<Item: Key + Copy + Owned, Cursor: Key + Copy + Owned>(
  edit self,
  sent: Cursor?,
  items: [Item],
) {
  spec is_idle = every item in items { (old @seen).has(item) }

  // A leg has to end, and not send a cursor that has come around.
  proved require if sent is some(cursor) { not @has_come_around(cursor) }

  claim every item: Item {
    @seen.has(item) == ((old @seen).has(item) or items.has(item))
  }

  claim @idle_pages == if is_idle { old @idle_pages + 1 } else { 0 }
  claim every cursor: Cursor {
    @has_come_around(cursor) == (is_idle and (sent == cursor or (old self).has_come_around(cursor)))
  }

  if items.all(item => @seen.has(item)) {
    @idle_pages += 1
    if sent is some(cursor) { @idle_cursors.add(cursor) }
  } else {
    @seen.extend(items)
    @idle_pages = 0
    @idle_cursors.clear()
  }
}

// An item that has just been inserted is new, even if it equals one that was shown and then
// deleted.
pub fn Progress.forget(edit self, item: Item) {
  claim every other: Item {
    @seen.has(other) == (other != item and (old @seen).has(other))
  }

  claim @idle_pages == old @idle_pages
  claim every cursor: Cursor {
    @has_come_around(cursor) == (old self).has_come_around(cursor)
  }

  @seen.swap_remove(item)
}

// Whether this cursor has been sent before, with no progress from that fetch on.
pub fn Progress.has_come_around(self, cursor: Cursor) -> Bool { @idle_cursors.has(cursor) }
