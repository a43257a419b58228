// The insertions and deletions that can be made between two pages. They're described relative to
// the boundary, so that they still land on it when the listing has other items.

import ./paging { PageSize }

// Boundaries are counted from 1, in the order that a leg reaches them, so the one that a turn
// crosses is the next leg's first. Only those that follow an inserted item count.
pub data Edit { leg: Int = 0, boundary: Int, change: Change }

// To fill a place is to insert a whole page of items there.
pub type Change = delete(Victims) | insert(Place) | fill(Place)

pub fn Change.insertions(self, page_size: PageSize) -> Size {
  match self {
    :delete(_) => 0
    :insert(_) => 1
    :fill(_) => page_size
  }
}

// A cursor points to either the last item shown or the next one due, so both are deleted in turn.
pub type Victims =
  | last_shown
  | next_due
  | first_on_page
  | whole_page
  | all_due
  // If the ordering leaves the due items tied, any of them may be the listing's next. When it isn't
  // `next_due`, it's one of these, and `next_due` is left to be skipped.
  | other_due
  | next_page

// Low keys may come first or last, so each place is tried on both sides.
pub type Place = tied_with_last | tied_with_next | just_below | just_above | lowest | highest

// Where a walk stands between two pages. Both lists are in the order of the leg, so at a turn the
// page is read the other way.
pub data Boundary<Item: Owned> {
  page: List<Item> where not it.is_empty(),
  // The inserted items that later pages have yet to show.
  due: List<Item>,
}

fn Boundary.last_shown(self) -> read Item { @page[@page.size - 1] }

pub fn Boundary.victims<Item: Copy + Owned>(
  self,
  which: Victims,
  page_size: PageSize,
) -> List<Item> {
  match which {
    :last_shown => [@last_shown()]
    :next_due => @due.first_items(1)
    :first_on_page => @page.first_items(1)
    :whole_page => @page
    :all_due => @due
    :other_due => @due[min(1, @due.size)..]
    :next_page => @due.first_items(page_size)
  }
}

// The key to insert, or none if there's no such place, as below zero. `keys` has the key of each
// inserted item.
pub fn Boundary.key_at<Item: Key + Copy + Owned>(
  self,
  place: Place,
  keys: Map<Item, Int>,
) -> Size? {
  key = match place {
    :tied_with_last => try keys.get(@last_shown())
    :tied_with_next => try keys.get(try @due.first())
    :just_below => (try keys.get(@last_shown())) - 1
    :just_above => (try keys.get(@last_shown())) + 1
    :lowest => (try keys.values().min()) - 1
    :highest => (try keys.values().max()) + 1
  }

  Size.of(key)
}
