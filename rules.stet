// What makes a verdict right, in terms of the calls that were really made. It's only for claims,
// and shares no code with what they check.

import ./calls { Record }
import ./hazards { Hazard }
import ./judge
import ./paging { Direction, Fault, Listing, Step, Story }
import ./walk { Trial }

type RecordOf<L: Listing> = Record<L.Item, L.Cursor, L>

// The walk started with the trial's keys, and went in its direction and at its page size.
pub spec fn is_walk_of<L: Listing>(record: RecordOf<L>, trial: Trial) -> Bool {
  record.setup.map(insertion => insertion.key) == trial.keys
    and record.was_asked_for(trial.direction, trial.page_size)
}

// The walk was finished, and had this hazard. That a tie landed is only tested.
pub spec fn has_landed<L: Listing>(record: RecordOf<L>, hazard: Hazard) -> Bool {
  record.reached_its_end() and match hazard {
    :tie => true
    :insertion => record.has_insertion()
    :deletion => record.has_deletion()
    :last_deleted => deleted_a_last_item(record.steps)
    :next_deleted => not deleted_a_last_item(record.steps)
      and any at in record.next_deletions { is_between_fetches(record.steps, at) }
    :turn => record.has_turn()
  }
}

// The only edit between two pages deleted the last item of the first.
pub spec fn deleted_a_last_item<Item: Equal + Owned, Cursor: Owned>(
  steps: [Step<Item, Cursor>],
) -> Bool {
  any at in 0..steps.size { deletes_last_item(steps, at) }
}

pub spec fn deletes_last_item<Item: Equal + Owned, Cursor: Owned>(
  steps: [Step<Item, Cursor>],
  at: Int,
) -> Bool {
  is_between_fetches(steps, at)
    and steps.get(at - 1) is some(:fetched(page))
    and steps.get(at) is some(:deleted(item))
    and page.items.last() == item
}

pub spec fn is_between_fetches<Item: Owned, Cursor: Owned>(
  steps: [Step<Item, Cursor>],
  at: Int,
) -> Bool {
  steps.get(at - 1) is some(:fetched(_)) and steps.get(at + 1) is some(:fetched(_))
}

// The walk hasn't turned, and has yet to show this item and at least one other. Each of those
// belongs after it.
pub spec fn is_due_next<L: Listing>(
  record: RecordOf<L>,
  existing: [L.Item],
  listing: L,
  item: L.Item,
) -> Bool {
  record.last_fetch is some(last)
    and record.turns.is_empty()
    and is_due<L>(record, existing, item)
    and (any other: L.Item { other != item and is_due<L>(record, existing, other) })
    and every other: L.Item {
      if other != item and is_due<L>(record, existing, other) {
        belongs_before(listing, last.start, item, other)
      }
    }
}

// The item is in the listing, and no page has shown it.
pub spec fn is_due<L: Listing>(record: RecordOf<L>, existing: [L.Item], item: L.Item) -> Bool {
  (existing.has(item) or record.surplus(item) > 0) and not was_shown(record.steps, item)
}

pub spec fn was_shown<Item: Equal + Owned, Cursor: Owned>(
  steps: [Step<Item, Cursor>],
  item: Item,
) -> Bool {
  steps.any(step => step is :fetched(page) and page.items.has(item))
}

// As far as the walk went, each leg showed the steady items on its way once and in order.
pub spec fn has_passed<L: Listing>(record: RecordOf<L>, existing: [L.Item]) -> Bool {
  last = record.last_fetch else return record.setup.is_empty() and record.steps.is_empty()
  judge.is_faultless(
    at_start<L>(record, existing),
    record.steps,
    record.turns,
    record.reached_its_end(),
    (a, b) => belongs_before(last.listing, last.start, a, b),
  )
}

// The story has just this walk's calls and turns, in order. If it blames an item, the item really
// was at fault in the leg that the story names, and the walk was finished unless it might be cut
// short.
pub spec fn is_told_by<L: Listing>(
  record: RecordOf<L>,
  existing: [L.Item],
  may_be_cut_short: Bool,
  story: Story<L.Item, L.Cursor, L.Failure>,
) -> Bool {
  story.setup == record.setup
    and story.steps == record.steps
    and story.turns == record.turns
    and record.was_asked_for(story.direction, story.page_size)
    and if story.fault is :skipped(_) | :repeated(_) | :misordered(_, _) {
      is_at_fault<L>(record, existing, story.faulty_leg, story.fault)
        and (record.reached_its_end() or may_be_cut_short)
    }
}

pub spec fn is_at_fault<L: Listing>(
  record: RecordOf<L>,
  existing: [L.Item],
  leg: Int,
  fault: Fault<L.Item, L.Cursor, L.Failure>,
) -> Bool {
  record.last_fetch is some(last)
    and judge.is_fair(
      fault,
      at_start<L>(record, existing),
      record.steps,
      record.turns,
      record.reached_its_end(),
      leg,
      (a, b) => belongs_before(last.listing, last.start, a, b),
    )
}

pub spec fn at_start<L: Listing>(record: RecordOf<L>, existing: [L.Item]) -> [L.Item] {
  record.setup.map(insertion => insertion.item) + existing
}

// Tied items belong in either order, whether `comes_before` is true both ways or neither.
spec fn belongs_before<L: Listing>(listing: L, direction: Direction, a: L.Item, b: L.Item) -> Bool {
  listing.comes_before(a, b) != listing.comes_before(b, a)
    and listing.comes_before(a, b) == (direction is :forward)
}
