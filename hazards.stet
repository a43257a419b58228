// Finds what a walk really landed on its page boundaries, which may be less than was planned.

import ./paging { Page, PageSize, Step, Turn }
import ./rules

pub type Hazard =
  | tie
  | insertion
  | deletion
  // The only edit at a boundary deleted the page's last item.
  | last_deleted
  // Or it deleted the item due next, while another lay beyond it. No walk counts for both.
  | next_deleted
  | turn

// `keys` has the key of each inserted item. Ties are only looked for in a walk that didn't turn.
// `next_deletions` has the positions of steps that deleted the item due next.
pub fn landed<Item: Key + Copy + Owned, Cursor: Owned>(
  steps: [Step<Item, Cursor>],
  turns: [Turn<Cursor>],
  keys: Map<Item, Int>,
  page_size: PageSize,
  next_deletions: [Size],
) -> List<Hazard> {
  claim result.has(:last_deleted) == rules.deleted_a_last_item(steps)
  claim if result.has(:next_deleted) {
    not result.has(:last_deleted)
      and any at in next_deletions { rules.is_between_fetches(steps, at) }
  }

  is_last_deleted = has_last_deleted(steps)
  Hazard.all.filter(hazard => match hazard {
    :tie => turns.is_empty() and has_tie(steps, keys, page_size)
    :insertion => steps.any(step => step is :inserted(_))
    :deletion => steps.any(step => step is :deleted(_))
    :last_deleted => is_last_deleted
    :next_deleted => not is_last_deleted and next_deletions.any(at => is_only_edit(steps, at))
    :turn => turns.any(turn => turn.cursor is not none)
  })
}

fn has_last_deleted<Item: Equal + Owned, Cursor: Owned>(steps: [Step<Item, Cursor>]) -> Bool {
  claim result == rules.deleted_a_last_item(steps)

  for at, step in steps {
    :deleted(item) = step else continue
    if is_only_edit(steps, at) and steps[at - 1] is :fetched(page) and page.items.last() == item {
      return true
    }
  }

  false
}

fn is_only_edit<Item: Owned, Cursor: Owned>(steps: [Step<Item, Cursor>], at: Size) -> Bool {
  steps.get(at - 1) is some(:fetched(_)) and steps.get(at + 1) is some(:fetched(_))
}

// Whether a boundary fell between two inserted items with one key. A listing may avoid that by
// stretching the page to the end of their tie, so that counts too.
fn has_tie<Item: Key + Copy + Owned, Cursor: Owned>(
  steps: [Step<Item, Cursor>],
  keys: Map<Item, Int>,
  page_size: PageSize,
) -> Bool {
  var last_key: Int? = none
  for step in steps {
    :fetched(Page { items, .. }) = step else continue
    if items.is_empty() { continue }
    if last_key is some(key) and keys.get(items[0]) == key { return true }

    last_key = keys.get(items[items.size - 1])
    if items.size > page_size
        and last_key is some(key)
        and items[page_size - 1..].all(item => keys.get(item) == key) {
      return true
    }
  }

  false
}
