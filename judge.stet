// Decides whether a finished walk showed what it had to. Only a steady item can be blamed, which is
// one that was in the listing for the whole walk.

import ./paging { Fault, Step }

// `precedes(a, b)` says that this walk has to show a before b. A repeat is reported first, since it
// usually breaks the order too.
pub fn find_fault<Item: Key + Copy + Owned, Cursor: Owned, Failure: Owned>(
  at_start: [Item],
  steps: [Step<Item, Cursor>],
  precedes: fn(Item, Item) -> Bool,
) -> Fault<Item, Cursor, Failure>? {
  spec has_repeat = any item in at_start {
    is_steady(at_start, steps, item) and times_shown(steps, item) > 1
  }

  spec has_skip = any item in at_start {
    is_steady(at_start, steps, item) and times_shown(steps, item) == 0
  }

  // A walk passes exactly when it showed each steady item once, and in order.
  claim (result is none) == is_faultless(at_start, steps, precedes)

  // Every accusation is true, and none is about an item that came or went during the walk.
  claim if result is some(fault) { is_fair(fault, at_start, steps, precedes) }

  // A repeat is reported before a skip, and a skip before a wrong order.
  claim (result is some(:repeated(_))) == has_repeat
  claim (result is some(:skipped(_))) == (has_skip and not has_repeat)
  claim if result is not none and not has_repeat and not has_skip {
    result is some(:misordered(_, _))
  }

  steady = steady_items(at_start, steps)
  shown = steps.flat_map(step => items_of(step)).filter(item => steady.has(item))
  prove shown == steady_sequence(at_start, steps)
  prove every item in at_start {
    if steady.has(item) {
      shown.count(each => each == item) == times_shown(steps, item)
    }
  }

  if first_repeat(shown) is some(item) { return :repeated(item) }

  seen = Set.of(shown)
  for item in at_start {
    if steady.has(item) and not seen.has(item) { return :skipped(item) }
  }

  for i in 1..shown.size {
    if precedes(shown[i], shown[i - 1]) { return :misordered(shown[i - 1], shown[i]) }
  }

  none
}

// The judge only compares neighbors. That's enough if the ordering and its ties are transitive, as
// they are when it compares sort keys: then no two steady items of a walk that passes are out of
// order.
pub proof fn neighbors_are_enough<Item: Equal + Owned, Cursor: Owned>(
  at_start: [Item],
  steps: [Step<Item, Cursor>],
  precedes: fn(Item, Item) -> Bool,
) {
  sequence = steady_sequence(at_start, steps)

  require is_faultless(at_start, steps, precedes)
  require every a in sequence {
    every b in sequence {
      every c in sequence {
        if precedes(a, c) { precedes(a, b) or precedes(b, c) }
      }
    }
  }

  claim every late in 0..sequence.size {
    every early in 0..late { not precedes(sequence[late], sequence[early]) }
  }
}

pub fn first_repeat<Item: Key + Copy + Owned>(items: [Item]) -> Item? {
  claim if result is some(item) {
    items.has(item) and items.count(each => each == item) > 1
  } else {
    every item in items { items.count(each => each == item) == 1 }
  }

  var seen = Set<Item>()
  for at, item in items {
    invariant every other: Item {
      items[..at].count(each => each == other) == if seen.has(other) { 1 } else { 0 }
    }

    if not seen.add(item) { return item }
  }

  none
}

// An item that's deleted and then inserted again, as when an id is reused, isn't steady.
fn steady_items<Item: Key + Copy + Owned, Cursor: Owned>(
  at_start: [Item],
  steps: [Step<Item, Cursor>],
) -> Set<Item> {
  claim every item: Item { result.has(item) == is_steady(at_start, steps, item) }

  var steady = Set.of(at_start)
  for step in steps {
    if step is :deleted(item) { steady.swap_remove(item) }
  }

  steady
}

fn items_of<Item: Copy + Owned, Cursor: Owned>(step: Step<Item, Cursor>) -> List<Item> {
  if step is :fetched(page) { page.items } else { [] }
}

// The claims above are written in these terms, which share no code with what they check.

pub spec fn is_faultless<Item: Equal + Owned, Cursor: Owned>(
  at_start: [Item],
  steps: [Step<Item, Cursor>],
  precedes: fn(Item, Item) -> Bool,
) -> Bool {
  sequence = steady_sequence(at_start, steps)
  (every item in at_start {
    if is_steady(at_start, steps, item) { times_shown(steps, item) == 1 }
  }) and every i in 1..sequence.size { not precedes(sequence[i], sequence[i - 1]) }
}

pub spec fn is_fair<Item: Equal + Owned, Cursor: Owned, Failure: Owned>(
  fault: Fault<Item, Cursor, Failure>,
  at_start: [Item],
  steps: [Step<Item, Cursor>],
  precedes: fn(Item, Item) -> Bool,
) -> Bool {
  sequence = steady_sequence(at_start, steps)
  match fault {
    :skipped(item) => is_steady(at_start, steps, item) and times_shown(steps, item) == 0
    :repeated(item) => is_steady(at_start, steps, item) and times_shown(steps, item) > 1
    :misordered(early, late) => is_steady(at_start, steps, early)
      and is_steady(at_start, steps, late)
      and precedes(late, early)
      and any i in 1..sequence.size { sequence[i - 1] == early and sequence[i] == late }
    else => false
  }
}

spec fn is_steady<Item: Equal + Owned, Cursor: Owned>(
  at_start: [Item],
  steps: [Step<Item, Cursor>],
  item: Item,
) -> Bool {
  at_start.has(item) and not steps.any(step => step is :deleted(gone) and gone == item)
}

spec fn all_shown<Item: Owned, Cursor: Owned>(steps: [Step<Item, Cursor>]) -> [Item] {
  steps.flat_map(step => if step is :fetched(page) { page.items } else { [] })
}

spec fn times_shown<Item: Equal + Owned, Cursor: Owned>(
  steps: [Step<Item, Cursor>],
  item: Item,
) -> Int {
  all_shown(steps).count(shown => shown == item)
}

spec fn steady_sequence<Item: Equal + Owned, Cursor: Owned>(
  at_start: [Item],
  steps: [Step<Item, Cursor>],
) -> [Item] {
  all_shown(steps).filter(item => is_steady(at_start, steps, item))
}
