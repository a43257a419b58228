// Decides whether a walk showed what it had to. Only a steady item can be blamed, which is
// one that was in the listing for the whole walk. Turns cut a walk into legs, which are counted
// from 0 and judged one at a time.

import ./paging { Fault, Page, Step, Turn }

pub data Finding<Item: Owned, Cursor: Owned, Failure: Owned> {
  leg: Size,
  fault: Fault<Item, Cursor, Failure>,
  skipped_to: Item? = none,
  shown_before: Item? = none,
  shown_after: Item? = none,
}

// `precedes(a, b)` says that the first leg has to show a before b. A walk is finished if it ended
// on a last page, or at a turn that found no way back. Otherwise its last leg is judged like one
// that's cut short by a turn.
pub fn find_fault<Item: Key + Copy + Owned, Cursor: Owned, Failure: Owned>(
  at_start: [Item],
  steps: [Step<Item, Cursor>],
  turns: [Turn<Cursor>],
  is_finished: Bool,
  precedes: fn(Item, Item) -> Bool,
) -> Finding<Item, Cursor, Failure>? {
  // A walk passes exactly when each leg showed the steady items on its way once, and in order.
  claim (result is none) == is_faultless(at_start, steps, turns, is_finished, precedes)

  // Every accusation is true, and none is about an item that came or went during the walk.
  claim if result is some(found) {
    is_fair(found.fault, at_start, steps, turns, is_finished, found.leg, precedes)
  }

  // It's about the earliest faulty leg, and is that leg's most pressing fault.
  claim if result is some(found) {
    (every leg in 0..found.leg {
      leg_passes(at_start, steps, turns, is_finished, leg, precedes)
    }) and comes_first(found.fault, at_start, steps, turns, is_finished, found.leg, precedes)
  }

  claim if result is some(found) and found.skipped_to is some(other) {
    found.fault is :skipped(item)
      and steady_sequence(at_start, steps, turns, found.leg).has(other)
      and is_before(precedes, found.leg, item, other)
  }

  steady = steady_items(at_start, steps)
  var behind = Set<Item>()
  for leg in 0..turns.size + 1 {
    invariant every done in 0..leg {
      leg_passes(at_start, steps, turns, is_finished, done, precedes)
    }

    invariant every item: Item {
      behind.has(item) == is_still_ahead(at_start, steps, turns, leg - 1, item)
    }

    shown = items_in_leg(steps, turns, leg).filter(item => steady.has(item))
    prove shown == steady_sequence(at_start, steps, turns, leg)

    seen = Set.of(shown)
    unshown =
      at_start.filter(item => steady.has(item) and not seen.has(item) and not behind.has(item))
    prove every item: Item {
      unshown.has(item) == is_still_ahead(at_start, steps, turns, leg, item)
    }

    is_complete = if leg == turns.size {
      is_finished
    } else {
      turning_page(steps, turns[leg]).next is none
    }

    prove is_complete == ends_on_last_page(steps, turns, is_finished, leg)
    prove every item in shown { at_start.has(item) and is_steady(at_start, steps, item) }
    prove every item in unshown { at_start.has(item) and is_steady(at_start, steps, item) }

    found = fault_in_leg<Item, Cursor, Failure>(shown, unshown, is_complete, leg, precedes)
    prove (found is none) == leg_passes(at_start, steps, turns, is_finished, leg, precedes)
    if take found is some(fault) {
      prove is_fair(fault, at_start, steps, turns, is_finished, leg, precedes)
      prove if is_transitive(at_start, precedes) { is_transitive(shown + unshown, precedes) } by {
        prove every item in shown + unshown { at_start.has(item) }
      }

      prove comes_first(fault, at_start, steps, turns, is_finished, leg, precedes)
      :skipped(item) = fault else return Finding { leg, fault }
      (shown_before, shown_after) = nearest(shown, item, leg, precedes)
      var skipped_to: Item? = none
      if not turns.is_empty() or not is_finished {
        skipped_to = shown.first_where(other => precedes_in(leg, precedes, item, other))
      }

      return Finding { leg, fault, skipped_to, shown_before, shown_after }
    }

    // What one leg still has ahead is behind the next.
    behind = Set.of(unshown)
  }

  none
}

// `unshown` has the items that are still ahead. A repeat is reported first, since it usually breaks
// the order too.
fn fault_in_leg<Item: Key + Copy + Owned, Cursor: Owned, Failure: Owned>(
  shown: [Item],
  unshown: [Item],
  is_complete: Bool,
  leg: Size,
  precedes: fn(Item, Item) -> Bool,
) -> Fault<Item, Cursor, Failure>? {
  claim (result is some(:repeated(_))) == has_repeat(shown)
  claim (result is none)
    == (not has_repeat(shown)
      and (every i in 1..shown.size { not is_before(precedes, leg, shown[i], shown[i - 1]) })
      and every item in unshown {
        not is_complete
          and not (shown.last() is some(last) and is_before(precedes, leg, item, last))
      })

  claim if result is some(fault) {
    match fault {
      :repeated(item) => shown.has(item) and shown.count(each => each == item) > 1
      :skipped(item) => unshown.has(item)
        and (is_complete or any other in shown { is_before(precedes, leg, item, other) })
      :misordered(early, late) => is_before(precedes, leg, late, early)
        and any i in 1..shown.size { shown[i - 1] == early and shown[i] == late }
      else => false
    }
  }

  claim if result is some(:misordered(_, _))
      and (is_complete or is_transitive(shown + unshown, precedes)) {
    every item in unshown {
      not is_complete and every other in shown { not is_before(precedes, leg, item, other) }
    }
  }

  if first_repeat(shown) is some(item) { return :repeated(item) }

  if is_complete {
    if unshown.first() is some(item) { return :skipped(item) }
  } else if not shown.is_empty() {
    reached = shown[furthest(shown, leg, precedes)]
    if unshown.first_where(item => precedes_in(leg, precedes, item, reached)) is some(item) {
      return :skipped(item)
    }
  }

  for i in 1..shown.size {
    if precedes_in(leg, precedes, shown[i], shown[i - 1]) {
      return :misordered(shown[i - 1], shown[i])
    }
  }

  none
}

// The position of the item that the leg got furthest with. Comparing with just that one keeps a
// leg's cost in proportion to the listing's size.
fn furthest<Item: Owned>(shown: [Item], leg: Size, precedes: fn(Item, Item) -> Bool) -> Size {
  proved require not shown.is_empty()
  claim result < shown.size
  claim if every i in 1..shown.size { not is_before(precedes, leg, shown[i], shown[i - 1]) } {
    result == shown.size - 1
  }

  claim if is_transitive(shown, precedes) {
    every other in shown { not is_before(precedes, leg, shown[result], other) }
  }

  var best = 0
  for at in 1..shown.size {
    if not precedes_in(leg, precedes, shown[at], shown[best]) { best = at }
  }

  best
}

// The shown items that belong just before this one, and just after it. It's taken to be the last of
// any that it ties with.
fn nearest<Item: Copy + Owned>(
  shown: [Item],
  item: Item,
  leg: Size,
  precedes: fn(Item, Item) -> Bool,
) -> (Item?, Item?) {
  var before: Item? = none, after: Item? = none
  for other in shown {
    if precedes_in(leg, precedes, item, other) {
      if after is some(best) and not precedes_in(leg, precedes, other, best) { continue }
      after = other
    } else {
      if before is some(best) and precedes_in(leg, precedes, other, best) { continue }
      before = other
    }
  }

  (before, after)
}

// Every other leg goes against the first.
fn precedes_in<Item: Owned>(leg: Size, precedes: fn(Item, Item) -> Bool, a: Item, b: Item) -> Bool {
  if leg % 2 == 0 { precedes(a, b) } else { precedes(b, a) }
}

// A leg after a turn begins with the page that it turned on, read the other way.
fn items_in_leg<Item: Copy + Owned, Cursor: Owned>(
  steps: [Step<Item, Cursor>],
  turns: [Turn<Cursor>],
  leg: Size,
) -> List<Item> {
  claim result == shown_in_leg(steps, turns, leg)

  end = if leg < turns.size { turns[leg].step + 1 } else { steps.size }
  if leg == 0 { return steps[..end].flat_map(step => items_of(step)) }

  turn = turns[leg - 1]
  turning_page(steps, turn).items.reversed()
    + steps[turn.step + 1..end].flat_map(step => items_of(step))
}

fn turning_page<Item: Owned, Cursor: Owned>(
  steps: [Step<Item, Cursor>],
  turn: Turn<Cursor>,
) -> read Page<Item, Cursor> {
  :fetched(page) = steps[turn.step] else panic("a walk only turns on a page")
  page
}

// The judge only compares neighbors, and the furthest item with those that weren't shown. That's
// enough if the ordering and its ties are transitive, as they are when it compares sort keys: then
// no two steady items of a leg that passes are out of order, and it skipped none.
pub proof fn neighbors_are_enough<Item: Equal + Owned, Cursor: Owned>(
  at_start: [Item],
  steps: [Step<Item, Cursor>],
  turns: [Turn<Cursor>],
  is_finished: Bool,
  leg: Size,
  precedes: fn(Item, Item) -> Bool,
) {
  sequence = steady_sequence(at_start, steps, turns, leg)

  require leg_passes(at_start, steps, turns, is_finished, leg, precedes)
  require every a in sequence {
    every b in sequence {
      every c in sequence {
        if is_before(precedes, leg, a, c) {
          is_before(precedes, leg, a, b) or is_before(precedes, leg, b, c)
        }
      }
    }
  }

  claim every late in 0..sequence.size {
    every early in 0..late {
      not is_before(precedes, leg, sequence[late], sequence[early])
    }
  }

  claim if is_transitive(at_start, precedes) {
    every item in at_start {
      not is_skipped(at_start, steps, turns, is_finished, leg, precedes, item)
    }
  }
}

pub fn first_repeat<Item: Key + Copy + Owned>(items: [Item]) -> Item? {
  claim if result is some(item) {
    items.has(item) and items.count(each => each == item) > 1
  } else {
    every item in items { items.count(each => each == item) == 1 }
  }

  var seen = Set<Item>()
  for at, item in items {
    invariant every other: Item {
      items[..at].count(each => each == other) == if seen.has(other) { 1 } else { 0 }
    }

    if not seen.add(item) { return item }
  }

  none
}

// An item that's deleted and then inserted again, as when an id is reused, isn't steady.
fn steady_items<Item: Key + Copy + Owned, Cursor: Owned>(
  at_start: [Item],
  steps: [Step<Item, Cursor>],
) -> Set<Item> {
  claim every item: Item { result.has(item) == is_steady(at_start, steps, item) }

  var steady = Set.of(at_start)
  for step in steps {
    if step is :deleted(item) { steady.swap_remove(item) }
  }

  steady
}

fn items_of<Item: Copy + Owned, Cursor: Owned>(step: Step<Item, Cursor>) -> List<Item> {
  if step is :fetched(page) { page.items } else { [] }
}

// The claims above are written in these terms, which share no code with what they check.

pub spec fn is_faultless<Item: Equal + Owned, Cursor: Owned>(
  at_start: [Item],
  steps: [Step<Item, Cursor>],
  turns: [Turn<Cursor>],
  is_finished: Bool,
  precedes: fn(Item, Item) -> Bool,
) -> Bool {
  every leg in 0..turns.size + 1 {
    leg_passes(at_start, steps, turns, is_finished, leg, precedes)
  }
}

// No steady item is shown twice, or right after one that it should precede. None is left ahead if
// the leg ended on a last page, and otherwise none that belongs before the last one shown.
spec fn leg_passes<Item: Equal + Owned, Cursor: Owned>(
  at_start: [Item],
  steps: [Step<Item, Cursor>],
  turns: [Turn<Cursor>],
  is_finished: Bool,
  leg: Int,
  precedes: fn(Item, Item) -> Bool,
) -> Bool {
  sequence = steady_sequence(at_start, steps, turns, leg)
  not has_repeat(sequence)
    and (every i in 1..sequence.size { not is_before(precedes, leg, sequence[i], sequence[i - 1]) })
    and every item in at_start {
      if is_still_ahead(at_start, steps, turns, leg, item) {
        not ends_on_last_page(steps, turns, is_finished, leg)
          and not (sequence.last() is some(last) and is_before(precedes, leg, item, last))
      }
    }
}

pub spec fn is_fair<Item: Equal + Owned, Cursor: Owned, Failure: Owned>(
  fault: Fault<Item, Cursor, Failure>,
  at_start: [Item],
  steps: [Step<Item, Cursor>],
  turns: [Turn<Cursor>],
  is_finished: Bool,
  leg: Int,
  precedes: fn(Item, Item) -> Bool,
) -> Bool {
  sequence = steady_sequence(at_start, steps, turns, leg)
  0 <= leg <= turns.size and match fault {
    :skipped(item) => is_steady(at_start, steps, item)
      and is_skipped(at_start, steps, turns, is_finished, leg, precedes, item)
    :repeated(item) => is_steady(at_start, steps, item) and sequence.count(each => each == item) > 1
    :misordered(early, late) => is_steady(at_start, steps, early)
      and is_steady(at_start, steps, late)
      and is_before(precedes, leg, late, early)
      and any i in 1..sequence.size { sequence[i - 1] == early and sequence[i] == late }
    else => false
  }
}

// A repeat is reported before a skip, and a skip before a wrong order.
spec fn comes_first<Item: Equal + Owned, Cursor: Owned, Failure: Owned>(
  fault: Fault<Item, Cursor, Failure>,
  at_start: [Item],
  steps: [Step<Item, Cursor>],
  turns: [Turn<Cursor>],
  is_finished: Bool,
  leg: Int,
  precedes: fn(Item, Item) -> Bool,
) -> Bool {
  (fault is :repeated(_)) == has_repeat(steady_sequence(at_start, steps, turns, leg))
    and if fault is :misordered(_, _)
        and (ends_on_last_page(steps, turns, is_finished, leg)
          or is_transitive(at_start, precedes)) {
            every item in at_start {
              not is_skipped(at_start, steps, turns, is_finished, leg, precedes, item)
            }
          }
}

spec fn has_repeat<Item: Equal + Owned>(sequence: [Item]) -> Bool {
  any item in sequence { sequence.count(each => each == item) > 1 }
}

spec fn is_skipped<Item: Equal + Owned, Cursor: Owned>(
  at_start: [Item],
  steps: [Step<Item, Cursor>],
  turns: [Turn<Cursor>],
  is_finished: Bool,
  leg: Int,
  precedes: fn(Item, Item) -> Bool,
  item: Item,
) -> Bool {
  is_still_ahead(at_start, steps, turns, leg, item)
    and (ends_on_last_page(steps, turns, is_finished, leg)
      or any other in steady_sequence(at_start, steps, turns, leg) {
        is_before(precedes, leg, item, other)
      })
}

// Whether the leg had the item ahead of it, and didn't show it. It has ahead every steady item but
// those on its opening page, and those that the leg before still had ahead.
spec fn is_still_ahead<Item: Equal + Owned, Cursor: Owned>(
  at_start: [Item],
  steps: [Step<Item, Cursor>],
  turns: [Turn<Cursor>],
  leg: Int,
  item: Item,
) -> Bool {
  if leg < 0 { return false }
  is_steady(at_start, steps, item)
    and not steady_sequence(at_start, steps, turns, leg).has(item)
    and not is_still_ahead(at_start, steps, turns, leg - 1, item)
}

spec fn ends_on_last_page<Item: Owned, Cursor: Owned>(
  steps: [Step<Item, Cursor>],
  turns: [Turn<Cursor>],
  is_finished: Bool,
  leg: Int,
) -> Bool {
  turn = turns.get(leg) else return is_finished
  steps.get(turn.step) is some(:fetched(page)) and page.next is none
}

spec fn is_before<Item: Owned>(
  precedes: fn(Item, Item) -> Bool,
  leg: Int,
  a: Item,
  b: Item,
) -> Bool {
  if leg % 2 == 0 { precedes(a, b) } else { precedes(b, a) }
}

// The ordering and its ties are transitive, and no two items each belong before the other.
spec fn is_transitive<Item: Owned>(items: [Item], precedes: fn(Item, Item) -> Bool) -> Bool {
  every a in items {
    every c in items {
      if precedes(a, c) {
        not precedes(c, a) and every b in items { precedes(a, b) or precedes(b, c) }
      }
    }
  }
}

spec fn is_steady<Item: Equal + Owned, Cursor: Owned>(
  at_start: [Item],
  steps: [Step<Item, Cursor>],
  item: Item,
) -> Bool {
  at_start.has(item) and not steps.any(step => step is :deleted(gone) and gone == item)
}

spec fn all_shown<Item: Owned, Cursor: Owned>(steps: [Step<Item, Cursor>]) -> [Item] {
  steps.flat_map(step => if step is :fetched(page) { page.items } else { [] })
}

// All that the leg showed, from its opening page up to the page that the next turn was made on.
spec fn shown_in_leg<Item: Owned, Cursor: Owned>(
  steps: [Step<Item, Cursor>],
  turns: [Turn<Cursor>],
  leg: Int,
) -> [Item] {
  so_far = if turns.get(leg) is some(closing) { steps.first_items(closing.step + 1) } else { steps }
  turn = turns.get(leg - 1) else return all_shown(so_far)
  some(:fetched(opening)) = so_far.get(turn.step) else return []
  opening.items.reversed() + all_shown(so_far[turn.step + 1..])
}

spec fn steady_sequence<Item: Equal + Owned, Cursor: Owned>(
  at_start: [Item],
  steps: [Step<Item, Cursor>],
  turns: [Turn<Cursor>],
  leg: Int,
) -> [Item] {
  shown_in_leg(steps, turns, leg).filter(item => is_steady(at_start, steps, item))
}
