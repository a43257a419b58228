// Puts a story into words. What doesn't bear on the fault is folded away, so that the text stays
// short even when the pages are large or many.

import ./paging { Fault, Insertion, Page, Step, Story, Turn }

// A list that's longer than this is folded.
const most_shown_in_full = 6

// A part of a list: either one entry, by its position, or a number of entries that are left out.
type Part = entry(Size) | gap(Size)

pub fn tell<Item: Equal + Copy + Owned + Shown, Cursor: Owned + Shown, Failure: Owned + Shown>(
  story: Story<Item, Cursor, Failure>,
) -> Text {
  var blamed = blamed_items(story.fault)
  if story.skipped_to is some(item) { blamed.push(item) }

  var lines: List<Text> = ["Walking {story.direction} in pages of {story.page_size}:"]

  for part in folded(story.setup.size, at => blamed.has(story.setup[at].item)) {
    lines.push(match part {
      :entry(at) => "  {insertion_line(story.setup[at])}"
      :gap(count) => "  ... {count} more insertions"
    })
  }

  turns = story.turns.map(turn => next_fetch(story.steps, turn.step))
  var kept = if story.turns.is_empty() {
    first_sightings(story.steps, blamed)
  } else {
    key_steps(story, blamed)
  }

  var in_view = copy blamed
  for (at, item) in around_skip(story) {
    in_view.push(item)
    kept.push(at)

    // The step before has the cursor that led past the skipped item.
    if story.shown_after == item { kept.push(at - 1) }
  }

  for part in folded(story.steps.size, at => kept.has(at) or is_at_edit(story.steps, at)) {
    match part {
      :entry(at) => {
        if turns.find(at) is some(done) { lines.push("  {turn_line(done + 1, story.turns[done])}") }
        lines.push("  {step_line(story.steps[at], in_view)}")
      }
      :gap(count) => lines.push("  ... {count} more steps")
    }
  }

  // The last turn has no page if it found no way back, or its fetch failed.
  if turns.find(story.steps.size) is some(done) {
    lines.push("  {turn_line(done + 1, story.turns[done])}")
  }

  // A walk that was cut short might still have shown the item, so it isn't said never to appear.
  is_plain = story.turns.is_empty() and story.skipped_to is none
  lines.push(if is_plain { conclusion(story.fault) } else { leg_conclusion(story) })
  lines.join("\n")
}

// The position of the first fetch after this step, or the number of steps if there's none.
fn next_fetch<Item: Owned, Cursor: Owned>(steps: [Step<Item, Cursor>], after: Size) -> Int {
  rest = steps[after + 1..]
  after + 1 + (rest.find_where(step => step is :fetched(_)) else rest.size)
}

// Where the faulty leg's steps start and end.
fn faulty_steps<Item: Owned, Cursor: Owned, Failure: Owned>(
  story: Story<Item, Cursor, Failure>,
) -> (Int, Int) {
  leg = story.faulty_leg
  start = if leg == 0 { 0 } else { story.turns[leg - 1].step }
  end = if leg < story.turns.size { story.turns[leg].step + 1 } else { story.steps.size }
  (start, end)
}

// The items that the faulty leg gave on either side of a skipped one, each with its step's
// position.
fn around_skip<Item: Equal + Copy + Owned, Cursor: Owned, Failure: Owned>(
  story: Story<Item, Cursor, Failure>,
) -> List<(Int, Item)> {
  if story.fault is not :skipped(_) { return [] }

  (start, end) = faulty_steps(story)
  var given = List<(Int, Item)>()
  for at in start..end {
    :fetched(page) = story.steps[at] else continue
    for item in page.items { given.push((at, item)) }

    // A leg reads the page that it turned on the other way.
    if at == start and story.faulty_leg > 0 { given.reverse() }
  }

  if given.is_empty() { return [] }
  before = given.find_where(((_, item)) => story.shown_before == item) else 0
  after = given.find_where(((_, item)) => story.shown_after == item) else (given.size - 1)

  // Items that came or went may lie between these two, and be nearer. They weren't compared, so
  // they're kept in view too, as far as a list is shown in full.
  stretch = given[min(before, after)..max(before, after) + 1]
  stretch.first_items(most_shown_in_full / 2) + stretch.last_items(most_shown_in_full / 2)
}

// The positions of the pages to keep in view when a walk has turned: those on either side of each
// turn, and those that show the fault.
fn key_steps<Item: Equal + Copy + Owned, Cursor: Owned + Shown, Failure: Owned>(
  story: Story<Item, Cursor, Failure>,
  blamed: [Item],
) -> List<Int> {
  steps = story.steps
  (start, end) = faulty_steps(story)

  var kept = story.turns.flat_map(turn => [turn.step, next_fetch(steps, turn.step)].list())
  kept += first_sightings(steps, blamed)
  for item in blamed {
    for at in first_sightings(steps[start..end], [item]) {
      kept.push(start + at)

      // The skipped item belongs between this page and the one before, if not within this one.
      if story.skipped_to == item and at > 0 { kept.push(start + at - 1) }
    }
  }

  // The page that gave the cursor the time before. Cursors are compared as the reader sees them.
  if story.fault is :stuck(cursor) {
    before = steps[..steps.size - 1].find_last_where(
      step => step is :fetched(page) and page.next is some(next) and "{next}" == "{cursor}"
    )
    if before is some(at) { kept.push(at) }
  }

  kept
}

// Keeps the first two of `size` entries, the last two, and those that matter.
fn folded(size: Size, matters: fn(Size) -> Bool) -> List<Part> {
  var parts = List<Part>(), at = 0
  while at < size {
    var end = at
    while size > most_shown_in_full and 2 <= end < size - 2 and not matters(end) { end += 1 }

    // A gap of one would take as much room as its entry.
    if end - at > 1 {
      parts.push(:gap(end - at))
      at = end
    } else {
      parts.push(:entry(at))
      at += 1
    }
  }

  parts
}

// The positions of the first two pages that have a blamed item, which are enough to show any fault.
fn first_sightings<Item: Equal + Owned, Cursor: Owned>(
  steps: [Step<Item, Cursor>],
  blamed: [Item],
) -> List<Int> {
  var positions = List<Int>()
  for at, step in steps {
    if step is :fetched(page) and page.items.any(item => blamed.has(item)) { positions.push(at) }
  }

  positions.first_items(2)
}

// Whether this is an edit next to a fetch, or a fetch next to an edit.
fn is_at_edit<Item: Owned, Cursor: Owned>(steps: [Step<Item, Cursor>], at: Size) -> Bool {
  around = steps[max(at - 1, 0)..min(at + 2, steps.size)]
  around.any(step => step is :fetched(_)) and around.any(step => step is not :fetched(_))
}

fn blamed_items<Item: Copy + Owned, Cursor: Owned, Failure: Owned>(
  fault: Fault<Item, Cursor, Failure>,
) -> List<Item> {
  match fault {
    :skipped(item) | :repeated(item) | :unknown(item) => [item]
    :misordered(early, late) => [early, late]
    :stuck(_) | :endless(_) | :fetch_failed(_) => []
  }
}

fn insertion_line<Item: Owned + Shown>(insertion: Insertion<Item>) -> Text {
  "insert {insertion.item}, from key {insertion.key}"
}

fn step_line<Item: Equal + Owned + Shown, Cursor: Owned + Shown>(
  step: Step<Item, Cursor>,
  blamed: [Item],
) -> Text {
  match step {
    :inserted(insertion) => insertion_line(insertion)
    :deleted(item) => "delete {item}"
    :fetched(page) => page_line(page, blamed)
  }
}

fn turn_line<Cursor: Owned + Shown>(number: Int, turn: Turn<Cursor>) -> Text {
  ending = if turn.cursor is some(cursor) {
    "with cursor {cursor}"
  } else {
    "but there was no way back"
  }

  "turn {number} {turn.direction}, {ending}"
}

fn page_line<Item: Equal + Owned + Shown, Cursor: Owned + Shown>(
  page: Page<Item, Cursor>,
  blamed: [Item],
) -> Text {
  items = folded(page.items.size, at => blamed.has(page.items[at])).map(part => match part {
    :entry(at) => "{page.items[at]}"
    :gap(count) => "... {count} more"
  })

  ending = if page.next is some(cursor) { "with next cursor {cursor}" } else { "the last page" }
  "fetch  [{items.join(", ")}], {ending}"
}

fn conclusion<Item: Owned + Shown, Cursor: Owned + Shown, Failure: Owned + Shown>(
  fault: Fault<Item, Cursor, Failure>,
) -> Text {
  match fault {
    :skipped(item) => "Skipped: {item} was there for the whole walk, and never appeared."
    :repeated(item) => "Repeated: {item} was there for the whole walk, and appeared more than once."
    :misordered(early, late) => "Misordered: {early} appeared before {late}, and belongs after it."
    :stuck(cursor) => "Stuck: the cursor {cursor} came around again, with no new item in between."
    :endless(pages) =>
      "Endless: {pages} pages in a row had no new item, which is more than max_idle_pages."
    :unknown(item) => "Unknown: {item} appeared, but it had been deleted before this walk, or `existing` left it out."
    :fetch_failed(failure) => "Failed: the next fetch failed with {failure}"
  }
}

// The conclusion of a walk that turned or was cut short, which only speaks of the faulty leg.
fn leg_conclusion<Item: Owned + Shown, Cursor: Owned + Shown, Failure: Owned + Shown>(
  story: Story<Item, Cursor, Failure>,
) -> Text {
  leg = story.faulty_leg
  going = if story.turns.is_empty() {
    "going {story.direction}"
  } else if leg == 0 {
    "going {story.direction} before turn 1"
  } else {
    "going {story.turns[leg - 1].direction} from turn {leg}"
  }

  match story.fault {
    :skipped(item) => {
      reason = if story.skipped_to is some(other) {
        ", though {other} belongs after it and appeared"
      } else {
        ""
      }

      "Skipped: {item} was there for the whole walk, and was missed {going}{reason}."
    }
    :repeated(item) => {
      opening = if leg == 0 { "" } else { ", counting the page that the walk turned on" }
      "Repeated: {item} was there for the whole walk, and appeared more than once {going}{opening}."
    }
    :misordered(early, late) =>
      "Misordered: {going}, {early} appeared before {late}, and belongs after it."
    :stuck(cursor) =>
      "Stuck: {going}, the cursor {cursor} came around again, with no new item in between."
    :endless(pages) =>
      "Endless: {going}, {pages} pages in a row had no new item, which is more than max_idle_pages."
    :unknown(_) | :fetch_failed(_) => conclusion(story.fault)
  }
}
