// Puts a story into words. What doesn't bear on the fault is folded away, so that the text stays
// short even when the pages are large or many.

import ./paging { Fault, Insertion, Page, Step, Story, Turn }

// A list that's longer than this is folded.
const most_shown_in_full = 6

// A part of a list: either one entry, by its position, or a number of entries that are left out.
type Part = entry(Size) | gap(Size)

// What folding has to keep in view: steps, by their positions, and items within their pages.
data Focus<Item: Owned> { steps: List<Int>, items: List<Item> }

pub fn tell<Item: Equal + Copy + Owned + Shown, Cursor: Owned + Shown, Failure: Owned + Shown>(
  story: Story<Item, Cursor, Failure>,
) -> Text {
  var blamed = blamed_items(story.fault)
  if story.skipped_to is some(item) { blamed.push(item) }

  var lines: List<Text> = ["Walking {story.direction} in pages of {story.page_size}:"]

  for part in folded(story.setup.size, at => blamed.has(story.setup[at].item)) {
    lines.push(match part {
      :entry(at) => "  {insertion_line(story.setup[at])}"
      :gap(count) => "  ... {count} more insertions"
    })
  }

  turns = story.turns.map(turn => next_fetch(story.steps, turn.step))
  focus = focus_of(story, blamed)
  for part in folded(story.steps.size, at => focus.steps.has(at) or is_at_edit(story.steps, at)) {
    match part {
      :entry(at) => {
        if turns.find(at) is some(done) { lines.push("  {turn_line(done + 1, story.turns[done])}") }
        lines.push("  {step_line(story.steps[at], focus.items)}")
      }
      :gap(count) => lines.push("  ... {count} more steps")
    }
  }

  // The last turn has no page if it found no way back, or its fetch failed.
  if turns.find(story.steps.size) is some(done) {
    lines.push("  {turn_line(done + 1, story.turns[done])}")
  }

  lines.push(conclusion(story))
  lines.join("\n")
}

// The position of the first fetch after this step, or the number of steps if there's none.
fn next_fetch<Item: Owned, Cursor: Owned>(steps: [Step<Item, Cursor>], after: Size) -> Int {
  rest = steps[after + 1..]
  after + 1 + (rest.find_where(step => step is :fetched(_)) else rest.size)
}

// Where the faulty leg's steps start and end.
fn faulty_steps<Item: Owned, Cursor: Owned, Failure: Owned>(
  story: Story<Item, Cursor, Failure>,
) -> (Int, Int) {
  leg = story.faulty_leg
  start = if leg == 0 { 0 } else { story.turns[leg - 1].step }
  end = if leg < story.turns.size { story.turns[leg].step + 1 } else { story.steps.size }
  (start, end)
}

fn focus_of<Item: Equal + Copy + Owned, Cursor: Owned + Shown, Failure: Owned>(
  story: Story<Item, Cursor, Failure>,
  blamed: [Item],
) -> Focus<Item> {
  var focus = Focus { steps: first_sightings(story.steps, blamed), items: copy blamed }
  if not story.turns.is_empty() { focus.steps += steps_across_legs(story, blamed) }
  if story.fault is :skipped(_) { keep_skipped_place(edit focus, story) }
  focus
}

// Keeps the items on either side of the place where the skipped one belonged, with their pages and
// the cursors that led past it.
fn keep_skipped_place<Item: Equal + Copy + Owned, Cursor: Owned, Failure: Owned>(
  edit focus: Focus<Item>,
  story: Story<Item, Cursor, Failure>,
) {
  given = given_in_faulty_leg(story)
  if given.is_empty() { return }
  before = given.find_where(((_, item)) => story.shown_before == item) else 0
  after = given.find_where(((_, item)) => story.shown_after == item) else (given.size - 1)

  // Items that came or went may lie between these two, and be nearer. They weren't compared, so
  // they're kept in view too, as far as a list is shown in full.
  stretch = given[min(before, after)..max(before, after) + 1]
  each_end = most_shown_in_full / 2
  for (at, item) in stretch.first_items(each_end) + stretch.last_items(each_end) {
    focus.items.push(item)
    focus.steps.push(at)
  }

  // The step before an item that's past the place has the cursor that led there.
  (nearest_at, nearest) = given[after]
  if story.shown_after == nearest { focus.steps.push(nearest_at - 1) }

  // A leg that's out of order too may first get past it by another item. A walk that turned keeps
  // that cursor as well.
  if story.turns.is_empty() or story.skipped_to == story.shown_after { return }
  (first_at, _) = given.first_where(((_, item)) => story.skipped_to == item) else return
  (start, _) = faulty_steps(story)
  if first_at > start { focus.steps.push(first_at - 1) }
}

// The items in the order that the leg gave them, each with its step's position.
fn given_in_faulty_leg<Item: Copy + Owned, Cursor: Owned, Failure: Owned>(
  story: Story<Item, Cursor, Failure>,
) -> List<(Int, Item)> {
  (start, end) = faulty_steps(story)
  var given = List<(Int, Item)>()
  for at in start..end {
    :fetched(page) = story.steps[at] else continue
    for item in page.items { given.push((at, item)) }

    // A leg reads the page that it turned on the other way.
    if at == start and story.faulty_leg > 0 { given.reverse() }
  }

  given
}

// The further pages to keep when a walk has turned: those on either side of each turn, and those
// that show the fault within its own leg.
fn steps_across_legs<Item: Equal + Copy + Owned, Cursor: Owned + Shown, Failure: Owned>(
  story: Story<Item, Cursor, Failure>,
  blamed: [Item],
) -> List<Int> {
  steps = story.steps
  (start, end) = faulty_steps(story)

  var kept = story.turns.flat_map(turn => [turn.step, next_fetch(steps, turn.step)].list())
  for item in blamed {
    for at in first_sightings(steps[start..end], [item]) { kept.push(start + at) }
  }

  // The page that gave the cursor the time before. Cursors are compared as the reader sees them.
  if story.fault is :stuck(cursor) {
    before = steps[..steps.size - 1].find_last_where(
      step => step is :fetched(page) and page.next is some(next) and "{next}" == "{cursor}"
    )
    if before is some(at) { kept.push(at) }
  }

  kept
}

// Keeps the first two of `size` entries, the last two, and those that matter.
fn folded(size: Size, matters: fn(Size) -> Bool) -> List<Part> {
  var parts = List<Part>(), at = 0
  while at < size {
    var end = at
    while size > most_shown_in_full and 2 <= end < size - 2 and not matters(end) { end += 1 }

    // A gap of one would take as much room as its entry.
    if end - at > 1 {
      parts.push(:gap(end - at))
      at = end
    } else {
      parts.push(:entry(at))
      at += 1
    }
  }

  parts
}

// The positions of the first two pages that have a blamed item, which are enough to show any fault.
fn first_sightings<Item: Equal + Owned, Cursor: Owned>(
  steps: [Step<Item, Cursor>],
  blamed: [Item],
) -> List<Int> {
  var positions = List<Int>()
  for at, step in steps {
    if step is :fetched(page) and page.items.any(item => blamed.has(item)) { positions.push(at) }
  }

  positions.first_items(2)
}

// Whether this is an edit next to a fetch, or a fetch next to an edit.
fn is_at_edit<Item: Owned, Cursor: Owned>(steps: [Step<Item, Cursor>], at: Size) -> Bool {
  around = steps[max(at - 1, 0)..min(at + 2, steps.size)]
  around.any(step => step is :fetched(_)) and around.any(step => step is not :fetched(_))
}

fn blamed_items<Item: Copy + Owned, Cursor: Owned, Failure: Owned>(
  fault: Fault<Item, Cursor, Failure>,
) -> List<Item> {
  match fault {
    :skipped(item) | :repeated(item) | :unknown(item) => [item]
    :misordered(early, late) => [early, late]
    :stuck(_) | :endless(_) | :fetch_failed(_) => []
  }
}

fn insertion_line<Item: Owned + Shown>(insertion: Insertion<Item>) -> Text {
  "insert {insertion.item}, from key {insertion.key}"
}

fn step_line<Item: Equal + Owned + Shown, Cursor: Owned + Shown>(
  step: Step<Item, Cursor>,
  in_view: [Item],
) -> Text {
  match step {
    :inserted(insertion) => insertion_line(insertion)
    :deleted(item) => "delete {item}"
    :fetched(page) => page_line(page, in_view)
  }
}

fn turn_line<Cursor: Owned + Shown>(number: Int, turn: Turn<Cursor>) -> Text {
  ending = if turn.cursor is some(cursor) {
    "with cursor {cursor}"
  } else {
    "but there was no way back"
  }

  "turn {number} {turn.direction}, {ending}"
}

fn page_line<Item: Equal + Owned + Shown, Cursor: Owned + Shown>(
  page: Page<Item, Cursor>,
  in_view: [Item],
) -> Text {
  items = folded(page.items.size, at => in_view.has(page.items[at])).map(part => match part {
    :entry(at) => "{page.items[at]}"
    :gap(count) => "... {count} more"
  })

  ending = if page.next is some(cursor) { "with next cursor {cursor}" } else { "the last page" }
  "fetch  [{items.join(", ")}], {ending}"
}

fn conclusion<Item: Owned + Shown, Cursor: Owned + Shown, Failure: Owned + Shown>(
  story: Story<Item, Cursor, Failure>,
) -> Text {
  leg = faulty_leg_name(story)
  lead_in = if leg is some(name) { "{name}, " } else { "" }
  match story.fault {
    :skipped(item) => {
      var what: Text = if leg is some(name) { "was missed {name}" } else { "never appeared" }
      if story.skipped_to is some(other) {
        what += ", though {other} belongs after it and appeared"
      }

      "Skipped: {item} was there for the whole walk, and {what}."
    }
    :repeated(item) => {
      var what: Text = "appeared more than once"
      if leg is some(name) { what += " {name}" }
      if story.faulty_leg > 0 { what += ", counting the page that the walk turned on" }
      "Repeated: {item} was there for the whole walk, and {what}."
    }
    :misordered(early, late) =>
      "Misordered: {lead_in}{early} appeared before {late}, and belongs after it."
    :stuck(cursor) =>
      "Stuck: {lead_in}the cursor {cursor} came around again, with no new item in between."
    :endless(pages) =>
      "Endless: {lead_in}{pages} pages in a row had no new item, which is more than max_idle_pages."
    :unknown(item) => "Unknown: {item} appeared, but it had been deleted before this walk, or `existing` left it out."
    :fetch_failed(failure) => "Failed: the next fetch failed with {failure}"
  }
}

// This is none if the conclusion can speak of the whole walk. It can't if the walk turned, or was
// cut short while it might still have shown a skipped item.
fn faulty_leg_name<Item: Owned, Cursor: Owned, Failure: Owned>(
  story: Story<Item, Cursor, Failure>,
) -> Text? {
  if story.turns.is_empty() {
    return if story.skipped_to is none { none } else { "going {story.direction}" }
  }

  leg = story.faulty_leg
  if leg == 0 { return "going {story.direction} before turn 1" }
  "going {story.turns[leg - 1].direction} from turn {leg}"
}
