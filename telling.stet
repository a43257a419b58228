// Puts a story into words. What doesn't bear on the fault is folded away, so that the text stays
// short even when the pages are large or many.

import ./paging { Fault, Insertion, Page, Step, Story }

// A list that's longer than this is folded.
const most_shown_in_full = 6

// A part of a list: either one entry, by its position, or a number of entries that are left out.
type Part = entry(Size) | gap(Size)

pub fn tell<Item: Equal + Copy + Owned + Shown, Cursor: Owned + Shown, Failure: Owned + Shown>(
  story: Story<Item, Cursor, Failure>,
) -> Text {
  blamed = blamed_items(story.fault)
  var lines: List<Text> = ["Walking {story.direction} in pages of {story.page_size}:"]

  for part in folded(story.setup.size, at => blamed.has(story.setup[at].item)) {
    lines.push(match part {
      :entry(at) => "  {insertion_line(story.setup[at])}"
      :gap(count) => "  ... {count} more insertions"
    })
  }

  sightings = first_sightings(story.steps, blamed)
  for part in folded(story.steps.size, at => sightings.has(at) or is_at_edit(story.steps, at)) {
    lines.push(match part {
      :entry(at) => "  {step_line(story.steps[at], blamed)}"
      :gap(count) => "  ... {count} more steps"
    })
  }

  lines.push(conclusion(story.fault))
  lines.join("\n")
}

// Keeps the first two of `size` entries, the last two, and those that matter.
fn folded(size: Size, matters: fn(Size) -> Bool) -> List<Part> {
  var parts = List<Part>(), at = 0
  while at < size {
    var end = at
    while size > most_shown_in_full and 2 <= end < size - 2 and not matters(end) { end += 1 }

    // A gap of one would take as much room as its entry.
    if end - at > 1 {
      parts.push(:gap(end - at))
      at = end
    } else {
      parts.push(:entry(at))
      at += 1
    }
  }

  parts
}

// The positions of the first two pages that have a blamed item, which are enough to show any fault.
fn first_sightings<Item: Equal + Owned, Cursor: Owned>(
  steps: [Step<Item, Cursor>],
  blamed: [Item],
) -> List<Int> {
  var positions = List<Int>()
  for at, step in steps {
    if step is :fetched(page) and page.items.any(item => blamed.has(item)) { positions.push(at) }
  }

  positions.first_items(2)
}

// Whether this is an edit next to a fetch, or a fetch next to an edit.
fn is_at_edit<Item: Owned, Cursor: Owned>(steps: [Step<Item, Cursor>], at: Size) -> Bool {
  around = steps[max(at - 1, 0)..min(at + 2, steps.size)]
  around.any(step => step is :fetched(_)) and around.any(step => step is not :fetched(_))
}

fn blamed_items<Item: Copy + Owned, Cursor: Owned, Failure: Owned>(
  fault: Fault<Item, Cursor, Failure>,
) -> List<Item> {
  match fault {
    :skipped(item) | :repeated(item) | :unknown(item) => [item]
    :misordered(early, late) => [early, late]
    :stuck(_) | :endless(_) | :fetch_failed(_) => []
  }
}

fn insertion_line<Item: Owned + Shown>(insertion: Insertion<Item>) -> Text {
  "insert {insertion.item}, from key {insertion.key}"
}

fn step_line<Item: Equal + Owned + Shown, Cursor: Owned + Shown>(
  step: Step<Item, Cursor>,
  blamed: [Item],
) -> Text {
  match step {
    :inserted(insertion) => insertion_line(insertion)
    :deleted(item) => "delete {item}"
    :fetched(page) => page_line(page, blamed)
  }
}

fn page_line<Item: Equal + Owned + Shown, Cursor: Owned + Shown>(
  page: Page<Item, Cursor>,
  blamed: [Item],
) -> Text {
  items = folded(page.items.size, at => blamed.has(page.items[at])).map(part => match part {
    :entry(at) => "{page.items[at]}"
    :gap(count) => "... {count} more"
  })

  ending = if page.next is some(cursor) { "with next cursor {cursor}" } else { "the last page" }
  "fetch  [{items.join(", ")}], {ending}"
}

fn conclusion<Item: Owned + Shown, Cursor: Owned + Shown, Failure: Owned + Shown>(
  fault: Fault<Item, Cursor, Failure>,
) -> Text {
  match fault {
    :skipped(item) => "Skipped: {item} was there for the whole walk, and never appeared."
    :repeated(item) => "Repeated: {item} was there for the whole walk, and appeared more than once."
    :misordered(early, late) => "Misordered: {early} appeared before {late}, and belongs after it."
    :stuck(cursor) => "Stuck: the cursor {cursor} came around again, with no new item in between."
    :endless(pages) =>
      "Endless: {pages} pages in a row had no new item, which is more than max_idle_pages."
    :unknown(item) => "Unknown: {item} appeared, but it had been deleted before this walk, or `existing` left it out."
    :fetch_failed(failure) => "Failed: the next fetch failed with {failure}"
  }
}
