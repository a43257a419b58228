fn page(items: [Int], next: Text?) -> Step<Int, Text> { :fetched(Page { items: copy items, next }) }

fn told(count: Size, steps: [Step<Int, Text>], fault: Fault<Int, Text, Text>) -> Text {
  setup = List.filled_by(count, at => Insertion { key: 10, item: at + 1 })
  tell(Story { direction: :backward, page_size: 1, setup, steps: copy steps, fault })
}

test "a short story is told in full" {
  steps: List<Step<Int, Text>> = [
    page([2], "a"),
    :deleted(2),
    :inserted(Insertion { key: 9, item: 3 }),
    page([], none),
  ]

  expect told(2, steps, :skipped(1)) == """
    Walking backward in pages of 1:
      insert 1, from key 10
      insert 2, from key 10
      fetch  [2], with next cursor a
      delete 2
      insert 3, from key 9
      fetch  [], the last page
    Skipped: 1 was there for the whole walk, and never appeared.
    """
}

test "large pages are folded around the blamed item" {
  first = List.filled_by(100, at => at + 1)
  expect told(100, [page(first, "a"), page([50], none)], :repeated(50)) == """
    Walking backward in pages of 1:
      insert 1, from key 10
      insert 2, from key 10
      ... 47 more insertions
      insert 50, from key 10
      ... 48 more insertions
      insert 99, from key 10
      insert 100, from key 10
      fetch  [1, 2, ... 47 more, 50, ... 48 more, 99, 100], with next cursor a
      fetch  [50], the last page
    Repeated: 50 was there for the whole walk, and appeared more than once.
    """
}

test "a long walk is folded around its edits" {
  var steps = List.filled_by(1000, at => page([], "{at}"))
  steps.insert(500, :deleted(1))
  expect told(1, steps, :endless(1000)) == """
    Walking backward in pages of 1:
      insert 1, from key 10
      fetch  [], with next cursor 0
      fetch  [], with next cursor 1
      ... 497 more steps
      fetch  [], with next cursor 499
      delete 1
      fetch  [], with next cursor 500
      ... 497 more steps
      fetch  [], with next cursor 998
      fetch  [], with next cursor 999
    Endless: 1000 pages in a row had no new item, which is more than max_idle_pages.
    """
}

test "a story stays short when the blamed item is on every page" {
  steps = List.filled_by(1000, at => page([1], "{at}"))
  expect told(1, steps, :repeated(1)).lines().size < 12
}

test "both items of a misordered pair are kept in view" {
  items = List.filled_by(20, at => if at == 9 { 11 } else if at == 10 { 10 } else { at + 1 })
  expect told(0, [page(items, none)], :misordered(11, 10)).lines()[1]
    == "  fetch  [1, 2, ... 7 more, 11, 10, ... 7 more, 19, 20], the last page"
}

expect last_line(:unknown(7))
  == "Unknown: 7 appeared, but it had been deleted before this walk, or `existing` left it out."

fn last_line(fault: Fault<Int, Text, Text>) -> Text { conclusion(turned([], [], 0, fault)) }

test last_line {
  :misordered(2, 1)      => "Misordered: 2 appeared before 1, and belongs after it."
  :stuck("a")            => "Stuck: the cursor a came around again, with no new item in between."
  :fetch_failed("a 404") => "Failed: the next fetch failed with a 404"
}

test "folding accounts for each entry, and hides none that matters" (matters: List<Bool>) {
  var at = 0
  for part in folded(matters.size, position => matters[position]) {
    match part {
      :entry(position) => {
        expect position == at
        at += 1
      }
      :gap(count) => {
        expect not matters[at..at + count].has(true)
        at += count
      }
    }
  }

  expect at == matters.size
}

// A walk that starts forward, and turns on the pages at these positions.
fn turned(
  steps: [Step<Int, Text>],
  positions: [Size],
  faulty_leg: Size,
  fault: Fault<Int, Text, Text>,
) -> Story<Int, Text, Text> {
  turns = List.filled_by(positions.size, at => Turn<Text> {
    step: positions[at],
    direction: if at % 2 == 0 { :backward } else { :forward },
    cursor: "back",
  })

  Story {
    direction: :forward,
    page_size: 1,
    setup: [],
    steps: copy steps,
    fault,
    turns,
    faulty_leg,
  }
}

test "a turn is told after the edits at its boundary, with the cursor that it sent" {
  steps: List<Step<Int, Text>> = [page([1], "a"), page([2], none), :deleted(2), page([], none)]
  expect tell(turned(steps, [1], 1, :skipped(1))) == """
    Walking forward in pages of 1:
      fetch  [1], with next cursor a
      fetch  [2], the last page
      delete 2
      turn 1 backward, with cursor back
      fetch  [], the last page
    Skipped: 1 was there for the whole walk, and was missed going backward from turn 1.
    """
}

test "so is a turn that fetched no page" {
  var story = turned([page([1], "a"), page([2], none)], [1], 1, :fetch_failed("a 404"))
  expect tell(story).lines()[3..]
    == ["  turn 1 backward, with cursor back", "Failed: the next fetch failed with a 404"]

  story.turns[0].cursor = none
  expect tell(story).lines()[3] == "  turn 1 backward, but there was no way back"
}

// A page for each of these items.
fn singles(items: [Int]) -> List<Step<Int, Text>> { items.map(item => page([item], "{item}")) }

fn up_to(last: Size) -> List<Int> { List.filled_by(last, at => at + 1) }

test "folding keeps each turn, and the place where an item was skipped" {
  back = up_to(29).reversed().filter(item => item != 15)
  steps = singles(up_to(30) + back + up_to(30)[1..])
  story = turned(steps, [29, 57], 1, :skipped(15))
  expect tell(Story { ..story, skipped_to: 14, shown_before: 16, shown_after: 14 }) == """
    Walking forward in pages of 1:
      fetch  [1], with next cursor 1
      fetch  [2], with next cursor 2
      ... 11 more steps
      fetch  [14], with next cursor 14
      fetch  [15], with next cursor 15
      ... 14 more steps
      fetch  [30], with next cursor 30
      turn 1 backward, with cursor back
      fetch  [29], with next cursor 29
      ... 12 more steps
      fetch  [16], with next cursor 16
      fetch  [14], with next cursor 14
      ... 12 more steps
      fetch  [1], with next cursor 1
      turn 2 forward, with cursor back
      fetch  [2], with next cursor 2
      ... 26 more steps
      fetch  [29], with next cursor 29
      fetch  [30], with next cursor 30
    Skipped: 15 was there for the whole walk, and was missed going backward from turn 1, though 14 belongs after it and appeared.
    """
}

test "a leg that's out of order too keeps the cursor that first led past the skipped item" {
  var back = up_to(29).reversed().filter(item => item != 15 and item != 3)
  back.insert(7, 3)
  story = turned(singles(up_to(30) + back), [29], 1, :skipped(15))
  text = tell(Story { ..story, skipped_to: 3, shown_before: 16, shown_after: 14 })
  expect text.contains("fetch  [23], with next cursor 23\n  fetch  [3]")
  expect text.contains("fetch  [16], with next cursor 16\n  fetch  [14]")
}

test "folding keeps a deleted item beside a skipped one, and the cursor that led past it" {
  empties = List.filled_by(10, at => page([], "empty {at}"))
  var steps = singles(up_to(11)) + empties + singles(up_to(20)[12..])
  steps.insert(1, :deleted(11))
  story = turned(steps, [], 0, :skipped(12))
  expect tell(Story { ..story, shown_before: 10, shown_after: 13 }) == """
    Walking forward in pages of 1:
      fetch  [1], with next cursor 1
      delete 11
      fetch  [2], with next cursor 2
      ... 7 more steps
      fetch  [10], with next cursor 10
      fetch  [11], with next cursor 11
      ... 9 more steps
      fetch  [], with next cursor empty 9
      fetch  [13], with next cursor 13
      ... 5 more steps
      fetch  [19], with next cursor 19
      fetch  [20], with next cursor 20
    Skipped: 12 was there for the whole walk, and never appeared.
    """
}

test "folding keeps both sightings of a repeat, though earlier legs showed the item too" {
  again = up_to(20)[1..] + [10] + up_to(30)[20..]
  steps = singles(up_to(30) + up_to(29).reversed() + again)
  text = tell(turned(steps, [29, 58], 2, :repeated(10)))
  expect text.cut_text("turn 2 forward").1?.count("fetch  [10]") == 2
}

test "folding keeps both pages that gave a cursor which came around" {
  lap = up_to(19).reversed()
  text = tell(turned(singles(up_to(20) + lap + lap), [19], 1, :stuck("1")))
  expect text.cut_text("turn 1 backward").1?.count("fetch  [1], with next cursor 1") == 2
}

fn last_line_of(leg: Size, fault: Fault<Int, Text, Text>) -> Text {
  conclusion(turned(singles([1, 2, 3]), [0, 1], leg, fault))
}

test last_line_of {
  0, :skipped(1)       => "Skipped: 1 was there for the whole walk, and was missed going forward before turn 1."
  0, :repeated(1)      => "Repeated: 1 was there for the whole walk, and appeared more than once going forward before turn 1."
  2, :repeated(1)      => "Repeated: 1 was there for the whole walk, and appeared more than once going forward from turn 2, counting the page that the walk turned on."
  1, :misordered(1, 2) => "Misordered: going backward from turn 1, 1 appeared before 2, and belongs after it."
  2, :stuck("a")       => "Stuck: going forward from turn 2, the cursor a came around again, with no new item in between."
  2, :endless(6)       => "Endless: going forward from turn 2, 6 pages in a row had no new item, which is more than max_idle_pages."
}

test "a skip in a walk that was cut short says which item was shown past it" {
  story = turned(singles([1, 3]), [], 0, :skipped(2))
  expect tell(Story { ..story, skipped_to: 3 }).lines().last()
    == "Skipped: 2 was there for the whole walk, and was missed going forward, though 3 belongs "
      + "after it and appeared."
}
