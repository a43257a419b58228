fn page(items: [Int], next: Text?) -> Step<Int, Text> { :fetched(Page { items: copy items, next }) }

fn told(count: Size, steps: [Step<Int, Text>], fault: Fault<Int, Text, Text>) -> Text {
  setup = List.filled_by(count, at => Insertion { key: 10, item: at + 1 })
  tell(Story { direction: :backward, page_size: 1, setup, steps: copy steps, fault })
}

test "a short story is told in full" {
  steps: List<Step<Int, Text>> = [
    page([2], "a"),
    :deleted(2),
    :inserted(Insertion { key: 9, item: 3 }),
    page([], none),
  ]

  expect told(2, steps, :skipped(1)) == """
    Walking backward in pages of 1:
      insert 1, from key 10
      insert 2, from key 10
      fetch  [2], with next cursor a
      delete 2
      insert 3, from key 9
      fetch  [], the last page
    Skipped: 1 was there for the whole walk, and never appeared.
    """
}

test "large pages are folded around the blamed item" {
  first = List.filled_by(100, at => at + 1)
  expect told(100, [page(first, "a"), page([50], none)], :repeated(50)) == """
    Walking backward in pages of 1:
      insert 1, from key 10
      insert 2, from key 10
      ... 47 more insertions
      insert 50, from key 10
      ... 48 more insertions
      insert 99, from key 10
      insert 100, from key 10
      fetch  [1, 2, ... 47 more, 50, ... 48 more, 99, 100], with next cursor a
      fetch  [50], the last page
    Repeated: 50 was there for the whole walk, and appeared more than once.
    """
}

test "a long walk is folded around its edits" {
  var steps = List.filled_by(1000, at => page([], "{at}"))
  steps.insert(500, :deleted(1))
  expect told(1, steps, :endless(1000)) == """
    Walking backward in pages of 1:
      insert 1, from key 10
      fetch  [], with next cursor 0
      fetch  [], with next cursor 1
      ... 497 more steps
      fetch  [], with next cursor 499
      delete 1
      fetch  [], with next cursor 500
      ... 497 more steps
      fetch  [], with next cursor 998
      fetch  [], with next cursor 999
    Endless: 1000 pages in a row had no new item, which is more than max_idle_pages.
    """
}

test "a story stays short when the blamed item is on every page" {
  steps = List.filled_by(1000, at => page([1], "{at}"))
  expect told(1, steps, :repeated(1)).lines().size < 12
}

test "both items of a misordered pair are kept in view" {
  items = List.filled_by(20, at => if at == 9 { 11 } else if at == 10 { 10 } else { at + 1 })
  expect told(0, [page(items, none)], :misordered(11, 10)).lines()[1]
    == "  fetch  [1, 2, ... 7 more, 11, 10, ... 7 more, 19, 20], the last page"
}

expect conclusion<Int, Text, Text>(:unknown(7))
  == "Unknown: 7 appeared, but it had been deleted before this walk, or `existing` left it out."

fn last_line(fault: Fault<Int, Text, Text>) -> Text { conclusion(fault) }

test last_line {
  :misordered(2, 1)      => "Misordered: 2 appeared before 1, and belongs after it."
  :stuck("a")            => "Stuck: the cursor a came around again, with no new item in between."
  :fetch_failed("a 404") => "Failed: the next fetch failed with a 404"
}

test "folding accounts for each entry, and hides none that matters" (matters: List<Bool>) {
  var at = 0
  for part in folded(matters.size, position => matters[position]) {
    match part {
      :entry(position) => {
        expect position == at
        at += 1
      }
      :gap(count) => {
        expect not matters[at..at + count].has(true)
        at += count
      }
    }
  }

  expect at == matters.size
}
