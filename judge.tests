import ./paging { Insertion, Page }

fn page(items: [Int]) -> Step<Int, Int> { :fetched(Page { items: copy items, next: none }) }

fn inserted(item: Int) -> Step<Int, Int> { :inserted(Insertion { key: item, item }) }

fn judged(at_start: [Int], steps: [Step<Int, Int>]) -> Fault<Int, Int, ()>? {
  find_fault<Int, Int, ()>(at_start, steps, [], true, (a, b) => a < b)?.fault
}

test "a walk that shows each item once, in order, passes" {
  expect judged([3, 1, 2], [page([1, 2]), page([]), page([3])]) is none
  expect judged([], [page([])]) is none
}

test "a steady item is blamed if it's skipped, repeated or out of order" {
  expect judged([1, 2, 3], [page([1]), page([3])]) == :skipped(2)
  expect judged([1, 2, 3], [page([1, 2]), page([2, 3])]) == :repeated(2)
  expect judged([1], [page([1, 1])]) == :repeated(1)
  expect judged([1, 2, 3], [page([1, 3]), page([2])]) == :misordered(3, 2)
}

test "a repeat is reported before a skip, and a skip before a wrong order" {
  expect judged([1, 2, 3, 4], [page([3, 2]), page([4, 4])]) == :repeated(4)
  expect judged([1, 2, 3, 4], [page([2, 1]), page([3])]) == :skipped(4)
}

test "an item that's added during the walk is never blamed" {
  rest = each(List<Int>(), [2], [2, 2])
  expect judged([1, 3], [page([1]), inserted(2), page([3] + rest)]) is none
}

test "an item that's removed during the walk is never blamed" {
  rest = each(List<Int>(), [2], [2, 2])
  expect judged([1, 2, 3], [page([1]), :deleted(2), page([3] + rest)]) is none
}

test "an item that's removed and put back may appear again" {
  expect judged([1, 2], [page([1]), :deleted(1), inserted(1), page([1, 2])]) is none
}

test "an item that came or went doesn't hide two others that are out of order" {
  expect judged([2, 3], [page([3]), inserted(1), page([1, 2])]) == :misordered(3, 2)
}

test "items that the ordering leaves tied may come in either order" {
  steps = [page([12]), page([11, 20])]
  expect find_fault<Int, Int, ()>([11, 12, 20], steps, [], true, (a, b) => a / 10 < b / 10) is none
}

// A page that isn't the last.
fn more(items: [Int]) -> Step<Int, Int> { :fetched(Page { items: copy items, next: 0 }) }

// Judges a walk over the items 1 to 6, which turns on the pages at these positions.
fn turned(steps: [Step<Int, Int>], positions: [Size]) -> (Int, Fault<Int, Int, ()>)? {
  turns = positions.map(step => Turn<Int> { step, direction: :backward, cursor: 0 })
  found = try find_fault<Int, Int, ()>([1, 2, 3, 4, 5, 6], steps, turns, true, (a, b) => a < b)
  (found.leg, found.fault)
}

test "an item may appear again on a later leg, and needn't appear beyond a turn" {
  there = [more([1, 2]), more([3, 4])].list()
  expect turned(there + [page([2, 1])], [1]) is none
  expect turned(there + [page([5, 6]), more([4, 3]), page([5, 6])], [2, 3]) is none
  expect turned([more([1, 2])], [0]) is none
}

test "the page that a leg turned on counts as its first, read the other way" {
  there = [more([1, 2]), more([3, 4])].list()
  expect turned(there + [more([3, 2]), page([1])], [1]) == (1, :repeated(3))
  expect turned(there + [page([5, 2, 1])], [1]) == (1, :misordered(3, 5))
  expect turned(there + [page([1, 2])], [1]) == (1, :misordered(1, 2))
}

test "a leg that ends on a last page, or finds no way back, skips all that's still ahead" {
  there = [more([1, 2]), more([3, 4])].list()
  expect turned(there + [page([2])], [1]) == (1, :skipped(1))
  expect turned(there, [1]) == (1, :skipped(1))
  expect turned([more([1, 2]), page([3, 4]), page([2, 1])], [1]) == (0, :skipped(5))
  expect turned(there + [page([2, 1]), page([3, 4, 5])], [1, 2]) == (2, :skipped(6))
}

test "a leg that's cut short only skips what belongs before an item that it showed" {
  expect turned([more([1, 2]), more([4, 5]), page([2, 1])], [1]) == (0, :skipped(3))
  expect turned([more([1, 5]), more([2, 3]), page([5, 1])], [1]) == (0, :skipped(4))

  steps = [more([1, 2]), inserted(9), more([9]), page([2, 1])]
  expect turned(steps, [2]) is none
}

test "the earliest faulty leg is reported, though a later one has a repeat" {
  expect turned([more([2, 1]), more([3, 4]), page([3, 2, 1])], [1]) == (0, :misordered(2, 1))
}

test "an item that's deleted in one leg isn't blamed in another" {
  expect turned([more([1]), more([3, 4]), :deleted(2), page([1])], [1]) is none
}

test "an item that ties with the last one shown may be on either side of a turn" {
  steps = [more([12]), more([13]), page([12])]
  turns = [Turn<Int> { step: 1, direction: :backward, cursor: 0 }]
  expect find_fault<Int, Int, ()>([11, 12, 13, 14], steps, turns, true, (a, b) => a / 10 < b / 10)
    is none
}

test "a skip in a walk that turns comes with the first item that belongs after it" {
  steps = [more([1, 2, 3, 4]), page([5, 6]), more([4, 2]), page([1])]
  turns = [Turn<Int> { step: 1, direction: :backward, cursor: 0 }]
  expect find_fault<Int, Int, ()>([1, 2, 3, 4, 5, 6], steps, turns, true, (a, b) => a < b)
    == Finding<Int, Int, ()> {
      leg: 1,
      fault: :skipped(3),
      skipped_to: 2,
      shown_before: 4,
      shown_after: 2,
    }
}

test "a skip comes with the nearest items that were shown, even if others were out of order" {
  steps = [page([9, 2, 1]), page([5, 4])]
  found = find_fault<Int, Int, ()>([1, 2, 3, 4, 5, 9], steps, [], true, (a, b) => a < b)
  expect found?.shown_before == 2 and found?.shown_after == 4
}

// Judges a walk over the items 1 to 6, which stopped while it still had a cursor to send.
fn unfinished(steps: [Step<Int, Int>], positions: [Size] = []) -> Finding<Int, Int, ()>? {
  turns = positions.map(step => Turn<Int> { step, direction: :backward, cursor: 0 })
  find_fault<Int, Int, ()>([1, 2, 3, 4, 5, 6], steps, turns, false, (a, b) => a < b)
}

test "an unfinished walk isn't blamed for what it never got to" {
  expect unfinished([more([])]) is none
  expect unfinished([more([1, 2]), more([3, 4])]) is none
  expect unfinished([more([1, 2]), more([3, 4])], [1]) is none
  expect unfinished([more([1, 2]), page([3, 4, 5, 6]), more([2])], [1]) is none
}

test "an unfinished walk is blamed for what it has already got wrong" {
  expect unfinished([more([1, 2]), more([2, 3])])?.fault == :repeated(2)
  expect unfinished([more([2, 1])])?.fault == :misordered(2, 1)
  expect unfinished([more([1, 2]), more([4, 5])]) == Finding<Int, Int, ()> {
    leg: 0,
    fault: :skipped(3),
    skipped_to: 4,
    shown_before: 2,
    shown_after: 4,
  }

  expect unfinished([more([1, 2]), page([3, 4])], [1])?.fault == :skipped(5)
}
