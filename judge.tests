import ./paging { Insertion, Page }

fn page(items: [Int]) -> Step<Int, Int> { :fetched(Page { items: copy items, next: none }) }

fn inserted(item: Int) -> Step<Int, Int> { :inserted(Insertion { key: item, item }) }

fn judged(at_start: [Int], steps: [Step<Int, Int>]) -> Fault<Int, Int, ()>? {
  find_fault(at_start, steps, (a, b) => a < b)
}

test "a walk that shows each item once, in order, passes" {
  expect judged([3, 1, 2], [page([1, 2]), page([]), page([3])]) is none
  expect judged([], [page([])]) is none
}

test "a steady item is blamed if it's skipped, repeated or out of order" {
  expect judged([1, 2, 3], [page([1]), page([3])]) == :skipped(2)
  expect judged([1, 2, 3], [page([1, 2]), page([2, 3])]) == :repeated(2)
  expect judged([1], [page([1, 1])]) == :repeated(1)
  expect judged([1, 2, 3], [page([1, 3]), page([2])]) == :misordered(3, 2)
}

test "a repeat is reported before a skip, and a skip before a wrong order" {
  expect judged([1, 2, 3, 4], [page([3, 2]), page([4, 4])]) == :repeated(4)
  expect judged([1, 2, 3, 4], [page([2, 1]), page([3])]) == :skipped(4)
}

test "an item that's added during the walk is never blamed" {
  rest = each(List<Int>(), [2], [2, 2])
  expect judged([1, 3], [page([1]), inserted(2), page([3] + rest)]) is none
}

test "an item that's removed during the walk is never blamed" {
  rest = each(List<Int>(), [2], [2, 2])
  expect judged([1, 2, 3], [page([1]), :deleted(2), page([3] + rest)]) is none
}

test "an item that's removed and put back may appear again" {
  expect judged([1, 2], [page([1]), :deleted(1), inserted(1), page([1, 2])]) is none
}

test "an item that came or went doesn't hide two others that are out of order" {
  expect judged([2, 3], [page([3]), inserted(1), page([1, 2])]) == :misordered(3, 2)
}

test "items that the ordering leaves tied may come in either order" {
  steps = [page([12]), page([11, 20])]
  expect find_fault<Int, Int, ()>([11, 12, 20], steps, (a, b) => a / 10 < b / 10) is none
}
