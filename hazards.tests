import ./paging { Insertion }

fn page(items: [Int]) -> Step<Int, Int> { :fetched(Page { items: copy items, next: 0 }) }

// In pages of 2. An inserted item's key is its tens, and those from 90 up were already there.
fn landed_by(
  steps: [Step<Int, Int>],
  turns: [Turn<Int>] = [],
  next_deletions: [Size] = [],
) -> List<Hazard> {
  landed(
    steps,
    turns,
    Map.of(List.filled_by(90, item => item), item => (item, item / 10)),
    2,
    next_deletions,
  )
}

test "a tie only lands if a boundary falls inside it" {
  expect landed_by([page([10, 20]), page([21])]) == [:tie]
  expect landed_by([page([10, 20]), page([]), page([21])]) == [:tie]
  expect landed_by([page([10, 11]), page([20, 21])]) == []
  expect landed_by([page([10, 90]), page([91])]) == []
}

test "or if a page is stretched to its end, and isn't just long" {
  expect landed_by([page([10, 20, 21, 22]), page([30])]) == [:tie]
  expect landed_by([page([10, 11, 12, 20]), page([30])]) == []
  expect landed_by([page([10, 20, 30, 31]), page([40])]) == []
  expect landed_by([page([90, 91, 92])]) == []
}

test "insertions and deletions are told apart" {
  insertion = Insertion { key: 3, item: 30 }
  expect landed_by([page([10, 20]), :inserted(insertion), page([30])]) == [:insertion]
  expect landed_by([page([10, 20]), :deleted(10), page([30])]) == [:deletion]
}

test "a deletion beside a boundary only counts if it's the only edit there" {
  first = page([10, 20])
  expect landed_by([first, :deleted(20), page([30])]) == [:deletion, :last_deleted]
  expect landed_by([first, :deleted(30), page([40])], [], [1]) == [:deletion, :next_deleted]
  expect landed_by([first, :deleted(20), :deleted(30), page([40])], [], [2]) == [:deletion]
  expect landed_by([first, :deleted(30), :deleted(40), page([])], [], [1]) == [:deletion]
}

test "a walk only counts for one side of a boundary" {
  steps = [page([10, 20]), :deleted(30), page([40, 50]), :deleted(50), page([60])]
  expect landed_by(steps, [], [1]) == [:deletion, :last_deleted]
}

test "a turn only lands if it had a way back" {
  turn = Turn<Int> { step: 0, direction: :backward, cursor: none }
  expect landed_by([page([20, 30])], [turn]) == []
  expect landed_by([page([20, 30]), page([10])], [Turn { ..turn, cursor: 0 }]) == [:turn]
}
