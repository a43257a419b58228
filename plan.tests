test rising_keys {
  :roomy, :nowhere, 4, 3            => [10, 20, 30, 40]
  :roomy, :pairs_from_lowest, 7, 3  => [10, 20, 30, 30, 40, 50, 50]
  :roomy, :pairs_from_highest, 7, 3 => [10, 10, 20, 30, 30, 40, 50]
  :roomy, :page_runs, 5, 2          => [10, 10, 20, 20, 30]
  :roomy, :long_runs, 7, 2          => [10, 10, 10, 20, 20, 20, 30]
  :roomy, :everywhere, 3, 1         => [10, 10, 10]
  :roomy, :everywhere, 0, 1         => []
  :packed, :nowhere, 4, 3           => [0, 1, 2, 3]
  :packed, :long_runs, 4, 2         => [0, 0, 0, 1]
}

test "ordering by priority keeps every trial, and starts a course with its essential ones" {
  course = Course { direction: :forward, page_size: each(1, 2, 7), is_turning: each(false, true) }
  planned = course.trials(each(0, 5), 20)
  ordered = by_priority(planned)
  expect ordered.size == planned.size and Set.of(ordered) == Set.of(planned)

  essential = if course.is_turning { 1 } else { 5 }
  expect ordered.count(is_essential) == essential and ordered[..essential].all(is_essential)
  expect course.is_turning or ordered[0].keys.is_empty()
}

test scrambled {
  [1, 2]          => [2, 1]
  [1, 2, 3, 4, 5] => [4, 2, 1, 3, 5]
}

test "a retry is moved up without putting off the trials that it passes" {
  ordered =
    by_priority(Course { direction: :forward, page_size: 2, is_turning: false }.trials(5, 20))
  at = ordered.find_where(only_deletes_next_due) else panic("no trial deletes the next item")
  var moved = copy ordered
  retry_next_due(edit moved, at)
  retry = moved.remove(at + 1)
  expect only_deletes_next_due(retry) and moved == ordered.filter(trial => trial != retry)
}
