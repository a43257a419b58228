test rising_keys {
  :roomy, :nowhere, 4, 3            => [10, 20, 30, 40]
  :roomy, :pairs_from_lowest, 7, 3  => [10, 20, 30, 30, 40, 50, 50]
  :roomy, :pairs_from_highest, 7, 3 => [10, 10, 20, 30, 30, 40, 50]
  :roomy, :page_runs, 5, 2          => [10, 10, 20, 20, 30]
  :roomy, :long_runs, 7, 2          => [10, 10, 10, 20, 20, 20, 30]
  :roomy, :everywhere, 3, 1         => [10, 10, 10]
  :roomy, :everywhere, 0, 1         => []
  :packed, :nowhere, 4, 3           => [0, 1, 2, 3]
  :packed, :long_runs, 4, 2         => [0, 0, 0, 1]
}

test scrambled {
  [1, 2]          => [2, 1]
  [1, 2, 3, 4, 5] => [4, 2, 1, 3, 5]
}

test "a course has one trial for each essential purpose, even where layouts are the same" {
  course = Course { direction: :forward, page_size: each(1..=8), is_turning: each(false, true) }
  purposes = course.trials(each(0, 1, 5), 20).map(trial => trial.purpose)
  expected: List<Purpose> = if course.is_turning {
    [:land_turn]
  } else {
    [:find_unlisted_items, :land_tie, :land_insertion, :delete_last_shown, :delete_next_due]
  }

  essential = purposes.filter(purpose => purpose.stage is :essential)
  expect essential.size == expected.size and Set.of(essential) == Set.of(expected)
}

test "a trial can be a retry just if it never turns, and only deletes the item due next" {
  course = Course { direction: :forward, page_size: each(1, 2, 7), is_turning: each(false, true) }
  for trial in course.trials(each(0, 5), 20) {
    only_deletes_next_due =
      not trial.edits.is_empty() and trial.edits.all(each => each.change is :delete(:next_due))
    expect (trial.purpose.retry_rank is not none)
      == (trial.turns.is_empty() and only_deletes_next_due)
  }
}
