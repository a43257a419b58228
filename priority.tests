import ./plan { Course }

fn is_essential(trial: Trial) -> Bool { trial.purpose.stage is :essential }

test "ordering by priority keeps every trial, and starts a course with its essential ones" {
  course = Course { direction: :forward, page_size: each(1, 2, 7), is_turning: each(false, true) }
  planned = course.trials(each(0, 5), 20)
  trials = ordered(planned)
  expect trials.size == planned.size and Set.of(trials) == Set.of(planned)

  essential = if course.is_turning { 1 } else { 5 }
  expect trials.count(is_essential) == essential and trials[..essential].all(is_essential)
  expect course.is_turning or trials[0].keys.is_empty()
}

test "the surest retry is moved up without putting off the trials that it passes" {
  trials = ordered(Course { direction: :forward, page_size: 2, is_turning: false }.trials(5, 20))
  at = trials.find_where(trial => trial.purpose is :delete_next_due)
    else panic("no trial deletes the next item")
  var moved = copy trials
  retry_next_due(edit moved, at)
  retry = moved.remove(at + 1)
  expect retry.purpose is :retry_in_a_tie and moved == trials.filter(trial => trial != retry)
}
