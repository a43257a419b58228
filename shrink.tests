import ./changes { Edit }
import ./walk { TurningPoint }

fn busy_trial() -> Trial {
  Trial {
    direction: :forward,
    page_size: 2,
    keys: List.filled_by(20, key => key),
    edits: List.filled_by(3, at => Edit { boundary: at + 1, change: :insert(:lowest) }),
    turns: [:after(1), :last_page],
    max_idle_pages: 5,
  }
}

fn smallest(still_fails: fn(Trial) -> Bool) -> Trial {
  var best = busy_trial()
  shrink(busy_trial(), 1000, trial => {
    if not still_fails(trial) { return false }
    best = trial
    true
  })

  best
}

test "only what the fault needs is kept" {
  best = smallest(
    trial => trial.keys.has(3)
      and trial.keys.has(16)
      and trial.edits.any(each => each.boundary == 2)
  )
  expect best.keys == [3, 16] and best.edits.map(each => each.boundary) == [2]
}

test "an edit is dropped once the keys that needed it are gone" {
  best = smallest(trial => trial.keys.has(3) and (trial.keys.size == 1 or trial.edits.size == 3))
  expect best.keys == [3] and best.edits.is_empty()
}

test "a turn is only kept if the fault needs it" {
  needed = each(List<TurningPoint>(), [:after(1)], [:last_page], [:after(1), :last_page])
  expect smallest(trial => needed.all(point => trial.turns.has(point))).turns == needed
}

test "it stops when its tries run out" {
  max_tries = each(0, 1, 10)
  var tries = 0
  shrink(busy_trial(), max_tries, _ => {
    tries += 1
    false
  })

  expect tries == max_tries
}
