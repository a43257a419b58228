// Makes a failing trial smaller, so that its story has only what's needed for the fault.

import ./walk { Trial }

// Drops turns, edits and keys for as long as `still_fails` says that the fault remains, and asks it
// at most `max_tries` times. The last trial that it accepted is the smallest.
pub fn shrink<E>(take trial: Trial, max_tries: Size, still_fails: fn(Trial) -> Bool fails E)
    fails E {
  var tries_left = max_tries
  loop {
    size_before = trial.turns.size + trial.edits.size + trial.keys.size
    trial.turns =
      drop_runs(trial.turns, edit tries_left, turns => still_fails(Trial { ..trial, turns }))
    trial.edits =
      drop_runs(trial.edits, edit tries_left, edits => still_fails(Trial { ..trial, edits }))
    trial.keys =
      drop_runs(trial.keys, edit tries_left, keys => still_fails(Trial { ..trial, keys }))

    // Dropping keys may have made a turn or an edit needless, or another key.
    if trial.turns.size + trial.edits.size + trial.keys.size == size_before { return }
  }
}

// Tries leaving out the whole list, then each half, and so on down to each item.
fn drop_runs<T: Copy + Owned, E>(
  items: [T],
  edit tries_left: Size,
  still_fails: fn([T]) -> Bool fails E,
) -> List<T> fails E {
  var kept = copy items, length = items.size
  while length > 0 {
    var start = 0
    while start < kept.size {
      if tries_left == 0 { return kept }
      tries_left -= 1

      end = min(start + length, kept.size)
      candidate = kept[..start] + kept[end..]
      if still_fails(candidate) { kept = candidate } else { start = end }
    }

    length /= 2
  }

  kept
}
