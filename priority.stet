// Orders the trials of a check that has a limit on calls, and so may not get to them all.

import ./plan
import ./walk { Trial }

// What a trial is for. That decides its stage, and whether it can be a retry of the deletion of the
// item due next. The lowest rank is the surest retry.
pub table Purpose        | stage: Stage | retry_rank: Int? {
  // It inserts nothing, so items that `existing` left out are found before any change is made.
  find_unlisted_items    | :essential   | none
  // A course has one of these for each hazard that a pass needs.
  land_tie               | :essential   | none
  land_insertion         | :essential   | none
  land_turn              | :essential   | none
  delete_last_shown      | :essential   | none
  delete_next_due        | :essential   | 3
  // A pass doesn't need the next page deleted or filled, but a sample would seldom do either.
  edit_next_page         | :early       | none
  retry_in_a_tie         | :sampled     | 1
  retry_among_close_keys | :sampled     | 2
  retry_among_any_keys   | :sampled     | 3
  variety                | :sampled     | none
  // A walk of one item shows the least. Keeping these for last also lets a limit that's just high
  // enough cover every walk, though the others set calls aside for insertions that have no place.
  lone_item              | :last        | none
}

pub table Stage | order: Int {
  essential     | 1
  early         | 2
  sampled       | 3
  last          | 4
}

// The same trials, stage by stage. Only the sampled ones leave the plan's order within their stage.
pub fn ordered(trials: [Trial]) -> List<Trial> {
  claim is_permutation(result, trials)

  ranked = List.filled_by(trials.size, at => (rank(trials[at].purpose.stage, at), trials[at]))
  spec unsorted = ranked
  sorted = ranked.sorted_by(pair => pair.0)
  prove unsorted.map(pair => pair.1) == trials
  sorted.map(pair => pair.1)
}

// Going around a circle in steps of the golden ratio spreads a sample evenly over the plan,
// wherever the check stops.
const circle = 65_536
const golden_step = 40_503

// Lower ranks go first.
fn rank(stage: Stage, position: Int) -> (Int, Int) {
  (stage.order, if stage is :sampled { position * golden_step % circle } else { 0 })
}

// This is for a course that has yet to delete the item due next. If the trial at this position
// tried, an existing item or an open tie got in its way, so the surest retry is moved up to follow
// it.
pub fn retry_next_due(edit trials: List<Trial>, at: Size) {
  proved require at < trials.size
  claim is_permutation(trials, old trials) and trials[..at + 1] == (old trials)[..at + 1]

  if trials[at].purpose.retry_rank is none { return }
  best = surest_retry(trials, at) else return

  // It moves by swaps, since test/calls_are_logged.sh would take a list's `insert` for the
  // listing's.
  for position in reverse at + 1..best { trials.swap(position, position + 1) }
}

// The position of the first of the surest retries that follow this trial in its course.
fn surest_retry(trials: [Trial], at: Size) -> Int? {
  course = plan.course_of(trials[at])
  var retries = List<(Int, Int)>()
  for position in at + 1..trials.size {
    trial = trials[position]
    if plan.course_of(trial) == course and trial.purpose.retry_rank is some(retry_rank) {
      retries.push((retry_rank, position))
    }
  }

  retries.min().map(((_, position)) => position)
}
