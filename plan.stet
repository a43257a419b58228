// Chooses the trials for each page size and direction. The simplest come first, so that the first
// fault to be found has a short story.

import ./changes { Change, Edit, Place, Victims }
import ./paging { Direction, Options, PageSize }
import ./walk { Trial, TurningPoint }

// The walks that start in one direction at one page size: either those that turn, or the others.
pub data Course { direction: Direction, page_size: PageSize, is_turning: Bool }

pub fn courses(options: Options) -> List<Course> {
  claim every course: Course {
    result.has(course) == is_among(course, options.page_sizes, options.directions, options.turning)
  }

  var all = List<Course>()
  page_sizes = options.page_sizes.sorted()
  for sizes_done, page_size in page_sizes {
    for ways_done, direction in options.directions {
      invariant every course: Course {
        all.has(course)
          == (is_among(course, page_sizes[..sizes_done], options.directions, options.turning)
            or is_among(course, [page_size], options.directions[..ways_done], options.turning))
      }

      all.push(Course { direction, page_size, is_turning: false })
      if options.turning { all.push(Course { direction, page_size, is_turning: true }) }
    }
  }

  all
}

spec fn is_among(
  course: Course,
  sizes: [PageSize],
  directions: [Direction],
  turning: Bool,
) -> Bool {
  sizes.has(course.page_size)
    and directions.has(course.direction)
    and (turning or not course.is_turning)
}

// What sets one trial apart from the others in its course.
data Sketch { keys: List<Size>, edits: List<Edit> = [], turns: List<TurningPoint> = [] }

pub fn Course.trials(self, existing_count: Size, max_idle_pages: Int) -> List<Trial> {
  claim every trial in result {
    trial.direction == @direction and trial.page_size == @page_size
  }

  sketches = if @is_turning {
    turning_walks(@page_size, existing_count)
  } else {
    straight_walks(@page_size, existing_count)
  }

  var all = List<Trial>()
  for Sketch { keys, edits, turns } in take sketches {
    all.push(Trial {
      direction: @direction,
      page_size: @page_size,
      keys,
      edits,
      turns,
      max_idle_pages,
    })
  }

  all
}

pub fn course_of(trial: Trial) -> Course {
  Course {
    direction: trial.direction,
    page_size: trial.page_size,
    is_turning: not trial.turns.is_empty(),
  }
}

// The same trials, in the order for a check that may not get to them all.
pub fn by_priority(trials: [Trial]) -> List<Trial> {
  claim is_permutation(result, trials)

  ranked = List.filled_by(trials.size, at => (rank(trials[at], at), trials[at]))
  spec unsorted = ranked
  sorted = ranked.sorted_by(pair => pair.0)
  prove unsorted.map(pair => pair.1) == trials
  sorted.map(pair => pair.1)
}

// This is for a course that has yet to delete the item due next. If the trial at this position
// tried, an existing item or an open tie got in its way, so another is moved up to follow it.
pub fn retry_next_due(edit trials: List<Trial>, at: Size) {
  proved require at < trials.size
  claim is_permutation(trials, old trials) and trials[..at + 1] == (old trials)[..at + 1]

  if not only_deletes_next_due(trials[at]) { return }
  course = course_of(trials[at])
  positions = List
    .filled_by(trials.size, position => position)
    .filter(
      position => position > at
        and course_of(trials[position]) == course
        and only_deletes_next_due(trials[position])
    )
  surest = next_due_layouts(course.page_size)
  best =
    positions.min_by(position => surest.find(trials[position].keys) else surest.size) else return
  for position in reverse at + 1..best { trials.swap(position, position + 1) }
}

fn only_deletes_next_due(trial: Trial) -> Bool {
  trial.turns.is_empty()
    and not trial.edits.is_empty()
    and trial.edits.all(each => each.change is :delete(:next_due))
}

// Lower ranks go first.
fn rank(trial: Trial, position: Int) -> Int {
  if is_essential(trial) { return 0 }
  if edits_one_whole_page(trial) { return 1 }

  // A walk of one item shows the least. Keeping these for last also lets a limit that's just high
  // enough cover every walk, though the others set calls aside for insertions that have no place.
  if trial.keys.size == 1 { return 65_538 }

  // Steps of the golden ratio spread the rest evenly over the plan, wherever the check stops.
  2 + position * 40_503 % 65_536
}

// A course has one of these for each hazard that it has to land, with the keys that are surest to
// land it. The walk that inserts nothing stays first, to find items that `existing` left out.
fn is_essential(trial: Trial) -> Bool {
  size = trial.page_size
  if trial.edits.is_empty() {
    return trial.keys.is_empty()
      or trial.keys == rising_keys(:roomy, :everywhere, 3 * size + 1, size)
  }

  // The item due next isn't known in a tie that the ordering leaves open.
  if trial.edits == at_each_boundary([:delete(:next_due)], [1, 2, 3]) {
    return trial.keys == scrambled(rising_keys(:roomy, :nowhere, 3 * size + 1, size))
  }

  changes: List<Change> = [:delete(:last_shown), :insert(:tied_with_last)]
  trial.keys == scrambled(rising_keys(:roomy, :page_runs, 3 * size + 1, size))
    and changes.any(change => trial.edits == at_each_boundary([change], [1, 2, 3]))
}

// A pass doesn't need these walks, but a sample of the plan would seldom have one.
fn edits_one_whole_page(trial: Trial) -> Bool {
  [Edit { change, .. }] = trial.edits else return false
  change is :delete(:next_page) | :fill(_)
}

// The lowest key, and how much the keys of neighbors that don't tie differ by.
table Spacing | first: Size | step: Size {
  // This leaves room for insertions between neighbors, and between the lowest and zero.
  roomy       | 10          | 10
  // A cursor that rounds its key lands on another item's, or beyond it. And one whose key is zero
  // may be taken for no cursor.
  packed      | 0           | 1
}

// Which neighbors share a key. Only the listing knows whether low keys come first, so ties that are
// placed by counting from one end are placed from the other too.
type Ties =
  | nowhere
  // The two items on either side of each boundary, counting pages from the lowest key or the
  // highest.
  | pairs_from_lowest
  | pairs_from_highest
  // Runs as long as a page. Existing items with other keys can't keep a page from ending in the
  // first run, and there's room for an insertion before the next.
  | page_runs
  // Runs that are longer than a page, which cross a boundary wherever the pages begin.
  | long_runs
  | everywhere

// The walks that don't turn.
fn straight_walks(size: PageSize, existing_count: Size) -> List<Sketch> {
  var all = quiet_walks(size, existing_count)
  all.append(edited_walks(size, existing_count))

  // In the walks above, an existing item may be the one that's due next at every boundary.
  if existing_count > 0 {
    for keys in next_due_layouts(size) {
      all.push(Sketch { keys, edits: at_each_boundary([:delete(:next_due)], [1, 2, 3]) })
    }
  }

  all.append(next_page_walks(size, existing_count > 0))
  all
}

// The walks with no edits. They go from an empty listing to a little over three pages, with last
// pages that are full, nearly full and nearly empty.
fn quiet_walks(size: PageSize, existing_count: Size) -> List<Sketch> {
  counts: List<Size> = [
    0,
    1,
    size,
    size + 1,
    2 * size - 1,
    2 * size,
    2 * size + 1,
    3 * size,
    3 * size + 1,
  ]
  var all = Set<Sketch>()
  for count in with_padding(counts, size, existing_count).sorted() {
    for spacing in Spacing.all {
      for ties in Ties.all {
        keys = rising_keys(spacing, ties, count, size)
        all.add(Sketch { keys })
        all.add(Sketch { keys: scrambled(keys) })
      }
    }
  }

  all.into_list()
}

fn edited_walks(size: PageSize, existing_count: Size) -> List<Sketch> {
  var all = List<Sketch>()

  // An insertion spills onto a page that wasn't there at the start.
  for count in with_padding([2 * size], size, existing_count) {
    for keys in roomy_layouts(count, size) { all.append(with_each_change(keys, [1])) }
  }

  // The first page is left alone, so that a listing which goes back to it has something to repeat.
  // The keys are packed, for a cursor whose key is only used once its item is gone.
  distinct = rising_keys(:packed, :nowhere, 2 * size + 1, size)
  tied = rising_keys(:packed, :everywhere, 2 * size + 1, size)
  for keys in [scrambled(distinct), distinct.reversed(), tied] {
    all.append(with_each_change(keys, [2]))
  }

  for keys in roomy_layouts(3 * size + 1, size) { all.append(with_each_change(keys, [1, 2, 3])) }

  all
}

// A walk for each group of changes, which it makes at all of these boundaries.
fn with_each_change(keys: [Size], boundaries: [Int]) -> List<Sketch> {
  change_groups.map(changes => Sketch {
    keys: copy keys,
    edits: at_each_boundary(changes, boundaries),
  })
}

// The walks that delete the whole next page, or fill it with new items, and leave older ones
// beyond. Either gives an empty page in a listing that filters after it cuts.
fn next_page_walks(size: PageSize, has_existing: Bool) -> List<Sketch> {
  distinct = scrambled(rising_keys(:roomy, :nowhere, 2 * size + 1, size))
  changes: List<Change> = [:delete(:next_page), :fill(:just_below), :fill(:just_above)]
  var all = changes.map(change => Sketch { keys: distinct, edits: at_each_boundary([change], [1]) })
  if not has_existing { return all }

  // An existing item may be on that page, or end the one before.
  for step in [0, 1] {
    keys = close_keys(2 * size + 1, step)
    all.push(Sketch { keys, edits: at_each_boundary([:delete(:next_page)], [1]) })
  }

  // These move the boundaries, to where there may be more room.
  for change in changes + [:fill(:tied_with_last)] {
    for keys in roomy_layouts(3 * size + 1, size) {
      all.push(Sketch { keys, edits: at_each_boundary([change], [1, 2, 3]) })
    }
  }

  all
}

// The walks that turn. In all, they may make no more calls than those that don't. They mustn't
// follow more cursors either, since a listing may give many empty pages for each. So each route
// only gets the keys and changes that it needs, and a walk that's listed twice is only made once.
fn turning_walks(size: PageSize, existing_count: Size) -> List<Sketch> {
  var all = Set<Sketch>()
  for sketch in take quiet_turning_walks(size, existing_count) { all.add(sketch) }

  for family in edited_families(size) {
    for route in family.routes {
      for keys in family.key_lists {
        for changes in family.groups {
          edits = route.legs.flat_map(leg => at_each_boundary(changes, route.boundaries, leg))
          all.add(Sketch { keys, edits, turns: route.turns })
        }
      }
    }
  }

  all.into_list()
}

fn quiet_turning_walks(size: PageSize, existing_count: Size) -> List<Sketch> {
  var all = List<Sketch>()

  // These turn on the first page, the second and the last, which may be full or nearly empty.
  near_ends: List<List<TurningPoint>> = [
    [:after(0)],
    [:after(1)],
    [:last_page],
    [:last_page, :last_page],
  ]
  key_lists = with_padding([size + 1, 2 * size, 3 * size, 3 * size + 1], size, existing_count)
    .map(count => scrambled(rising_keys(:roomy, :nowhere, count, size)))
  for turns in near_ends {
    for keys in key_lists { all.push(Sketch { keys, turns }) }
  }

  // These turn in the middle, among each kind of tie, and again once they're back at the start.
  for spacing in Spacing.all {
    for ties in Ties.all {
      keys = scrambled(rising_keys(spacing, ties, 3 * size + 1, size))
      all.push(Sketch { keys, turns: [:after(2), :last_page] })
    }
  }

  all
}

// Where a walk turns, and the boundaries of which legs it edits. A leg's first is the turn's own.
data Route { turns: List<TurningPoint>, legs: List<Int>, boundaries: List<Int> = [1] }

// Walks that turn and have edits: one for each route, list of keys and group of changes.
data Family { routes: List<Route>, key_lists: List<List<Size>>, groups: List<List<Change>> }

fn edited_families(size: PageSize) -> List<Family> {
  count = 3 * size + 1
  rising = rising_keys(:packed, :nowhere, count, size)
  distinct = scrambled(rising)
  tied = rising_keys(:packed, :everywhere, count, size)

  // This fills its pages, so that an insertion spills onto a new one whichever way the leg goes.
  full = scrambled(rising_keys(:roomy, :nowhere, 3 * size, size))

  // A deletion is only made at one boundary, since a later one could take away an item that had
  // shown a fault. These have it at the first turn or the second, on a page in the middle.
  at_first_turn = Route { turns: [:after(2)], legs: [1] }
  at_turn: List<Route> = [at_first_turn, Route { turns: [:after(2), :after(1)], legs: [2] }]
  at_or_after = at_turn + [
    Route { turns: [:last_page], legs: [1], boundaries: [2] },
    Route { turns: [:after(1), :last_page], legs: [2], boundaries: [2] },
  ]

  // These turn on the second page, the last, and the first once they're back at it. The first edits
  // the turn's boundary on the way out, before the way back has been made.
  at_last_page = Route { turns: [:last_page], legs: [1] }
  at_ends: List<Route> = [
    Route { turns: [:after(1)], legs: [0] },
    Route { turns: [:after(1)], legs: [1] },
    at_last_page,
    Route { turns: [:after(1), :last_page], legs: [2] },
  ]

  // Insertions hide nothing, so one walk can have several.
  at_both_turns = Route { turns: [:after(1), :last_page], legs: [1, 2] }
  after_both_turns = Route { turns: [:last_page, :last_page], legs: [1, 2], boundaries: [2] }

  // A way back points to the item on one side of its boundary or the other.
  near_side: List<Change> = [:delete(:last_shown)]
  either_side: List<List<Change>> = [near_side, [:delete(:next_due)]]
  deletions = change_groups.filter(changes => changes[0] is :delete(_))
  insertions = change_groups.filter(changes => changes[0] is :insert(_))

  var all: List<Family> = [
    // This catches a cursor that counts items, or needs its own item to still be there.
    Family { routes: at_or_after + at_ends, key_lists: [distinct], groups: either_side },
    // Here ids fall as keys rise, for one that compares them separately once its item is gone.
    Family { routes: at_or_after, key_lists: [rising.reversed()], groups: [near_side] },
    // This catches one that falls back on its key alone, and so loses or repeats part of a tie.
    Family {
      routes: at_or_after,
      key_lists: [tied],
      groups: either_side + [[:delete(:other_due)]],
    },
    // This catches a way back that starts again if nothing lies beyond it, or that goes wrong if
    // its item is replaced, or is deleted along with its neighbor.
    Family {
      routes: at_turn,
      key_lists: [tied],
      groups: deletions.filter(changes => changes[0] is not :delete(:first_on_page | :whole_page)),
    },
    // This catches a way back that's shifted by an insertion, wherever in the listing that is.
    Family { routes: [at_both_turns], key_lists: [full], groups: insertions },
    // This catches a cursor that holds a count of the items, which an insertion makes stale.
    Family {
      routes: [at_both_turns, at_last_page, after_both_turns],
      key_lists: [full],
      groups: [[:insert(:just_below)], [:insert(:just_above)]],
    },
  ]

  // Pages of 1 have fewer walks that don't turn, which leaves no room for the rest.
  if size == 1 { return all }

  pairs = [Ties.pairs_from_lowest, :pairs_from_highest].map(
    ties => scrambled(rising_keys(:packed, ties, count, size))
  )

  all.append([
    // This catches a cursor that rounds its key once its item is gone.
    Family { routes: at_or_after, key_lists: pairs, groups: [near_side] },
    // This catches a way back that goes wrong when either item of a tied pair is gone.
    Family { routes: at_turn, key_lists: pairs, groups: either_side },
    // These two catch a cursor that relies on other items than its own, such as its page's first.
    Family { routes: at_or_after, key_lists: [tied], groups: deletions },
    Family { routes: [at_first_turn], key_lists: [distinct], groups: deletions },
    // This catches a stale count in the last leg, since it inserts ahead of both legs.
    Family { routes: [after_both_turns], key_lists: [full], groups: [[:insert(:tied_with_next)]] },
  ])

  all
}

// The surest comes first. In a tie, the first boundary is enough unless the ordering leaves it
// open. Otherwise there are keys for three boundaries that each lose an item, and for one beyond.
fn next_due_layouts(size: PageSize) -> List<List<Size>> {
  [close_keys(size + 2, step: 0), close_keys(3 * (size + 1) + 1, step: 1)]
}

// Few existing items can sort among keys that are tied, or one apart. These start just past a round
// number, which an existing item is likelier to have.
fn close_keys(count: Size, step: Size) -> List<Size> { List.filled_by(count, at => 11 + at * step) }

fn roomy_layouts(count: Size, page_size: PageSize) -> Set<List<Size>> {
  Set.of(Ties.all.map(ties => scrambled(rising_keys(:roomy, ties, count, page_size))))
}

// The changes that are made together at a boundary.
const change_groups = all_change_groups()

fn all_change_groups() -> List<List<Change>> {
  var groups = List<List<Change>>()

  // The next page has walks of its own.
  for victims in Victims.all {
    if victims is not :next_page { groups.push([:delete(victims)]) }
  }

  for place in Place.all { groups.push([:insert(place)]) }

  // A replacement keeps the count the same, and may be given the id that was just freed.
  groups.push([:delete(:last_shown), :insert(:tied_with_last)])

  // This defeats a cursor that falls back on a neighbor when its own item is gone.
  groups.push([:delete(:last_shown), :delete(:next_due)])
  groups
}

fn at_each_boundary(changes: [Change], boundaries: [Int], leg: Int = 0) -> List<Edit> {
  var edits = List<Edit>()
  for boundary in boundaries {
    for change in changes { edits.push(Edit { leg, boundary, change }) }
  }

  edits
}

// The existing items change how full the last page is. So each of these numbers of keys is followed
// by one with enough more to round the existing items up to whole pages.
fn with_padding(counts: [Size], page_size: PageSize, existing_count: Size) -> List<Size> {
  padding = (-existing_count).floor_mod(page_size)
  var all = List<Size>()
  for count in counts {
    all.push_unique(count)
    all.push_unique(count + padding)
  }

  all
}

fn rising_keys(spacing: Spacing, ties: Ties, count: Size, page_size: PageSize) -> List<Size> {
  var keys = List<Size>(), key = spacing.first
  for position in 0..count {
    if position > 0 and not ties_with_previous(ties, position, count, page_size) {
      key += spacing.step
    }

    keys.push(key)
  }

  keys
}

fn ties_with_previous(ties: Ties, position: Size, count: Size, page_size: PageSize) -> Bool {
  match ties {
    :nowhere => false
    :pairs_from_lowest => position % page_size == 0
    :pairs_from_highest => (count - position) % page_size == 0
    :page_runs => position % page_size != 0
    :long_runs => position % (page_size + 1) != 0
    :everywhere => true
  }
}

// The same keys, falling and then rising. Ids that count up then disagree with the keys, whichever
// way the listing is sorted, which exposes a cursor that holds only an id.
fn scrambled(keys: [Size]) -> List<Size> {
  var falling = List<Size>(), rising = List<Size>()
  for position, key in keys {
    if position % 2 == 1 { falling.push(key) } else { rising.push(key) }
  }

  falling.reversed() + rising
}
