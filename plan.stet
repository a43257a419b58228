// Chooses the trials for each page size and direction, and notes what each is for. A course lists
// its simplest trials first, so that with no limit on calls, the first fault to be found has a
// short story. Under a limit, priority.stet reorders them.

import ./changes { Change, Edit, Place, Victims }
import ./paging { Direction, Options, PageSize }
import ./priority { Purpose }
import ./walk { Trial, TurningPoint }

// The walks that start in one direction at one page size: either those that turn, or the others.
pub data Course { direction: Direction, page_size: PageSize, is_turning: Bool }

pub fn courses(options: Options) -> List<Course> {
  claim every course: Course {
    result.has(course) == is_among(course, options.page_sizes, options.directions, options.turning)
  }

  var all = List<Course>()
  page_sizes = options.page_sizes.sorted()
  for sizes_done, page_size in page_sizes {
    for ways_done, direction in options.directions {
      invariant every course: Course {
        all.has(course)
          == (is_among(course, page_sizes[..sizes_done], options.directions, options.turning)
            or is_among(course, [page_size], options.directions[..ways_done], options.turning))
      }

      all.push(Course { direction, page_size, is_turning: false })
      if options.turning { all.push(Course { direction, page_size, is_turning: true }) }
    }
  }

  all
}

spec fn is_among(
  course: Course,
  sizes: [PageSize],
  directions: [Direction],
  turning: Bool,
) -> Bool {
  sizes.has(course.page_size)
    and directions.has(course.direction)
    and (turning or not course.is_turning)
}

// What sets one trial apart from the others in its course.
data Sketch {
  keys: List<Size>,
  edits: List<Edit> = [],
  turns: List<TurningPoint> = [],
  purpose: Purpose = :variety,
}

pub fn Course.trials(self, existing_count: Size, max_idle_pages: Int) -> List<Trial> {
  claim every trial in result {
    trial.direction == @direction and trial.page_size == @page_size
  }

  sketches = if @is_turning {
    turning_walks(@page_size, existing_count)
  } else {
    straight_walks(@page_size, existing_count)
  }

  var all = List<Trial>()
  for Sketch { keys, edits, turns, purpose } in take sketches {
    all.push(Trial {
      direction: @direction,
      page_size: @page_size,
      keys,
      edits,
      turns,
      purpose,
      max_idle_pages,
    })
  }

  all
}

pub fn course_of(trial: Trial) -> Course {
  Course {
    direction: trial.direction,
    page_size: trial.page_size,
    is_turning: not trial.turns.is_empty(),
  }
}

// The lowest key, and how much the keys of neighbors that don't tie differ by.
table Spacing | first: Size | step: Size {
  // This leaves room for insertions between neighbors, and between the lowest and zero.
  roomy       | 10          | 10
  // A cursor that rounds its key lands on another item's, or beyond it. And one whose key is zero
  // may be taken for no cursor.
  packed      | 0           | 1
}

// Which neighbors share a key. Only the listing knows whether low keys come first, so ties that are
// placed by counting from one end are placed from the other too.
type Ties =
  | nowhere
  // The two items on either side of each boundary, counting pages from the lowest key or the
  // highest.
  | pairs_from_lowest
  | pairs_from_highest
  // Runs as long as a page. Existing items with other keys can't keep a page from ending in the
  // first run, and there's room for an insertion before the next.
  | page_runs
  // Runs that are longer than a page, which cross a boundary wherever the pages begin.
  | long_runs
  | everywhere

// Rising keys, and each kind of tie that gives them. In small pages, several kinds give the same.
data Layout { keys: List<Size>, ties: List<Ties> }

// The walks that don't turn.
fn straight_walks(size: PageSize, existing_count: Size) -> List<Sketch> {
  var all = quiet_walks(size, existing_count)
  all.append(edited_walks(size, existing_count))
  if existing_count > 0 { all.append(next_due_walks(size)) }
  all.append(next_page_walks(size, existing_count > 0))
  all
}

// The walks with no edits. They go from an empty listing to a little over three pages, with last
// pages that are full, nearly full and nearly empty.
fn quiet_walks(size: PageSize, existing_count: Size) -> List<Sketch> {
  counts: List<Size> = [
    0,
    1,
    size,
    size + 1,
    2 * size - 1,
    2 * size,
    2 * size + 1,
    3 * size,
    3 * size + 1,
  ]
  var all = Set<Sketch>()
  for count in with_padding(counts, size, existing_count).sorted() {
    for spacing in Spacing.all {
      for Layout { keys, ties } in layouts(spacing, count, size) {
        purpose: Purpose = match count {
          0 => :find_unlisted_items
          1 => :lone_item
          _ if count == 3 * size + 1 and spacing is :roomy and ties.has(:everywhere) => :land_tie
          else => :variety
        }

        all.add(Sketch { keys, purpose })
        all.add(Sketch { keys: scrambled(keys), purpose })
      }
    }
  }

  all.into_list()
}

fn edited_walks(size: PageSize, existing_count: Size) -> List<Sketch> {
  var all = List<Sketch>()

  // An insertion spills onto a page that wasn't there at the start.
  for count in with_padding([2 * size], size, existing_count) {
    for layout in layouts(:roomy, count, size) {
      all.append(with_each_change(scrambled(layout.keys), [1], usual_purpose))
    }
  }

  // The first page is left alone, so that a listing which goes back to it has something to repeat.
  // The keys are packed, for a cursor whose key is only used once its item is gone.
  distinct = rising_keys(:packed, :nowhere, 2 * size + 1, size)
  tied = rising_keys(:packed, :everywhere, 2 * size + 1, size)
  for keys in [scrambled(distinct), distinct.reversed(), tied] {
    all.append(with_each_change(keys, [2], usual_purpose))
  }

  // With three boundaries to edit, these are the surest to land what a pass needs.
  for Layout { keys, ties } in layouts(:roomy, 3 * size + 1, size) {
    all.append(
      with_each_change(scrambled(keys), [1, 2, 3], changes => purpose_among(ties, changes))
    )
  }

  all
}

// A walk for each group of changes, which it makes at all of these boundaries.
fn with_each_change(
  keys: [Size],
  boundaries: [Int],
  purpose_of: fn([Change]) -> Purpose,
) -> List<Sketch> {
  change_groups.map(changes => Sketch {
    keys: copy keys,
    edits: at_each_boundary(changes, boundaries),
    purpose: purpose_of(changes),
  })
}

// Each edit that a pass needs is left to the walk whose ties are surest to let it land.
fn purpose_among(ties: [Ties], changes: [Change]) -> Purpose {
  match changes {
    [:insert(:tied_with_last)] if ties.has(:page_runs) => :land_insertion
    [:delete(:last_shown)] if ties.has(:page_runs) => :delete_last_shown
    // The item due next isn't known in a tie that the ordering leaves open.
    [:delete(:next_due)] if ties.has(:nowhere) => :delete_next_due
    else => usual_purpose(changes)
  }
}

fn usual_purpose(changes: [Change]) -> Purpose {
  if changes is [:delete(:next_due)] { :retry_among_any_keys } else { :variety }
}

// In the other walks, an existing item may be the one that's due next at every boundary.
fn next_due_walks(size: PageSize) -> List<Sketch> {
  edits = at_each_boundary([:delete(:next_due)], [1, 2, 3])
  [
    // In a tie, the first boundary is enough, unless the ordering leaves it open.
    Sketch { keys: close_keys(size + 2, step: 0), edits, purpose: :retry_in_a_tie },
    // This has keys for three boundaries that each lose an item, and for one beyond.
    Sketch {
      keys: close_keys(3 * (size + 1) + 1, step: 1),
      edits,
      purpose: :retry_among_close_keys,
    },
  ]
}

// The walks that delete the whole next page, or fill it with new items, and leave older ones
// beyond. Either gives an empty page in a listing that filters after it cuts.
fn next_page_walks(size: PageSize, has_existing: Bool) -> List<Sketch> {
  distinct = scrambled(rising_keys(:roomy, :nowhere, 2 * size + 1, size))
  changes: List<Change> = [:delete(:next_page), :fill(:just_below), :fill(:just_above)]
  var all = changes.map(change => Sketch {
    keys: distinct,
    edits: at_each_boundary([change], [1]),
    purpose: :edit_next_page,
  })

  if not has_existing { return all }

  // An existing item may be on that page, or end the one before.
  for step in [0, 1] {
    keys = close_keys(2 * size + 1, step)
    all.push(Sketch {
      keys,
      edits: at_each_boundary([:delete(:next_page)], [1]),
      purpose: :edit_next_page,
    })
  }

  // These move the boundaries, to where there may be more room.
  key_lists = layouts(:roomy, 3 * size + 1, size).map(layout => scrambled(layout.keys))
  for change in changes + [:fill(:tied_with_last)] {
    for keys in key_lists {
      all.push(Sketch { keys, edits: at_each_boundary([change], [1, 2, 3]) })
    }
  }

  all
}

// The walks that turn. In all, they may make no more calls than those that don't. They mustn't
// follow more cursors either, since a listing may give many empty pages for each. So each route
// only gets the keys and changes that it needs, and a walk that's listed twice is only made once.
fn turning_walks(size: PageSize, existing_count: Size) -> List<Sketch> {
  var all = Set<Sketch>()
  for sketch in take quiet_turning_walks(size, existing_count) { all.add(sketch) }

  for family in edited_families(size) {
    for route in family.routes {
      for keys in family.key_lists {
        for changes in family.groups {
          edits = route.legs.flat_map(leg => at_each_boundary(changes, route.boundaries, leg))
          all.add(Sketch { keys, edits, turns: route.turns })
        }
      }
    }
  }

  all.into_list()
}

fn quiet_turning_walks(size: PageSize, existing_count: Size) -> List<Sketch> {
  var all = List<Sketch>()

  // These turn on the first page, the second and the last, which may be full or nearly empty.
  near_ends: List<List<TurningPoint>> = [
    [:after(0)],
    [:after(1)],
    [:last_page],
    [:last_page, :last_page],
  ]
  key_lists = with_padding([size + 1, 2 * size, 3 * size, 3 * size + 1], size, existing_count)
    .map(count => scrambled(rising_keys(:roomy, :nowhere, count, size)))
  for turns in near_ends {
    for keys in key_lists { all.push(Sketch { keys, turns }) }
  }

  // These turn in the middle, among each kind of tie, and again once they're back at the start.
  for spacing in Spacing.all {
    for Layout { keys, ties } in layouts(spacing, 3 * size + 1, size) {
      purpose: Purpose = if spacing is :roomy and ties.has(:everywhere) {
        :land_turn
      } else {
        :variety
      }

      all.push(Sketch { keys: scrambled(keys), turns: [:after(2), :last_page], purpose })
    }
  }

  all
}

// Where a walk turns, and the boundaries of which legs it edits. A leg's first is the turn's own.
data Route { turns: List<TurningPoint>, legs: List<Int>, boundaries: List<Int> = [1] }

// Walks that turn and have edits: one for each route, list of keys and group of changes.
data Family { routes: List<Route>, key_lists: List<List<Size>>, groups: List<List<Change>> }

fn edited_families(size: PageSize) -> List<Family> {
  count = 3 * size + 1
  rising = rising_keys(:packed, :nowhere, count, size)
  distinct = scrambled(rising)
  tied = rising_keys(:packed, :everywhere, count, size)

  // This fills its pages, so that an insertion spills onto a new one whichever way the leg goes.
  full = scrambled(rising_keys(:roomy, :nowhere, 3 * size, size))

  // A deletion is only made at one boundary, since a later one could take away an item that had
  // shown a fault. These have it at the first turn or the second, on a page in the middle.
  at_first_turn = Route { turns: [:after(2)], legs: [1] }
  at_turn: List<Route> = [at_first_turn, Route { turns: [:after(2), :after(1)], legs: [2] }]
  at_or_after = at_turn + [
    Route { turns: [:last_page], legs: [1], boundaries: [2] },
    Route { turns: [:after(1), :last_page], legs: [2], boundaries: [2] },
  ]

  // These turn on the second page, the last, and the first once they're back at it. The first edits
  // the turn's boundary on the way out, before the way back has been made.
  at_last_page = Route { turns: [:last_page], legs: [1] }
  at_ends: List<Route> = [
    Route { turns: [:after(1)], legs: [0] },
    Route { turns: [:after(1)], legs: [1] },
    at_last_page,
    Route { turns: [:after(1), :last_page], legs: [2] },
  ]

  // Insertions hide nothing, so one walk can have several.
  at_both_turns = Route { turns: [:after(1), :last_page], legs: [1, 2] }
  after_both_turns = Route { turns: [:last_page, :last_page], legs: [1, 2], boundaries: [2] }

  // A way back points to the item on one side of its boundary or the other.
  near_side: List<Change> = [:delete(:last_shown)]
  either_side: List<List<Change>> = [near_side, [:delete(:next_due)]]
  deletions = change_groups.filter(changes => changes[0] is :delete(_))
  insertions = change_groups.filter(changes => changes[0] is :insert(_))

  var all: List<Family> = [
    // This catches a cursor that counts items, or needs its own item to still be there.
    Family { routes: at_or_after + at_ends, key_lists: [distinct], groups: either_side },
    // Here ids fall as keys rise, for one that compares them separately once its item is gone.
    Family { routes: at_or_after, key_lists: [rising.reversed()], groups: [near_side] },
    // This catches one that falls back on its key alone, and so loses or repeats part of a tie.
    Family {
      routes: at_or_after,
      key_lists: [tied],
      groups: either_side + [[:delete(:other_due)]],
    },
    // This catches a way back that starts again if nothing lies beyond it, or that goes wrong if
    // its item is replaced, or is deleted along with its neighbor.
    Family {
      routes: at_turn,
      key_lists: [tied],
      groups: deletions.filter(changes => changes[0] is not :delete(:first_on_page | :whole_page)),
    },
    // This catches a way back that's shifted by an insertion, wherever in the listing that is.
    Family { routes: [at_both_turns], key_lists: [full], groups: insertions },
    // This catches a cursor that holds a count of the items, which an insertion makes stale.
    Family {
      routes: [at_both_turns, at_last_page, after_both_turns],
      key_lists: [full],
      groups: [[:insert(:just_below)], [:insert(:just_above)]],
    },
  ]

  // Pages of 1 have fewer walks that don't turn, which leaves no room for the rest.
  if size == 1 { return all }

  pairs = [Ties.pairs_from_lowest, :pairs_from_highest].map(
    ties => scrambled(rising_keys(:packed, ties, count, size))
  )

  all.append([
    // This catches a cursor that rounds its key once its item is gone.
    Family { routes: at_or_after, key_lists: pairs, groups: [near_side] },
    // This catches a way back that goes wrong when either item of a tied pair is gone.
    Family { routes: at_turn, key_lists: pairs, groups: either_side },
    // These two catch a cursor that relies on other items than its own, such as its page's first.
    Family { routes: at_or_after, key_lists: [tied], groups: deletions },
    Family { routes: [at_first_turn], key_lists: [distinct], groups: deletions },
    // This catches a stale count in the last leg, since it inserts ahead of both legs.
    Family { routes: [after_both_turns], key_lists: [full], groups: [[:insert(:tied_with_next)]] },
  ])

  all
}

// Few existing items can sort among keys that are tied, or one apart. These start just past a round
// number, which an existing item is likelier to have.
fn close_keys(count: Size, step: Size) -> List<Size> { List.filled_by(count, at => 11 + at * step) }

fn layouts(spacing: Spacing, count: Size, page_size: PageSize) -> List<Layout> {
  var all = List<Layout>()
  for ties in Ties.all {
    keys = rising_keys(spacing, ties, count, page_size)
    if edit all.first_where(layout => layout.keys == keys) is some(same) {
      same.ties.push(ties)
    } else {
      all.push(Layout { keys, ties: [ties] })
    }
  }

  all
}

// The changes that are made together at a boundary.
const change_groups = all_change_groups()

fn all_change_groups() -> List<List<Change>> {
  var groups = List<List<Change>>()

  // The next page has walks of its own.
  for victims in Victims.all {
    if victims is not :next_page { groups.push([:delete(victims)]) }
  }

  for place in Place.all { groups.push([:insert(place)]) }

  // A replacement keeps the count the same, and may be given the id that was just freed.
  groups.push([:delete(:last_shown), :insert(:tied_with_last)])

  // This defeats a cursor that falls back on a neighbor when its own item is gone.
  groups.push([:delete(:last_shown), :delete(:next_due)])
  groups
}

fn at_each_boundary(changes: [Change], boundaries: [Int], leg: Int = 0) -> List<Edit> {
  var edits = List<Edit>()
  for boundary in boundaries {
    for change in changes { edits.push(Edit { leg, boundary, change }) }
  }

  edits
}

// The existing items change how full the last page is. So each of these numbers of keys is followed
// by one with enough more to round the existing items up to whole pages.
fn with_padding(counts: [Size], page_size: PageSize, existing_count: Size) -> List<Size> {
  padding = (-existing_count).floor_mod(page_size)
  var all = List<Size>()
  for count in counts {
    all.push_unique(count)
    all.push_unique(count + padding)
  }

  all
}

fn rising_keys(spacing: Spacing, ties: Ties, count: Size, page_size: PageSize) -> List<Size> {
  var keys = List<Size>(), key = spacing.first
  for position in 0..count {
    if position > 0 and not ties_with_previous(ties, position, count, page_size) {
      key += spacing.step
    }

    keys.push(key)
  }

  keys
}

fn ties_with_previous(ties: Ties, position: Size, count: Size, page_size: PageSize) -> Bool {
  match ties {
    :nowhere => false
    :pairs_from_lowest => position % page_size == 0
    :pairs_from_highest => (count - position) % page_size == 0
    :page_runs => position % page_size != 0
    :long_runs => position % (page_size + 1) != 0
    :everywhere => true
  }
}

// The same keys, falling and then rising. Ids that count up then disagree with the keys, whichever
// way the listing is sorted, which exposes a cursor that holds only an id.
fn scrambled(keys: [Size]) -> List<Size> {
  var falling = List<Size>(), rising = List<Size>()
  for position, key in keys {
    if position % 2 == 1 { falling.push(key) } else { rising.push(key) }
  }

  falling.reversed() + rising
}
