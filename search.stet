// Makes a check's walks until one shows a fault, and then shortens its story. If none does, it
// gives a pass, or refuses one that would rest on too little.

import ./calls
import ./evidence { Evidence }
import ./hazards { Hazard }
import ./paging { Coverage, Fault, Listing, Misuse, Options, Story, Verdict }
import ./plan { Course }
import ./priority
import ./rules
import ./shrink
import ./stock { Stock }
import ./walk { CutShort, Finished, Outcome, Trial }

// The caller makes the stock, so that these claims can read its log of calls.
internal fn run<L: Listing>(
  edit listing: L,
  edit stock: Stock<L>,
  options: Options,
) -> Verdict<L.Item, L.Cursor, L.Failure> {
  proved require stock.log.current.is_blank() and stock.log.finished.is_empty()
  proved require stock.log.calls == 0 and stock.log.max_calls == options.max_calls

  // However it ends, it has kept to the limit.
  claim if options.max_calls is some(limit) { stock.log.calls <= limit }

  // The paging only holds if every walk passed as far as it went, and enough was tried at each page
  // size and in each direction. That the edits and turns were the planned ones is only tested.
  claim if succeeds and result is :holds(tried) {
    all_passed(stock) and every size in options.page_sizes {
      every direction in options.directions {
        was_tried(
          stock,
          Course { direction, page_size: size, is_turning: false },
          options,
          tried.left_out,
        )
          and if options.turning {
            was_tried(
              stock,
              Course { direction, page_size: size, is_turning: true },
              options,
              tried.left_out,
            )
          }
      }
    }
  }

  // Its counts are true: each planned walk was either finished or left out.
  claim if succeeds and result is :holds(tried) {
    tried.calls == stock.log.calls
      and is_counted(stock, tried)
      and tried.walks + tried.left_out == planned_walks(stock, plan.courses(options), options)
      and if options.max_calls is none { tried.left_out == 0 }
  }

  claim if succeeds and result is :broken(story) { really_happened(stock, story) }

  // There's no second log.
  claim never uses calls.CallLog.new

  // A check that gives a verdict has deleted all that it inserted.
  claim if succeeds { stock.log.is_all_undone() }

  // One that fails has tried to.
  claim stock.log.current.is_blank() and every record in stock.log.finished { record.is_tidy() }

  courses = plan.courses(options)
  var total = Coverage {}, done = 0
  while done < courses.size {
    // With a limit there's only one batch, so no course is accepted before all walks are counted.
    invariant if options.max_calls is none {
      total.left_out == 0
    } else {
      done == 0 or done == courses.size
    }

    invariant total.walks + total.left_out == planned_walks(stock, courses[..done], options)
    invariant every course in courses[..done] { was_tried(stock, course, options, total.left_out) }

    // With a limit, the courses are mixed, so that the first don't use up the calls.
    end = if options.max_calls is none { done + 1 } else { courses.size }
    batch = courses[done..end]
    if take try_courses(edit listing, edit stock, edit total, batch, options) is some(story) {
      return :broken(story)
    }

    done = end
  }

  :holds(Coverage { ..total, calls: stock.log.calls })
}

// Makes the walks of these courses until one has a fault, and adds those that pass to the total.
fn try_courses<L: Listing>(
  edit listing: L,
  edit stock: Stock<L>,
  edit total: Coverage,
  courses: [Course],
  options: Options,
) -> Story<L.Item, L.Cursor, L.Failure>? {
  proved require all_passed(stock) and stock.log.is_all_undone()
  proved require total.left_out >= 0 and is_counted(stock, total)
  claim stock.log.current.is_blank()
  claim if succeeds { stock.log.is_all_undone() }
  claim if succeeds and result is some(story) { really_happened(stock, story) }
  claim if succeeds and result is none {
    all_passed(stock)
      and (old stock.log.finished).is_prefix_of(stock.log.finished)
      and every course in courses { was_tried(stock, course, options, total.left_out) }
  }

  claim if succeeds and result is none {
    is_counted(stock, total)
      and total.walks + total.left_out
        == old total.walks + old total.left_out + planned_walks(stock, courses, options)
      and total.left_out >= old total.left_out
      and if stock.log.max_calls is none { total.left_out == old total.left_out }
  }

  spec planned =
    courses.flat_map(course => course.trials(stock.existing.size, options.max_idle_pages))
  var trials = trials_in_order(courses, stock.existing.size, options)
  var evidence = Evidence()
  for at in 0..trials.size {
    invariant is_permutation(trials, planned)

    // Each walk so far has passed, and been undone.
    invariant all_passed(stock) and stock.log.is_all_undone()
    invariant is_counted(stock, total) and total.left_out >= old total.left_out
    invariant total.left_out > 0 or were_made(stock, trials[..at])
    invariant every landing in evidence.landings { was_landed(stock, landing.0, landing.1) }

    trial = trials[at]
    course = plan.course_of(trial)
    outcome = walk.run(edit listing, edit stock, trial)
    count(edit total, outcome)
    evidence.note(course, outcome)
    if take outcome is :broken(story) {
      return shortest_story(edit listing, edit stock, trial, story, options)
    }

    if stock.notice_interruption() { fail Misuse.interrupted }
    if options.max_calls is not none and not evidence.has_landed(course, :next_deleted) {
      priority.retry_next_due(edit trials, at)
    }
  }

  // Moving a trial up has lost none of those planned.
  prove total.left_out > 0 or were_made(stock, planned)

  if evidence.refusal(courses, total.left_out) is some(misuse) { fail misuse }
  none
}

fn trials_in_order(courses: [Course], existing_count: Size, options: Options) -> List<Trial> {
  claim is_permutation(
    result,
    courses.flat_map(course => course.trials(existing_count, options.max_idle_pages)),
  )

  planned = courses.flat_map(course => course.trials(existing_count, options.max_idle_pages))
  if options.max_calls is none { planned } else { priority.ordered(planned) }
}

fn count<Item: Owned, Cursor: Owned, Failure: Owned>(
  edit total: Coverage,
  outcome: Outcome<Item, Cursor, Failure>,
) {
  if outcome is :finished(_) { total.walks += 1 }
  if outcome is :left_out | :cut_short(_) { total.left_out += 1 }
  if outcome is :finished(Finished { tally, .. }) | :cut_short(CutShort { tally, .. }) {
    total.boundaries += tally.boundaries
    total.edits += tally.edits
    total.turns += tally.turns
  }
}

spec fn all_passed<L: Listing>(stock: Stock<L>) -> Bool {
  every record in stock.log.finished { rules.has_passed<L>(record, stock.existing.keys()) }
}

// The log has a record of each walk that was considered, even if it was never started.
spec fn is_counted<L: Listing>(stock: Stock<L>, total: Coverage) -> Bool {
  total.walks == stock.log.finished.count(record => record.reached_its_end())
    and total.left_out == stock.log.finished.size - total.walks
}

spec fn planned_walks<L: Listing>(stock: Stock<L>, courses: [Course], options: Options) -> Int {
  courses.flat_map(course => course.trials(stock.existing.size, options.max_idle_pages)).size
}

// If no walk was left out, each of the course's lists of keys was walked, and at least one walk had
// an edit. Otherwise there was an insertion, and a deletion on each side of a boundary. A course
// that turns needs a turn.
spec fn was_tried<L: Listing>(
  stock: Stock<L>,
  course: Course,
  options: Options,
  left_out: Int,
) -> Bool {
  (left_out > 0 or were_made(stock, course.trials(stock.existing.size, options.max_idle_pages)))
    and if course.is_turning {
      was_landed(stock, course, :turn)
    } else if left_out > 0 {
      was_landed(stock, course, :insertion)
        and was_landed(stock, course, :last_deleted)
        and was_landed(stock, course, :next_deleted)
    } else {
      was_landed(stock, course, :insertion) or was_landed(stock, course, :deletion)
    }
}

spec fn were_made<L: Listing>(stock: Stock<L>, trials: [Trial]) -> Bool {
  every trial in trials {
    any record in stock.log.finished {
      record.reached_its_end() and rules.is_walk_of<L>(record, trial)
    }
  }
}

spec fn was_landed<L: Listing>(stock: Stock<L>, course: Course, hazard: Hazard) -> Bool {
  any record in stock.log.finished {
    record.was_asked_for(course.direction, course.page_size) and rules.has_landed<L>(record, hazard)
  }
}

spec fn really_happened<L: Listing>(
  stock: Stock<L>,
  story: Story<L.Item, L.Cursor, L.Failure>,
) -> Bool {
  any record in stock.log.finished {
    rules.is_told_by<L>(record, stock.existing.keys(), stock.log.may_cut_short(), story)
  }
}

// Every story comes from a walk that was really made, and has the same kind of fault as the first.
fn shortest_story<L: Listing>(
  edit listing: L,
  edit stock: Stock<L>,
  trial: Trial,
  take story: Story<L.Item, L.Cursor, L.Failure>,
  options: Options,
) -> Story<L.Item, L.Cursor, L.Failure> {
  proved require stock.log.is_all_undone() and really_happened(stock, story)
  claim stock.log.current.is_blank()
  claim if succeeds { stock.log.is_all_undone() and really_happened(stock, result) }

  // A failure that was found is the one that's reported.
  claim if succeeds and (old story).fault is :fetch_failed(_) {
    identical(result.fault, (old story).fault)
  }

  // Failures can't be compared, so one in a shorter walk might be an outage.
  if story.fault is :fetch_failed(_) { return story }

  shrink.shrink(trial, options.max_shrinking_walks, smaller => {
    invariant stock.log.is_all_undone() and really_happened(stock, story)

    :broken(shorter) = take walk.run(edit listing, edit stock, smaller) else return false
    if kind_of(shorter.fault) != kind_of(story.fault) { return false }
    story = shorter
    true
  })

  story
}

type FaultKind = skipped | repeated | misordered | stuck | endless | unknown | fetch_failed

fn kind_of<Item: Owned, Cursor: Owned, Failure: Owned>(
  fault: Fault<Item, Cursor, Failure>,
) -> FaultKind {
  match fault {
    :skipped(_) => :skipped
    :repeated(_) => :repeated
    :misordered(_, _) => :misordered
    :stuck(_) => :stuck
    :endless(_) => :endless
    :unknown(_) => :unknown
    :fetch_failed(_) => :fetch_failed
  }
}
