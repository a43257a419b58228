// Decides whether the walks that showed no fault are enough for a pass.

import ./hazards { Hazard }
import ./paging { Misuse }
import ./plan { Course }
import ./walk { Outcome }

// The limit on calls may cut a walk short after this many pages in a row with no new item, or after
// as many as a finished walk had. A longer run may be one that never ends.
const harmless_idle_run = 100

pub type Evidence {
  // What the finished walks have landed on their boundaries.
  pub readonly landings: Set<(Course, Hazard)> = Set(),
  allowed_idle_run: Size = harmless_idle_run,
  // The latest run that was longer than that when it was cut short.
  suspect_idle_run: Size? = none,
}

pub fn Evidence.new() -> Evidence { Evidence {} }

pub fn Evidence.note<Item: Owned, Cursor: Owned, Failure: Owned>(
  edit self,
  course: Course,
  outcome: Outcome<Item, Cursor, Failure>,
) {
  claim every landing: (Course, Hazard) {
    @landings.has(landing)
      == ((old @landings).has(landing)
        or (landing.0 == course
          and outcome is :finished(finished)
          and finished.landed.has(landing.1)))
  }

  match outcome {
    :finished(finished) => {
      for hazard in finished.landed { @landings.add((course, hazard)) }
      @allowed_idle_run = max(@allowed_idle_run, finished.longest_idle_run)
    }
    :cut_short(cut) => if cut.last_idle_run > @allowed_idle_run {
      @suspect_idle_run = cut.last_idle_run
    }
    :left_out | :broken(_) => {}
  }
}

pub fn Evidence.has_landed(self, course: Course, hazard: Hazard) -> Bool {
  @landings.has((course, hazard))
}

// Why these courses can't pass, if they can't. Ask only after all their walks, since one that can
// still be afforded might find a fault.
pub fn Evidence.refusal(self, courses: [Course], left_out: Int) -> Misuse? {
  claim if result is none {
    every course in courses {
      @has_paged(course) and (left_out <= 0 or @is_proper_sample(course))
    }
  }

  if @suspect_idle_run is some(pages) { return :idle_at_limit(pages) }

  for course in courses {
    if left_out > 0 and not @is_proper_sample(course) {
      return :too_few_calls(course.direction, course.page_size)
    }

    if not @has_paged(course) { return :never_paged(course.direction, course.page_size) }
  }

  none
}

// Whether the course has landed all that a pass needs when walks were left out.
fn Evidence.is_proper_sample(self, course: Course) -> Bool {
  if course.is_turning { return @has_landed(course, :turn) }
  @has_landed(course, :tie)
    and @has_landed(course, :insertion)
    and @has_landed(course, :last_deleted)
    and @has_landed(course, :next_deleted)
}

// Whether the course has landed the least that any pass needs.
fn Evidence.has_paged(self, course: Course) -> Bool {
  if course.is_turning { return @has_landed(course, :turn) }
  @has_landed(course, :insertion) or @has_landed(course, :deletion)
}
