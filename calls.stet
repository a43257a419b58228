// Makes every call that pages or changes the listing, and notes each in a log. A claim can't name a
// trait's member, so the claims about what was done to the listing read this log. Only proofs have
// it, apart from its count of calls and whether the check was interrupted, and only this module can
// write in it.

import tasks
import ./paging { CallLimit, Direction, Insertion, Listing, Page, PageSize, Request, Step, Turn }
import ./rules

// Says whether the check has been canceled, or its time has run out. It's a port because a claim
// can't name `tasks.is_canceled`, and `claim terminates` can't cover a call of it.
pub port Interruption {
  has_come() -> Bool
}

pub data CurrentTask {}

pub CurrentTask is Interruption {
  fn has_come(self) -> Bool { tasks.is_canceled() }
}

// What was done to the listing for one walk.
pub spec data Record<Item: Key + Owned, Cursor: Key + Owned, State> {
  // The insertions before the first fetch.
  setup: List<Insertion<Item>> = [],
  // The fetches, insertions and deletions from then on, in order, apart from any that failed,
  // and a fetch that was interrupted.
  steps: List<Step<Item, Cursor>> = [],
  turns: List<Turn<Cursor>> = [],
  // The positions of the steps that deleted an item when it was due next, with another beyond it.
  next_deletions: List<Int> = [],
  last_fetch: Fetch<Cursor, State>? = none,
  // The items that were deleted once the walk was over, and those for which that failed.
  cleared: List<Item> = [],
  undeleted: List<Item> = [],
  // The items that `insert` returned though the listing already had an equal one.
  twins: List<Item> = [],
}

// A fetch that returned, and the listing as it was just afterward, or when the walk was
// interrupted.
pub spec data Fetch<Cursor: Key + Owned, State> {
  request: Request<Cursor>,
  next: Cursor?,
  listing: State,
  // The direction of the walk's first fetch.
  start: Direction,
  // The turn that has been made on this page, if any.
  turn: Turn<Cursor>? = none,
}

// How the walk goes on from here. It's over if there's no cursor.
pub spec fn Fetch.onward(self) -> Request<Cursor> {
  match @turn {
    some(turn) => Request { ..@request, direction: turn.direction, cursor: turn.cursor }
    none => Request { ..@request, cursor: @next }
  }
}

// A walk starts with no cursor, and then only sends the one that it was just given. Its page size
// never changes, and its direction only does at a turn.
pub spec fn Record.may_fetch(self, request: Request<Cursor>) -> Bool {
  match @last_fetch {
    none => request.cursor is none
    some(last) => request.cursor is not none and request == last.onward()
  }
}

// A walk only turns on the page that it has just fetched, if that isn't empty, and by its way back.
pub spec fn Record.may_turn(self, turn: Turn<Cursor>) -> Bool {
  @last_fetch is some(last)
    and last.turn is none
    and turn.direction != last.request.direction
    and turn.step == @steps.size - 1
    and @steps.last() is some(:fetched(page))
    and not page.items.is_empty()
    and turn.cursor == page.back
}

// Whether the walk went on to a last page, or to a turn with no way back.
pub spec fn Record.reached_its_end(self) -> Bool {
  @last_fetch is some(last) and last.onward().cursor is none
}

// The walk started in this direction, and kept to this page size.
pub spec fn Record.was_asked_for(self, direction: Direction, size: PageSize) -> Bool {
  if @last_fetch is some(last) { last.start == direction and last.request.size == size }
}

// Whether an item was inserted, or one deleted, after the first fetch and before the cleanup.
pub spec fn Record.has_insertion(self) -> Bool { @steps.any(step => step is :inserted(_)) }
pub spec fn Record.has_deletion(self) -> Bool { @steps.any(step => step is :deleted(_)) }

// Whether the walk turned on a page that had a way back.
pub spec fn Record.has_turn(self) -> Bool { @turns.any(turn => turn.cursor is not none) }

// How many more times the item was inserted than deleted.
pub spec fn Record.surplus(self, item: Item) -> Int {
  @setup.count(insertion => insertion.item == item)
    + @steps.count(step => step is :inserted(insertion) and insertion.item == item)
    - @steps.count(step => step is :deleted(gone) and gone == item)
    - @cleared.count(gone => gone == item)
}

pub spec fn Record.is_blank(self) -> Bool {
  @setup.is_empty()
    and @steps.is_empty()
    and @turns.is_empty()
    and @next_deletions.is_empty()
    and @last_fetch is none
    and @cleared.is_empty()
    and @went_smoothly()
}

pub spec fn Record.went_smoothly(self) -> Bool { @undeleted.is_empty() and @twins.is_empty() }

// An item is only left behind if deleting it failed, or it had a twin.
pub spec fn Record.is_tidy(self) -> Bool {
  every item: Item {
    @surplus(item) == 0 or @undeleted.has(item) or @twins.has(item)
  }
}

// It can't be copied, so no call can be noted in a copy that's then dropped.
pub unique type CallLog<L: Listing> {
  // The items that were there before the check.
  pub readonly existing: ProofOnly<List<L.Item>>,
  pub readonly finished: ProofOnly<List<Record<L.Item, L.Cursor, L>>>,
  pub readonly current: ProofOnly<Record<L.Item, L.Cursor, L>>,
  // The calls so far, including those that failed.
  pub readonly calls: Int = 0,
  pub readonly max_calls: CallLimit?,
  pub readonly is_interrupted: Bool = false,
}
  claim @calls >= 0 and if @max_calls is some(limit) { @calls <= limit }

// Whether this many more calls would be within the limit.
pub fn CallLog.has_room_for(self, more: Int) -> Bool {
  if @max_calls is some(limit) { more <= limit - @calls } else { true }
}

// Only a limit or an interruption can keep a walk from its end.
pub spec fn CallLog.may_cut_short(self) -> Bool { @max_calls is not none or @is_interrupted }

pub spec fn CallLog.latest(self) -> Record<L.Item, L.Cursor, L> {
  @finished.last() else Record<L.Item, L.Cursor, L> {}
}

// Whether each walk so far is over, and deleted each item exactly as often as it inserted it.
pub spec fn CallLog.is_all_undone(self) -> Bool {
  @current.is_blank() and every record in @finished {
    every item: L.Item { record.surplus(item) == 0 }
  }
}

pub fn CallLog.new(existing: [L.Item], max_calls: CallLimit?) -> CallLog<L> {
  CallLog {
    existing: proof_only(existing),
    finished: proof_only([]),
    current: proof_only(Record<L.Item, L.Cursor, L> {}),
    max_calls,
  }
}

// Returns whether the check has been interrupted, and remembers it for the claims.
pub fn CallLog.notice_interruption(edit self) -> Bool {
  if Interruption.has_come() { @is_interrupted = true }
  @is_interrupted
}

// Returns none if the check is interrupted before the fetch ends. Neither a failure nor a page
// counts then, since a listing may answer with what little it had.
internal fn CallLog.fetch(
  edit self,
  edit listing: L,
  request: Request<L.Cursor>,
) -> Page<L.Item, L.Cursor>? {
  proved require @current.may_fetch(request) and @has_room_for(1)

  if @breaks_off(listing) { return none }
  @calls += 1
  page = listing.fetch(request) catch failure {
    if @breaks_off(listing) { return none }
    fail failure
  }

  if @breaks_off(listing) { return none }
  spec start = @current.last_fetch?.start else request.direction
  @current = proof_only(
    Record {
      ..@current,
      steps: @current.steps + [:fetched(page)],
      last_fetch: Fetch { request, next: page.next, listing, start },
    }
  )
  page
}

// An interrupted walk is judged by the listing's order as it is now, after any edits.
fn CallLog.breaks_off(edit self, listing: L) -> Bool {
  if not @notice_interruption() { return false }
  @current = proof_only(
    Record { ..@current, last_fetch: @current.last_fetch.map(last => Fetch { ..last, listing }) }
  )
  true
}

// This calls nothing. It decides what the next fetch has to send.
internal fn CallLog.turn(edit self, turn: Turn<L.Cursor>) {
  proved require @current.may_turn(turn)
  claim @calls == old @calls

  @current = proof_only(
    Record {
      ..@current,
      turns: @current.turns + [turn],
      last_fetch: @current.last_fetch.map(last => Fetch { ..last, turn }),
    }
  )
}

// Returns none if the check has been interrupted. An insertion that's under way gets the cleanup's
// time to finish, since it may have saved an item that only its answer can name.
internal fn CallLog.insert(edit self, edit listing: L, key: Size) -> Insertion<L.Item>? {
  proved require @has_room_for(1)
  claim every item: L.Item {
    @current.surplus(item)
      == (old @current).surplus(item)
        + if succeeds and result is some(made) and item == made.item { 1 } else { 0 }
  }

  claim @current.twins
    == old @current.twins
      + if succeeds
          and result is some(made)
          and (@existing.has(made.item) or (old @current).surplus(made.item) > 0) {
            [made.item]
          } else {
            []
          }

  if @notice_interruption() { return none }
  @calls += 1
  insertion = Insertion { key, item: as_cleanup(() => listing.insert(key)) }
  spec item = insertion.item
  spec is_twin = @existing.has(item) or @current.surplus(item) > 0
  spec noted = Record { ..@current, twins: @current.twins + if is_twin { [item] } else { [] } }
  @current = proof_only(
    if noted.steps.is_empty() {
      Record { ..noted, setup: noted.setup + [insertion] }
    } else {
      Record { ..noted, steps: noted.steps + [:inserted(insertion)] }
    }
  )

  insertion
}

// The item was inserted for this walk, hasn't been deleted since, and isn't one of the user's.
pub spec fn CallLog.may_delete(self, item: L.Item) -> Bool {
  @current.surplus(item) > 0 and not @existing.has(item)
}

// The current record, once this item has been deleted from this listing.
spec fn CallLog.with_deletion(self, listing: L, item: L.Item) -> Record<L.Item, L.Cursor, L> {
  is_next = rules.is_due_next<L>(@current, @existing, listing, item)
  Record {
    ..@current,
    steps: @current.steps + [:deleted(item)],
    next_deletions: @current.next_deletions + if is_next { [@current.steps.size] } else { [] },
  }
}

// This gets the cleanup's time too, or the cleanup couldn't know whether the item was gone.
internal fn CallLog.delete(edit self, edit listing: L, item: L.Item) {
  proved require @may_delete(item) and @has_room_for(1)

  spec noted = @with_deletion(listing, item)
  @calls += 1
  as_cleanup(() => listing.delete(item))
  @current = proof_only(noted)
}

// Deletes an item once its walk is over, even if the task has been canceled.
internal fn CallLog.clean_up(edit self, edit listing: L, item: L.Item) {
  proved require @may_delete(item) and @has_room_for(1)

  @calls += 1
  as_cleanup(() => listing.delete(item)) catch failure {
    @current = proof_only(Record { ..@current, undeleted: @current.undeleted + [item] })
    fail failure
  }

  @current = proof_only(Record { ..@current, cleared: @current.cleared + [item] })
}

pub fn CallLog.finish_walk(edit self) {
  claim @calls == old @calls

  @finished = proof_only(@finished + [@current])
  @current = proof_only(Record<L.Item, L.Cursor, L> {})
}
