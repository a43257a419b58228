// Watches a check from the listing's side, to see where its walks turn and what they plant there.

import ../paging { Direction, Listing, Misuse, Options, Page, Request }
import ./pager { Pager }
import ./shelf { Row, Trouble }

// The page that a walk last turned on, or that it's now at a boundary after its turn.
type Site = second_page | later_page | last_page | second_turn | after_turn | after_second_turn

// What a fetch found at the boundary that it crossed.
type Hazard = tie | near_row_deleted | far_row_deleted | insertion

type TurnSpy {
  pager: Pager,
  seen: Set<(Direction, Int, Site, Hazard)> = Set(),
  // The walk so far, with its latest page and the rows that there were then.
  start: Direction = :forward,
  pages: Int = 0,
  turns: Int = 0,
  page: Page<Row, Row> = Page { items: [], next: none },
  rows: List<Row> = [],
}

TurnSpy is Listing {
  fn fetch(edit self, request: Request<Row>) -> Page<Row, Row> fails Trouble {
    if request.cursor is some(cursor) {
      is_turn = request.direction != @pager.last_direction
      expect cursor == if is_turn { @page.back } else { @page.next }
      if is_turn { @turns += 1 }
      expect @turns <= 2
      if @site(is_turn) is some(site) {
        for hazard in @hazards(cursor, request.direction) {
          @seen.add((@start, request.size, site, hazard))
        }
      }
    } else {
      (@start, @pages, @turns) = (request.direction, 0, 0)
    }

    @page = @pager.fetch(request)
    @pages += 1
    @rows = @pager.rows.sorted_by(row => (row.key, row.id))
    @page
  }

  fn insert(edit self, key: Int) -> Row fails Trouble { @pager.insert(key) }
  fn delete(edit self, row: Row) fails Trouble { @pager.delete(row) }
  fn comes_before(self, a: Row, b: Row) -> Bool { @pager.comes_before(a, b) }
}

fn TurnSpy.site(self, is_turn: Bool) -> Site? {
  if @turns == 0 { return none }
  if @turns == 2 {
    return if is_turn { :second_turn } else { :after_second_turn }
  }

  if not is_turn { return :after_turn }
  if @page.next is none { :last_page } else if @pages == 2 { :second_page } else { :later_page }
}

// The cursor is the row on the near side of the boundary.
fn TurnSpy.hazards(self, near: Row, direction: Direction) -> List<Hazard> {
  at = @rows.find(near) else panic("a page had a row that wasn't there")
  far = @rows[if direction is :forward { at + 1 } else { at - 1 }]
  (low, high) = (min(near.key, far.key), max(near.key, far.key))
  Hazard.all.filter(hazard => match hazard {
    :tie => near.key == far.key
    :near_row_deleted => not @pager.rows.has(near) and @pager.rows.has(far)
    :far_row_deleted => not @pager.rows.has(far) and @pager.rows.has(near)
    :insertion => @pager.rows.any(row => not @rows.has(row) and low <= row.key <= high)
  })
}

test "every hazard is planted at every kind of turn and after it, at each size and from each end" {
  var spy = TurnSpy { pager: Pager { can_start_at_end: true } }
  expect paging.check(edit spy, Options { turning: true }) is :holds(_)
  for direction in Direction.all {
    for size in [1, 2, 3, 7] {
      for site in Site.all {
        missing = Hazard.all.filter(hazard => not spy.seen.has((direction, size, site, hazard)))
        expect (direction, size, site, missing) == (direction, size, site, [])
      }
    }
  }
}

test "a check that passes within a limit has turned at each size and from each end" {
  for limit in 600..1300 by 5 {
    var spy = TurnSpy { pager: Pager { can_start_at_end: true } }
    verdict = paging.check(edit spy, Options { turning: true, max_calls: limit }) catch Misuse(_) {
      expect limit < 1200
      continue
    }

    expect verdict is :holds(_)
    for direction in Direction.all {
      for size in [1, 2, 3, 7] { expect spy.seen.has((direction, size, :later_page, :tie)) }
    }
  }
}
