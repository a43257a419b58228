// Helpers for tests that run whole checks.

import ../paging { Insertion, Listing, Misuse, Options, Request, Story }

// Forward only, in pages of 2.
pub fn in_twos(max_calls: Size? = none) -> Options {
  Options { page_sizes: [2], directions: [:forward], max_calls }
}

// A check's verdict, or what it failed with.
pub type Ending<Item: Owned, Cursor: Owned, Failure: Owned> =
  | holds
  | broken(Story<Item, Cursor, Failure>)
  | refused(Misuse)
  | failed(Failure)

pub fn ending_of<L: Listing>(
  edit listing: L,
  options: Options,
) -> Ending<L.Item, L.Cursor, L.Failure> {
  verdict = (paging.check(edit listing, options) catch Misuse(misuse) {
    return :refused(misuse)
  }) catch failure {
    return :failed(failure)
  }

  if take verdict is :broken(story) { :broken(story) } else { :holds }
}

// Does by hand what a story tells, and expects the same answers. The listing's next id has to be
// that of the story's first item.
pub fn expect_it_replays<L: Listing>(edit listing: L, story: Story<L.Item, L.Cursor, L.Failure>) {
  var request = Request<L.Cursor> {
    direction: story.direction,
    size: story.page_size,
    cursor: none,
  }

  for Insertion { key, item } in story.setup { expect listing.insert(key) == item }
  for at, step in story.steps {
    match step {
      :inserted(Insertion { key, item }) => expect listing.insert(key) == item
      :deleted(item) => listing.delete(item)
      :fetched(page) => {
        expect listing.fetch(request) == page
        request.cursor = page.next
        if story.turns.first_where(turn => turn.step == at) is some(turn) {
          expect turn.cursor == page.back and turn.direction != request.direction
          request = Request { ..request, direction: turn.direction, cursor: turn.cursor }
        }
      }
    }
  }
}
