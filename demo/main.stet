// Checks a feed of posts, newest first, with three kinds of cursor. Only one of them holds.

import paging { Listing, Page, Request }

data Post { id: Int, minute: Int }

Post is Shown {
  fn text(self) -> Text { "post {@id} (minute {@minute})" }
}

type Style = by_offset | by_time | by_time_and_id

type Cursor = offset(Int) | time(Int) | time_and_id(Int, Int)

type Feed { style: Style, posts: List<Post> = [], last_id: Int = 0 }

Feed is Listing {
  fn fetch(edit self, request: Request<Cursor>) -> Page<Post, Cursor> {
    // Multiplying by the sign makes times and ids rise along the walk, whichever way it goes.
    sign = if request.direction is :forward { -1 } else { 1 }
    posts = @posts.sorted_by(post => (sign * post.minute, sign * post.id))
    start = match request.cursor else :offset(0) {
      :offset(count) => min(count, posts.size)
      :time(minute) => posts.count(post => sign * post.minute <= sign * minute)
      :time_and_id(minute, id) =>
        posts.count(post => (sign * post.minute, sign * post.id) <= (sign * minute, sign * id))
    }

    items = copy posts[start..].first_items(request.size)
    end = start + items.size
    if end == posts.size { return Page { items, next: none } }

    last = posts[end - 1]
    next: Cursor = match @style {
      :by_offset => :offset(end)
      :by_time => :time(last.minute)
      :by_time_and_id => :time_and_id(last.minute, last.id)
    }

    Page { items, next }
  }

  fn insert(edit self, key: Int) -> Post {
    @last_id += 1
    post = Post { id: @last_id, minute: key }
    @posts.push(post)
    post
  }

  fn delete(edit self, post: Post) { @posts.retain(other => other.id != post.id) }

  fn comes_before(self, a: Post, b: Post) -> Bool { (a.minute, a.id) > (b.minute, b.id) }
}

fn main() {
  for style in Style.all {
    var feed = Feed { style }
    Console.print("== {style}")
    match paging.check(edit feed) {
      :holds(tried) => Console.print("It holds, in {tried.walks} walks with {tried.edits} edits.")
      :broken(story) => Console.print("{story}")
    }
  }
}
