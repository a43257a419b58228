// The feed that README.md shows, and the archive that it points to. If the feed or its story
// changes here, change it there too.

import ../paging { Listing, Page, Request }

data Post { minute: Int, id: Int }

type Feed { posts: List<Post> = [], last_id: Int = 0 }

Feed is Listing {
  fn fetch(edit self, request: Request<Int>) -> Page<Post, Int> {
    var posts = @posts.sorted_by(post => (post.minute, post.id))
    if request.direction is :backward { posts.reverse() }
    start = min(request.cursor else 0, posts.size)
    end = min(start + request.size, posts.size)
    Page { items: copy posts[start..end], next: if end < posts.size { end } else { none } }
  }

  fn insert(edit self, key: Int) -> Post {
    @last_id += 1
    post = Post { minute: key, id: @last_id }
    @posts.push(post)
    post
  }

  fn delete(edit self, post: Post) { @posts.retain(other => other.id != post.id) }
  fn comes_before(self, a: Post, b: Post) -> Bool { (a.minute, a.id) < (b.minute, b.id) }
}

test "the README's feed fails with the README's story" {
  var feed = Feed {}
  expect paging.check(edit feed).complaint() == """
    Walking forward in pages of 1:
      insert Post \{ minute: 20, id: 79 }, from key 20
      insert Post \{ minute: 10, id: 80 }, from key 10
      fetch  [Post \{ minute: 10, id: 80 }], with next cursor 1
      delete Post \{ minute: 10, id: 80 }
      fetch  [], the last page
    Skipped: Post \{ minute: 20, id: 79 } was there for the whole walk, and never appeared.
    """
}

type Cursor = (Int, Int)

type Archive { posts: List<Post> = [], last_id: Int = 0 }

fn place(post: Post) -> Cursor { (post.minute, post.id) }

Archive is Listing {
  fn fetch(edit self, request: Request<Cursor>) -> Page<Post, Cursor> {
    is_forward = request.direction is :forward
    var posts = @posts.sorted_by(place)
    if not is_forward { posts.reverse() }
    start = match request.cursor {
      none => 0
      some(cursor) if is_forward => posts.count(post => place(post) <= cursor)
      some(cursor) => posts.count(post => place(post) >= cursor)
    }

    end = min(start + request.size, posts.size)
    Page {
      items: copy posts[start..end],
      next: if end < posts.size { place(posts[end - 1]) } else { none },
      back: if 0 < start < end { place(posts[start]) } else { none },
    }
  }

  fn insert(edit self, key: Int) -> Post {
    @last_id += 1
    post = Post { minute: key, id: @last_id }
    @posts.push(post)
    post
  }

  fn delete(edit self, post: Post) { @posts.retain(other => other.id != post.id) }
  fn comes_before(self, a: Post, b: Post) -> Bool { place(a) < place(b) }
}

test "the archive's Previous and Next hold" {
  var archive = Archive {}
  options = paging.Options { directions: [:forward], turning: true }
  expect paging.check(edit archive, options).complaint() == ""
}

test "the archive holds within a few thousand calls" {
  var archive = Archive {}
  verdict = paging.check(edit archive, paging.Options { max_calls: 3000 })
  expect verdict.complaint() == ""
  expect verdict is :holds(tried) and tried.walks == 135 and tried.left_out == 2013
}

// The same, but going backward forgets the cursor's id.
type Forgetful { archive: Archive = Archive {} }

Forgetful is Listing {
  fn fetch(edit self, request: Request<Cursor>) -> Page<Post, Cursor> {
    if request.direction is :forward { return @archive.fetch(request) }
    @archive.fetch(Request { ..request, cursor: request.cursor.map(((minute, _)) => (minute, 0)) })
  }

  fn insert(edit self, key: Int) -> Post { @archive.insert(key) }
  fn delete(edit self, post: Post) { @archive.delete(post) }
  fn comes_before(self, a: Post, b: Post) -> Bool { @archive.comes_before(a, b) }
}

test "an archive that goes back by minutes alone skips a post after a turn" {
  var archive = Forgetful {}
  options = paging.Options { directions: [:forward], turning: true }
  expect paging.check(edit archive, options).complaint() == """
    Walking forward in pages of 1:
      insert Post \{ minute: 10, id: 590 }, from key 10
      insert Post \{ minute: 10, id: 591 }, from key 10
      fetch  [Post \{ minute: 10, id: 590 }], with next cursor (10, 590)
      fetch  [Post \{ minute: 10, id: 591 }], the last page
      turn 1 backward, with cursor (10, 591)
      fetch  [], the last page
    Skipped: Post \{ minute: 10, id: 590 } was there for the whole walk, and was missed going backward from turn 1.
    """
}
