// The example in README.md. If its story changes here, change it there too.

import ../paging { Listing, Page, Request }

data Post { minute: Int, id: Int }

type Feed { posts: List<Post> = [], last_id: Int = 0 }

Feed is Listing {
  fn fetch(edit self, request: Request<Int>) -> Page<Post, Int> {
    var posts = @posts.sorted_by(post => (post.minute, post.id))
    if request.direction is :backward { posts.reverse() }
    start = min(request.cursor else 0, posts.size)
    end = min(start + request.size, posts.size)
    Page { items: copy posts[start..end], next: if end < posts.size { end } else { none } }
  }

  fn insert(edit self, key: Int) -> Post {
    @last_id += 1
    post = Post { minute: key, id: @last_id }
    @posts.push(post)
    post
  }

  fn delete(edit self, post: Post) { @posts.retain(other => other.id != post.id) }
  fn comes_before(self, a: Post, b: Post) -> Bool { (a.minute, a.id) < (b.minute, b.id) }
}

test "the README's feed fails with the README's story" {
  var feed = Feed {}
  expect paging.check(edit feed).complaint() == """
    Walking forward in pages of 1:
      insert Post \{ minute: 20, id: 79 }, from key 20
      insert Post \{ minute: 10, id: 80 }, from key 10
      fetch  [Post \{ minute: 10, id: 80 }], with next cursor 1
      delete Post \{ minute: 10, id: 80 }
      fetch  [], the last page
    Skipped: Post \{ minute: 20, id: 79 } was there for the whole walk, and never appeared.
    """
}
