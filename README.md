# paging
Listings that look right on page one often lose rows between pages. This package tests any paged listing for skipped, repeated and misordered items. It walks yours at several page sizes, in both directions, while it plants ties, insertions and deletions right at the page boundaries. If something goes wrong, you get a short story of the edits and fetches that did it.

## Using it
Add it with `stet add DIR local/paging`, where DIR is this folder. Then say how to fetch a page, insert an item and delete one, and what the order should be. The first three may use your database or your HTTP API, and may fail. This listing is in memory, and pages by offset:

```stet
import local/paging { Listing, Page, Request }

data Post { minute: Int, id: Int }

type Feed { posts: List<Post> = [], last_id: Int = 0 }

Feed is Listing {
  fn fetch(edit self, request: Request<Int>) -> Page<Post, Int> {
    var posts = @posts.sorted_by(post => (post.minute, post.id))
    if request.direction is :backward { posts.reverse() }
    start = min(request.cursor else 0, posts.size)
    end = min(start + request.size, posts.size)
    Page { items: copy posts[start..end], next: if end < posts.size { end } else { none } }
  }

  fn insert(edit self, key: Int) -> Post {
    @last_id += 1
    post = Post { minute: key, id: @last_id }
    @posts.push(post)
    post
  }

  fn delete(edit self, post: Post) { @posts.retain(other => other.id != post.id) }
  fn comes_before(self, a: Post, b: Post) -> Bool { (a.minute, a.id) < (b.minute, b.id) }
}

test "the feed's paging holds" {
  var feed = Feed {}
  expect paging.check(edit feed).complaint() == ""
}
```

The test fails, with this story:

```
Walking forward in pages of 1:
  insert Post { minute: 20, id: 79 }, from key 20
  insert Post { minute: 10, id: 80 }, from key 10
  fetch  [Post { minute: 10, id: 80 }], with next cursor 1
  delete Post { minute: 10, id: 80 }
  fetch  [], the last page
Skipped: Post { minute: 20, id: 79 } was there for the whole walk, and never appeared.
```

demo/main.stet is a whole program, which also has a cursor that holds. The verdict is data too: either `:holds(coverage)` or `:broken(story)`, with the story's `setup`, `steps` and `fault`. To print it, your items, cursors and failures have to be printable.

- **An item** is an id and what it's sorted by. Leave out anything that changes between fetches.
- **A key** is a small whole number, never negative. Make the sort key from it, so that equal keys tie. If that's a time, use its smallest unit, which exposes a cursor that rounds.
- **A cursor** is of any type that you like. Return `next: none` on the last page, however your API marks that.
- **A backward walk** starts at the end, and goes from last to first, within each page too. If your API gives a "previous" page in the usual order, reverse it in `fetch`.
- **If the listing doesn't start empty,** add `fn existing(edit self) -> List<Post>`, which returns what's there. Nothing else may change the listing during a check.

The check really inserts and deletes, so point it at test data. By default, it makes about 1,800 short walks.

| Option, as in `paging.check(edit feed, paging.Options { page_sizes: [20] })` | Default |
|-|-|
| `page_sizes`: if your listing has a fixed size, give just that | `[1, 2, 3, 7]` |
| `directions`: `[:forward]` if it can't go backward | both |
| `max_idle_pages`: pages in a row with no new item | 10,000 |
| `max_shrinking_walks`: walks spent on shortening a story | 200 |

## What counts as a fault
| Fault | Means |
|-|-|
| `skipped`, `repeated` | An item that was there for the whole walk didn't appear exactly once |
| `misordered` | Two such items appeared in the wrong order |
| `stuck` | A cursor came around again, with no new item since it was last sent |
| `endless` | More than `max_idle_pages` pages in a row had no new item |
| `unknown` | An item appeared that wasn't in the listing at any time during the walk |
| `fetch_failed` | A fetch failed, as when the cursor's own item has been deleted |

Items that are added or removed during a walk are never blamed. If `insert` or `delete` fails, so does `check`, after it has tried to remove what it inserted. It fails with a `Misuse` if two items can't be told apart, or if no page boundary ever fell among its items.

## What's proved
- Given the record of a walk that reached its last page, the judge passes it exactly when each item that was there throughout appears once, and none of them comes right after one that it should precede.
- An item that the judge calls skipped, repeated or misordered really is so in that record, and was there for the whole walk.
- A cursor counts as having come around exactly when it was sent before, and no page from then on had a new item.

The proofs are checked for the item and cursor types of the programs in this folder. The rest is only tested: recording a walk and ending it, turning `comes_before` into each direction's order, placing ties and edits on boundaries, shortening and wording a story, and cleaning up. The tests check over a dozen faulty designs and several correct ones, watch a check from the listing's side, and replay stories by hand.
