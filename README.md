# paging
Listings that look right on page one often lose rows between pages. This package tests any paged listing for skipped, repeated and misordered items. It walks yours at several page sizes, in both directions, while it plants ties, insertions and deletions right at the page boundaries. If something goes wrong, you get a short story of the edits and fetches that did it.

## Using it
Add it with `stet add DIR local/paging`, where DIR is this folder. Then say how to fetch a page, insert an item and delete one, and what the order should be. The first three may use your database or your HTTP API, and may fail. This listing is in memory, and pages by offset:

```stet
import local/paging { Listing, Page, Request }

data Post { minute: Int, id: Int }

type Feed { posts: List<Post> = [], last_id: Int = 0 }

Feed is Listing {
  fn fetch(edit self, request: Request<Int>) -> Page<Post, Int> {
    var posts = @posts.sorted_by(post => (post.minute, post.id))
    if request.direction is :backward { posts.reverse() }
    start = min(request.cursor else 0, posts.size)
    end = min(start + request.size, posts.size)
    Page { items: copy posts[start..end], next: if end < posts.size { end } else { none } }
  }

  fn insert(edit self, key: Int) -> Post {
    @last_id += 1
    post = Post { minute: key, id: @last_id }
    @posts.push(post)
    post
  }

  fn delete(edit self, post: Post) { @posts.retain(other => other.id != post.id) }
  fn comes_before(self, a: Post, b: Post) -> Bool { (a.minute, a.id) < (b.minute, b.id) }
}

test "the feed's paging holds" {
  var feed = Feed {}
  expect paging.check(edit feed).complaint() == ""
}
```

The test fails, with this story:

```
Walking forward in pages of 1:
  insert Post { minute: 20, id: 79 }, from key 20
  insert Post { minute: 10, id: 80 }, from key 10
  fetch  [Post { minute: 10, id: 80 }], with next cursor 1
  delete Post { minute: 10, id: 80 }
  fetch  [], the last page
Skipped: Post { minute: 20, id: 79 } was there for the whole walk, and never appeared.
```

demo/main.stet is a whole program, which also has a cursor that holds. The verdict is data too: either `:holds(coverage)` or `:broken(story)`, with the story's `setup`, `steps` and `fault`. To print it, your items, cursors and failures have to be printable.

- **An item** is an id and what it's sorted by. Leave out anything that changes between fetches.
- **A key** is a small whole number, from 0 up. Make the sort key from it, so that equal keys tie. If that's a time, use its smallest unit, which exposes a cursor that rounds.
- **A cursor** is of any type that you like. Return `next: none` on the last page, however your API marks that.
- **A backward walk** starts at the end, and goes from last to first, within each page too. If your API gives a "previous" page in the usual order, reverse it in `fetch`.
- **If the listing doesn't start empty,** add `fn existing(edit self) -> List<Post>`, which returns what's there. Nothing else may change the listing during a check.

The check really inserts and deletes, so point it at test data. By default, it makes about 2,100 short walks, and up to twice as many if the listing doesn't start empty.

| Option, as in `paging.check(edit feed, paging.Options { page_sizes: [20] })` | Default |
|-|-|
| `page_sizes`: if your listing has a fixed size, give just that | `[1, 2, 3, 7]` |
| `directions`: `[:forward]` if it can't go backward | both |
| `max_idle_pages`: pages in a row with no new item | 10,000 |
| `max_shrinking_walks`: walks spent on shortening a story | 200 |

## What counts as a fault
| Fault | Means |
|-|-|
| `skipped`, `repeated` | An item that was there for the whole walk didn't appear exactly once |
| `misordered` | Two such items appeared in the wrong order |
| `stuck` | A cursor came around again, with no new item since it was last sent |
| `endless` | More than `max_idle_pages` pages in a row had no new item |
| `unknown` | An item appeared that wasn't in the listing at any time during the walk |
| `fetch_failed` | A fetch failed, as when the cursor's own item has been deleted |

Items that are added or removed during a walk are never blamed. If `insert` or `delete` fails, so does `check`, after it has tried to remove what it inserted. It fails with a `Misuse` if two items can't be told apart, or if it could make no edit at some page size, because no boundary fell among its items.

## What's proved
The proofs read a log of the calls that a check makes to `fetch`, `insert` and `delete`. They hold for a listing that may answer anything, and fail at any call.

**Your data**
- An item is only deleted if `insert` returned it for that walk, it hasn't been deleted since, and it isn't one of the existing items.
- A check that gives a verdict has deleted each item exactly as often as it inserted it. One that fails only leaves an item behind if deleting it failed, or if `insert` returned it while the listing had an equal one.
- A key is never negative.
- A check is refused before it changes anything if two existing items are equal.

**The verdict**
- The paging only holds if every walk went on to its last page, and showed each item that was there throughout exactly once, with none right after one that it should precede. If the ordering and its ties are transitive, as when it compares sort keys, then no two of them were out of order.
- It also only holds if, at each page size and in each direction that you asked for, each planned list of keys was walked, and an item was inserted or deleted during at least one walk.
- A story, shortened or not, has just the insertions, fetches and deletions of one real walk, in order, up to its cleanup. Each fetch sent the cursor from the one before.
- Shortening never changes the failure that a story of a failed fetch reports.
- An item that a story calls skipped, repeated or misordered really was, and was there for the whole walk. The judge reports a repeat before a skip, and a skip before a wrong order.

**Ending**
- A check ends, as long as each of your listing's calls does.
- A cursor counts as having come around exactly when it was noted as sent, and no page noted from then on had a new item. A walk calls no other cursor stuck. That it notes each cursor, page and insertion is only tested, and so is that it stops when a cursor comes around.

**Where the proofs stop**
- They're checked for the item and cursor types of the programs in this folder, which include the listing in proved.stet.
- Each call that's in the log is proved to have been made as logged. That no call goes around the log is checked by a search of the source, in test/calls_are_logged.sh. The two lines of `check` itself, which pass on the answer of `existing`, the options and the verdict, are only tested.
- They know what your listing answered, and not what it did. If `insert` saves an item and then fails, as when a reply is lost, that item stays. If your listing panics, nothing is cleaned up. After a deadline or a cancel, Stet gives the cleanup five seconds, so a slow listing may keep some items.

**Only tested**
- That a faulty listing gets caught. A check makes a fixed set of walks, so a fault that needs other keys or edits can be missed. That's likelier if existing items sort among the inserted ones, since a boundary that follows an existing item isn't edited. This covers the choice of keys and ties, and making the planned edits on their boundaries.
- That a correct listing gets the verdict `:holds`, which items count as `unknown`, and that `comes_before` is never asked about a deleted item.
- That a story is short, its wording, the counts in `Coverage`, and cleaning up after a deadline.

The tests check about twenty faulty designs, also with drawn existing items, and several correct ones, watch a check from the listing's side, fail each call of one in turn, and replay stories by hand.
