# paging
Listings that look right on page one often lose rows between pages. This package tests any paged listing for skipped, repeated and misordered items. It walks your listing at several page sizes and in both directions, while it plants ties, insertions and deletions right at the page boundaries. An item that's there for a whole walk has to appear exactly once, and in order. Items that come or go during a walk are never blamed. If something goes wrong, you get a short story of the edits and fetches that did it.

## Checking a listing
Add the package with `stet add DIR local/paging`, where DIR is this folder. Below its entry in your package.stet, write `may use tasks`, indented by two spaces, so that it can notice a deadline or a cancel.

Then say how to fetch a page, insert an item and delete one, and what the order should be. The first three may use your database or your HTTP API, and may fail. A check really inserts and deletes, so point it at test data that nothing else is changing. This program checks a listing in memory, which pages by offset:

```stet
import local/paging { Listing, Page, Request }

data Post { minute: Int, id: Int }

type Feed { posts: List<Post> = [], last_id: Int = 0 }

Feed is Listing {
  fn fetch(edit self, request: Request<Int>) -> Page<Post, Int> {
    var posts = @posts.sorted_by(post => (post.minute, post.id))
    if request.direction is :backward { posts.reverse() }
    start = min(request.cursor else 0, posts.size)
    end = min(start + request.size, posts.size)
    Page { items: copy posts[start..end], next: if end < posts.size { end } else { none } }
  }

  fn insert(edit self, key: Int) -> Post {
    @last_id += 1
    post = Post { minute: key, id: @last_id }
    @posts.push(post)
    post
  }

  fn delete(edit self, post: Post) { @posts.retain(other => other.id != post.id) }
  fn comes_before(self, a: Post, b: Post) -> Bool { (a.minute, a.id) < (b.minute, b.id) }
}

fn main() {
  var feed = Feed {}
  Console.print(paging.check(edit feed).complaint())
}
```

It prints this story:

```
Walking forward in pages of 1:
  insert Post { minute: 20, id: 79 }, from key 20
  insert Post { minute: 10, id: 80 }, from key 10
  fetch  [Post { minute: 10, id: 80 }], with next cursor 1
  delete Post { minute: 10, id: 80 }
  fetch  [], the last page
Skipped: Post { minute: 20, id: 79 } was there for the whole walk, and never appeared.
```

The complaint is empty if the paging holds, so a test can say `expect paging.check(edit feed).complaint() == ""`. That needs printable items, cursors and failures. You can also match on the verdict, which is `:holds(coverage)` or `:broken(story)`, as demo/main.stet does.

- **An item** is an id and what it's sorted by. Leave out anything that changes between fetches.
- **A key** is a small whole number. Make the sort key from it, so that equal keys tie. If that's a time, use its smallest unit, which exposes a cursor that rounds.
- **A cursor,** like an item, has to be fit for a Map's key, so it can't hold a float or a Map. Return `next: none` on the last page.
- **A backward walk** starts at the end, and goes from last to first, within each page too.
- **If the listing doesn't start empty,** add `fn existing(edit self) -> List<Post>`, which returns what's there.

## What's proved
These rules hold for a listing that may answer anything, and fail at any call. A walk that turns around has a *leg* for each way that it goes, and any other walk is a single leg.

- **A check cleans up.** It only deletes an item that it has inserted for the current walk and not yet deleted, and never an existing one. If it gives a verdict, it has deleted all that it inserted. If it fails, an item only stays if deleting it failed, or if it equaled another in the listing.
- **It plays fair.** No key is negative. Each fetch after a walk's first sends the cursor that the page before gave, and no turn is on an empty page. If two existing items are equal, the check is refused before it changes anything.
- **A pass is right.** Of the items that were there for a whole walk, no leg repeated one, skipped one, or showed two neighbors out of order. That covers the whole order if `comes_before` is transitive, ties included. A leg that was cut short, by a turn or the limit, only had to show the items that belong before the last one that it showed.
- **A pass has tried something,** at each page size and in each starting direction. If no walk was left out, each planned list of keys was walked to the end, and some walk had an insertion or a deletion. Otherwise, a finished walk had an insertion, one deleted a page's last item, and another deleted the first of two or more items that were still due. Each of those two deletions was the only edit at its boundary. With `turning`, a finished walk turned by a way back.
- **A story is true.** Even if it was shortened, its fields have just the calls and turns of one real walk, in order, apart from its cleanup and a fetch that failed or was interrupted. An item that it calls skipped, repeated or misordered really was, in the leg that it names, and was there for the whole walk. Shortening never changes the failure that it reports for a fetch.
- **A check keeps to `max_calls`,** however it ends, and that never cuts its cleanup short. A pass's counts of `calls`, finished `walks` and walks `left_out` are true. With no limit, none is left out.
- **It notices an interruption.** It looks for one just before each fetch or insertion, and only starts that call if there's none. A fetch's page or failure only counts if there's still none when it ends.
- **It ends,** as long as your listing's calls do, and Stet's own test for an interruption.

The proofs are checked for the types of the listings in this folder, and not again for yours. They know what your listing answered, and not what it did. They say nothing about a panic.

## What's only tested
The tests check about twenty faulty designs and several correct ones. They also watch a check from the listing's side at hundreds of limits, fail or interrupt each call in turn, and replay stories. These things rest on the tests alone:

- A faulty listing gets caught, and a correct one holds.
- Ties, edits and turns land on the boundaries where they were planned, any pass has had a tie on one, and some walks delete or fill the whole next page.
- The faults `stuck`, `endless`, `unknown` and `fetch_failed` are reported when they should be, and only then.
- A story is short, is worded rightly, keeps its fault in view, and reports the most pressing fault of the earliest faulty leg.
- A walk is only left out if it can't be afforded, and the refusals below come when they should.
- An interrupted check's cleanup gets its five seconds.
- No walk turns without `turning`, and turning at most doubles the calls to a correct listing that starts empty, unless it pages over its deleted rows.
- A pass's counts of boundaries, edits and turns are right.
- `comes_before` is never asked about a deleted item, and the package itself never panics.
- `check` hands the existing items, the options and any interruption to the proved search, and returns its verdict.
- No call to your listing goes around the log that the proofs read. test/calls_are_logged.sh searches the source for one.

## What a check can miss or mistake
- It makes a fixed set of walks, so it can miss a fault that needs other keys or edits. That's likelier if existing items sort among the inserted ones, since a boundary that follows an existing item isn't edited.
- An existing item at an end of the listing can hide faults at that end. For example, a listing that starts again when nothing lies beyond its cursor is caught if it starts empty, but holds with existing items keyed 0 and 900.
- A listing that pages over its deleted rows has to be reset between checks, and its stories may not replay on a fresh one.
- If you only check pages of 3 or more, it misses a forward page that lacks its way back only when just one item precedes it.
- In a leg that was cut short, "skipped" only means that a later item appeared first, so the real fault may be a wrong order.
- Inserted items may stay if your listing panics, or if `insert` saves an item and then fails.

## Options
Pass them as in `paging.check(edit feed, paging.Options { page_sizes: [20] })`.

| Option | What it sets | Default |
|-|-|-|
| `page_sizes` | The sizes to ask for. If your listing has a fixed size, give just that. | `[1, 2, 3, 7]` |
| `directions` | The ways that walks start. Give `[:forward]` if your listing can't start at its end. | both |
| `turning` | Whether some walks turn around, as the Previous button does. | `false` |
| `max_calls` | The most fetches, insertions and deletions that the check may make. | no limit |
| `max_idle_pages` | How many pages in a row may have no new item. | 10,000 |
| `max_shrinking_walks` | How many walks may go on shortening a story. | 200 |

### Previous and Next
If you set `turning`, give each page its way back, as `back`. That's a cursor for going the other way from the page, or none if nothing lies there. `Archive` in tests/readme.tests is a whole example. If your API has Previous and Next links, they swap on a backward page:

| Request | `items` | `next` | `back` |
|-|-|-|-|
| forward | as served | Next | Previous |
| backward | from last to first | Previous | Next |

With `directions: [:forward]`, a backward request always has a cursor. Walks turn once or twice, on early, later and last pages, with ties and edits at the turn and after it. Each leg is judged by itself. A later one begins with the page that it turned on, so showing an item of that page again is a repeat, and showing one of an earlier page isn't. A turn that finds no way back ends the walk, as a last page would.

### Limiting the calls
A default check makes about 2,100 short walks and 48,000 calls, or 70,000 calls with `turning`. Existing items can double the walks. Against a slow API, set `max_calls` to a few thousand for each commit, and run the whole check at night.

Each fetch, insertion and deletion counts, even if it fails, cleans up or shortens a story, so a story may be longer than usual. A walk that can't be afforded is left out or cut short, and a fault that it has already shown is still reported. At the default sizes and directions, a listing that starts empty needs about 900 calls to pass, or a little over 1,100 with `turning`. Existing items add to that.

**A pass that left walks out only says that the others found no fault.** They're the same ones each time, so a fault that needs another walk stays hidden until you raise the limit. Have `comes_before` break ties as your listing does. Otherwise the item due next may never be known, and only a whole check may pass.

## Faults and refusals
| Fault | What it means |
|-|-|
| `skipped` | A leg didn't show an item that lay ahead of it, though it reached a last page or showed a later item. |
| `repeated` | A leg showed an item more than once. |
| `misordered` | Two items appeared in the wrong order. |
| `stuck` | A cursor came around again, with no new item since it was last sent. |
| `endless` | More than `max_idle_pages` pages in a row had no new item. |
| `unknown` | An item appeared that wasn't in the listing at any time during the walk. |
| `fetch_failed` | A fetch failed, as when the cursor's own item has been deleted. |

If `existing`, `insert` or `delete` fails, `check` tries to clean up, and then passes that failure on. If it can't judge the listing, the check is *refused*, which means that it fails with a `Misuse`:

| Refusal | What it means |
|-|-|
| `indistinct_items` | Two items are equal. |
| `never_paged` | At some page size, no boundary fell where an edit, or a turn that you asked for, could be made. |
| `too_few_calls` | The limit left out walks that a pass needs. The check may use up its calls before it knows. |
| `idle_at_limit` | The calls ran out in a run of pages with no new item, which was longer than both 100 pages and any such run in a walk already finished. Raise `max_calls` to let it end, or lower `max_idle_pages` to have it called `endless`. A shorter run can pass, even if it would never have ended. |
| `interrupted` | The check's time ran out, as under `tasks.within`, or it was canceled, before it had found a fault. |

**After a deadline or a cancel, cleaning up has five seconds in all.** An insertion or a deletion that's under way may finish in that time too. If it isn't enough, `check` fails as that `insert` or `delete` did, and some items may stay. A walk inserts up to about three pages of them, or six if the listing doesn't start empty.
