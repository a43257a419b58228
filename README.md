# paging
Listings that look right on page one often lose rows between pages. This package tests any paged listing for skipped, repeated and misordered items. It walks yours at several page sizes, in both directions, while it plants ties, insertions and deletions right at the page boundaries. Some walks delete the whole next page, or fill it with new items. It can also turn around, as the Previous button does. If something goes wrong, you get a short story of the edits and fetches that did it.

## Using it
Add it with `stet add DIR local/paging`, where DIR is this folder, and write `may use tasks` below its entry in your package.stet, indented by two spaces. It only uses that to notice a deadline or a cancel. Then say how to fetch a page, insert an item and delete one, and what the order should be. The first three may use your database or your HTTP API, and may fail. This listing is in memory, and pages by offset:

```stet
import local/paging { Listing, Page, Request }

data Post { minute: Int, id: Int }

type Feed { posts: List<Post> = [], last_id: Int = 0 }

Feed is Listing {
  fn fetch(edit self, request: Request<Int>) -> Page<Post, Int> {
    var posts = @posts.sorted_by(post => (post.minute, post.id))
    if request.direction is :backward { posts.reverse() }
    start = min(request.cursor else 0, posts.size)
    end = min(start + request.size, posts.size)
    Page { items: copy posts[start..end], next: if end < posts.size { end } else { none } }
  }

  fn insert(edit self, key: Int) -> Post {
    @last_id += 1
    post = Post { minute: key, id: @last_id }
    @posts.push(post)
    post
  }

  fn delete(edit self, post: Post) { @posts.retain(other => other.id != post.id) }
  fn comes_before(self, a: Post, b: Post) -> Bool { (a.minute, a.id) < (b.minute, b.id) }
}

test "the feed's paging holds" {
  var feed = Feed {}
  expect paging.check(edit feed).complaint() == ""
}
```

The test fails, with this story:

```
Walking forward in pages of 1:
  insert Post { minute: 20, id: 79 }, from key 20
  insert Post { minute: 10, id: 80 }, from key 10
  fetch  [Post { minute: 10, id: 80 }], with next cursor 1
  delete Post { minute: 10, id: 80 }
  fetch  [], the last page
Skipped: Post { minute: 20, id: 79 } was there for the whole walk, and never appeared.
```

demo/main.stet is a whole program, which also has a cursor that holds. The verdict is data too: either `:holds(coverage)` or `:broken(story)`, with the story's `setup`, `steps`, `turns` and `fault`. To print it, your items, cursors and failures have to be printable. The text folds long lists, but keeps the items on either side of a skipped one, with their fetches and cursors.

- **An item** is an id and what it's sorted by. Leave out anything that changes between fetches.
- **A key** is a small whole number, from 0 up. Make the sort key from it, so that equal keys tie. If that's a time, use its smallest unit, which exposes a cursor that rounds.
- **A cursor** is of any type that can be a Map's key, as an item is, so neither can hold a float or a Map. Return `next: none` on the last page, however your API marks that.
- **A backward walk** starts at the end, and goes from last to first, within each page too. If your API gives a "previous" page in the usual order, reverse it in `fetch`.
- **If the listing doesn't start empty,** add `fn existing(edit self) -> List<Post>`, which returns what's there. Nothing else may change the listing during a check.

The check really inserts and deletes, so point it at test data. By default, it makes about 2,100 short walks, and up to twice as many if the listing doesn't start empty.

| Option, as in `paging.check(edit feed, paging.Options { page_sizes: [20] })` | Default |
|-|-|
| `page_sizes`: if your listing has a fixed size, give just that | `[1, 2, 3, 7]` |
| `directions` that walks start in: `[:forward]` if it can't start at its end | both |
| `max_idle_pages`: pages in a row with no new item | 10,000 |
| `max_shrinking_walks`: walks spent on shortening a story | 200 |
| `turning`: whether to add walks that turn around | `false` |
| `max_calls`: the most fetches, insertions and deletions that the check may make | no limit |

## Previous and Next
Give each page its way back, as `back`, and set `turning`. The way back is a cursor for going the other way from that page, or none if nothing lies there. With the posts above, and `place(post)` for `(post.minute, post.id)`:

```stet
type Cursor = (Int, Int)

Archive is Listing {
  fn fetch(edit self, request: Request<Cursor>) -> Page<Post, Cursor> {
    is_forward = request.direction is :forward
    var posts = @posts.sorted_by(place)
    if not is_forward { posts.reverse() }
    start = match request.cursor {
      none => 0
      some(cursor) if is_forward => posts.count(post => place(post) <= cursor)
      some(cursor) => posts.count(post => place(post) >= cursor)
    }

    end = min(start + request.size, posts.size)
    Page {
      items: copy posts[start..end],
      next: if end < posts.size { place(posts[end - 1]) } else { none },
      back: if 0 < start < end { place(posts[start]) } else { none },
    }
  }

  // insert, delete and comes_before are as above.
}

test "the archive's Previous and Next hold" {
  var archive = Archive {}
  options = paging.Options { directions: [:forward], turning: true }
  expect paging.check(edit archive, options).complaint() == ""
}
```

If your API has Previous and Next links, they swap on a backward page:

| Request | `items` | `next` | `back` |
|-|-|-|-|
| forward | as served | Next | Previous |
| backward | from last to first | Previous | Next |

With `directions: [:forward]`, a backward request always has a cursor. The listing above holds. If going backward compared minutes alone, it would still hold without `turning`, and with it you'd get:

```
Walking forward in pages of 1:
  insert Post { minute: 10, id: 590 }, from key 10
  insert Post { minute: 10, id: 591 }, from key 10
  fetch  [Post { minute: 10, id: 590 }], with next cursor (10, 590)
  fetch  [Post { minute: 10, id: 591 }], the last page
  turn 1 backward, with cursor (10, 591)
  fetch  [], the last page
Skipped: Post { minute: 10, id: 590 } was there for the whole walk, and was missed going backward from turn 1.
```

Walks turn once or twice, on early, later and last pages, with ties and edits at the turn and after it. A passing verdict's `turns` counts the ways back that were sent. Turning adds about half to a default check's calls.

## Staying within a number of calls
A default check makes about 48,000 calls, or 70,000 with `turning`. Against a slow API, set `max_calls` for each commit, and run the whole check at night:

```stet
test "the archive holds within a few thousand calls" {
  var archive = Archive {}
  verdict = paging.check(edit archive, paging.Options { max_calls: 3000 })
  expect verdict.complaint() == ""
}
```

Each fetch, insertion and deletion is one call, even if it fails, cleans up or shortens a story. So a story may be longer than it would be with no limit. `existing` and `comes_before` are free. The check leaves out the walks that it can't afford, and the same listing and options always give the same verdict. A pass's `Coverage` gives the `calls` that were made, the `walks` that were finished, and the planned walks that were `left_out`. Here it finishes 135 walks, and leaves out 2,013.

**A pass that left walks out only says that the others found no fault.** At each page size and in each direction, those did land a tie and an insertion on a page boundary, and made a turn if you set `turning`. One deleted a page's last item, and another the item due next, while a further one lay beyond it. The calls that were left went first on deleting and filling the next page, and then on a sample of the whole plan. It's the same sample each time, so a fault that needs another walk stays hidden until you raise the limit. If `left_out` is 0, every walk was made.

If the limit is too small even for that, `check` fails with `Misuse.too_few_calls`, which says to raise it. It may use up its calls before it does. At the default sizes and directions, a listing that starts empty needs about 900, or a little over 1,100 with `turning`. Existing items add to that, since walks page through them. The item due next is only known if `comes_before` puts it ahead of all the others that are due. So if most keys tie with each other or with existing items, have it break ties as your listing does, or only a whole check may pass.

A walk that runs out of calls is cut short, cleaned up and counted as left out. A fault that it has already shown is still reported.

If the calls run out during a run of pages with no new item, the listing may be one that never ends. So `check` fails with `Misuse.idle_at_limit` if that run is longer than both 100 pages and every such run in the walks already finished. It gives the run's length, and comes before `too_few_calls`. Raise `max_calls` to let the run end, or lower `max_idle_pages` to have it called `endless`. **A shorter run can pass,** even if it would never have ended.

## Deadlines and cancels
Once a check's own time runs out, as under `tasks.within`, or it's canceled, it starts no more fetches or insertions, and deletes what it has inserted. A fetch that's under way isn't judged. If the pages so far show a fault, you get that story, which may be longer than usual. Otherwise `check` fails with `Misuse.interrupted`.

**Cleaning up has five seconds in all,** from the deadline or the cancel. An insertion or a deletion that's under way may finish in that time too. If it isn't enough, `check` fails as that `insert` or `delete` did, and some items may stay. A walk inserts up to about three pages of them, or six if the listing doesn't start empty.

## What counts as a fault
| Fault | Means |
|-|-|
| `skipped`, `repeated` | An item that was there for the whole walk didn't appear exactly once on its way |
| `misordered` | Two such items appeared in the wrong order |
| `stuck` | A cursor came around again, with no new item since it was last sent |
| `endless` | More than `max_idle_pages` pages in a row had no new item |
| `unknown` | An item appeared that wasn't in the listing at any time during the walk |
| `fetch_failed` | A fetch failed, as when the cursor's own item has been deleted |

Turns cut a walk into legs, and each is judged by itself, in its own direction. A later leg begins with the page that it turned on, read the other way, so showing an item of that page again is a repeat, and showing one of an earlier page isn't. An item is skipped if it lay ahead of a leg and didn't appear, though the leg ended on a last page or showed one that belongs after it. A turn that finds no way back ends the walk, as a last page would. A story's `faulty_leg` is the number of turns before its fault.

Items that are added or removed during a walk are never blamed. If `insert` or `delete` fails, so does `check`, after it has tried to remove what it inserted. It fails with a `Misuse` if two items can't be told apart, or if at some page size it could make no edit, or no turn that was asked for, because no boundary fell among its items. It also does if `max_calls` is too small or runs out among idle pages, or if it's interrupted.

## What's proved
These hold for a listing that may answer anything, and fail at any call.

**Your data**
- An item is only deleted if `insert` returned it for that walk, it hasn't been deleted since, and it isn't one that `existing` returned.
- A check that gives a verdict has deleted each item exactly as often as it inserted it. One that fails only leaves an item behind if deleting it failed, or if `insert` returned it while the listing had an equal one.
- A key is never negative.
- A check is refused before it changes anything if two existing items are equal.

**The limit**
- A check never makes more calls than `max_calls`, whether it holds, finds a fault or fails. That includes its cleanup, which the limit never cuts short.
- A pass's counts are true. `calls` is the number of calls made, `walks` is the number of walks finished, and `left_out` is the rest of those planned. With no limit, none is left out.

**A pass**

A walk is finished when it reaches a last page, or a turn with no way back. These rules are about the items that were there for a whole walk, and cover each leg of every walk, even one that was cut short.
- No item appeared twice in a leg.
- None appeared out of order.
- None was skipped. A leg that was cut short, by a turn or the limit, only had to show the items that belong before the last one that it showed.

The order is proved for items that appeared one right after the other. It follows for all of them if `comes_before` is transitive, ties included, as it is when it compares sort keys.

A pass also means that this much was tried, at each page size and in each starting direction that you asked for:
- If no walk was left out, each planned list of keys was walked to the end, and at least one walk had an insertion or a deletion along the way.
- If some were left out, a finished walk had an insertion along the way. One deleted a page's last item, and another deleted the first of two or more items that it had yet to show. Each deletion was the only edit between its two fetches.
- With `turning`, a finished walk turned by a way back.

**A story**
- Its fields have just the insertions, fetches, turns and deletions of one real walk, in order, up to its cleanup, apart from a fetch that was interrupted. That's so even if it was shortened.
- Each fetch but the first sent the `next` of the page before, or after a turn its `back`, in the opposite direction. No turn is on an empty page.
- An item that it calls skipped, repeated or misordered really was, in the leg that it names, and was there for the whole walk. In a leg that was cut short, "skipped" only means that a later item appeared and this one hadn't yet, so the real fault may be a wrong order.
- Shortening never changes the failure that a story of a failed fetch reports.

**Interruptions**
- A fetch or an insertion only starts just after the check has looked for an interruption, and found none.
- A fetch's page or failure only counts if there's still none when it ends.

**Ending**
- A check ends, as long as each of your listing's calls does, and Stet's own test for an interruption.

**Where the proofs stop**
- They're checked for the item and cursor types of the programs in this folder, such as the listing in proved.stet, and not again for yours.
- They read a log of the calls to `fetch`, `insert` and `delete`. Each call in the log is proved to have been made as logged, and counted once. That no call goes around the log is checked by a search of the source, in test/calls_are_logged.sh. `check` itself, which passes on the existing items, the options, any interruption and the verdict, is only tested.
- They know what your listing answered, and not what it did. If `insert` saves an item and then fails, as when a reply is lost, that item stays.
- After a panic, nothing is cleaned up. That the package itself never panics is only tested.

**Only tested**
- That a faulty listing gets caught. That rests on the choice of keys, and on ties, edits and turns landing at the page boundaries where they were planned. A check makes a fixed set of walks, so a fault that needs other keys or edits can be missed. That's likelier if existing items sort among the inserted ones, since a boundary that follows an existing item isn't edited. One known gap is a forward page that lacks its way back only when just one item precedes it, if you only check pages of 3 or more.
- That a correct listing gets the verdict `:holds`.
- The faults `stuck`, `endless`, `unknown` and `fetch_failed`: both that they're always reported, and that a story which reports one is right about it. Only the test for a cursor that has come around is proved, and not the code that feeds it or reports its answer.
- That a story reports the earliest faulty leg, and there a repeat before a skip, and a skip before a wrong order. The function that chooses is proved to, if the ordering is transitive.
- That the whole next page gets deleted, and filled.
- That any pass had a tie on a boundary. A listing that stretches its pages to keep ties whole needn't have one.
- That a walk is only left out when it can't be afforded, and that a check is only refused as `too_few_calls` when its limit is too small.
- When a check is refused as `idle_at_limit`.
- That no walk turns without `turning`, and that turning at most doubles the calls to a correct listing that starts empty. One that pages over all the rows it ever deleted can get more.
- That `comes_before` is never asked about a deleted item.
- That a story is short, its wording, what its text keeps in view, and the counts of boundaries, edits and turns in `Coverage`.
- That an interrupted check is refused, and that its insertions and deletions get their five seconds.

The tests check about twenty faulty designs and several correct ones, with drawn existing items and with turns. They also watch a check from the listing's side at hundreds of limits, fail or interrupt each of its calls in turn, and replay stories by hand.
