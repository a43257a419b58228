# Notes

## What must always hold
1. If an item that was there for a whole walk is skipped, repeated or out of order, I'm told, even if it takes going back from a page, or forward again.
2. My listing is never blamed for an item that was added or removed during the walk, for what a turn rightly shows again, or because the check ran out of time.
3. A cursor that comes around again without progress ends the walk with a failure, and no walk goes on forever.
4. Ties, insertions and deletions really land on page boundaries, at every page size and in each direction that I asked for. Even a pass that left walks out has deleted the items on both sides of a boundary in each of those.
5. The story is what really happened, so doing the same by hand shows the same fault. A skipped item's story shows the pages where it should have appeared.
6. The check deletes only what it inserted, and leaves my listing as it found it.
7. A check never makes more calls than my limit.
8. A passing verdict's counts of calls, and of walks left out, are true.

## Other rules
### Which walks are made
- A check stops at its first fault, uses no randomness, and sets no time limit on the listing's calls.
- Its first walk inserts nothing, so an item that it shows and `existing` left out is reported before the listing is changed.
- With no limit on calls, it tries the smallest page size first, and at each size and direction, walks without edits before those with them, and then the walks that turn, in the same order.
- With a limit, it starts with the few walks that a pass needs, at each page size and in each direction. If one misses the item due next, another that deletes it is tried at once. Next come those that delete or fill the whole next page. The rest follow in a fixed order that mixes all sizes, directions and kinds of walk.
- A walk isn't started unless inserting its keys, deleting them and one fetch fit in the limit. It's cut short if the next fetch and the insertions planned before it don't.
- Without `turning`, a page's way back is ignored. With it, a turn that's meant for the last page is made on the last that has items.

### How a walk is judged
- A page may be longer or shorter than was asked for, or empty.
- An item that was added or removed during a walk may even appear twice, or out of order. One that's deleted and then inserted again, as when an id is reused, counts as removed and added.
- `comes_before` may be written with `<` or `<=`. Only neighbors are compared, and an item that a leg didn't show is only compared with the furthest one that it did. So a partial ordering, as in "later by more than a minute", can hide a fault.
- A cursor that comes around with nothing new is `stuck`, even if the page was only empty because its items were deleted.
- Whether a walk is stuck or endless is judged afresh in each leg, with the page that it turned on counted as seen. So a turn also ends a run of pages with no new item.
- A walk that's interrupted is judged by its earlier pages, like one that the limit cuts short.
- A fault that ends a walk early (`stuck`, `endless`, `unknown` or `fetch_failed`) is the one that's reported. Otherwise a repeat is more pressing than a skip, and a skip than a wrong order.

### Passes, refusals and failures
- A walk that's cut short counts as left out. Its calls, and the boundaries, edits and turns that it got to, are in the verdict's other counts.
- A turn that finds no way back is judged, and a story shows it, but it doesn't count as made.
- A deletion doesn't count as that of the item due next if the ordering leaves it tied with another that's due.
- A listing that stretches a page to the end of a tie never has one on a boundary, so there the stretched page counts as a tie that landed.
- Existing items among the inserted ones, or an order that ignores keys, can keep every walk from deleting exactly the next page, or from filling it. The check isn't refused for that.
- A fault that's found is reported, even if the limit is too small for a pass, or its shortening is interrupted. But if `insert` or `delete` then fails, the caller gets the failure and no story.
- If several refusals apply, `interrupted` comes first, and then `idle_at_limit`. A check that left walks out is refused as `too_few_calls` rather than `never_paged`, since those might have made the edit or the turn.
- A check is also refused as `interrupted` if its time runs out in `existing`, or in its last walk's cleanup. But an insertion that fails after an interruption has its failure passed on, since the item may have been saved.
- If `insert` returns an item equal to one in the listing, the extra one isn't deleted by itself, since that might delete an existing item.

### Stories
- A story covers one walk. If a listing's fault depends on earlier walks, as with a stale cache, the story doesn't show those.
- The story of a failed fetch isn't shortened, since another walk's failure may have another cause.
- A story's text folds long lists, but keeps a skipped item's place, with its fetches and cursors. That place is between the nearest items that its leg gave and that were there for the whole walk, and after any that it ties with. Items that came or went between those are shown too, though the middle of a long run of them may fold.
