# Notes

## What must always hold
1. If an item that was there for a whole walk is skipped, repeated or out of order, I'm told, even if it takes going back from a page, or forward again.
2. My listing is never blamed for an item that was added or removed during the walk, for what a turn rightly shows again, or because the check ran out of time.
3. A cursor that comes around again without progress ends the walk with a failure, and no walk goes on forever.
4. Ties, insertions and deletions really land on page boundaries, at every page size and in each direction that I asked for. Even a pass that left walks out has deleted the items on both sides of a boundary in each of those.
5. The story is what really happened, so doing the same by hand shows the same fault. A skipped item's story shows the pages where it should have appeared.
6. The check deletes only what it inserted, and leaves my listing as it found it.
7. A check never makes more calls than my limit.
8. A passing verdict's counts of calls, and of walks left out, are true.

## Other rules
- A check stops at its first fault. With no limit on calls, it tries the smallest page size first, and at each size and direction, walks without edits before those with them, and then the walks that turn, in the same order. It uses no randomness.
- With a limit, it starts with the few walks that a proper check needs, at each page size and in each direction. Next come those that delete the whole next page or fill it with new items, which a pass doesn't need. The rest follow in a fixed order that mixes all sizes, directions and kinds of walk.
- Existing items among the inserted ones, or an order that ignores keys, can keep every walk from deleting exactly the next page, or from filling it. The check isn't refused for that.
- Each of the two deletions that a proper check needs has to be the only edit at its boundary. If a walk misses the item due next, another that deletes it is tried at once.
- A deletion doesn't count as that of the item due next if the ordering leaves it tied with another that's due. If that's so in every walk, a correct listing is refused as `too_few_calls` at any limit that leaves walks out.
- Whether a limit is enough depends on the listing's answers, so a check may use up its calls before it's refused.
- A fault that's found within the limit is reported, even if the limit is too small for a proper check.
- A walk isn't started unless inserting its keys, deleting them and one fetch fit in the limit. It's cut short if the next fetch and the insertions planned before it don't. The calls for cleaning up are always kept back.
- A walk that's cut short counts as left out, and not as made. Its calls, and the boundaries, edits and turns that it got to, are in the verdict's other counts.
- A listing that stretches a page to the end of a tie never has one on a boundary, so there the stretched page counts as a tie that landed.
- A fault that ends a walk early (`stuck`, `endless`, `unknown` or `fetch_failed`) is the one that's reported. Otherwise it's one in the earliest faulty leg, where a repeat is reported before a skip, and a skip before a wrong order.
- A page may be longer or shorter than was asked for, or empty.
- An item that's deleted and then inserted again, as when an id is reused, counts as removed and added.
- `comes_before` may be written with `<` or `<=`.
- A story covers one walk. If a listing's fault depends on earlier walks, as with a stale cache, the story doesn't show those.
- The story of a failed fetch isn't shortened, since another walk's failure may have another cause.
- A story's text folds long lists, and the story's fields have all of it.
- A skipped item's place is between the nearest items that its leg gave and that were there for the whole walk, and after any that it ties with. Items that came or went between those are shown too, though the middle of a long run of them may fold.
- If `insert` returns an item equal to one in the listing, the extra one isn't deleted by itself, since that might delete an existing item.
- If `insert` saves an item and then fails, or the listing panics, what was inserted may stay.
- A check's first walk inserts nothing, so an item that it shows and `existing` left out is reported before the listing is changed.
- A check sets no time limit on the listing's calls.
- An item that was added or removed during a walk isn't blamed even if it appears twice, or out of order.
- A cursor that comes around with nothing new is `stuck`, even if the page was only empty because its items were deleted.
- A walk that's interrupted is judged by its earlier pages, like one that the limit cuts short.
- If an insertion that's under way fails after an interruption, its failure is passed on, and the check isn't refused as `interrupted`, since the item may have been saved.
- A check is also refused as `interrupted` if its time runs out in `existing`, or in its last walk's cleanup. That comes before the refusals for what it couldn't try.
- Only neighbors are compared for their order, and an item that a leg didn't show is only compared with the furthest one that it did. So a partial ordering, as in "later by more than a minute", can hide a fault.
- If `insert` or `delete` fails after a fault was found, the caller gets the failure and no story.
- Without `turning`, a page's way back is ignored.
- A check that could make no turn is refused as `never_paged`, like one that could make no edit. If it left walks out, it's refused as `too_few_calls`, since those might have made one.
- A turn that finds no way back is judged, and a story shows it, but it doesn't count as made.
- A walk turns at most twice, and never on an empty page. A turn that's meant for the last page is made on the last that has items.
- Whether a walk is stuck or endless is judged afresh in each leg, with the page that it turned on counted as seen. So a turn also ends a run of pages with no new item.
- On a correct listing that starts empty, turning at most doubles a check's calls, however many empty pages follow each cursor. That doesn't cover one that gets dearer with every walk, as by paging over its tombstones.
