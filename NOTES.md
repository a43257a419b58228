# Notes

## Open questions about the spec
- **Does a turn that finds no way back count as made?** It's judged, and a story shows it. But I only count the turns that sent a cursor, so a check that never sent one is refused. Otherwise a listing that fits on one page would pass with its Previous untried.
- **Does the limit on turning's cost cover a listing that gets dearer with every walk?** Say it keeps deleted rows as tombstones, and pages over them. Then each added walk lengthens all later ones, and turning can more than double its calls. I keep the walks the same for every listing, since leaving some out would miss faults without a word.

## What must always hold
1. If an item that was there for a whole walk is skipped, repeated or out of order, I'm told.
2. My listing is never blamed for an item that was added or removed during the walk.
3. A cursor that comes around again without progress ends the walk with a failure, and no walk goes on forever.
4. Ties, insertions and deletions really land on page boundaries, at every page size and in each direction that I asked for.
5. The story is what really happened, so doing the same by hand shows the same fault.
6. The check deletes only what it inserted, and leaves my listing as it found it.
7. If going back from a page, or forward again, skips, repeats or misorders an item that was there for the whole walk, I'm told, by a story that really happened.
8. A listing that pages correctly both ways is never blamed for what a turn shows again, or for items that came or went.
9. Walks that turn still end, delete only what they inserted, and leave my listing as it was.

## Other rules
- A check stops at its first fault. It tries the smallest page size first, and at each size and direction, walks without edits before those with them, and then the walks that turn, in the same order. It uses no randomness.
- A fault that ends a walk early (`stuck`, `endless`, `unknown` or `fetch_failed`) is the one that's reported. Otherwise it's one in the earliest faulty leg, where a repeat is reported before a skip, and a skip before a wrong order.
- A page may be longer or shorter than was asked for, or empty.
- An item that's deleted and then inserted again, as when an id is reused, counts as removed and added.
- `comes_before` may be written with `<` or `<=`.
- A story covers one walk. If a listing's fault depends on earlier walks, as with a stale cache, the story doesn't show those.
- The story of a failed fetch isn't shortened, since another walk's failure may have another cause.
- A story's text folds long lists, and the story's fields have all of it.
- If `insert` returns an item equal to one in the listing, the extra one isn't deleted by itself, since that might delete an existing item.
- If `insert` saves an item and then fails, or the listing panics, what was inserted may stay.
- A check's first walk inserts nothing, so an item that it shows and `existing` left out is reported before the listing is changed.
- A check sets no time limit on the listing's calls.
- An item that was added or removed during a walk isn't blamed even if it appears twice, or out of order.
- A cursor that comes around with nothing new is `stuck`, even if the page was only empty because its items were deleted.
- A fetch that fails because the check's own time ran out is `fetch_failed`, like any other.
- Only neighbors are compared for their order, and an item that a leg didn't show is only compared with the furthest one that it did. So a partial ordering, as in "later by more than a minute", can hide a fault.
- If `insert` or `delete` fails after a fault was found, the caller gets the failure and no story.
- Turning is off unless it's asked for, and a page's way back is then ignored. It adds no case to `Step`, `Fault` or `Misuse`, so a program that matches on them still builds. `Page`, `Options`, `Coverage` and `Story` have new fields with defaults, so only a pattern that lists all of a record's fields needs a `..`.
- A check that could make no turn is refused as `never_paged`, like one that could make no edit.
- A walk turns at most twice, and never on an empty page. A turn that's meant for the last page is made on the last that has items.
- Whether a walk is stuck or endless is judged afresh in each leg, with the page that it turned on counted as seen.
- On a correct listing that starts empty, turning at most doubles a check's calls, however many empty pages follow each cursor.
