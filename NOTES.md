# Notes

## Open questions about the spec
- **Is an item that was added or removed during a walk at fault if it appears twice, or out of order?** The spec says that it "may appear or be absent without blame". I took that as no blame of any kind.
- **Which items does "in both directions" put first?** I took a backward walk to start at the listing's end, and to give its pages, and the items on them, from last to first. A walk never turns around.
- **What if the cursors never repeat, and never get anywhere?** The spec only ends a walk whose cursor comes around. I also end one, with a failure, after a number of pages in a row with nothing new, which the user can set.
- **Is it progress to get past an item that was deleted?** Say a scroll keeps one cursor, and drops deleted rows from its pages. If a whole page was deleted, it gives an empty page and the same cursor. I call that `stuck`, since a caller can't tell it from a loop, though the spec lets a removed item be absent. The alternative is to allow one such page for each item that was deleted unseen.
- **Is a fetch at fault if it fails because the check's own time ran out?** I report `fetch_failed`, as for any failure. The alternative is to pass the failure on, but asking whether the task was canceled would make every importer grant `may use tasks`.
- **May the ordering be partial, as in "later by more than a minute"?** I only compare neighbors, so two items in the wrong order are missed if those between them tie with both. Comparing every pair would take time that grows with the square of the listing's size.
- **Should a story survive a failure of `insert` or `delete` that comes after it was found?** Now the caller gets the failure and no story, since that's the only sign that an item may have been left behind. Giving both would change `Verdict`.

## What must always hold
1. If an item that was there for a whole walk is skipped, repeated or out of order, I'm told.
2. My listing is never blamed for an item that was added or removed during the walk.
3. A cursor that comes around again without progress ends the walk with a failure, and no walk goes on forever.
4. Ties, insertions and deletions really land on page boundaries, at every page size and in each direction that I asked for.
5. The story is what really happened, so doing the same by hand shows the same fault.
6. The check deletes only what it inserted, and leaves my listing as it found it.

## Other rules
- A check stops at its first fault. It tries the smallest page size first, and at each size and direction, walks without edits before those with them. It uses no randomness.
- A fault that ends a walk early (`stuck`, `endless`, `unknown` or `fetch_failed`) is the one that's reported. Otherwise a repeat is reported before a skip, and a skip before a wrong order.
- A page may be longer or shorter than was asked for, or empty.
- An item that's deleted and then inserted again, as when an id is reused, counts as removed and added.
- `comes_before` may be written with `<` or `<=`.
- A story covers one walk. If a listing's fault depends on earlier walks, as with a stale cache, the story doesn't show those.
- The story of a failed fetch isn't shortened, since another walk's failure may have another cause.
- A story's text folds long lists, and the story's fields have all of it.
- If `insert` returns an item equal to one in the listing, the extra one isn't deleted by itself, since that might delete an existing item.
- If `insert` saves an item and then fails, or the listing panics, what was inserted may stay.
- A check's first walk inserts nothing, so an item that it shows and `existing` left out is reported before the listing is changed.
- A check sets no time limit on the listing's calls.
