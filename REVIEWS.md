# Reviews

## 2027-01-07, at 22f1e2d
**No bug found.**

### What I tried
All of it was from a separate program that imports the package, and counts calls and rows from the listing's side.
- 4,000 drawn checks of eleven correct designs, among them snapshots, stretched, short and empty pages, and cursors that point to the next item. They had rising, falling, scattered and reused ids, open ties and up to 20 existing rows, with and without turning and a limit. None went over its limit, miscounted its calls or left a row. Only the scroll in 4 below was blamed.
- About 5,400 drawn checks of nineteen faulty designs, at one page size, with up to 100 existing rows. The misses are in 7 below.
- Every limit from 0 to 1,200, and ranges of limits at pages of 20, 50 and 100. Once a correct listing passed, it passed at each higher limit that I tried.
- The bound on turning's cost, for ten designs at six page sizes, also when they serve smaller pages than were asked for.
- A folder of real files, with text cursors and an ordering written with `<=`. Repeated sizes and directions. Planning for pages of 10,000, and for a hundred sizes, which each took under a second. Deadlines, failed deletions and equal items.

### For the owner to decide
README.md or NOTES.md allows each of these, so I don't count them as bugs. But each could hurt a user, and I saw each happen. The worst is first.

1. **A listing that never ends can pass with a limit.** When nothing lies beyond its cursor, this one gives an empty page with a new cursor, forever. With no limit it's `endless`. With `max_calls` of 3,000, or 10,000, it holds, with 75 walks. At 10,000, over 8,000 calls went on one run of empty pages, and the verdict doesn't show that. The default `max_idle_pages` is 10,000, so a check of a few thousand calls can never say `endless`. With `max_idle_pages: 100` it was caught in 1,777 calls. Should a pass like that be refused?
2. **A pass within a limit may never have deleted the item that the cursor points to.** This cursor is the next page's first item, and the listing ends if that's gone. With `page_sizes: [25]` and `max_calls: 3000` it holds, with 25 walks. With no limit an item is reported as skipped. SPEC.md names this very edit, but any one deletion is enough for a proper check. The same limit caught it at the default sizes, and at 10, 20 and 50.
3. **A deadline can blame a correct listing, or leave a row in it.** Its calls took 20 ms each, and its `insert` saved before it answered. Of five deadlines, two fell in a fetch, and the verdict was `:broken`, with "the next fetch failed". The other three fell in an insertion, and the check failed with that row left behind.
4. **A correct scroll is called stuck because an item was deleted.** It has one cursor for the whole walk, and drops deleted items from its snapshot's pages. With keys 10 to 40 in pages of 1, deleting 30 after two pages gives one empty page, and the story says "Stuck". The next fetch would have given 40. Here the spec's rule about a cursor that comes around wins over its rule that removed items bring no blame.
5. **A fault that was found is lost if a deletion then fails.** Paging by offset is found at the defaults. If one `delete` fails while the story is being shortened, the caller gets just that failure.
6. **A story that the limit cut short can name the wrong fault, and doesn't say that it was cut short.** This listing swaps its first two items, and loses none. In pages of 1 with `max_calls: 10`, the story says that an item was "Skipped", though the next fetch would have shown it. With 11 it says "Misordered".
7. **Some faults pass a whole check at a single page size.**
   - A forward page lacks its way back when just one item precedes it. That holds with `page_sizes: [20]`, forward and with turning, and is caught at the default sizes.
   - A newest-first listing starts empty, and its cursor compares keys as text, so that "9" is above "10". That holds going forward with `page_sizes: [1]`.
   - The listing in 2 held once, in pages of 1, with scattered ids and 100 existing rows keyed 0 to 11.
   - The listing in 1 held in 60 of its few hundred draws, all with existing rows, as with 20 of them in pages of 2.
8. **An item that was added during a walk may appear twice without blame.** A listing that shows each such item twice on one page holds at the defaults. The spec only says that it "may appear or be absent".
9. **If `insert` adds a row equal to an existing one, that row stays.** The check is refused, and the message doesn't say that a row was left.

## 2027-01-07, at 4090321
**One small bug: some cursor types that README.md allows don't build.** I saw no wrong verdict that README.md or NOTES.md doesn't allow.

### What I tried
I looked where the review above didn't, again from separate programs that import the package.
- Eleven kinds of item and cursor, among them optionals, lists, times, decimals, floats and maps.
- A real HTTP API over SQLite, which reuses ids, with several types of failure and five checks at once. The server's count of calls matched each pass's, 69,035 in a whole check with turning. No row was left, and its three faulty cursors were caught.
- About thirty designs, most of them new: pages that are filtered after they're cut, soft deletion, merged shards, fallback cursors and wrong ways back. Each ran in both orders, with no limit and with 3,000 calls, at five sets of page sizes or with seven sets of existing rows.
- The text of stories in pages of 20 to 100, and among existing rows. The README's examples as they're printed, and a release of a program that has them.
- Gaps that README.md and NOTES.md name: slow cleanup, a panic, a fault that depends on earlier walks, and a second check of the same listing.

### Bug
1. **A cursor that holds a float or a map is refused.**
   - Input: a correct listing whose cursor is `(F64, Int)`, as a search's score and id would be. Or one whose cursor is a `Map<Text, Int>`.
   - Right answer: it's checked, and holds, since README.md says "A cursor is of any type that you like."
   - What happened: the program doesn't build, with "`(F64, Int)` doesn't meet what `Listing` asks of `Cursor`". The same goes for the item `data P { score: F64, id: Int }`, though README.md says that an item is "an id and what it's sorted by". It's minor, since the compiler says how to work around it.

### For the owner to decide
README.md or NOTES.md allows each of these, and I saw each happen. The worst is first.

1. **A listing that stops at an empty page can pass.** This one takes a snapshot for its first page, drops deleted items from each later page, and ends if that leaves none. With keys 1 to 5 in pages of 2, deleting 3 and 4 after the first page loses 5. Yet a whole check holds with `page_sizes` of `[2]`, `[10]` or `[20]`, and the README advises giving just one size. At the default sizes it's caught, but it holds with the README's `max_calls: 3000`. Likewise, a listing that hides items newer than its first page, and ends if that empties a page, holds at `[10]` and `[20]`. Should walks also delete the whole next page, and insert a whole page?
2. **One existing row can hide faults at the listing's end.** This listing starts again from the top if nothing lies beyond its cursor. It's caught when it starts empty. With one existing row keyed 900, it holds going forward, and with rows keyed 0 and 900, it holds at the defaults. The README warns of existing items that sort among the inserted ones, and these lie at either end. The verdict doesn't say that the end was never edited.
3. **A story's text can fold away the fetches that lost the item.** The cursor compares keys alone, and the existing rows are keyed 1 to 5 and 900 to 904. The text inserts two items with key 10, shows the pages of 1 and 2, then "... 7 more steps", then the pages of 903 and 904. So it shows neither the page nor the cursor at fault, and SPEC.md asks for "the edits and fetches that made an item vanish". They're in the story's fields.
4. **With soft deletion, the check's own deleted rows mislead it.** These listings keep deleted rows, and take them out of each page after it's cut.
   - A correct one holds at the defaults, in 3.6 million calls, and is left with 20,454 deleted rows. The next check of it says "Endless". With `max_calls: 3000`, the first check holds and the next three are refused. So it can't be checked each night unless it's reset.
   - A faulty one, which ends at an empty page, is caught. But its whole story is one insertion, "fetch [], the last page" and "Skipped". Done by hand on a fresh listing, that shows no fault, against rule 5 in NOTES.md.
5. **Some other faults pass.**
   - A cursor compares tied ids as text, so that after id 9, id 10 is lost. It holds at the defaults if ids start above 1,000, and is caught if they start at 1.
   - A cursor starts again only if all of the page before is gone. It holds in pages of 10 or 20 with `max_calls: 3000`, and is caught with no limit.
   - Two shards, of odd and even ids, are merged, and one starts again if it had no item on the page before. It holds in pages of 10 or 20, and is caught at the default sizes.
6. **Cleanup can leave many rows.** At the ticket's 20 ms a call, in pages of 100, a deadline of 594 s left 28 rows, and the caller got only the listing's own failure. A `fetch` that panics on an empty page, which the check sets out to provoke, ended the program with 20 rows in the listing and no story.
