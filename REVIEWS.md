# Reviews

## 2027-01-07, at 22f1e2d
**No bug found.**

### What I tried
All of it was from a separate program that imports the package, and counts calls and rows from the listing's side.
- 4,000 drawn checks of eleven correct designs, among them snapshots, stretched, short and empty pages, and cursors that point to the next item. They had rising, falling, scattered and reused ids, open ties and up to 20 existing rows, with and without turning and a limit. None went over its limit, miscounted its calls or left a row. Only the scroll in 4 below was blamed.
- About 5,400 drawn checks of nineteen faulty designs, at one page size, with up to 100 existing rows. The misses are in 7 below.
- Every limit from 0 to 1,200, and ranges of limits at pages of 20, 50 and 100. Once a correct listing passed, it passed at each higher limit that I tried.
- The bound on turning's cost, for ten designs at six page sizes, also when they serve smaller pages than were asked for.
- A folder of real files, with text cursors and an ordering written with `<=`. Repeated sizes and directions. Planning for pages of 10,000, and for a hundred sizes, which each took under a second. Deadlines, failed deletions and equal items.

### For the owner to decide
README.md or NOTES.md allows each of these, so I don't count them as bugs. But each could hurt a user, and I saw each happen. The worst is first.

1. **A listing that never ends can pass with a limit.** When nothing lies beyond its cursor, this one gives an empty page with a new cursor, forever. With no limit it's `endless`. With `max_calls` of 3,000, or 10,000, it holds, with 75 walks. At 10,000, over 8,000 calls went on one run of empty pages, and the verdict doesn't show that. The default `max_idle_pages` is 10,000, so a check of a few thousand calls can never say `endless`. With `max_idle_pages: 100` it was caught in 1,777 calls. Should a pass like that be refused?
2. **A pass within a limit may never have deleted the item that the cursor points to.** This cursor is the next page's first item, and the listing ends if that's gone. With `page_sizes: [25]` and `max_calls: 3000` it holds, with 25 walks. With no limit an item is reported as skipped. SPEC.md names this very edit, but any one deletion is enough for a proper check. The same limit caught it at the default sizes, and at 10, 20 and 50.
3. **A deadline can blame a correct listing, or leave a row in it.** Its calls took 20 ms each, and its `insert` saved before it answered. Of five deadlines, two fell in a fetch, and the verdict was `:broken`, with "the next fetch failed". The other three fell in an insertion, and the check failed with that row left behind.
4. **A correct scroll is called stuck because an item was deleted.** It has one cursor for the whole walk, and drops deleted items from its snapshot's pages. With keys 10 to 40 in pages of 1, deleting 30 after two pages gives one empty page, and the story says "Stuck". The next fetch would have given 40. Here the spec's rule about a cursor that comes around wins over its rule that removed items bring no blame.
5. **A fault that was found is lost if a deletion then fails.** Paging by offset is found at the defaults. If one `delete` fails while the story is being shortened, the caller gets just that failure.
6. **A story that the limit cut short can name the wrong fault, and doesn't say that it was cut short.** This listing swaps its first two items, and loses none. In pages of 1 with `max_calls: 10`, the story says that an item was "Skipped", though the next fetch would have shown it. With 11 it says "Misordered".
7. **Some faults pass a whole check at a single page size.**
   - A forward page lacks its way back when just one item precedes it. That holds with `page_sizes: [20]`, forward and with turning, and is caught at the default sizes.
   - A newest-first listing starts empty, and its cursor compares keys as text, so that "9" is above "10". That holds going forward with `page_sizes: [1]`.
   - The listing in 2 held once, in pages of 1, with scattered ids and 100 existing rows keyed 0 to 11.
   - The listing in 1 held in 60 of its few hundred draws, all with existing rows, as with 20 of them in pages of 2.
8. **An item that was added during a walk may appear twice without blame.** A listing that shows each such item twice on one page holds at the defaults. The spec only says that it "may appear or be absent".
9. **If `insert` adds a row equal to an existing one, that row stays.** The check is refused, and the message doesn't say that a row was left.
