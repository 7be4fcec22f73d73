# Notes

## Open questions
None.

## Rules that must always hold
1. A search finds exactly the files that a full walk would, in the same order, with either kind of summary, whatever was just written, deleted, renamed, moved, split or joined. A change of the share alters neither those files nor their order.
2. A region is skipped only when its summary rules out every match.
3. A detailed summary never opens a region that a basic summary of it would skip.
4. No call leaves the summaries taking more than their share of the disk, and that share, the used room and the free room always add up to the disk's whole blocks. Nothing outside a summary's 1 KiB, or a detailed one's 2 KiB, decides a skip.
5. Rebuilding starts with the region that has caused the most wasted reads.
6. A file reads back as it was written, wherever it has been moved and however the share has changed since.
7. A change that's refused changes nothing, even on a full disk.
8. What's in a block never takes more than 4,096 bytes of the disk.
9. After every call, a folder's list of files takes at most one block, plus one for each whole 1,024 bytes of its entries.
10. No call makes, reads, changes or removes a file by a path that ends with a slash. If a file is at such a path, or the call would put one there, it's refused with `:not_a_folder` and that path, even on a full disk. A missing folder above it is still `:missing`, and a move's `from` is checked before its `to`.
11. A shortcut, such as putting off the hashing of names, changes no answer and no count. They're all the same as those of tests/plain, so a change to a rule is made there too.
12. Calls that split, join, rebuild or search a few regions don't each look through all the others, though one may catch up on work that earlier calls put off. The exception is a `set_summary_percent` that has to join regions, which does go through them all.

## Other rules
### Paths and files
- Every path starts at the root, with or without a leading slash. `.` and `..` are refused.
- Names are compared byte for byte. Only extensions ignore case, and only for ASCII letters.
- Searches find files, and never folders. A search under a folder that doesn't exist fails.
- `write` and `move` don't make missing folders. A move onto its own path is refused, since that exists.
- A move doesn't change a file's date.
- Reading a placeholder fails, unless its size is 0.

### Room on the disk
- A file takes 22 bytes and its name in its folder's block, and 4,092 bytes of its contents fit in a block.
- Every folder takes at least one block. When a file is removed or moved away, its block is freed if it's empty, or joined to a neighbor if the two hold 2,048 bytes at most. A join reads both.
- A freed block is free at once, even for a larger share, and a full disk never refuses a removal.
- Moving or renaming a file can need a new block for its name, so a full disk may refuse it. The new name is listed before the old one goes. Moving a folder needs no block.
- What's kept in memory only to save time doesn't count toward the share, so long as it lowers no count of reads.
- When a share is refused, the error's message says that the disk has no room for that share.

### Regions
- A region is crowded if it has several blocks, and its load is over both `region_capacity` and twice the whole tree's load divided by how many summaries the latest share has room for. It's split when something is next added to it, or when it's rebuilt. So raising the share can make regions crowded, but splits none.
- A region is split between subtrees where it can be. A folder that moves takes the regions inside it along, unread.
- A split gives both parts exact summaries at once, and a folder's move or a join of blocks does so for the pieces that it takes out of regions. None of those waits its turn by wasted reads.
- The files of joined blocks end up in the region of the earlier one. A removal never splits the region that gains them.
- Like the filter of extensions, the detail goes by the last eight bytes after the last dot.
- The detail turns vague and exact along with the rest of its summary. When it's exact, it allows for nothing on account of files that have gone or changed.

### Wasted reads and rebuilding
- A region is charged for a wasted read only while it's vague or crowded. One that stops being crowded keeps its wasted reads, and is neither charged nor rebuilt until it's vague or crowded again.
- When blocks leave a region, its wasted reads stay with what's left. If a join of blocks leaves it with none, they go with its files. Joined regions add theirs together.
- If a move or a removal leaves a region in two parts, both keep its summary and are vague. They divide its wasted reads by how many blocks each has to read, which is an estimate.
- `rebuild` and `rebuild_after` take vague and crowded regions in one order. Those that have wasted equally many reads are rebuilt in no promised order.
- Rebuilding a crowded region splits it until no part is crowded. It counts as one region, and is reported once, as it was before.
- When the share is full, neighbors are joined to make room for those parts, and are chosen so that the parts stay exact. If the only ones that fit together are a part and a region that's vague or has wasted reads, the two are rebuilt as one. That other region isn't reported, and doesn't count toward `max_regions`.
- After `rebuild` with no limit, no region is vague or crowded, so a second one returns nothing and reads nothing.
- A search's `reads` leaves out the reads of any rebuild that it sets off. `usage().reads` counts those too.
