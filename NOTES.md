# Notes

## Open questions
- **May a limited rebuild touch other regions when the summaries' share is full?** A crowded region's parts need room, so neighbors have to be joined. Here they're chosen so that the parts stay exact. If the only neighbors that fit together are a part and a region that's vague or has wasted reads, the two are joined and rebuilt as one. That other region isn't reported, and doesn't count toward `max_regions`. The alternative is to leave the part vague.
- **Should a region keep its wasted reads when it stops being crowded?** That can happen as files are added elsewhere. Here it keeps them, and is neither charged nor rebuilt until it needs rebuilding again.

## Rules that must always hold
1. A search finds exactly the files that a full walk would, whatever was just written, deleted or moved.
2. A region is skipped only when its summary rules out every match.
3. No call leaves the summaries taking more than their share of the disk.
4. Rebuilding starts with the region that has caused the most wasted reads.
5. A file reads back as it was written, wherever it has been moved since.
6. A change that's refused changes nothing, even on a full disk.
7. A shortcut changes no answer and no count. They're all the same as those of tests/plain, so a change to a rule is made there too.
8. What's in a block never takes more than 4,096 bytes of the disk.
9. After every call, a folder's list of files takes at most one block, plus one for each whole 1,024 bytes of its entries.

## Other rules
- Every path starts at the root, with or without a leading slash, and extra slashes are ignored. `.` and `..` are refused.
- A name has at most 1,024 bytes, so that it fits in a block with others. Names are compared byte for byte. Only extensions ignore case, and only for ASCII letters.
- Searches find files, and never folders. A search under a folder that doesn't exist fails.
- `write` and `move` don't make missing folders. A move onto its own path is refused, since that exists.
- The caller gives each file's date, and a move doesn't change it.
- Reading a placeholder fails, unless its size is 0.
- A file takes 22 bytes and its name in its folder's block, and 4,092 bytes of its contents fit in a block.
- Every folder takes at least one block. When a file is removed or moved away, its block is freed if it's empty, or joined to a neighbor if the two hold 2,048 bytes at most. A join reads both. The freed block is free at once, and a full disk never refuses a removal.
- The files of joined blocks end up in the region of the earlier one. If that leaves the later one's region with no block, its wasted reads go with its files. A removal never splits the region that gains them.
- Moving or renaming a file can need a new block for its name, so a full disk may refuse it. The new name is listed before the old one goes. Moving a folder needs no block.
- The summaries' share is 1% of the disk, unless the caller chooses another. Each region's two ranges and two filters count toward it, 1 KiB in all. What's kept in memory only to save time doesn't, so long as it lowers no count of reads.
- A read is wasted if a search makes it in a region where it then finds nothing. A region that needs no rebuilding isn't charged for it.
- A rebuild may put off hashing names, so long as no answer or count changes.
- A split gives both parts exact summaries at once, and a folder's move or a join of blocks does so for the pieces that it takes out of regions. None of those waits its turn by wasted reads.
- When pages leave a region, its wasted reads stay with what's left. Joined regions add theirs together.
- If a move or a removal leaves a region in two parts, both keep its summary and are vague. They share its wasted reads by how many blocks each has to read, which is an estimate.
- Regions that have wasted equally many reads are rebuilt in no promised order.
- A region's load is its files, and eight for each block. It's crowded if it has several blocks, and its load is over both `region_capacity` and twice the whole tree's load divided by how many summaries the share has room for. It's split when something is next added to it, or when it's rebuilt.
- A region needs rebuilding if it's vague or crowded. Searches charge both kinds, and `rebuild` and `rebuild_after` take them in one order.
- Rebuilding a crowded region splits it until no part is crowded. Each part has an exact summary, and no wasted reads on record. It counts as one region, and is reported once, as it was before.
- After `rebuild` with no limit, no region is vague or crowded, so a second one returns nothing and reads nothing.
- A search's `reads` leaves out the reads of any rebuild that it sets off. `usage().reads` counts those too.
