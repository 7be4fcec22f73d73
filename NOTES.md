# Notes

## Open questions
- **Which reads count as wasted?** SPEC.md doesn't say. Here they're the blocks that a search read in a region where it then found nothing. A region is only charged for them while its summary is vague, since rebuilding an exact summary would give the same summary again.
- **How small is "a small share" of the disk?** Here it's 1%, unless the caller chooses another share.

## Rules that must always hold
1. A search finds exactly the files that a full walk would, whatever was just written, deleted or moved.
2. A region is skipped only when its summary rules out every match.
3. Summaries never take more than their share of the disk.
4. Rebuilding starts with the region that has caused the most wasted reads.
5. A file reads back as it was written, wherever it has been moved since.
6. A change that's refused changes nothing, even on a full disk.
