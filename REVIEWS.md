# Reviews

## 2027-01-09, at 32e1109
No wrong answer, lost file or panic turned up. There are two bugs of speed, and both take tens of millions of files to reach minutes.

**What was tried,** through callers that aren't committed:
- 6,000 random runs of 300 steps against a new model, with both kinds of summary, on disks from the smallest to the largest. They wrote, rewrote, moved and removed files by the hundred, in and out of order, moved folders and changed the share. Sizes, dates and queries sat at their limits, and names and extensions were odd. Every search and walk gave the model's files in its order. The used room was right after each step, and all of it came back at the end.
- Odd paths in six calls, and README.md's first example from another project.
- Times with up to 40 million files, changing one argument at a time. The loads had one huge folder, a folder for each file, an extension for each file, a short share that's raised and lowered, and a search before each write.

### Bugs
Both use this archive, on a disk of 1 TiB, in an optimized build. Make folders /d/0000000, /d/0000001 and so on, and write 100 placeholders in each as it's made. File N is doc-N.csv, has 100 bytes if N is even and 300 if it's odd, and is dated N minutes after the first. Filing 20 million takes 3.5 s, and 40 million, a size that README.md times, takes 9 s.

1. **With `rebuild_after: 0`, searches of small folders take minutes where they should take seconds.**
   - *Input:* file the archive with that option. Then search once under each folder, with a `min_size` and a `max_size` of 200. Nothing matches, and no region is vague or crowded.
   - *Right answer:* about the time that `rebuild_after: 1` takes, since neither has anything to rebuild. That's 1.3 s for 20 million files. The default takes 5.6 s for 40 million. README.md gives no warning about 0, which is what a caller would choose to mean "at once".
   - *What it did:* 99 s for 20 million. With 40 million, it was stopped after 9 minutes.
2. **Rebuilding one region at a time takes minutes where it should take seconds.**
   - *Input:* file the archive with the default options, and remove each folder's first file. Then run `while not fs.rebuild(1).is_empty() {}`, as a caller would who rebuilds in idle moments.
   - *Right answer:* seconds. One `rebuild()` does the same regions in 0.2 s for 20 million files, and 0.4 s for 40 million. `max_regions` is there to spread that work out.
   - *What it did:* 0.4 s for 2 million, and 92 s for 20 million. With 40 million, it was stopped after 9 minutes.

### For the owner to decide
1. **Is it all right that the detail stops helping when large files are common?** With detailed summaries on 64 GiB, write 200,000 files into 100 folders at random, with random dates from ten years. Half are PDFs of 10 to 50 MB, and half are xlsx files of about 100 KB at most. Call `rebuild`, and search for xlsx files of at least 10 MB. No file comes near, but it opens 705 of 766 regions, and takes 2,684 of a walk's 2,887 reads. Asking for just one spring takes 1,129. With five years of dates, both take none. README.md and NOTES.md say that this happens "now and then". README.md does warn of "very many extensions or years", but this has two extensions and the ten years of its own example, and it says that searches with no `min_size` suffer first.
2. **Should a lower share make searches slower without saying so?** This is the first open question in NOTES.md. Write the 50,000 files of the share's ticket on 4 MiB at 20%, with detailed summaries, and set 1. The call returns nothing, but 200 regions become 20. The day's search goes from 3 reads to 20, and a search for doc-026280.csv from 3 to 277. Setting 20 again doesn't undo that by itself, but a `rebuild` then does.
