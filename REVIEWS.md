# Reviews

## 2027-01-09, at 32e1109
No wrong answer, lost file or panic turned up. There are two bugs of speed, and both take tens of millions of files to reach minutes.

**What was tried,** through callers that aren't committed:
- 6,000 random runs of 300 steps against a new model, with both kinds of summary, on disks from the smallest to the largest. They wrote, rewrote, moved and removed files by the hundred, in and out of order, moved folders and changed the share. Sizes, dates and queries sat at their limits, and names and extensions were odd. Every search and walk gave the model's files in its order. The used room was right after each step, and all of it came back at the end.
- Odd paths in six calls, and README.md's first example from another project.
- Times with up to 40 million files, changing one argument at a time. The loads had one huge folder, a folder for each file, an extension for each file, a short share that's raised and lowered, and a search before each write.

### Bugs
Both use this archive, on a disk of 1 TiB, in an optimized build. Make folders /d/0000000, /d/0000001 and so on, and write 100 placeholders in each as it's made. File N is doc-N.csv, has 100 bytes if N is even and 300 if it's odd, and is dated N minutes after the first. Filing 20 million takes 3.5 s, and 40 million, a size that README.md times, takes 9 s.

1. **With `rebuild_after: 0`, searches of small folders take minutes where they should take seconds.**
   - *Input:* file the archive with that option. Then search once under each folder, with a `min_size` and a `max_size` of 200. Nothing matches, and no region is vague or crowded.
   - *Right answer:* about the time that `rebuild_after: 1` takes, since neither has anything to rebuild. That's 1.3 s for 20 million files. The default takes 5.6 s for 40 million. README.md gives no warning about 0, which is what a caller would choose to mean "at once".
   - *What it did:* 99 s for 20 million. With 40 million, it was stopped after 9 minutes.
2. **Rebuilding one region at a time takes minutes where it should take seconds.**
   - *Input:* file the archive with the default options, and remove each folder's first file. Then run `while not fs.rebuild(1).is_empty() {}`, as a caller would who rebuilds in idle moments.
   - *Right answer:* seconds. One `rebuild()` does the same regions in 0.2 s for 20 million files, and 0.4 s for 40 million. `max_regions` is there to spread that work out.
   - *What it did:* 0.4 s for 2 million, and 92 s for 20 million. With 40 million, it was stopped after 9 minutes.

### For the owner to decide
1. **Is it all right that the detail stops helping when large files are common?** With detailed summaries on 64 GiB, write 200,000 files into 100 folders at random, with random dates from ten years. Half are PDFs of 10 to 50 MB, and half are xlsx files of about 100 KB at most. Call `rebuild`, and search for xlsx files of at least 10 MB. No file comes near, but it opens 705 of 766 regions, and takes 2,684 of a walk's 2,887 reads. Asking for just one spring takes 1,129. With five years of dates, both take none. README.md and NOTES.md say that this happens "now and then". README.md does warn of "very many extensions or years", but this has two extensions and the ten years of its own example, and it says that searches with no `min_size` suffer first.
2. **Should a lower share make searches slower without saying so?** This is the first open question in NOTES.md. Write the 50,000 files of the share's ticket on 4 MiB at 20%, with detailed summaries, and set 1. The call returns nothing, but 200 regions become 20. The day's search goes from 3 reads to 20, and a search for doc-026280.csv from 3 to 277. Setting 20 again doesn't undo that by itself, but a `rebuild` then does.

## 2027-01-09, a second review, at 32e2347
No wrong answer, lost file or panic turned up here either. There's one more bug of speed, and it takes only two million files. The code hasn't changed since the review above, so its bugs and questions stand.

**What was tried,** through callers that aren't committed:
- 1,000 random runs of 6,000 steps against a new model, with names of up to 1,024 bytes, paths of thousands, extra slashes, contents that end at a block's edge, and copies of a file system. Over 500,000 calls were refused on a full disk, none of which had room for its contents and a block more. Searches, listings, contents and the limit on folders' blocks were right. So were 1,200 runs of tests/lockstep.stet on new seeds.
- 3,000 regions that had each wasted a known number of reads, with many ties, and were then moved. `rebuild` took them worst first.
- A file of 1 GiB under 200,000 folders, 400,000 changes to one folder's thousands of subfolders, and 100 million files passing through a small archive, whose memory stayed near 10 MB.
- The demo and four of the random runs as JavaScript, which printed the same.
- Times as the share runs out, for filing, moving, clearing out, searching and rebuilding. This machine took twice README.md's time for bench/archive.stet.

### Bugs
1. **Once the share runs out, filing takes a quarter of an hour where it should take seconds.**
   - *Input:* use an optimized build, a disk of 64 GiB and detailed summaries, as in README.md's first example. Set `region_capacity` to 16, since README.md says to keep it small. Make 500,000 folders in order, from /d/00000000 on, and write 4 placeholders in each as it's made. File N is doc-N.csv, has 100 bytes if N is even and 300 if it's odd, and is dated N minutes after the first. That's two million files, on 3% of the disk.
   - *Right answer:* seconds. With `summary_percent: 2`, the same calls take 12 s. README.md does say that splits are slower once the share has run out, but its figure is 16 s for twenty times as many files.
   - *What it did:* 17 minutes. The first million files took 3 s, and the last half million took 12 minutes.
   - *With the default `region_capacity`,* 14 million folders of one file each also take 17 minutes, and 33 s at 2%.

### For the owner to decide
1. **Should a move to a path that ends with a slash turn a file into that name?** If /archive doesn't exist, `move("/in/a.csv", "/archive/")` succeeds, and makes a file called archive. Its name is gone, and no search for csv finds it. NOTES.md says that extra slashes are ignored, but `mv` refuses this.
2. **Should a full disk refuse a rename that needs no more room?** On a disk of 409,600, write placeholders from /doc-000000.csv on until one is refused. Renaming the first to /doc-000000.txt then fails with `:disk_full`. NOTES.md allows that.
3. **Is it all right that numbered endings defeat a basic summary's filter of extensions?** File 200,000 placeholders named mail.0, mail.1 and so on, in order and 100 to a folder, on 64 GiB. A search for xlsx or csv finds nothing, and takes 1,458 of a walk's 2,000 reads. If the files are all PDFs it takes none, and with detailed summaries it takes 42. README.md warns of many extensions only for the detail.
4. **May one search stall for many seconds?** With the default options on 8 GiB, file 800,000 folders of 100 files as in the bug above. Remove all but the first file from each of the first 600,000, and search again and again for files of exactly 200 bytes. The fourth search takes 15 s, and most take 50 ms. README.md gives such a time only for `rebuild`, which a caller can put off.
