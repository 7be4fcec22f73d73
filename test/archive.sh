#!/bin/sh
# Runs the analysts' archive. These lines are what the package printed before it was tuned, and the
# digest covers the files that each search found, and what it read and skipped.
set -e
mkdir -p tmp
stet build bench/archive.stet -o tmp/archive
tmp/archive > tmp/archive.txt
diff - tmp/archive.txt <<END
1700637 files found, with digest 83300716a1747631
Usage { used_bytes: 323444736, free_bytes: 1088193069056, summary_bytes: 7790592, summary_budget: 10995113984, reads: 12076946 }
END
