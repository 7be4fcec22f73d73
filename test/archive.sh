#!/bin/sh
# Runs the analysts' archive. These lines are what it prints with tests/plain in place of the
# package, and the digest covers the files that each search found, and what it read and skipped.
set -e
mkdir -p tmp
stet build bench/archive.stet -o tmp/archive
tmp/archive > tmp/archive.txt
diff - tmp/archive.txt <<END
1700637 files found, with digest 705dd2fb0b6e6b08
Usage { used_bytes: 323444736, free_bytes: 1088193069056, summary_bytes: 7790592, summary_budget: 10995113984, reads: 12078054 }
END

tmp/archive detailed > tmp/archive.txt
diff - tmp/archive.txt <<END
1700637 files found, with digest 91edc14b9ffa03f9
Usage { used_bytes: 323444736, free_bytes: 1088193069056, summary_bytes: 15581184, summary_budget: 10995113984, reads: 4829266 }
END
