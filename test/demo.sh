#!/bin/sh
# Checks what the demo prints.
set -e
mkdir -p tmp
stet build demo/main.stet -o tmp/demo
tmp/demo > tmp/demo.txt
diff - tmp/demo.txt <<END
A full walk takes 1096 reads
A search: 13 files in 27 reads, 0 of them wasted
  The first is /inbox/2025/03/03/prices.xlsx
After March is moved: 13 files in 29 reads, 2 of them wasted
  The first is /archive/march/03/prices.xlsx
After April's are deleted: 9 files in 29 reads, 10 of them wasted
  The first is /archive/march/03/prices.xlsx
Rebuilt the region at /, which wasted 4 reads
Rebuilt the region at /inbox/2025/04/07, which wasted 2 reads
Rebuilt the region at /inbox/2025/04/13, which wasted 2 reads
Rebuilt the region at /inbox/2025/04/21, which wasted 2 reads
Rebuilt the region at /inbox/2025/04/27, which wasted 2 reads
Rebuilt the region at /inbox, which wasted 0 reads
After rebuilding: 9 files in 19 reads, 0 of them wasted
  The first is /archive/march/03/prices.xlsx
END
