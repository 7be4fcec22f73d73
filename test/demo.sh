#!/bin/sh
# The demo has to print what README.md says that it does.
set -e
mkdir -p tmp
stet build demo/main.stet -o tmp/demo
tmp/demo > tmp/demo.txt
sed -n '/^A full walk takes/,/^```/p' README.md | sed '$d' | diff - tmp/demo.txt
