#!/bin/sh
# Compares the times of test/large.sh's jobs on archives of up to 80 million files.
set -e
mkdir -p tmp
stet build bench/large.stet -o tmp/large
tmp/large full
