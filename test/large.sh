#!/bin/sh
# Checks the counts of jobs on archives with very many regions, and compares their times.
set -e
mkdir -p tmp
stet build bench/large.stet -o tmp/large
tmp/large
