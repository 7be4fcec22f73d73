#!/bin/sh
# Checks that no call slows down with the number of regions.
set -e
mkdir -p tmp
stet build bench/scaling.stet -o tmp/scaling
tmp/scaling
