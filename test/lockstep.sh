#!/bin/sh
# Compares the package with its plain version, in runs that are long enough to fill filters up.
set -e
mkdir -p tmp
stet build tests/lockstep.stet -o tmp/lockstep
tmp/lockstep 40
