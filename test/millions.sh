#!/bin/sh
# Builds the benchmark with optimizations, and runs its checks on two million documents.
set -e
mkdir -p tmp
stet build bench/millions.stet -o tmp/millions
tmp/millions
