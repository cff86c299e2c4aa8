#!/bin/sh
# Fills a heap of 4 GiB, which takes about as much real memory.
set -e
mkdir -p tmp
stet build tests/large/largest.stet -o tmp/largest
output=$(tmp/largest)
test "$output" = "1048576 empty blocks"
