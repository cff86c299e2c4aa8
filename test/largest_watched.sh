#!/bin/sh
# Watches a million objects, and then a table that fills a heap of 4 GiB.
set -e
mkdir -p tmp
stet build tests/large/largest_watched.stet -o tmp/largest_watched
output=$(tmp/largest_watched)
test "$output" = "all were handed back"
