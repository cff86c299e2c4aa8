#!/bin/sh
# Runs programs that make tens of millions of objects, and checks when their heaps grow and collect.
set -e
mkdir -p tmp
stet build tests/large/long_runs.stet -o tmp/long_runs
output=$(tmp/long_runs)
test "$output" = "all ran well"
