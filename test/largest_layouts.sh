#!/bin/sh
# Changes the layouts of objects of 4 GiB. The program ends by trying one that doesn't fit.
set -e
mkdir -p tmp
stet build tests/large/largest_layouts.stet -o tmp/largest_layouts
status=0
tmp/largest_layouts 2> tmp/largest_layouts.log || status=$?
cat tmp/largest_layouts.log
test "$status" = 101
grep -qx "all were changed" tmp/largest_layouts.log
grep -q "this layout doesn't fit the object" tmp/largest_layouts.log
