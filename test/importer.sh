#!/bin/sh
# Adds the package to a new project, and proves and runs the README's example there. A program that
# imports the heap mustn't have to prove the heap's claims again, which takes minutes.
set -e
package=$(pwd)
work=$(mktemp -d)
trap 'rm -rf "$work"' EXIT
stet new "$work/app" tool empty
cd "$work/app"
stet add "$package" gc/marksweep
sed -n '/^```stet$/,/^```$/p' "$package/README.md" | grep -v '^```' > src/main.stet

stet prove > "$work/report" 2>&1 || { cat "$work/report"; exit 1; }
if grep '^Proved' "$work/report"; then exit 1; fi

stet build -o "$work/example"
test "$("$work/example")" = "ann: 11 bytes are live"
