#!/bin/sh
# Saves the satellite of 100,567 surfaces to a file. A run on another number of cores has to save the
# same bytes, and one that loads them has to get the same breakdown and flows.
set -e
work=$(mktemp -d)
trap 'rm -rf "$work"' EXIT
stet build demo/keep.stet -o "$work/keep" > /dev/null

# Runs the demo on so many cores, and keeps its answers without its times.
keep() {
  STET_CORES=$1 "$work/keep" "$2" "$work/$3" 100000 0.01 tank > "$work/report"
  cat "$work/report"
  grep -v " took " "$work/report" > "$work/$2.answers"
}

keep 4 save first
keep 7 save second
cmp "$work/first" "$work/second"
keep 3 load first
cmp "$work/save.answers" "$work/load.answers"
test "$(grep -c digest "$work/load.answers")" = 2
grep -q "^total  *260,149,672 bytes" "$work/load.answers"
test "$(wc -c < "$work/first")" -le $((260149672 + 2048))
