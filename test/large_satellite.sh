#!/bin/sh
# Packs a table of 3.2 GB with the optimized build, whose vector code the other tests don't run.
# The benchmark exits with 1 if the flows don't balance or a sampled answer is out of bounds.
set -e
work=$(mktemp -d)
trap 'rm -rf "$work"' EXIT
stet build demo/benchmark.stet -o "$work/benchmark" > /dev/null

# Runs the benchmark, and checks that the table shrinks at least $1 times.
shrinks() {
  least=$1
  shift
  "$work/benchmark" "$@" > "$work/report"
  cat "$work/report"
  awk -v least="$least" '/times smaller/ { ok = $2 >= least } END { exit !ok }' "$work/report"
}

shrinks 40 20000 0.01 tank
shrinks 100 20000 0.01 empty
shrinks 2 5000 0.00000001 tank

# Runs the benchmark, and checks that the table takes at most 1% more than $1 bytes.
takes_about() {
  bytes=$1
  shift
  "$work/benchmark" "$@" > "$work/report"
  cat "$work/report"
  awk -v bytes="$bytes" '/^total/ { gsub(",", ""); ok = $2 + 0 <= 1.01 * bytes } END { exit !ok }' \
    "$work/report"
}

takes_about 77347140 50000 0.05 tank
takes_about 60637184 100000 0.05 empty
