#!/bin/sh
# Runs the transient load with the optimized build, with and without AVX-512. Both have to print
# the same answers. The demo exits with 1 if any flows don't balance or a sampled exchange is off.
set -e
work=$(mktemp -d)
trap 'rm -rf "$work"' EXIT

stet build demo/transient.stet -o "$work/wide" > /dev/null
stet build demo/transient.stet --no-avx512 -o "$work/narrow" > /dev/null
for build in wide narrow; do
  "$work/$build" 50000 100 > "$work/report"
  cat "$work/report"
  grep -v -e "packed in" -e " took " "$work/report" > "$work/$build.answers"
done

cmp "$work/wide.answers" "$work/narrow.answers"
awk '/^total/ { gsub(",", ""); ok = $2 < 125000000 } END { exit !ok }' "$work/report"
