#!/bin/sh
# An operator, and every one of its flows, has to be the same on any number of cores.
set -e
work=$(mktemp -d)
trap 'rm -rf "$work"' EXIT
stet build demo/fingerprint.stet -o "$work/fingerprint" > /dev/null

STET_CORES=1 "$work/fingerprint" > "$work/one_core"
cat "$work/one_core"
test "$(grep -c flows "$work/one_core")" = 3
test "$(grep -c microwatts "$work/one_core")" = 3
for cores in 2 3 4 16; do
  STET_CORES=$cores "$work/fingerprint" | cmp - "$work/one_core"
done
