#!/bin/sh
# Ten tables of 100,000 surfaces, each with one bad exchange, have to be refused in less time than six
# packings of the sound one take. Of many bad pairs, any number of cores has to name the same one.
set -e
work=$(mktemp -d)
trap 'rm -rf "$work"' EXIT
stet build demo/refusal.stet -o "$work/refusal" > /dev/null

# Runs the demo with bad exchanges from $1 up to $2, checks that it says $3, and prints its time.
milliseconds() {
  "$work/refusal" "$1" "$2" > "$work/report"
  grep -q "$3" "$work/report" && awk '/took/ { print $3 }' "$work/report"
}

# The two kinds take turns, so that a busy machine slows both alike. Each packing counts twice.
packing=0
refusing=0
for tenth in 0 1 2 3 4 5 6 7 8 9; do
  bad=$((tenth * 10000))
  took=$(milliseconds $bad $((bad + 1)) "between surfaces $bad and $((bad + 1)) isn't")
  refusing=$((refusing + took))
  if [ $((tenth % 3)) = 2 ]; then
    took=$(milliseconds 0 0 packed)
    packing=$((packing + 2 * took))
  fi
done

echo "ten refusals took $refusing ms, and six packings would take $packing ms"
test $refusing -lt $packing

STET_CORES=1 "$work/refusal" 20000 60000 | grep "between surfaces" > "$work/one_core"
for cores in 2 3 4 16; do
  STET_CORES=$cores "$work/refusal" 20000 60000 | grep -v " took " | cmp - "$work/one_core"
done
