#!/bin/sh
# The built program, $PROGRAM, keeps the spills of a grid of several bands, with and without level
# water, and does it in the room and the time that are allowed. Set SIZE to try another grid.
set -e

size="${SIZE:-1100}"
"$(dirname "$0")/../demo/polder.sh" "$size"

# Each cell of the water is a sink, with its own spill.
awk 'NR <= 6 { print; next } {
  for (x = 1; x <= NF; x++) printf "%s%s", (x > NF / 2 ? "-1.37" : $x), (x == NF ? "\n" : " ")
}' land.asc > wet.asc

for grid in wet land; do
  timeout 20 "$PROGRAM" spills $grid.asc -o before.csv
  timeout 20 "$PROGRAM" encode $grid.asc -d dikes.asc -t 0.1 --keep-spills -o kept.dsh 2> summary
  "$PROGRAM" decode kept.dsh -o back.asc
  "$PROGRAM" spills back.asc -o after.csv
  cmp before.csv after.csv
  test "$(tail -n 1 summary | tr -d ,)" = "$(($(wc -l < before.csv) - 1)) spills kept exact"
done

# The file doesn't depend on the number of cores.
STET_CORES=1 "$PROGRAM" encode land.asc -d dikes.asc -t 0.1 --keep-spills -o one-core.dsh
cmp kept.dsh one-core.dsh

# The option costs at most 20%, and the spills do move without it.
"$PROGRAM" encode land.asc -d dikes.asc -t 0.1 -o plain.dsh
test "$((5 * $(wc -c < kept.dsh)))" -le "$((6 * $(wc -c < plain.dsh)))"
"$PROGRAM" decode plain.dsh -o back.asc
"$PROGRAM" spills back.asc -o after.csv
if cmp -s before.csv after.csv; then exit 1; fi
