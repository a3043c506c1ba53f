#!/bin/sh
# Tries the built program, $PROGRAM, as README.md does, and in a pipe. It runs in an empty folder.
set -e

"$(dirname "$0")/../demo/polder.sh" 500
"$PROGRAM" encode land.asc --dikes dikes.asc --tolerance 0.1 -o land.dsh
"$PROGRAM" decode land.dsh -o decoded.asc
"$PROGRAM" decode land.dsh --nodata -32768 -o model.asc
sed 's/-9999/-32768/g' decoded.asc | cmp - model.asc
"$PROGRAM" map land.dsh -o precision.asc
"$PROGRAM" drains land.asc -o before.asc
"$PROGRAM" drains decoded.asc -o after.asc
cmp before.asc after.asc
test "$(wc -w < precision.asc)" = "$(wc -w < land.asc)"

"$PROGRAM" encode land.asc --dikes dikes.asc --tolerance 0.1 --keep-spills -o kept.dsh
"$PROGRAM" decode kept.dsh -o kept.asc
"$PROGRAM" spills land.asc -o before.csv
"$PROGRAM" spills kept.asc -o after.csv
cmp before.csv after.csv

# The list has the column names, and then a line for each of the 9,781 sinks that README.md gives.
test "$(wc -l < before.csv)" = "$((1 + 9781))"

cat land.asc | "$PROGRAM" encode /dev/stdin -d dikes.asc -t 0.1 -o /dev/stdout | cmp - land.dsh
"$PROGRAM" decode land.dsh -o /dev/stdout 2> message | head -n 1 | grep -q ncols
test ! -s message
"$PROGRAM" --help | grep -q usage
