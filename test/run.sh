#!/bin/sh
# Tries the built program, $PROGRAM, on a small grid. It runs in an empty folder.
set -e

printf 'ncols 3\nnrows 1\nxllcorner 0\nyllcorner 0\ncellsize 1\n0.33 0.31 0.30\n' > land.asc
"$PROGRAM" drains land.asc -o drains.asc
test "$(tail -n 1 drains.asc)" = "1 1 0"
"$PROGRAM" --help | grep -q usage
