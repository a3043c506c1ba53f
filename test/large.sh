#!/bin/sh
# Runs a grid of several bands through the built program, $PROGRAM, and checks the decoded text with
# awk, which shares nothing with the program. Set SIZE to try a larger grid.
set -e

"$(dirname "$0")/../demo/polder.sh" "${SIZE:-1300}"
"$PROGRAM" encode land.asc --dikes dikes.asc --tolerance 0.1 -o land.dsh
"$PROGRAM" decode land.dsh -o back.asc
test "$(head -n 6 back.asc)" = "$(head -n 6 land.asc)"

# --nodata changes nothing but the holes' word, and is refused if the land has that height.
"$PROGRAM" decode land.dsh --nodata -inf -o marked.asc
sed 's/-9999/-inf/g' back.asc | cmp - marked.asc
code=0
"$PROGRAM" decode land.dsh --nodata "$(tail -n 1 back.asc | cut -d ' ' -f 1)" -o lost.asc || code=$?
test "$code" = 2
test ! -e lost.asc

# The file doesn't depend on the number of cores.
STET_CORES=1 "$PROGRAM" encode land.asc --dikes dikes.asc --tolerance 0.1 -o one-core.dsh
cmp land.dsh one-core.dsh

# A tolerance of 0 loses nothing, and takes over twice the room.
"$PROGRAM" encode land.asc --tolerance 0 -o exact.dsh
"$PROGRAM" decode exact.dsh -o exact.asc
sed 's/-0\.000/0.000/g' land.asc | cmp - exact.asc
test "$(wc -c < exact.dsh)" -gt "$((2 * $(wc -c < land.dsh)))"

# Prints a grid's rows without the header, in whole millimeters.
millimeters() { grep -v '^[a-zA-Z]' "$1" | sed 's/-9999/none/g' | tr -d .; }

# Prints the code of each cell's steepest way down.
drains() {
  millimeters "$1" | awk '
    function try(there, distance, code) {
      if (there == "" || there == "none" || (here - there) / distance <= steepest) return
      steepest = (here - there) / distance
      best = code
    }
    function print_row(  x) {
      for (x = 1; x <= columns; x++) {
        here = row[x]; steepest = 0; best = 0
        try(row[x + 1], 1, 1); try(below[x], 1, 4); try(row[x - 1], 1, 16); try(above[x], 1, 64)
        try(below[x + 1], diagonal, 2); try(below[x - 1], diagonal, 8)
        try(above[x - 1], diagonal, 32); try(above[x + 1], diagonal, 128)
        printf "%s%s", (here == "none" ? here : best), (x == columns ? "\n" : " ")
      }
    }
    function move_down(  x) {
      for (x = 1; x <= columns; x++) { above[x] = row[x]; row[x] = below[x]; below[x] = $x }
    }
    NR == 1 { columns = NF; diagonal = sqrt(2) }
    { move_down(); if (NR > 1) print_row() }
    END { $0 = ""; move_down(); print_row() }'
}

drains land.asc > land.drains
drains back.asc | cmp - land.drains
"$PROGRAM" drains land.asc -o drains.asc
millimeters drains.asc | cmp - land.drains

# Each line has a row of the land, then of the decoded land, and then of the dikes.
for grid in land back dikes; do millimeters $grid.asc > $grid.rows; done
paste land.rows back.rows dikes.rows | awk '{
  columns = NF / 3
  for (x = 1; x <= columns; x++) {
    was = $x; now = $(x + columns); limit = $(x + 2 * columns) ? 0 : 100
    if ((was == "none") != (now == "none") || now - was > limit || was - now > limit) {
      print "row " NR ", column " x " went from " was " to " now
      exit 1
    }
  }
}'
