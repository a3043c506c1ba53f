#!/bin/sh
# The built program, $PROGRAM, compresses land about as well wherever it lies.
set -e

# Usage: size_of GRID TOLERANCE
size_of() {
  "$PROGRAM" encode "$1" -t "$2" -o sized.dsh
  wc -c < sized.dsh
}

# Usage: island LEFT TOP
# Prints a hilly island in a sea at 0, where 30% of the sea's cells have no data.
island() {
  awk -v left="$1" -v top="$2" 'BEGIN {
    print "ncols 2000\nnrows 2000\nxllcorner 0\nyllcorner 0\ncellsize 1"; s = 1
    for (y = 0; y < 2000; y++) for (x = 0; x < 2000; x++) {
      s = s * 16807 % 2147483647; r = s / 2147483647
      if (x < left || x >= left + 200 || y < top || y >= top + 200) print (r < 0.3 ? -9999 : 0)
      else printf "%.9f\n", 30 + 14 * sin(x / 41) * sin(y / 53) + 0.02 * r
    }
  }'
}

island 900 900 > middle.asc
middle=$(size_of middle.asc 0.1)
test "$middle" -le 456266
for place in "1700 0" "0 1800"; do
  island $place > moved.asc
  moved=$(size_of moved.asc 0.1)
  test "$((100 * moved))" -le "$((102 * middle))"
  test "$((100 * moved))" -ge "$((98 * middle))"
done
