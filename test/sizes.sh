#!/bin/sh
# The built program, $PROGRAM, compresses land about as well wherever it lies and however it's turned.
set -e

# Takes the arguments of encode.
size_of() { "$PROGRAM" encode "$@" -o sized.dsh && wc -c < sized.dsh; }

# Usage: island LEFT TOP
# Prints a hilly island in a sea at 0, where 30% of the sea's cells have no data.
island() {
  awk -v left="$1" -v top="$2" 'BEGIN {
    print "ncols 2000\nnrows 2000\nxllcorner 0\nyllcorner 0\ncellsize 1"; s = 1
    for (y = 0; y < 2000; y++) for (x = 0; x < 2000; x++) {
      s = s * 16807 % 2147483647; r = s / 2147483647
      if (x < left || x >= left + 200 || y < top || y >= top + 200) print (r < 0.3 ? -9999 : 0)
      else printf "%.9f\n", 30 + 14 * sin(x / 41) * sin(y / 53) + 0.02 * r
    }
  }'
}

# The other places are compared with the middle, so that has to be small itself. This is what it took
# in version 1 of the format. With the tolerance left unused, the island took 28% more.
middle_in_version_1=456266

island 900 900 > middle.asc
middle=$(size_of middle.asc -t 0.1)
test "$middle" -le "$middle_in_version_1"
for place in "1700 0" "0 1800"; do
  island $place > moved.asc
  moved=$(size_of moved.asc -t 0.1)
  test "$((100 * moved))" -le "$((102 * middle))"
  test "$((100 * moved))" -ge "$((98 * middle))"
done

# Usage: slope HEIGHT ACROSS
# Prints a grid whose HEIGHT is a formula in u and v. ACROSS says which of them is the column.
slope() {
  awk -v across="$2" 'BEGIN {
    print "ncols 1000\nnrows 1000\nxllcorner 0\nyllcorner 0\ncellsize 1"
    for (y = 0; y < 1000; y++) for (x = 0; x < 1000; x++) {
      u = across == "u" ? x : y; v = across == "u" ? y : x
      printf "%.3f\n", '"$1"'
    }
  }'
}

for across in u v; do
  slope "0.137 * u" $across > plane.asc
  test "$(size_of plane.asc -t 0)" -le 20000
  slope "90 + 60 * cos(u / 159) + 2 * sin(v / 70)" $across > valley.asc
  test "$(size_of valley.asc -t 0.1)" -le 165000
done

# The demo polder is no larger than it was in version 1 of the format.
"$(dirname "$0")/../demo/polder.sh" 500
test "$(size_of land.asc -t 0)" -le 175097
test "$(size_of land.asc -t 0.1 -d dikes.asc)" -le 79593
