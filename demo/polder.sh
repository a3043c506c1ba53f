#!/bin/sh
# Usage: polder.sh SIZE
# Writes land.asc and dikes.asc, each SIZE cells square, to the working folder. Hills in the west
# run down to a polder with ditches, which a dike keeps from the sea. Heights are in meters.
set -e

awk -v size="${1:?give the size, such as 500}" 'BEGIN {
  header = "ncols " size "\nnrows " size "\nxllcorner 120000\nyllcorner 480000\ncellsize 2"
  print header "\nNODATA_value -9999" > "land.asc"
  print header > "dikes.asc"
  seed = 1
  for (y = 0; y < size; y++) {
    coast = size * (0.85 + 0.04 * sin(9 * y / size))
    foot = size * (0.55 + 0.05 * sin(7 * y / size + 1))
    for (x = 0; x < size; x++) {
      seed = seed * 16807 % 2147483647
      height = -1 + 0.0004 * y + 0.02 * seed / 2147483647
      if (x < foot) {
        rise = foot - x < 150 ? (foot - x) / 150 : 1
        hills = 14 * sin(x / 41 + sin(y / 67)) * sin(y / 53) + 3 * sin(x / 13 + y / 17)
        height += rise * (30 + hills)
      } else if (y % 40 == 20) {
        height -= 0.6 + 0.001 * (x - foot)
      }
      from_crest = x > coast ? x - coast : coast - x
      if (from_crest < 10) height += (10 - from_crest) / 2
      end = x == size - 1 ? "\n" : " "
      if (x > coast + 12) printf "-9999%s", end > "land.asc"
      else printf "%.3f%s", height, end > "land.asc"
      printf "%d%s", (from_crest < 1), end > "dikes.asc"
    }
  }
}'
