#!/bin/sh
# The built program, $PROGRAM, refuses to write to its input under another name, or to a link that
# leads nowhere.
set -e

"$(dirname "$0")/../demo/polder.sh" 20
cp land.asc kept.asc
ln land.asc hard.asc
ln -s land.asc soft.asc
ln -s . here

is_refused() {
  code=0
  "$PROGRAM" "$@" 2> message || code=$?
  test "$code" = 2
  grep -q "would overwrite this input" message
  cmp land.asc kept.asc >&2
}

for name in hard.asc soft.asc here/land.asc; do
  is_refused drains land.asc -o "$name"
  is_refused encode "$name" -t 1 -o land.asc
  is_refused encode kept.asc -d "$name" -t 1 -o land.asc
done

is_refused drains /dev/stdin -o land.asc < land.asc
is_refused drains land.asc -o /dev/stdout >> land.asc

ln -s loop loop
code=0
"$PROGRAM" drains land.asc -o loop || code=$?
test "$code" = 3
