#!/bin/sh
# The built program, $PROGRAM, refuses to write to its input under another name, or to a link that
# leads nowhere, and doesn't remove its input.
set -e

"$(dirname "$0")/../demo/polder.sh" 20
cp land.asc kept.asc
ln land.asc hard.asc
ln -s land.asc soft.asc
ln -s . here

is_refused() {
  code=0
  "$PROGRAM" "$@" 2> message || code=$?
  test "$code" = 2
  grep -q "would overwrite this input" message
  cmp land.asc kept.asc >&2
}

for name in hard.asc soft.asc here/land.asc; do
  is_refused drains land.asc -o "$name"
  is_refused encode "$name" -t 1 -o land.asc
  is_refused encode kept.asc -d "$name" -t 1 -o land.asc
done

is_refused drains /dev/stdin -o land.asc < land.asc
is_refused drains land.asc -o /dev/stdout >> land.asc

ln -s loop loop
code=0
"$PROGRAM" drains land.asc -o loop || code=$?
test "$code" = 3

# Nor does it clear away a killed save's leftover that it reads through a descriptor.
leftover=.x.af63f54c86021707.saving~
cp land.asc $leftover
code=0
"$PROGRAM" drains /dev/stdin -o x < $leftover || code=$?
cmp land.asc $leftover
test "$code" = 2

# With the output elsewhere, that's read without a word.
mkdir elsewhere
"$PROGRAM" drains /dev/stdin -o elsewhere/x < $leftover 2> message
"$PROGRAM" drains $leftover -o /dev/stdout > printed 2>> message
"$PROGRAM" drains $leftover -o /dev/fd/3 3> described 2>> message
ln -s /dev/stdout to-stdout
"$PROGRAM" drains $leftover -o to-stdout > linked 2>> message
"$PROGRAM" drains $leftover -o /dev/null 2>> message
test ! -s message
for name in printed described linked; do cmp $name elsewhere/x; done
