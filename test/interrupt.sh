#!/bin/sh
# The built program, $PROGRAM, leaves nothing half written when it's told to stop during a save.
set -e

"$(dirname "$0")/../demo/polder.sh" 1500
"$PROGRAM" encode land.asc --tolerance 0.1 -o land.dsh
"$PROGRAM" decode land.dsh -o whole.asc
mkdir out

"$PROGRAM" decode land.dsh -o out/back.asc &
until test -n "$(ls -A out)" || ! kill -0 $!; do :; done
kill $! || true
code=0
wait $! || code=$?

# It may have finished just before the signal came.
if test -e out/back.asc; then
  cmp out/back.asc whole.asc
  rm out/back.asc
else
  test "$code" = 143
fi

rmdir out
