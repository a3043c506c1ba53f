#!/bin/sh
# Tries the built program, $PROGRAM, at the size that its 20 seconds are promised for. Run this in an
# empty folder.
SIZE=4000 exec "$(dirname "$0")/../test/spills.sh"
