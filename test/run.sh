#!/bin/sh
# Runs the built program, $PROGRAM, on the largest repeat.
set -eu

expect_equal() {
  [ "$1" = "$2" ] || { echo "expected '$2', but got '$1'"; exit 1; }
}

# These counts were worked out separately, by flooding each grid's copies over all 2^25 grids.
expect_equal "$("$PROGRAM" count -r 5x5 -s 5 -t 5 -f 4)" 89434
expect_equal "$("$PROGRAM" count -r 5x5 -s 4 -t 6 -f 3)" 550
expect_equal "$("$PROGRAM" count -r 5x5 -s 4 -t 3 -f 2)" 5
expect_equal "$("$PROGRAM" count -r 4x5 -s 3 -t 4 -f 3)" 120
