#!/bin/sh
# Runs the built program, $PROGRAM, on the largest repeat.
set -eu

expect_equal() {
  [ "$1" = "$2" ] || { echo "expected '$2', but got '$1'"; exit 1; }
}

# These counts come from a separate brute-force program, which gathered every copy of every grid.
expect_equal "$("$PROGRAM" count -r 5x5 -s 5 -t 5 -f 4)" 89434
expect_equal "$("$PROGRAM" count -r 5x5 -s 4 -t 6 -f 3)" 550
expect_equal "$("$PROGRAM" count -r 5x5 -s 4 -t 3 -f 2)" 5
expect_equal "$("$PROGRAM" count -r 4x5 -s 3 -t 4 -f 3)" 120

widest="-r 5x5 -s 5 -t 5 -f 4"
expect_equal "$("$PROGRAM" list $widest | grep -o Weave | grep -c .)" 89434

# The last weave keeps its number when its top row is moved to the bottom.
grid=$("$PROGRAM" draw 89434 $widest | sed -n '1s/.*: //p')
expect_equal "$("$PROGRAM" find "${grid#*/}/${grid%%/*}" $widest)" 89434
