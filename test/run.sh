#!/bin/sh
# Runs the built program, $PROGRAM, on the largest repeat.
set -eu

expect_equal() {
  [ "$1" = "$2" ] || { echo "expected '$2', but got '$1'"; exit 1; }
}

# These counts come from a separate brute-force program, which gathered every copy of every grid.
expect_equal "$("$PROGRAM" count -r 5x5 -s 5 -t 5 -f 4)" 89434
expect_equal "$("$PROGRAM" count -r 5x5 -s 4 -t 6 -f 3)" 550
expect_equal "$("$PROGRAM" count -r 5x5 -s 4 -t 3 -f 2)" 5
expect_equal "$("$PROGRAM" count -r 4x5 -s 3 -t 4 -f 3)" 120

# A thread can't change face at every crossing of an odd repeat.
expect_equal "$("$PROGRAM" list -r 5x5 -s 5 -t 5 -f 1)" "No weave is within these limits."

widest="-r 5x5 -s 5 -t 5 -f 4"
"$PROGRAM" list $widest > gallery
expect_equal "$(grep -o 'Weave [0-9]*' gallery | cksum)" "$(seq -f 'Weave %g' 89434 | cksum)"

# The first repeat of a weave's swatch, written as a grid.
swatch() {
  grep -A5 -w "Weave $1" gallery | sed '1d; s/██/x/g; s/░░/./g' |
    awk -v at=$((($1 - 1) % 3 + 1)) '{ print substr($at, 1, 5) }' | paste -s -d / -
}

# A swatch far down the list is the weave that has its number.
expect_equal "$("$PROGRAM" find "$(swatch 50000)" $widest)" 50000

# The last weave is drawn as it's listed, and keeps its number when its top row moves to the bottom.
grid=$("$PROGRAM" draw 89434 $widest | sed -n '1s/.*: //p')
expect_equal "$(swatch 89434)" "$grid"
expect_equal "$("$PROGRAM" find "${grid#*/}/${grid%%/*}" $widest)" 89434

# A straight threading weaves everything, just as it's usually listed.
expect_equal "$("$PROGRAM" list $widest --threading 12345 | cksum)" "$(cksum < gallery)"
