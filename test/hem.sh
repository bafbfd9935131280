#!/bin/sh
# Runs the built program, $PROGRAM, on the largest repeat, with a hem.
set -eu

expect_equal() {
  [ "$1" = "$2" ] || { echo "expected '$2', but got '$1'"; exit 1; }
}

expect_no_hem() {
  status=0
  "$PROGRAM" draw $1 --hem > page 2> message || status=$?
  expect_equal "$status $(cat page message)" "1 weaves: the hem can't be woven $2"
}

big_loom="-r 5x5 -s 9 -t 10 -f 4"

# Five ends take a hem only if the odd and the even repeats are threaded on different shafts.
expect_no_hem "89434 $big_loom" "on threading 12134: shaft 1 carries both an odd and an even end, \
but another --threading may keep them apart"

threading="--threading 12345678541234567854"
"$PROGRAM" draw 89266 $big_loom $threading --hem > page
expect_equal "$(tail -n 4 page)" "Treadle 5 lifts: 1 3 5 7
Treadle 6 lifts: 2 4 6 8
Treadling, bottom to top: 4 2 3 2 1
Hem treadling: 5 6"

expect_no_hem "89266 $big_loom $threading --tie-up 45/1267/3458/2378/1/2/3/4/5/6" \
  "without retying: it needs a treadle that lifts 1 3 5 7, and one that lifts 2 4 6 8"
expect_no_hem "89266 -r 5x5 -s 9 -t 5 -f 4 $threading --tie-up 45/1267/3458/2378/1" \
  "with ...xx/xx.../..xxx/xx.../.xx.. as it's drawn: together they need 6 treadles, \
and the limit is 5"
