#!/bin/sh
# Runs the built program, $PROGRAM, on the largest repeat, with a loom that's already set up.
set -eu

expect_equal() {
  [ "$1" = "$2" ] || { echo "expected '$2', but got '$1'"; exit 1; }
}

# The counts for these set-ups, the second of them as large as any can be, were checked against
# a separate program.
big_loom="-r 5x5 -s 9 -t 10 -f 4"
expect_equal "$("$PROGRAM" count $big_loom --threading 12344)" 17968
expect_equal "$("$PROGRAM" count $big_loom --threading 123456789512345678951234 \
  --tie-up 16/27/38/49/5/1627/2738/3849/495/516)" 0

# The last weave listed for a set-up is drawn as it's listed, and has that number without the set-up.
setup="--threading 12345678951234567895 --tie-up 16/27/38/49/5/1627/2738/3849/495/516"
"$PROGRAM" list $big_loom $setup > fitting
expect_equal "$(grep -o 'Weave [0-9]*' fitting | wc -l)" 738
number=$(grep -o 'Weave [0-9]*' fitting | sed -n '$s/Weave //p')
grid=$("$PROGRAM" draw "$number" $big_loom $setup | sed -n '1s/.*: //p')
expect_equal "$(tail -n 5 fitting | sed 's/██/x/g; s/░░/./g' |
  awk '{ print substr($NF, 1, 5) }' | paste -s -d / -)" "$grid"
expect_equal "$("$PROGRAM" find "$grid" $big_loom)" "$number"
