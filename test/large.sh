#!/bin/sh
# Runs the largest kind of ride: 64 scenes, 64 doors, a lap of nearly an hour and a 24-hour day.
set -eu

# Prints a row of 65 rooms, with a corridor back along the outside.
large_ride() {
  awk 'function row(room,    i, text) {
      for (i = 0; i < 64; i++) text = text room
      print text "...................."
    }
    BEGIN {
      print "plan"
      row("...................#"); row("...................#"); row("...................+")
      row("...................#"); row("...#################"); row("....................")
      print "end\nstation 1,2\npath 1290,2\npath 1290,5\npath 1,5\npath 1,2"
      for (i = 1; i <= 64; i++)
        print "scene S" i " ghost " 20 * i + 15 ",0 cue " 20 * i + 5 ",2 play 3 reset 5"
    }'
  printf 'cars 150\nseats 4\nspeed 0.72\ngap 2\nhours 24\nboard 8 to 12\nslow 6%% 20 to 60\n'
}

large_ride > large.ride
"$PROGRAM" map large.ride > out
grep -q 'takes 3588.9 s' out

# Every party met every one of the 64 ghosts, and none was spoiled.
expect_clean() {
  "$PROGRAM" run "$@" > out
  parties=$(sed -n 's/.* riders in \(.*\) parties/\1/p' out)
  [ "$(grep -cE "^S[0-9]+ +$parties +0 " out)" = 64 ]
}

# Runs a few whole evenings, each by itself, and then enough short ones to be run in batches.
expect_clean_both_ways() {
  expect_clean "$1" -n 8
  sed 's/^hours 24/hours 2/' "$1" > shorter.ride
  expect_clean shorter.ride -n 2000
}

expect_clean_both_ways large.ride

# The longest interval. Its queue reaches back through many scenes, and still none jams.
{ cat large.ride; echo 'dispatch 3600'; } > paced.ride
expect_clean paced.ride -n 8

# The most pairs.
sed 's/^hours 24/hours 0.01/' large.ride > brief.ride
"$PROGRAM" pace brief.ride --cars 1-10 --dispatch 3501-3600 -n 1 > out
[ "$(wc -l < out)" = 1003 ]

# A lap of nearly an hour in 129 stretches, which creeps through each room and hurries to the next.
awk '/^path 1290,2/ {
    for (i = 1; i <= 64; i++) print "path " 20 * i + 2 ",2 speed 3\npath " 20 * i + 14 ",2 speed 0.25"
  }
  { sub(/^path 1290/, "path 1296"); sub(/^speed 0.72/, "speed 10"); print }' large.ride > uneven.ride
"$PROGRAM" map uneven.ride > out
grep -q 'takes 3379.4 s' out
expect_clean_both_ways uneven.ride

# Each of the 64 ghosts leaps as its door opens. The interval keeps the next party from seeing it
# through that door too.
awk '/^scene/ { split($6, cue, ","); $6 = cue[1] - 7 ",2" } { print }' large.ride > swinging.ride
echo 'dispatch 30' >> swinging.ride
expect_clean_both_ways swinging.ride
