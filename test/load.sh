#!/bin/sh
# Runs thousands of evenings of each sample. Under `stet test --thorough`, that takes seconds and
# tries a batch's vector code. The sums and the ride times are from running each evening by itself.
set -eu
rides=$(dirname "$0")/../rides

expect_report() {
  code=0
  "$PROGRAM" run "$rides/$1.ride" -n "$2" > out || code=$?
  found="$code $(sed 3d out | cksum), $(sed -n 's/^Ride time (s): //p' out)"
  [ "$found" = "$3" ] || { echo "$1: got $found, with: $(cat out)"; exit 1; }
}

expect_report park 3000 '0 360565119 1564, mean 397.4, longest 893.3'
expect_report manor 10000 '0 323963124 643, mean 127.0, longest 346.8'
expect_report leaky 10000 '1 3451171427 684, mean 142.8, longest 390.7'

# The work is shared differently on other numbers of cores.
export STET_CORES=3
expect_report leaky 10000 '1 3451171427 684, mean 142.8, longest 390.7'

# The cars creep along each path that looks at a ghost, and hurry along the rest.
sed 's/^path .* look .*/& speed 0.4/; s/^speed .*/speed 1.5/' "$rides/leaky.ride" > creeping.ride
rides=.
expect_report creeping 2000 '1 431281873 840, mean 163.2, longest 356.4'
