#!/bin/sh
# Tests the output and exit codes of the built program, $PROGRAM. It runs in an empty folder.
set -eu
rides=$(dirname "$0")/../rides

# Runs the program, saves what it prints in the files out and err, and checks its exit code.
expect_exit() {
  expected_code=$1
  shift
  code=0
  "$PROGRAM" "$@" > out 2> err || code=$?
  if [ "$code" != "$expected_code" ]; then
    echo "$*: expected exit code $expected_code, but got $code: $(cat err)"
    exit 1
  fi
}

expect_text() {
  grep -qE -- "$2" "$1" || { echo "expected '$2' in $1, but got: $(cat "$1")"; exit 1; }
}

expect_exit 0 map "$rides/manor.ride"
expect_text out 'A lap is 80.0 m'

expect_exit 2 map missing
expect_text err 'no such file or folder'

expect_exit 0 --help
expect_text out usage

expect_exit 0 run "$rides/manor.ride"
expect_text out '^1,000 evenings'
expect_text out '^Spoiled scenes: 0$'

# The example in README.md prints what it shows.
expect_exit 1 run "$rides/leaky.ride" -n 50 --seed 1
sed -n '/^50 evenings/,/^```/p' "$rides/../README.md" | sed '$d' | diff - out

# The time that the report gives for a spoiled scene is one at which three cars see the ghost.
expect_exit 1 run "$rides/leaky.ride" -n 10
time=$(sed -n 's/^Raven .* evening 1 at //p' out)
expect_exit 0 show "$rides/leaky.ride" --evening 1 --at "$time"
[ "$(grep -c 'm) .*Raven' out)" = 3 ] || { cat out; exit 1; }

expect_exit 0 map "$rides/park.ride"
expect_text out 'A lap is 274.0 m'

# A row of `pace` has the figures that `run` gives with the same settings.
expect_exit 0 pace "$rides/manor.ride" --cars 6 --dispatch 0,19 --mean-ride 112
expect_text out '^Best: cars 6, dispatch 19.0$'
set -- $(grep '^ *6  *19.0 ' out)
{ sed 's/^cars 7/cars 6/' "$rides/manor.ride"; echo 'dispatch 19'; } > paced.ride
expect_exit 0 run paced.ride
expect_text out "^Riders per hour: $3 "
expect_text out "^Ride time .s.: mean $4, longest $5\$"

# These three print the same riders per hour, so the shortest ride is the best.
expect_exit 0 pace "$rides/manor.ride" --cars 9-11
diff - out <<END
Cars  Dispatch (s)  Riders per hour  Mean ride (s)  Longest ride (s)  Spoiled  Jammed
   9           0.0            436.6          164.5             352.7        0       0
  10           0.0            436.6          184.0             371.0        0       0
  11           0.0            436.6          203.5             408.2        0       0

Best: cars 9, dispatch 0.0
END

# Runs the program with its output going to a full disk.
expect_lost() {
  code=0
  "$PROGRAM" "$@" > /dev/full 2> err || code=$?
  [ "$code" = 3 ] || { echo "$*: expected exit code 3, but got $code: $(cat err)"; exit 1; }
  expect_text err '^haunt: the output is incomplete: '
}

# Every way to get output, for each command that the help lists.
for ask in --help -h help; do expect_lost "$ask"; done
commands=$("$PROGRAM" --help | sed -n 's/^  \([a-z]*\) RIDE .*/\1/p')
[ -n "$commands" ]
for command in $commands; do
  expect_lost "$command" --help
  expect_lost "$command" -h
  expect_lost help "$command"
  if [ "$command" = show ]; then set -- --at 0:01:00; else set --; fi
  expect_lost "$command" "$rides/manor.ride" "$@"
done
