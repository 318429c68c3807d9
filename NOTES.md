# Notes

## Open questions
- Should a ghost count as seen from its cue through a door that's closing behind the car? For now it
  doesn't, and the ride is refused. If the car were held on the way, that door would shut for good.

## Rules that must always hold
1. A scene begins its reset only when no occupied car can see it.
2. No rider ever sees a ghost creep back.
3. Every rider sees each ghost's whole leap, wherever its cue is.
4. A car is held before a scene that isn't ready.
5. Cars keep their order, and never come closer than the stated gap.
6. No car goes through a door that isn't fully open, and no door shuts on a car.
7. The report hides nothing: every hold, spoiled scene and jam is counted, and the same ride and
   seed give the same report.
8. No two parties ever leave the station closer together than the dispatch interval.
9. Each row of `pace` says exactly what `run` would, with that row's cars and interval in the ride,
   and the same evenings and seed.
10. A party that's never held takes exactly the lap time that `map` gives.
11. If all paths have the same speed, every answer is that of a ride with that `speed` and none on
    its paths, and comes as fast.
12. `pace`'s choice can be worked out from its printed table and `--mean-ride` alone.

They all hold at every interval, and with any mix of speeds.

## Other rules
- The track is one closed loop with one station, and has no switches or crossings.
- The gap is measured along the track, from the middle of one car to the middle of the next. So two
  cars are nearer than that across a bend, and pass a metre apart on legs in neighbouring rows. A gap
  may be less than a car's length.
- Time moves in tenths of a second, and nothing is seen between one tick and the next. A car starts
  and stops at once, and changes speed at once.
- Paths in a row with the same speed are one stretch, whether they state it or not, but no stretch
  goes through the station. Each is cut into equal steps, so its speed may be a little below the
  stated one. A car turns at the same rate on all of them.
- The gap is the same number of metres at every speed. A car takes a step only if that leaves it a
  gap behind where the car ahead was as the tick began. So the gap is rounded up to a whole step.
- A car goes at its path's speed or not at all. One that catches up with a slower car follows it in
  stops and starts, and each of those stops is a hold "behind a car".
- Cars fit if the first still has room for a step with all the rest queued behind it, wherever on the
  track it stands. Any more would be sure to jam in their first lap.
- Places are whole millimetres, rounded toward the start of their path. A car turns the shorter way,
  and clockwise in a tie. One that's on the very point that it should look at aims north.
- A ghost is seen if a line from the car's middle to the middle of any of its squares is within the
  field of view, and touches no wall or shut door, even at a corner. Distance doesn't matter, cars
  and ghosts hide nothing, and a swinging door hides nothing.
- Anything outside the drawing is wall, including what's past the end of a short row. The spaces
  before a comment aren't floor, and a line that's only a comment isn't a row.
- Door squares that share a side are one door. A door that the track doesn't reach stays shut, and
  counts as a wall. A door always finishes its swing. For doors, a car is a square metre.
- A door begins to open one swing before the car would be in it. A ghost is seen from its cue through
  any door that has begun to by then, but not through one that's closing behind the car. If the door
  would begin just at the cue, it begins a step sooner, so the hold is a step sooner too.
- If a ghost is only seen from its cue through opening doors, then opening doors count for the rest
  of its time in view as well. Riders wait "at a door" until all those that would show it at their
  next step have begun to open, which one that's closing hasn't. Empty cars don't wait for that. For
  any other scene, only the doors that the car is in count.
- A scene serves one car at a time, from when that car passes the hold until the reset is over.
- Empty cars are held before a scene like any other, but set nothing off and see nothing.
- A held car turns away only if up to half a turn, rounded up to a whole tick, takes every scene out
  of view without bringing in another, even one that's ready. The turn is planned as if every door on
  the track were open, so a ride can jam where a cleverer turn would have freed it. A car doesn't
  turn away while a ghost is leaping for its own riders.
- Picture a car that starts out facing as the first path says, and goes round without stopping. All
  evening, cars face as it does on its first lap that ends facing as it began, however late that is.
- A ride is refused if there's no such lap, its track hits a wall or itself, or its cars don't fit.
  It's also refused if a ghost isn't on free floor, can't be seen from its cue, or is in view all the
  way from the station to its cue.
- A track hits itself if it doubles back, or if two legs touch the same square, unless that's beside
  the corner where they join.
- An evening starts with empty cars lined up before the station. Nobody boards a car that pulls in
  after closing time, and those aboard finish their ride. A jam ends the evening.
- Riders get off in the tick that their car pulls in. If it's going to leave empty, a ghost that's in
  view from the station can start to reset at once.
- The interval runs from when the last car with riders actually left. An evening's first party
  doesn't wait, and empty cars neither wait for the interval nor restart it.
- A car whose boarding ends before the interval does is held "for dispatch", whatever else is in its
  way. It turns away and back as any held car does, so it may leave some time after the interval.
- A wait that the interval will end is never a jam, even after closing time. If the car can't move
  then either, the jam is dated from when the last car stopped, like any other.
- Party sizes are equally likely from 1 to the number of seats, and so are times within a range. An
  empty car stands for the shortest boarding time.
- Riders per hour is the riders who got to the end, divided by the stated hours, even after a jam.
- A ride time runs from leaving the station to pulling in, so it leaves out boarding and any hold at
  the station. Only parties that got to the end count. The mean is per party, rounded half up.
- A hold is an unbroken stop by an occupied car, apart from boarding, and includes turning back. It's
  put down to what first stopped the car. "Before" a scene includes waiting so as not to see it
  reset. The stops that a jam makes endless are reported as that jam, and not as holds.
- A jam is put down to the spent scenes that are all that's in some car's way, and if there are none,
  to too many cars.
- A scene is spoiled for a party that sees its ghost already out, for another car, before its own
  turn. That counts at most once for each party, and seeing it again afterward spoils nothing.
- In a list for `pace`, both ends of a range have to be values that the ride could state, even an end
  that the range doesn't land on. A list has no spaces. Repeats don't count toward the 1,000 pairs.
- `pace` refuses a ride whose own cars don't fit, even if `--cars` asks for fewer.
- `pace` writes a number of cars as a ride file does, with no comma.
