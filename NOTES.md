# Notes

## Rules that must always hold
1. A scene begins its reset only when no occupied car can see it.
2. No rider ever sees a ghost creep back.
3. Every rider sees each ghost's whole leap, wherever its cue is.
4. A car is held before a scene that isn't ready.
5. Cars keep their order, and never come closer than the stated gap.
6. No car goes through a door that isn't fully open, and no door shuts on a car.
7. The report hides nothing: every hold, spoiled scene and jam is counted, and the same ride and
   seed give the same report.
8. No two parties ever leave the station closer together than the dispatch interval.
9. Each row of `pace` says exactly what `run` would, with that row's cars and interval in the ride,
   and the same evenings and seed.
10. A party that's never held takes exactly the lap time that `map` gives.
11. `pace`'s choice can be worked out from its printed table and `--mean-ride` alone.

## Other rules
These are the ones that neither SPEC.md nor README.md gives.

### The track and the cars
- **The plan.** Anything outside the drawing is wall, including what's past the end of a short row.
  The spaces before a comment aren't floor, and a line that's only a comment isn't a row.
- **The track** is one closed loop with one station, and has no switches or crossings. A ride is
  refused if its track hits a wall, doubles back, or has two legs that touch the same square, unless
  that's beside the corner where they join. Places are whole millimetres, rounded toward the start
  of their path.
- **Speed.** A car starts and stops at once, and goes at its path's speed or not at all. It makes no
  difference whether a path states that speed or takes it from the ride. Each stretch is cut into
  equal steps, one for each tick, so its speed may be a little below the stated one.
- **The gap** is from the middle of one car to the middle of the next, and may be less than a car's
  length. It's measured along the track, so two cars are nearer than that across a bend, and pass a
  metre apart on legs in neighbouring rows. A car takes a step only if that leaves it a gap behind
  where the car ahead was as the tick began, so the gap is rounded up to a whole step. A ride is
  refused unless its first car still has room for a step with all the rest queued behind it,
  wherever on the track it stands. Any more cars would be sure to jam in their first lap.
- **Facing.** A car turns the shorter way, clockwise in a tie, and at the same rate at any speed. One
  that's on the very point that it should look at aims north. Picture a car that starts out facing
  as the first path says, and goes round without stopping. All evening, cars face as it does on its
  first lap that ends facing as it began, however late that is. A ride with no such lap is refused.

### Scenes and doors
- **Sight.** A ghost is seen if a line from the car's middle to the middle of any of its squares is
  within the field of view, and touches no wall or shut door, even at a corner. Distance doesn't
  matter, and cars, ghosts and swinging doors hide nothing.
- **A scene** serves one car at a time, from when that car passes the hold until the reset is over.
  Empty cars are held before it like any other, but set nothing off and see nothing. A ride is
  refused if a ghost isn't on free floor, or is in view all the way from the station to its cue.
- **Doors.** Door squares that share a side are one door. One that the track doesn't reach stays
  shut, and counts as a wall. For doors, a car is a square metre. A door begins to open one swing
  before the car would be in it, and always finishes its swing.
- **Opening doors.** A ride is refused unless each ghost is seen from its cue, with the doors that
  the car is in or that have begun to open for it. A door that's closing behind the car doesn't
  count. If a door that shows the ghost would begin just at the cue, it begins a step sooner, so the
  hold is a step sooner too. If a ghost is only seen from its cue through opening doors, then those
  count for the rest of its time in view as well. Riders wait "at a door" until all those that would
  show it at their next step have begun to open, which one that's closing hasn't. Empty cars don't
  wait for that. For any other scene, only the doors that the car is in count.
- **Turning away.** A held car turns away only if up to half a turn, rounded up to a whole tick,
  takes every scene out of view without bringing in another, even one that's ready. The turn is
  planned as if every door on the track were open, so a ride can jam where a cleverer turn would
  have freed it. A car doesn't turn away while a ghost is leaping for its own riders.

### The station
- **An evening** starts with empty cars lined up before the station. Nobody boards a car that pulls
  in after closing time, and those aboard finish their ride. A jam ends the evening.
- **Boarding.** Party sizes are equally likely from 1 to the number of seats, and so are times within
  a range. An empty car stands for the shortest boarding time. Riders get off in the tick that their
  car pulls in, so if it's going to leave empty, a ghost in view there can start to reset at once.
- **The interval** runs from when the last car with riders actually left, so an evening's first party
  doesn't wait. A party whose boarding ends sooner is held "for dispatch", whatever else is in its
  way. Its car turns away and back as any held car does, so it may leave some time after the
  interval. A wait that the interval will end is never a jam, even after closing time.

### The figures
- **Riders per hour** is the riders who got to the end, divided by the stated hours, even after a jam.
- **The mean ride** is per party, and rounded half up.
- **A hold** is an unbroken stop by an occupied car, apart from boarding, and includes turning back.
  It's put down to what first stopped the car. "Before" a scene includes waiting so as not to see it
  reset. The stops that a jam makes endless are reported as that jam, and not as holds.
- **A jam** is dated from when the last car stopped, even if the interval was still running. It's put
  down to the spent scenes that are all that's in some car's way, and if there are none, to too many
  cars.
- **A spoiled scene** counts at most once for each party. Seeing a ghost again after the party's own
  turn spoils nothing.
- **`pace`** takes lists with no spaces. Both ends of a range have to be values that the ride could
  state, even an end that the range doesn't land on, and repeats don't count toward the 1,000 pairs.
  It refuses a ride whose own cars don't fit, even if `--cars` asks for fewer. It writes a number of
  cars as a ride file does, with no comma.
