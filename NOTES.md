# Notes

## Open questions
- **When do riders get off?** In the tick that their car pulls in. So if it's going to leave empty,
  a ghost that's in view from the station starts to creep back at once, and real riders would still
  be in their seats. They could count as aboard until boarding is over, at the cost of later resets.
- **May a held car turn toward another scene, if that does no harm just then?** Not now. Its turn is
  planned as if every door on the track were open, and has to end with no scene in view, even one
  that's ready. So a ride can be reported as jammed where a cleverer turn would have freed it.
- **Does "car paths" mean several tracks?** It's taken to mean the legs of one closed loop with one
  station, since the cars keep their order. There are no switches or crossings.
- **Is the gap measured along the track, or in a straight line?** Along the track, from the middle of
  one car to the middle of the next. So two cars are nearer than that across a bend, and pass a
  metre apart on legs in neighbouring rows, whatever the gap. A gap of less than a car's length is
  accepted too.
- **What is a spoiled scene, if the rules below always hold?** One whose ghost a party sees already
  out, for another car, before its own turn.

## Rules that must always hold
1. A scene begins its reset only when no occupied car can see it.
2. No rider ever sees a ghost creep back.
3. Every rider sees each ghost's whole leap.
4. A car is held before a scene that isn't ready.
5. Cars keep their order, and never come closer than the stated gap.
6. No car goes through a door that isn't fully open, and no door shuts on a car.
7. The report hides nothing: every hold, spoiled scene and jam is counted, and the same ride and
   seed give the same report.

## Other rules
- Time moves in tenths of a second, and nothing is seen between one tick and the next. A car starts
  and stops at once. The lap is cut into equal steps, so the speed may be a little below the stated
  one, and the gap is rounded up to a whole step.
- Places are whole millimetres, rounded toward the start of their path. A car turns the shorter way,
  and clockwise in a tie. One that's on the very point that it should look at aims north.
- A ghost is seen if a line from the car's middle to the middle of any of its squares is within the
  field of view, and touches no wall or shut door, even at a corner. Distance doesn't matter, cars
  and ghosts hide nothing, and a swinging door hides nothing.
- Anything outside the drawing is wall, including what's past the end of a short row. The spaces
  before a comment aren't floor, and a line that's only a comment isn't a row.
- Door squares that share a side are one door. A door that the track doesn't reach stays shut, and
  counts as a wall. A door always finishes its swing. For doors, a car is a square metre.
- A scene serves one car at a time, from when that car passes the hold until the reset is over.
- Empty cars are held before a scene like any other, but set nothing off and see nothing.
- A held car turns away only if up to half a turn, rounded up to a whole tick, takes every scene out
  of view without bringing in another. It doesn't while a ghost is leaping for its own riders.
- A ride is refused if its track hits a wall or itself, its cars don't fit, or they can't turn fast
  enough to face the same way on each lap. It's also refused if a ghost isn't on free floor, can't
  be seen from its cue, or is in view all the way from the station to its cue.
- A track hits itself if it doubles back, or if two legs touch the same square, unless that's beside
  the corner where they join.
- An evening starts with empty cars lined up before the station. Nobody boards a car that pulls in
  after closing time, and those aboard finish their ride. A jam ends the evening.
- Party sizes are equally likely from 1 to the number of seats, and so are times within a range. An
  empty car stands for the shortest boarding time.
- Riders per hour is the riders who got to the end, divided by the stated hours, even after a jam.
- A hold is an unbroken stop by an occupied car, apart from boarding, and includes turning back. It's
  put down to what first stopped the car. "Before" a scene includes waiting so as not to see it
  reset. The stops that a jam makes endless are reported as that jam, and not as holds.
- A jam is put down to the spent scenes that are all that's in some car's way, and if there are none,
  to too many cars.
- A scene is spoiled at most once for each party. Seeing it again after one's own turn spoils nothing.
