# Notes

## Open questions
- **Does "car paths" mean several tracks?** It's taken to mean the legs of one closed loop with one
  station, since the cars keep their order. There are no switches or crossings.
- **Is the gap measured along the track, or in a straight line?** Along the track, from the middle of
  one car to the middle of the next. So two cars are nearer than that across a bend.
- **What is a spoiled scene, if the rules below always hold?** One whose ghost a party sees already
  out, for another car, before its own turn.

## Rules that must always hold
1. A scene begins its reset only when no occupied car can see it.
2. No rider ever sees a ghost creep back.
3. Every rider sees each ghost's whole leap.
4. A car is held before a scene that isn't ready.
5. Cars keep their order, and never come closer than the stated gap.
6. No car goes through a door that isn't fully open, and no door shuts on a car.
7. The report hides nothing: every hold, spoiled scene and jam is counted, and the same ride and
   seed give the same report.
