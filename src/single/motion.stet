// Cars move one position a tick, or not at all. So a car can be sent on a run of many positions at
// once, and needs no attention until it gets there. Distances here don't wrap at the end of a lap.

// A car's latest run, which brings it to `end` by the start of the tick `arrives`.
pub data Run { end: Int, arrives: Int }

// Where the car is at the start of a tick, if the run has begun by then.
pub inline fn Run.distance_at(self, tick: Int) -> Int { @end - max(@arrives - tick, 0) }

// Returns the run of a car that stands at `from`, and can go up to `wanted` positions but for the
// car ahead. It's none if that car is too near for it to move in this tick.
pub inline fn next_run(from: Int, now: Int, wanted: Int, ahead: Run, gap: Int) -> Run? {
  require wanted >= 1
  claim (result is none) == (where_at(ahead, now) - from <= gap)
  claim if result is some(run) {
    where_at(run, now) == from and from < run.end <= from + wanted
  }

  // The gap holds from now on, even if the car ahead never sets off again.
  claim if result is some(run) {
    every tick: Int {
      if tick >= now { where_at(ahead, tick) - where_at(run, tick + 1) >= gap }
    }
  }

  claim if result is some(run) {
    trails(run, ahead, gap, now) and run.arrives == now + run.end - from
  }

  if ahead.distance_at(now) - from <= gap { return none }
  steps = min(wanted, ahead.end - from - gap)
  Run { end: from + steps, arrives: now + steps }
}

// From this tick on, a car on this run is at least a gap behind one on the other.
pub spec fn trails(run: Run, ahead: Run, gap: Int, now: Int) -> Bool {
  claim if result {
    every tick: Int {
      if tick >= now { where_at(ahead, tick) - where_at(run, tick) >= gap }
    }
  }

  ahead.end - run.end >= gap and where_at(ahead, now) - where_at(run, now) >= gap
}

spec fn where_at(run: Run, tick: Int) -> Int {
  if tick >= run.arrives { run.end } else { run.end - (run.arrives - tick) }
}

expect next_run(0, 5, 100, Run { end: 30, arrives: 5 }, 20) == Run { end: 10, arrives: 15 }
expect next_run(0, 5, 3, Run { end: 30, arrives: 14 }, 20) == Run { end: 3, arrives: 8 }
expect next_run(0, 5, 3, Run { end: 30, arrives: 15 }, 20) is none
