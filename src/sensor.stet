// Says in which lanes some car calls one door. It only looks at the ends of each stretch of the
// track that calls it, and so relies on the gap: no stretch is long enough for two cars.
import ./belt { car_tap }
import ./chart { Chart, gaps_end_in_order }
import ./lanes { Lane, Lanes, either, is_in, is_on, no_lanes, toggled }
import ./plan { Index, bit, has }
import ./traffic { Step, Traffic, ends_tell_of_a_stretch }

// `end` is left out.
data Stretch { first: u32, end: u32 }

pub type Sensor { stretches: List<Stretch>, cells: List<Lanes> } where cells.size == stretches.size

pub spec fn is_called(chart: Chart, door: Index, cars: Traffic, lane: Lane) -> Bool {
  any at in 0..chart.posts.size { has(chart.post(at).calls, door) and cars.has_car(at, lane) }
}

// It's this door's, and each cell says whether its stretch has one of these cars.
pub spec fn Sensor.is_right(self, chart: Chart, door: Index, cars: Traffic) -> Bool {
  cover(@stretches, chart, door, chart.posts.size)
    and every index, stretch in @stretches { tells_of(@cells, index, stretch, cars) }
}

spec fn tells_of(cells: [Lanes], index: Int, stretch: Stretch, cars: Traffic) -> Bool {
  every lane: Lane {
    is_on(cells, index, lane) == cars.has_car_in(stretch.first, stretch.end, lane)
  }
}

// Below `end`, they have just the positions that call the door.
spec fn cover(stretches: [Stretch], chart: Chart, door: Index, end: Int) -> Bool {
  (every stretch in stretches {
    stretch.first < stretch.end <= end and every at in Int(stretch.first)..Int(stretch.end) {
      stretch.end <= at + chart.post(at).gap
    }
  })
    and every at in 0..end {
      has(chart.post(at).calls, door)
        == any stretch in stretches { stretch.first <= at < stretch.end }
    }
}

fn calls(chart: Chart, at: Int, door: Index) -> Bool {
  claim result == has(chart.post(at).calls, door)

  chart.posts[at].calls & bit(door) != 0
}

fn stretches_for(chart: Chart, door: Index) -> List<Stretch> {
  claim cover(result, chart, door, chart.posts.size)

  var found = List<Stretch>(), first = 0
  while first < chart.posts.size {
    var end = first + 1
    if calls(chart, first, door) {
      limit = min(chart.posts.size, first + chart.posts[first].gap)
      while end < limit and calls(chart, end, door) {
        invariant first < end <= limit
          and every at in first..end { has(chart.post(at).calls, door) }

        end += 1
      }

      prove every at in first..end { end <= at + chart.post(at).gap } by {
        gaps_end_in_order(chart, first, at)
      }

      found.push(Stretch { first: u32(first), end: u32(end) })
    }

    first = end
  }

  found
}

// `standing` has the cars at each position.
pub fn Sensor.new(
  chart: Chart,
  door: Index,
  standing: [Lanes],
  cars: ProofOnly<Traffic>,
) -> Sensor {
  proved require cars.lap == chart.posts.size and cars.are_all_in(standing)
  claim result.is_right(chart, door, cars)

  stretches = stretches_for(chart, door)
  var cells = List<Lanes>()
  for stretch in stretches {
    var cell = no_lanes
    for at in Int(stretch.first)..Int(stretch.end) {
      invariant every lane: Lane {
        is_in(cell, lane) == cars.has_car_in(stretch.first, at, lane)
      }

      cell = either(cell, standing[at])
    }

    cells.push(cell)
  }

  Sensor { stretches, cells }
}

// Call this once the cars have moved. Returns the lanes in which the door is called.
pub inline fn Sensor.update(
  edit self,
  taps: [Lanes],
  chart: ProofOnly<Chart>,
  door: ProofOnly<Index>,
  step: ProofOnly<Step>,
) -> Lanes {
  proved require @is_right(chart, door, step.before) and step.is_shown_by(taps, chart)
  claim @is_right(chart, door, step.after)
  claim every lane: Lane {
    is_in(result, lane) == is_called(chart, door, step.after, lane)
  }

  edit cells = @cells[..]
  var called = no_lanes
  for index, stretch in @stretches {
    invariant every i in index..@stretches.size { tells_of(cells, i, @stretches[i], step.before) }
    invariant every lane: Lane {
      is_in(called, lane)
        == any done in @stretches[..index] { step.after.has_car_in(done.first, done.end, lane) }
    }

    entering = taps[car_tap(Int(stretch.first) - 1)]
    leaving = taps[car_tap(Int(stretch.end) - 1)]
    cell = toggled(cells[index], toggled(entering, leaving))
    prove every lane: Lane {
      is_in(cell, lane) == step.after.has_car_in(stretch.first, stretch.end, lane)
    } by {
      ends_tell_of_a_stretch(step.before, step.after, stretch.first, stretch.end, lane)
    }

    cells[index] = cell
    called = either(called, cell)
  }

  called
}
