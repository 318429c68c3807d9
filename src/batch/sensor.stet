// Says in which lanes some car calls one door. It cuts the track that calls it into zones, and only
// looks at the ends of each. So it relies on the gap: no zone is long enough for two cars.
import ../chart { Chart, gaps_end_in_order }
import ../plan { Index, bit, has }
import ./belt { car_tap }
import ./lanes { Lane, Lanes, either, is_in, is_on, no_lanes, toggled }
import ./traffic { Step, Traffic, ends_tell_of_a_zone }

// Positions in a row that all call the door. `end` is left out.
data Zone { first: u32, end: u32 }

pub type Sensor { zones: List<Zone>, cells: List<Lanes> } where cells.size == zones.size

pub spec fn is_called(chart: Chart, door: Index, cars: Traffic, lane: Lane) -> Bool {
  any at in 0..chart.posts.size { has(chart.post(at).calls, door) and cars.has_car(at, lane) }
}

// It's this door's, and each cell says whether its zone has one of these cars.
pub spec fn Sensor.is_right(self, chart: Chart, door: Index, cars: Traffic) -> Bool {
  cover(@zones, chart, door, chart.posts.size)
    and every index, zone in @zones { tells_of(@cells, index, zone, cars) }
}

spec fn tells_of(cells: [Lanes], index: Int, zone: Zone, cars: Traffic) -> Bool {
  every lane: Lane {
    is_on(cells, index, lane) == cars.has_car_in(zone.first, zone.end, lane)
  }
}

// Below `end`, they have just the positions that call the door.
spec fn cover(zones: [Zone], chart: Chart, door: Index, end: Int) -> Bool {
  (every zone in zones {
    zone.first < zone.end <= end
      and every at in Int(zone.first)..Int(zone.end) { zone.end <= at + chart.post(at).gap }
  })
    and every at in 0..end {
      has(chart.post(at).calls, door) == any zone in zones { zone.first <= at < zone.end }
    }
}

fn calls(chart: Chart, at: Int, door: Index) -> Bool {
  claim result == has(chart.post(at).calls, door)

  chart.posts[at].calls & bit(door) != 0
}

fn zones_for(chart: Chart, door: Index) -> List<Zone> {
  claim cover(result, chart, door, chart.posts.size)

  var found = List<Zone>(), first = 0
  while first < chart.posts.size {
    var end = first + 1
    if calls(chart, first, door) {
      limit = min(chart.posts.size, first + chart.posts[first].gap)
      while end < limit and calls(chart, end, door) {
        invariant first < end <= limit
          and every at in first..end { has(chart.post(at).calls, door) }

        end += 1
      }

      prove every at in first..end { end <= at + chart.post(at).gap } by {
        gaps_end_in_order(chart, first, at)
      }

      found.push(Zone { first: u32(first), end: u32(end) })
    }

    first = end
  }

  found
}

// `standing` has the cars at each position.
pub fn Sensor.new(
  chart: Chart,
  door: Index,
  standing: [Lanes],
  cars: ProofOnly<Traffic>,
) -> Sensor {
  proved require cars.lap == chart.posts.size and cars.are_all_in(standing)
  claim result.is_right(chart, door, cars)

  zones = zones_for(chart, door)
  var cells = List<Lanes>()
  for zone in zones {
    var cell = no_lanes
    for at in Int(zone.first)..Int(zone.end) {
      invariant every lane: Lane { is_in(cell, lane) == cars.has_car_in(zone.first, at, lane) }

      cell = either(cell, standing[at])
    }

    cells.push(cell)
  }

  Sensor { zones, cells }
}

// Call this once the cars have moved. Returns the lanes in which the door is called.
pub inline fn Sensor.update(
  edit self,
  taps: [Lanes],
  chart: ProofOnly<Chart>,
  door: ProofOnly<Index>,
  step: ProofOnly<Step>,
) -> Lanes {
  proved require @is_right(chart, door, step.before) and step.is_shown_by(taps, chart)
  claim @is_right(chart, door, step.after)
  claim every lane: Lane {
    is_in(result, lane) == is_called(chart, door, step.after, lane)
  }

  edit cells = @cells[..]
  var called = no_lanes
  for index, zone in @zones {
    invariant every i in index..@zones.size { tells_of(cells, i, @zones[i], step.before) }
    invariant every lane: Lane {
      is_in(called, lane)
        == any done in @zones[..index] { step.after.has_car_in(done.first, done.end, lane) }
    }

    entering = taps[car_tap(Int(zone.first) - 1)]
    leaving = taps[car_tap(Int(zone.end) - 1)]
    cell = toggled(cells[index], toggled(entering, leaving))
    prove every lane: Lane {
      is_in(cell, lane) == step.after.has_car_in(zone.first, zone.end, lane)
    } by {
      ends_tell_of_a_zone(step.before, step.after, zone.first, zone.end, lane)
    }

    cells[index] = cell
    called = either(called, cell)
  }

  called
}
