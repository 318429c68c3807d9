// Watches evenings tick by tick, as an inspector would, and checks the rules in NOTES.md. It knows
// nothing of holds, calls or bookings, and works out the track and what riders see by plain
// geometry.
import ./chart { Chart }
import ./plain_sight { PlainSight }
import ./plain_track { PlainTrack }
import ./ride { Ride }
import ./single/evening { Evening }

pub data Car { position: Int, heading: Int, has_riders: Bool }

// How things stand once a tick's work is done. Each car follows the one before it.
pub data Frame {
  cars: List<Car>,
  playing: u64 = 0,
  out: u64 = 0,
  resetting: u64 = 0,
  open: u64 = 0,
  ajar: u64 = 0,
}

pub fn frame_of(evening: Evening) -> Frame {
  (scenes, doors) = (evening.stage.scenes, evening.stage.doors)
  Frame {
    cars: evening.snapshots().map(car => {
      Car { position: car.position, heading: car.heading, has_riders: car.riders > 0 }
    }),
    playing: scenes.playing,
    out: scenes.playing | scenes.spent,
    resetting: scenes.resetting,
    open: doors.open,
    ajar: doors.opening | doors.open | doors.closing,
  }
}

fn has(mask: u64, index: Int) -> Bool { (mask >> index) & 1 == 1 }

// `watched` has, for each car and scene, how many ticks of the leap the car's party has seen in a
// row, up to the whole play. `reset_for` has how long each scene has been resetting.
pub type Audit {
  ride: read Ride,
  track: PlainTrack,
  cues: List<Int>,
  sight: PlainSight,
  watched: List<List<Int>>,
  reset_for: List<Int>,
  since_departure: Int? = none,  // Ticks since a party last left the station.
}

pub fn Audit.new(ride: Ride) -> Audit {
  track = PlainTrack.new(ride)
  Audit {
    ride,
    cues: ride.scenes.map(scene => track.nearest(scene.cue)),
    sight: PlainSight.new(ride, track.points),
    track,
    watched: List.filled(ride.cars, List.filled(ride.scenes.size, 0)),
    reset_for: List.filled(ride.scenes.size, 0),
  }
}

pub fn check_evening(chart: Chart, seed: Int) {
  var evening = Evening.new(chart, seed, 1), before = frame_of(evening)
  var audit = Audit.new(chart.ride)
  while not evening.is_over() and not evening.is_stuck() {
    evening.run_until(evening.now + 1)
    after = frame_of(evening)
    audit.check(before, after)
    before = after
  }
}

// Call this for each of an evening's ticks in turn.
pub fn Audit.check(edit self, before: Frame, after: Frame) {
  @check_cars(before, after)
  @check_departures(before, after)
  @check_resets(before, after)
  @check_scenes(before, after)
}

fn Audit.check_cars(self, before: Frame, after: Frame) {
  size = @track.points.size
  var laps = 0
  for index, car in after.cars {
    was = before.cars[index]
    expect car.position == was.position or car.position == (was.position + 1) % size
    if car.position != was.position { expect car.heading == @track.headings[car.position] }
    turned = (car.heading - was.heading).floor_mod(3600)
    expect min(turned, 3600 - turned) <= @ride.turn_per_tick

    // The spaces add up to one lap only if the cars are in order.
    ahead = after.cars[(index - 1).floor_mod(after.cars.size)]
    space = (ahead.position - car.position - 1).floor_mod(size) + 1
    laps += space
    expect @track.are_apart(car.position, ahead.position, @ride.gap_mm)
    expect @sight.doors_at(car.position).all(door => has(after.open, door))
  }

  expect laps == size and after.cars.size == @ride.cars
}

fn Audit.check_departures(edit self, before: Frame, after: Frame) {
  if edit @since_departure is some(ticks) { ticks += 1 }
  for index, car in after.cars {
    if car.has_riders and car.position == 1 and before.cars[index].position == 0 {
      if @since_departure is some(ticks) { expect ticks >= @ride.dispatch_ticks }
      @since_departure = 0
    }
  }
}

// A ghost that has leapt gets back only by a whole reset, which may end in the tick of its next
// cue.
fn Audit.check_resets(edit self, before: Frame, after: Frame) {
  for scene, details in @ride.scenes {
    if has(before.out, scene) { expect has(after.out | after.resetting, scene) }

    if has(after.resetting, scene) {
      @reset_for[scene] += 1
    } else if has(before.resetting, scene) {
      expect replace(edit @reset_for[scene], 0) == details.reset_ticks
    }
  }
}

fn Audit.check_scenes(edit self, before: Frame, after: Frame) {
  for index, car in after.cars {
    was = before.cars[index]
    for scene, details in @ride.scenes {
      edit watched = @watched[index][scene]
      if car.position == 0 and was.position != 0 {
        expect not was.has_riders or watched == details.play_ticks
        watched = 0
      }

      sees = car.has_riders
        and @sight.sees(car.position, car.heading, scene, door => has(after.ajar, door))
      expect not (sees and has(after.resetting, scene))
      if watched < details.play_ticks {
        watched = if sees and has(after.playing, scene) { watched + 1 } else { 0 }
      }

      // Riders reach a cue only with the ghost hidden, and it leaps for them there and then.
      if car.has_riders and car.position != was.position and car.position == @cues[scene] {
        expect not has(before.out, scene)
        expect has(after.playing, scene)
      }
    }
  }
}
