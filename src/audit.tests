// Watches evenings tick by tick, as an inspector would, and checks the rules in NOTES.md. It knows
// nothing of holds, calls or bookings, and works out the track and what riders see by plain
// geometry.
import ./chart { Chart }
import ./evening { Evening, Snapshot }
import ./house { Doors, Scenes }
import ./plain_sight { PlainSight }
import ./plain_track { PlainTrack }
import ./ride { Ride }

data Frame { cars: List<Snapshot>, scenes: Scenes, doors: Doors }

fn frame_of(evening: Evening) -> Frame {
  Frame { cars: evening.snapshots(), scenes: evening.scenes, doors: evening.doors }
}

fn has(mask: u64, index: Int) -> Bool { (mask >> index) & 1 == 1 }

// `watched` has, for each car and scene, how many ticks of the leap the car's party has seen in a
// row, up to the whole play. `reset_for` has how long each scene has been resetting.
type Audit {
  ride: read Ride,
  track: PlainTrack,
  cues: List<Int>,
  sight: PlainSight,
  watched: List<List<Int>>,
  reset_for: List<Int>,
}

fn Audit.new(ride: Ride) -> Audit {
  track = PlainTrack.new(ride)
  Audit {
    ride,
    cues: ride.scenes.map(scene => track.nearest(scene.cue)),
    sight: PlainSight.new(ride, track.points),
    track,
    watched: List.filled(ride.cars, List.filled(ride.scenes.size, 0)),
    reset_for: List.filled(ride.scenes.size, 0),
  }
}

pub fn check_evening(chart: Chart, seed: Int) {
  var evening = Evening.new(chart, seed, 1), before = frame_of(evening)
  var audit = Audit.new(chart.ride)
  while not evening.is_over() and not evening.is_jammed() {
    evening.run_until(evening.now + 1)
    after = frame_of(evening)
    audit.check_cars(before, after)
    audit.check_resets(before, after)
    audit.check_scenes(before, after)
    before = after
  }
}

fn Audit.check_cars(self, before: Frame, after: Frame) {
  size = @track.points.size
  var laps = 0
  for index, car in after.cars {
    was = before.cars[index]
    expect car.position == was.position or car.position == (was.position + 1) % size
    if car.position != was.position { expect car.heading == @track.headings[car.position] }
    turned = (car.heading - was.heading).floor_mod(3600)
    expect min(turned, 3600 - turned) <= @ride.turn_per_tick

    // The spaces add up to one lap only if the cars are in order.
    ahead = after.cars[(index - 1).floor_mod(after.cars.size)]
    space = (ahead.position - car.position - 1).floor_mod(size) + 1
    laps += space
    expect space * @track.length_mm >= @ride.gap_mm * size
    expect @sight.doors_at(car.position).all(door => has(after.doors.open, door))
  }

  expect laps == size
}

// A ghost that has leapt gets back only by a whole reset, which may end in the tick of its next
// cue.
fn Audit.check_resets(edit self, before: Frame, after: Frame) {
  for scene, details in @ride.scenes {
    if has(before.scenes.playing | before.scenes.spent, scene) {
      expect has(after.scenes.playing | after.scenes.spent | after.scenes.resetting, scene)
    }

    if has(after.scenes.resetting, scene) {
      @reset_for[scene] += 1
    } else if has(before.scenes.resetting, scene) {
      expect replace(edit @reset_for[scene], 0) == details.reset_ticks
    }
  }
}

fn Audit.check_scenes(edit self, before: Frame, after: Frame) {
  ajar = after.doors.opening | after.doors.open | after.doors.closing
  for index, car in after.cars {
    was = before.cars[index]
    for scene, details in @ride.scenes {
      edit watched = @watched[index][scene]
      if car.position == 0 and was.position != 0 {
        expect was.riders == 0 or watched == details.play_ticks
        watched = 0
      }

      sees =
        car.riders > 0 and @sight.sees(car.position, car.heading, scene, door => has(ajar, door))
      expect not (sees and has(after.scenes.resetting, scene))
      if watched < details.play_ticks {
        watched = if sees and has(after.scenes.playing, scene) { watched + 1 } else { 0 }
      }

      // Riders reach a cue only with the ghost hidden, and it leaps for them there and then.
      if car.riders > 0 and car.position != was.position and car.position == @cues[scene] {
        expect not has(before.scenes.playing | before.scenes.spent, scene)
        expect has(after.scenes.playing, scene)
      }
    }
  }
}
