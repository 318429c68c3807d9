// The plain version of an evening. It visits every car, door and scene in every tick, and uses no
// chart, masks, runs or wheel. It shares only the parsed ride and the crowd.
import ./crowd { Crowd, Party }
import ./plain_sight { PlainSight }
import ./plain_track { PlainTrack }
import ./ride { Ride }
import ./tally { Holds, Jam, Tally, When }

type Phase = ready | booked | playing | spent | resetting
type Swing = shut | opening | open | closing
type Cause = dispatch | queue | door | wait(Int) | linger(Int)

data Prop { hold: Int, cue: Int, linger: Int, phase: Phase = :ready, until: Int = 0, car: Int = 0 }
data Door { swing: Swing, until: Int = 0 }

data Car {
  position: Int,
  turned: Int = 0,
  riders: Int = 0,
  boards_until: Int = 0,
  on_track_for: Int = 0,  // Ticks since it began to leave the station.
  known: List<Int> = [],
  hold: (Cause, Int)? = none,
}

data Model {
  ride: Ride,
  track: PlainTrack,
  sight: PlainSight,
  calls: List<List<Int>>,
  awaits: List<List<Int>>,
  can_open: List<Bool>,  // For each door.
  crowd: Crowd,
  number: Int,
  cars: List<Car>,
  props: List<Prop> = [],
  doors: List<Door>,
  tally: Tally,
  now: Int = 0,
  last_move: Int = 0,
  last_departure: Int? = none,  // Of a car with riders.
}

pub fn outcome(ride: Ride, seed: Int, number: Int) -> Tally {
  var model = start(ride, seed, number)
  while model.now < ride.open_ticks or model.cars.any(car => car.riders > 0) {
    model.tick()

    // No ride in the tests has a wait of a minute more than its interval, unless it's for ever.
    if model.now > model.last_move + ride.dispatch_ticks + 600 {
      model.tally.jams = 1
      model.tally.first_jam = Jam {
        when: When { evening: number, tick: model.last_move },
        scenes: model.to_blame(),
      }

      break
    }
  }

  riders = model.tally.riders
  Tally { ..model.tally, evenings: 1, fewest_riders: riders, most_riders: riders }
}

// Tries what a designer would: it puts the spent ghosts back by hand, and sees which cars that
// frees. The scenes to blame are those that they were held before.
fn Model.to_blame(self) -> u64 {
  var mended = copy self, scenes: u64 = 0
  for edit prop in mended.props {
    if prop.phase == :spent { prop.phase = :ready }
  }

  for index, car in @cars {
    if mended.cause(index) is not none { continue }
    for scene, prop in @props {
      if prop.hold == car.position and prop.phase == :spent { scenes |= u64(1) << scene }
    }
  }

  scenes
}

fn start(ride: Ride, seed: Int, number: Int) -> Model {
  track = PlainTrack.new(ride)
  size = track.points.size
  sight = PlainSight.new(ride, track.points)
  line = track.queue(size - 1, ride.cars, ride.gap_mm) else panic("the cars fit")
  cars = line.map(position => Car { position })
  coming_up = List.filled_by(size, at => {
    var doors = List<Int>()
    for ahead in 0..=ride.door_ticks { doors.extend(sight.doors_at((at + ahead) % size)) }
    doors
  })

  doors = List.filled_by(ride.plan.doors.size, door => {
    Door {
      swing: if cars.any(car => sight.doors_at(car.position).has(door)) { :open } else { :shut },
    }
  })

  // A door that a ghost leaps through is called a step before its cue, at the latest.
  var calls = copy coming_up
  for scene, details in ride.scenes {
    cue = track.nearest(details.cue)
    if not is_always_seen(track, sight, cue, scene) {
      calls[cue - 1].extend(sight.seen_through(cue, track.headings[cue], scene, coming_up[cue]))
    }
  }

  var props = List<Prop>(), awaits = List.filled(size, List<Int>())
  for scene, details in ride.scenes {
    cue = track.nearest(details.cue)
    var hold = cue, beyond = cue
    while sight.sees(hold, track.headings[hold], scene, door => calls[hold].has(door)) { hold -= 1 }

    while beyond < size {
      if not is_always_seen(track, sight, beyond, scene) {
        opening = calls[beyond].filter(door => calls[beyond - 1].has(door))
        through = sight.seen_through(beyond, track.headings[beyond], scene, opening)
        if through.is_empty() or is_always_seen(track, sight, cue, scene) { break }
        awaits[beyond].extend(through)
      }

      beyond += 1
    }

    props.push(Prop { hold, cue, linger: beyond - 1 })
  }

  crowd = Crowd.new(ride.boarding, seed, number)
  Model {
    ride,
    track,
    sight,
    calls,
    awaits,
    can_open: List.filled_by(doors.size, door => calls.any(called => called.has(door))),
    crowd,
    number,
    cars,
    props,
    doors,
    tally: Tally.new(props.size),
  }
}

// Whether it's in view from there through no door but those that the car is in.
fn is_always_seen(track: PlainTrack, sight: PlainSight, at: Int, scene: Int) -> Bool {
  sight.sees(at, track.headings[at], scene, door => sight.doors_at(at).has(door))
}

fn Model.tick(edit self) {
  for edit prop in @props {
    if prop.until == @now and prop.phase == :playing { prop.phase = :spent }
    if prop.until == @now and prop.phase == :resetting { prop.phase = :ready }
  }

  for edit door in @doors {
    if door.until == @now and door.swing == :opening { door.swing = :open }
    if door.until == @now and door.swing == :closing { door.swing = :shut }
  }

  // Every car decides before any of them moves.
  causes = List.filled_by(@cars.size, index => @cause(index))
  turns = List.filled_by(@cars.size, index => @next_turn(index, causes[index] is not none))
  for index, cause in causes {
    @cars[index].on_track_for = if @cars[index].position == 0 {
      1
    } else {
      @cars[index].on_track_for + 1
    }

    if @now < @cars[index].boards_until { continue }
    if cause is none and @cars[index].turned == 0 {
      @advance(index)
      continue
    }

    edit car = @cars[index]
    car.turned = turns[index]
    if cause is some(reason) and car.riders > 0 and car.hold is none { car.hold = (reason, @now) }
  }

  for door in 0..@doors.size { @work_door(door) }
  for scene in 0..@props.size { @work_scene(scene) }
  @now += 1
}

// `turned` is in ticks, and is negative for a turn against the clock.
fn Model.heading(self, position: Int, turned: Int) -> Int {
  @track.headings[position] + turned * @ride.turn_per_tick
}

fn Model.in_view(self, position: Int, scene: Int, turned: Int = 0) -> Bool {
  @sight.sees(position, @heading(position, turned), scene, door => @doors[door].swing != :shut)
}

fn Model.sees(self, car: Car, scene: Int) -> Bool {
  car.riders > 0 and @in_view(car.position, scene, car.turned)
}

fn Model.next_turn(self, index: Int, is_held: Bool) -> Int {
  car = @cars[index]
  scenes = List.filled_by(@props.size, scene => scene)
  is_watching = @props.any(prop => prop.phase == :playing and prop.car == index)
  should_look_away = is_held and car.riders > 0 and not is_watching and scenes.any(scene => {
    prop = @props[scene]
    is_own = prop.phase == :booked and prop.hold < car.position < prop.cue
    prop.phase != :ready and not is_own and @in_view(car.position, scene)
  })

  goal = if should_look_away { @blind_turn(car.position) } else { 0 }
  turned = car.turned + (goal - car.turned).sign()
  shows_reset =
    scenes.any(scene => @props[scene].phase == :resetting and @in_view(car.position, scene, turned))
  if shows_reset { car.turned } else { turned }
}

// The shortest turn, of up to half a circle, that passes no new scene and ends with none in view.
fn Model.blind_turn(self, position: Int) -> Int {
  at_first = @could_see(position, 0)
  for ticks in 1..=1800.ceil_div(@ride.turn_per_tick) {
    for way in [1, -1] {
      if not @could_see(position, way * ticks).is_empty() { continue }
      passed = List.filled_by(ticks, tick => @could_see(position, way * tick))
      if passed.all(scenes => scenes.all(scene => at_first.has(scene))) { return way * ticks }
    }
  }

  0
}

fn Model.could_see(self, position: Int, turned: Int) -> List<Int> {
  List
    .filled_by(@props.size, scene => scene)
    .filter(
      scene => @sight.sees(position, @heading(position, turned), scene, door => @can_open[door])
    )
}

fn Model.cause(self, index: Int) -> Cause? {
  car = @cars[index]
  if car.position == 0
      and car.riders > 0
      and @last_departure is some(tick)
      and @now - tick < @ride.dispatch_ticks {
    return :dispatch
  }

  size = @track.points.size
  next = (car.position + 1) % size
  ahead = @cars[(index - 1).floor_mod(@cars.size)]
  if not @track.has_room(car.position, ahead.position, @ride.gap_mm) { return :queue }
  for scene, prop in @props {
    if prop.linger == car.position and prop.phase == :playing and prop.car == index {
      return :linger(scene)
    }
  }

  for scene, prop in @props {
    if prop.hold == car.position and prop.phase != :ready { return :wait(scene) }
    if prop.phase == :resetting and (car.riders > 0 or next == 0) and @in_view(next, scene) {
      return :wait(scene)
    }
  }

  if car.riders > 0 and @awaits[next].any(door => @doors[door].swing is :shut | :closing) {
    return :door
  }

  if @sight.doors_at(next).any(door => @doors[door].swing != :open) { :door } else { none }
}

fn Model.advance(edit self, index: Int) {
  edit car = @cars[index]
  if car.hold.take() is some((cause, since)) {
    match cause {
      :dispatch => count(edit @tally.dispatches, @now - since)
      :queue => count(edit @tally.queues, @now - since)
      :door => count(edit @tally.doors, @now - since)
      :wait(scene) => count(edit @tally.scenes[scene].waits, @now - since)
      :linger(scene) => count(edit @tally.scenes[scene].lingers, @now - since)
    }
  }

  for scene in 0..@props.size {
    if car.riders > 0 and @props[scene].hold == car.position { @props[scene].phase = :booked }
    if car.riders > 0 and @props[scene].cue == car.position + 1 {
      until = @now + @ride.scenes[scene].play_ticks
      @props[scene] = Prop { ..@props[scene], phase: :playing, until, car: index }
      car.known.push(scene)
      @tally.scenes[scene].leaps += 1
    }
  }

  if car.position == 0 and car.riders > 0 { @last_departure = @now }
  car.position += 1
  @last_move = @now + 1
  if car.position == @track.points.size {
    @tally.riders += car.riders
    if car.riders > 0 {
      @tally.parties += 1
      @tally.ride_ticks += car.on_track_for
      @tally.longest_ride = max(@tally.longest_ride, car.on_track_for)
    }

    party = if @now < @ride.open_ticks {
      @crowd.next_party()
    } else {
      Party { riders: 0, ticks: @ride.boarding.usual.least }
    }

    car = Car { position: 0, riders: party.riders, boards_until: @now + 1 + party.ticks }
  }
}

fn count(edit holds: Holds, ticks: Int) {
  holds = Holds {
    count: holds.count + 1,
    ticks: holds.ticks + ticks,
    longest: max(holds.longest, ticks),
  }
}

fn Model.work_door(edit self, door: Int) {
  is_called = @cars.any(car => @calls[car.position].has(door))
  until = @now + @ride.door_ticks
  if @doors[door].swing == :open and not is_called {
    @doors[door] = Door { swing: :closing, until }
  }

  if @doors[door].swing == :shut and is_called {
    @doors[door] = Door { swing: :opening, until }
    for scene in 0..@props.size {
      if @props[scene].phase == :resetting and @cars.any(car => @sees(car, scene)) {
        @doors[door].swing = :shut
      }
    }
  }
}

fn Model.work_scene(edit self, scene: Int) {
  if @props[scene].phase is not :playing | :spent { return }
  var is_seen = false
  for index in 0..@cars.size {
    if not @sees(@cars[index], scene) { continue }
    is_seen = true
    if @cars[index].known.has(scene) { continue }
    @cars[index].known.push(scene)
    edit tally = @tally.scenes[scene]
    tally.spoiled += 1
    if tally.spoiled == 1 { tally.first_spoiled = When { evening: @number, tick: @now } }
  }

  if @props[scene].phase == :spent and not is_seen {
    @props[scene].phase = :resetting
    @props[scene].until = @now + @ride.scenes[scene].reset_ticks
  }
}
