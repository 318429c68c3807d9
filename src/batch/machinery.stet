// The doors and scenes, in every lane. Each tick's work ends with the timers that run out as the
// next begins.
import ../chart { Chart }
import ../plan { Index, Mask, bit, each_bit, has, mask_bits }
import ./belt { Cell }
import ./lanes {
  Lane, Lanes, Word, all_lanes, any_of, both, either, is_in, is_on, lanes, no_lanes, without, words,
}
import ./sensor { Sensor, is_called }
import ./spoilers { Spoilers }
import ./traffic { Step, Traffic }
import ./wire { always, are_joined, join_lines, when_moved }
import ./wiring { Door, Eye, Prop, Wiring }

// A ring with a slot for each tick that it lasts, after the first.
data Timer { first: u32, end: u32, slot: u32 }

data Timers { play: Timer, reset: Timer }

pub type Machinery {
  pub readonly wiring: read Wiring,
  sensors: List<Sensor>,  // For each of the wiring's doors.
  pub readonly wires: List<Lanes>,

  // A copy of the wiring's. Its small lists lie among those that the first core writes in each
  // tick, so other cores that read them would slow that one down.
  props: List<Prop>,

  // Every door's swing is as long, so they share a ring, with a row for each slot.
  swings: List<Lanes>,
  swing_row: Int = 0,
  timers: List<Timers>,  // For each scene.
  rings: List<Lanes>,
  spoiled: Mask = 0,                      // The scenes that some lane has spoiled.
  pub readonly spoilers: List<Spoilers>,  // For each scene.
}
  claim are_joined(@wiring.long_lines, @wires)

  // In every lane, each door is in one state alone.
  claim every door: Index { has_one_state(@wires, door) }

pub spec fn Machinery.senses(self, cars: Traffic) -> Bool { all_sense(@sensors, @wiring, cars) }

spec fn all_sense(sensors: [Sensor], wiring: Wiring, cars: Traffic) -> Bool {
  sensors.size == wiring.doors.size and every i in 0..sensors.size {
    sensors[i].is_right(wiring.chart, wiring.doors[i].number, cars)
  }
}

// Each door that was fully open still is, if any of these cars calls it.
pub spec fn stay_open(chart: Chart, cars: Traffic, before: [Lanes], after: [Lanes]) -> Bool {
  every door: Index {
    every lane: Lane {
      if is_called(chart, door, cars, lane) and is_on(after, wire.barred(door), lane) {
        is_on(before, wire.barred(door), lane)
      }
    }
  }
}

// Returns it with its wires as an evening begins, when these doors are open.
pub fn Machinery.new(
  wiring: Wiring,
  open: Mask,
  evenings: Lanes,
  standing: [Lanes],
  cars: ProofOnly<Traffic>,
) -> Machinery {
  proved require cars.lap == wiring.chart.posts.size and cars.are_all_in(standing)
  claim identical(result.wiring, wiring) and result.senses(cars)
  claim every door: Index { starts_open(result.wires, door, open, evenings) }

  var sensors = List<Sensor>()
  for index, door in wiring.doors {
    invariant sensors.size == index and every i in 0..index {
      sensors[i].is_right(wiring.chart, wiring.doors[i].number, cars)
    }

    sensors.push(Sensor.new(wiring.chart, door.number, standing, cars))
  }

  var wires = List.filled(wiring.wires(), no_lanes)
  for door in 0..mask_bits {
    invariant every done in 0..door {
      has_one_state(wires, done) and starts_open(wires, done, open, evenings)
    }

    ajar = if open & bit(door) != 0 { evenings } else { no_lanes }
    shut = without(all_lanes, ajar)
    DoorState { barred: shut, unopened: shut, ajar }.write(edit wires, door)
  }

  (wires[always], wires[when_moved(always)]) = (all_lanes, all_lanes)
  join_lines(wiring.long_lines, edit wires)
  var slots: u32 = 0, timers = List<Timers>()
  for scene in wiring.chart.ride.scenes {
    play = new_timer(edit slots, scene.play_ticks)
    timers.push(Timers { play, reset: new_timer(edit slots, scene.reset_ticks) })
  }

  Machinery {
    wiring,
    sensors,
    wires,
    props: wiring.props,
    spoilers: List.filled(timers.size, Spoilers.new()),
    timers,
    rings: List.filled(slots, no_lanes),
    swings: List.filled(wiring.doors.size * (wiring.chart.ride.door_ticks - 1), no_lanes),
  }
}

pub spec fn starts_open(wires: [Lanes], door: Index, open: Mask, evenings: Lanes) -> Bool {
  every lane: Lane {
    not (has(open, door) and is_in(evenings, lane) and is_on(wires, wire.barred(door), lane))
  }
}

fn new_timer(edit slots: u32, ticks: Int) -> Timer {
  first = slots
  slots += u32(ticks - 1)
  Timer { first, end: slots, slot: first }
}

// Starts it in these lanes, and returns those in which it runs out as the next tick begins.
inline fn Timer.run(edit self, edit rings: [Lanes], begun: Lanes) -> Lanes {
  if @slot == @end { return begun }
  due = replace(edit rings[@slot], begun)
  @slot = if @slot + 1 == @end { @first } else { @slot + 1 }
  due
}

// The lanes in which some timer is running.
pub simd fn Machinery.busy(self) -> Lanes {
  either(any_of(@swings, begun => begun), any_of(@rings, begun => begun))
}

// Call this once the cars have moved. Returns the lanes in which a timer ran out.
pub simd fn Machinery.work(
  edit self,
  edit cells: [Lanes],
  taps: [Lanes],
  now: Int,
  step: ProofOnly<Step>,
) -> Lanes {
  proved require @senses(step.before) and step.is_shown_by(taps, @wiring.chart)
  claim @senses(step.after) and stay_open(@wiring.chart, step.after, old @wires, @wires)

  edit wires = @wires[..]
  (doors, props) = (@wiring.doors[..], @props[..])
  @swing_row = if @swing_row + doors.size >= @swings.size { 0 } else { @swing_row + doors.size }
  swung =
    work_doors(@wiring, edit @sensors, edit @swings[@swing_row..], edit wires, cells, taps, step)
  join_lines(@wiring.long_lines, edit wires)
  spec joined = wires
  (ended, spoiled) = work_scenes(props, edit @timers, edit @rings, edit wires, edit cells, taps)
  proof wire.scenes_leave_lines_joined(@wiring.long_lines, joined, wires)
  @spoiled |= spoiled
  each_bit(@spoiled, scene => {
    @spoilers[scene].count(props[scene], wires[wire.out(scene)], wires, cells, taps, now)
  })

  either(swung, ended)
}

type DoorState { barred: Lanes, unopened: Lanes, ajar: Lanes }
  claim is_one_state(@barred, @unopened, @ajar)

// Of the eight ways to set a door's three wires, these mean shut, opening, open and closing.
spec fn is_one_state(barred: Lanes, unopened: Lanes, ajar: Lanes) -> Bool {
  every lane: Lane {
    (is_in(barred, lane), is_in(unopened, lane), is_in(ajar, lane)) is (true, true, false)
      | (true, false, true)
      | (false, false, true)
      | (true, true, true)
  }
}

spec fn has_one_state(wires: [Lanes], door: Index) -> Bool {
  wires.size >= wire.first_long_line
    and is_one_state(wires[wire.barred(door)], wires[wire.unopened(door)], wires[wire.ajar(door)])
}

spec fn DoorState.closing(self, word: Word) -> u64 { @unopened[word] & @ajar[word] }

inline fn DoorState.read(wires: [Lanes], door: Index) -> DoorState {
  proved require has_one_state(wires, door)

  DoorState {
    barred: wires[wire.barred(door)],
    unopened: wires[wire.unopened(door)],
    ajar: wires[wire.ajar(door)],
  }
}

inline fn DoorState.write(self, edit wires: [Lanes], door: Index) {
  wires[wire.barred(door)] = @barred
  wires[wire.unopened(door)] = @unopened
  wires[wire.ajar(door)] = @ajar
}

// Returns the swings that it began.
inline fn DoorState.begin_swings(edit self, called: Lanes, would_show_reset: Lanes) -> Lanes {
  // An open door stays open while it's called, and a shut one stays shut if it would show a reset.
  claim every lane: Lane {
    if is_in(called, lane) { is_in(@barred, lane) == is_in(old @barred, lane) }
  }

  claim every k in 0..words { @closing(k) & called[k] == (old self).closing(k) & called[k] }
  claim every k in 0..words {
    @ajar[k] & would_show_reset[k] == (old @ajar)[k] & would_show_reset[k]
  }

  shutting = without(all_lanes, either(@barred, called))
  opening = without(called, either(@ajar, would_show_reset))
  @barred = either(@barred, shutting)
  @unopened = either(without(@unopened, opening), shutting)
  @ajar = either(@ajar, opening)
  either(shutting, opening)
}

inline fn DoorState.finish(edit self, due: Lanes) {
  claim every lane: Lane {
    if is_in(@barred, lane) { is_in(old @barred, lane) }
  }

  claim every k in 0..words { @closing(k) & ~(old self).closing(k) == 0 }

  @barred = without(@barred, without(due, @unopened))
  @ajar = without(@ajar, both(due, @unopened))
}

// Whether the cell has a car, now that the cars have moved, though it isn't up to date yet.
inline fn occupied(cell: Cell, cells: [Lanes], taps: [Lanes]) -> Lanes {
  (before, entering, leaving) = (cells[cell.number], taps[cell.enter], taps[cell.leave])
  lanes(k => before[k] ^ entering[k] ^ leaving[k])
}

// `swings` is empty if a swing takes just one tick. Returns the lanes in which one ended.
simd fn work_doors(
  wiring: Wiring,
  edit sensors: [Sensor],
  edit swings: [Lanes],
  edit wires: [Lanes],
  cells: [Lanes],
  taps: [Lanes],
  step: ProofOnly<Step>,
) -> Lanes {
  require wires.size >= wire.first_long_line
  proved require every door: Index { has_one_state(wires, door) }
  proved require all_sense(sensors, wiring, step.before) and step.is_shown_by(taps, wiring.chart)
  claim all_sense(sensors, wiring, step.after)
    and stay_open(wiring.chart, step.after, old wires, wires)
  claim every door: Index { has_one_state(wires, door) }
  claim wires[always] == (old wires)[always]
    and wires[when_moved(always)] == (old wires)[when_moved(always)]

  var ended = no_lanes
  for index, door in wiring.doors {
    invariant every number: Index { has_one_state(wires, number) }

    called = sensors[index].update(taps, proof_only(wiring.chart), proof_only(door.number), step)
    var would_show_reset = no_lanes
    for risk in door.risks {
      hidden = any_of(risk.other_doors, other => without(all_lanes, wires[other]))
      shown = both(occupied(risk.cell, cells, taps), wires[risk.resetting])
      would_show_reset = either(would_show_reset, without(shown, hidden))
    }

    var state = DoorState.read(wires, door.number)
    begun = state.begin_swings(called, would_show_reset)

    // Only an eye asks how a door was when it moved, and each eye that looks through one is a risk.
    if not door.risks.is_empty() { wires[when_moved(wire.ajar(door.number))] = state.ajar }
    due = if index < swings.size { replace(edit swings[index], begun) } else { begun }
    state.finish(due)
    state.write(edit wires, door.number)
    ended = either(ended, due)
  }

  ended
}

// A scene that's unready but neither out nor resetting is booked.
data PropState { unready: Lanes, playing: Lanes, out: Lanes, resetting: Lanes }

// These two take just the scene's own wires, which lie in the order of the fields. Finding each by
// its number would make a batch about 1% slower.
inline fn PropState.read(own: [Lanes]) -> PropState {
  [unready, playing, out, resetting] = own else panic("a scene has four wires")
  PropState { unready, playing, out, resetting }
}

inline fn PropState.write(self, edit own: [Lanes]) {
  (own[0], own[1], own[2], own[3]) = (@unready, @playing, @out, @resetting)
}

// Takes the lanes in which a party has passed the scene's hold, and those in which one is at its
// cue.
inline fn PropState.book_and_play(edit self, booked: Lanes, cued: Lanes) {
  @unready = either(@unready, booked)
  @playing = either(@playing, cued)
  @out = either(@out, cued)
}

// This is the only way for a reset to begin. Returns the lanes in which it began one.
inline fn PropState.begin_resets(edit self, seen: Lanes) -> Lanes {
  claim every k in 0..words { result[k] == (old @out)[k] & ~(old @playing)[k] & ~seen[k] }
  claim every k in 0..words { @resetting[k] == (old @resetting)[k] | result[k] }

  // No ghost that's seen starts to creep back, and no leap is cut short.
  claim every k in 0..words { @resetting[k] & seen[k] == (old @resetting)[k] & seen[k] }
  claim every k in 0..words { @out[k] & @playing[k] == (old @out)[k] & (old @playing)[k] }

  unseen = lanes(k => @out[k] & ~@playing[k] & ~seen[k])
  @out = without(@out, unseen)
  @resetting = either(@resetting, unseen)
  unseen
}

inline fn PropState.finish(edit self, played: Lanes, reset: Lanes) {
  claim every k in 0..words { @resetting[k] & ~(old @resetting)[k] == 0 }

  @playing = without(@playing, played)
  @resetting = without(@resetting, reset)
  @unready = without(@unready, reset)
}

inline fn seen_by(eyes: [Eye], wires: [Lanes], edit cells: [Lanes], taps: [Lanes]) -> Lanes {
  var seen = no_lanes
  for eye in eyes {
    seen = either(seen, both(eye.span.update(edit cells, taps), wires[when_moved(eye.line)]))
  }

  seen
}

// Returns the lanes in which a play or a reset ended, and the scenes that are seen out too soon.
inline fn work_scenes(
  props: [Prop],
  edit all_timers: [Timers],
  edit rings: [Lanes],
  edit wires: [Lanes],
  edit cells: [Lanes],
  taps: [Lanes],
) -> (Lanes, Mask) {
  require all_timers.size == props.size, props.size <= mask_bits, wires.size >= wire.first_long_line
  claim wire.differ_only_in_scenes(old wires, wires)

  var ended = no_lanes, spoiled: Mask = 0
  for index, prop in props {
    cued = taps[prop.cue]
    seen_early = seen_by(prop.early_eyes, wires, edit cells, taps)
    seen = either(seen_early, seen_by(prop.late_eyes, wires, edit cells, taps))
    edit own = wires[wire.unready(index)..=wire.resetting(index)]
    var state = PropState.read(own)
    state.book_and_play(taps[prop.hold], cued)
    if not prop.early_eyes.is_empty() and both(seen_early, state.out) != no_lanes {
      spoiled |= bit(index)
    }

    edit timers = all_timers[index]
    played = timers.play.run(edit rings, cued)
    reset = timers.reset.run(edit rings, state.begin_resets(seen))
    state.finish(played, reset)
    state.write(edit own)
    ended = either(ended, either(played, reset))
  }

  (ended, spoiled)
}
