// The doors and scenes, in every lane. Each tick's work ends with the timers that run out as the
// next begins.
import ./belt { Cell }
import ./lanes { Lanes, all_lanes, both, either, lanes, no_lanes, without }
import ./plan { Mask, bit }
import ./spoilers { Spoilers }
import ./wiring { Eye, Wiring, always, door_wires, prop_wires }

pub type Machinery {
  wiring: read Wiring,

  // A ring with a row for each tick of a swing, in which each door has the swings that began then.
  swings: List<Lanes>,
  swing_row: Int = 0,
  timers: List<Timers>,  // For each scene.
  rings: List<Lanes>,
  pub readonly spoilers: List<Spoilers>,  // For each scene.
}

// Returns it with its wires as an evening begins, when these doors are open.
pub fn Machinery.new(
  wiring: Wiring,
  edit wires: [Lanes],
  open: Mask,
  evenings: Lanes,
) -> Machinery {
  (wires[always], wires[always + 1]) = (all_lanes, all_lanes)
  for door in wiring.doors {
    ajar = if open & bit(door.number) != 0 { evenings } else { no_lanes }
    wires[door.line()] = ajar
    wires[door.barred()] = without(all_lanes, ajar)
  }

  var slots = 0, timers = List<Timers>()
  for scene in wiring.chart.ride.scenes {
    play = new_timer(edit slots, scene.play_ticks)
    timers.push(Timers { play, reset: new_timer(edit slots, scene.reset_ticks) })
  }

  Machinery {
    wiring,
    spoilers: List.filled(timers.size, Spoilers.new()),
    timers,
    rings: List.filled(slots, no_lanes),
    swings: List.filled(wiring.doors.size * wiring.chart.ride.door_ticks, no_lanes),
  }
}

// The lanes in which some timer is running, or has just run out.
pub simd fn Machinery.busy(self) -> Lanes {
  var busy = no_lanes
  for swings in @swings { busy = either(busy, swings) }
  for begun in @rings { busy = either(busy, begun) }
  busy
}

// Whether the cell has a car once the cars have moved in this tick.
inline fn occupied(cell: Cell, wires: [Lanes], taps: [Lanes]) -> Lanes {
  (before, entering, leaving) = (wires[cell.wire], taps[cell.enter], taps[cell.leave])
  lanes(k => before[k] ^ entering[k] ^ leaving[k])
}

inline fn update(cell: Cell, edit wires: [Lanes], taps: [Lanes]) -> Lanes {
  after = occupied(cell, wires, taps)
  wires[cell.wire] = after
  after
}

data DoorState { barred: Lanes, closing: Lanes, ajar: Lanes }

// Returns the swings that it began.
inline fn DoorState.begin_swings(edit self, called: Lanes, would_show_reset: Lanes) -> Lanes {
  shutting = lanes(k => ~@barred[k] & ~called[k])
  opening = lanes(k => called[k] & ~@ajar[k] & ~would_show_reset[k])
  @barred = either(@barred, shutting)
  @closing = either(@closing, shutting)
  @ajar = either(@ajar, opening)
  either(shutting, opening)
}

inline fn DoorState.finish(edit self, due: Lanes) {
  @barred = without(@barred, without(due, @closing))
  @ajar = without(@ajar, both(due, @closing))
  @closing = without(@closing, due)
}

pub simd fn Machinery.work_doors(edit self, edit wires: [Lanes], taps: [Lanes]) {
  doors = @wiring.doors[..]
  begun = @swing_row
  due = if begun + doors.size == @swings.size { 0 } else { begun + doors.size }
  @swing_row = due
  edit swings = @swings[..]
  for index, door in doors {
    var called = no_lanes, would_show_reset = no_lanes
    for cell in door.calls { called = either(called, update(cell, edit wires, taps)) }
    for risk in door.risks {
      var shown = both(occupied(risk.cell, wires, taps), wires[risk.resetting])
      for other in risk.other_doors { shown = both(shown, wires[other]) }
      would_show_reset = either(would_show_reset, shown)
    }

    edit own = wires[door.first..Int(door.first) + door_wires]
    var state = DoorState { barred: own[0], closing: own[1], ajar: own[2] }
    swings[begun + index] = state.begin_swings(called, would_show_reset)
    own[3] = state.ajar
    state.finish(swings[due + index])
    (own[0], own[1], own[2]) = (state.barred, state.closing, state.ajar)
  }

  for long in @wiring.long_lines {
    var next = all_lanes, moved = all_lanes
    for part in long.parts {
      (next, moved) = (both(next, wires[part]), both(moved, wires[part + 1]))
    }

    (wires[long.line], wires[long.line + 1]) = (next, moved)
  }
}

// A scene that's unready and in no other state is booked.
data PropState { unready: Lanes, playing: Lanes, spent: Lanes, resetting: Lanes }

// This is the only way for a reset to begin. Returns the lanes in which it began one.
inline fn PropState.begin_resets(edit self, seen: Lanes) -> Lanes {
  unseen = without(@spent, seen)
  @spent = both(@spent, seen)
  @resetting = either(@resetting, unseen)
  unseen
}

inline fn PropState.finish(edit self, played: Lanes, reset: Lanes) {
  @playing = without(@playing, played)
  @spent = either(@spent, played)
  @resetting = without(@resetting, reset)
  @unready = without(@unready, reset)
}

// A ring with a slot for each tick that it lasts.
data Timer { first: Int, end: Int, slot: Int }

// Starts it in these lanes, and returns those in which it runs out as the next tick begins.
inline fn Timer.run(edit self, edit rings: [Lanes], begun: Lanes) -> Lanes {
  rings[@slot] = begun
  @slot = if @slot + 1 == @end { @first } else { @slot + 1 }
  rings[@slot]
}

data Timers { play: Timer, reset: Timer }

fn new_timer(edit slots: Int, ticks: Int) -> Timer {
  slots += ticks
  Timer { first: slots - ticks, end: slots, slot: slots - ticks }
}

inline fn seen_by(eyes: [Eye], edit wires: [Lanes], taps: [Lanes]) -> Lanes {
  var seen = no_lanes
  for eye in eyes {
    seen = either(seen, both(update(eye.cell, edit wires, taps), wires[eye.line + 1]))
  }

  seen
}

pub simd fn Machinery.work_scenes(edit self, edit wires: [Lanes], taps: [Lanes], now: Int) {
  edit rings = @rings[..]
  for index, prop in @wiring.props {
    seen_early = seen_by(prop.early_eyes, edit wires, taps)
    seen = either(seen_early, seen_by(prop.late_eyes, edit wires, taps))
    cued = taps[prop.cue]
    edit own = wires[prop.first..Int(prop.first) + prop_wires]
    var state = PropState {
      unready: either(own[0], taps[prop.hold]),
      playing: either(own[1], cued),
      spent: own[2],
      resetting: own[3],
    }

    out = either(state.playing, state.spent)
    edit timers = @timers[index]
    unseen = state.begin_resets(seen)
    state.finish(timers.play.run(edit rings, cued), timers.reset.run(edit rings, unseen))
    (own[0], own[1], own[2], own[3]) = (state.unready, state.playing, state.spent, state.resetting)
    edit spoilers = @spoilers[index]
    if spoilers.any() or both(seen_early, out) != no_lanes {
      spoilers.count(prop, wires, taps, out, now)
    }
  }
}
