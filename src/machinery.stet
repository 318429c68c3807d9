// The doors, in every lane. Each tick's work ends with the timers that run out as the next begins.
import ./belt { Cell }
import ./lanes { Lanes, all_lanes, both, either, lanes, no_lanes, without }
import ./plan { Mask, bit }
import ./wiring { Wiring, door_wires }

pub type Machinery {
  wiring: read Wiring,

  // A ring with a row for each tick of a swing, in which each door has the swings that began then.
  swings: List<Lanes>,
  swing_row: Int = 0,
}

// Returns it with its wires as an evening begins, when these doors are open.
pub fn Machinery.new(
  wiring: Wiring,
  edit wires: [Lanes],
  open: Mask,
  evenings: Lanes,
) -> Machinery {
  for door in wiring.doors {
    ajar = if open & bit(door.number) != 0 { evenings } else { no_lanes }
    wires[door.ajar()] = ajar
    wires[door.barred()] = without(all_lanes, ajar)
  }

  Machinery {
    wiring,
    swings: List.filled(wiring.doors.size * wiring.chart.ride.door_ticks, no_lanes),
  }
}

// The lanes in which some timer is running, or has just run out.
pub simd fn Machinery.busy(self) -> Lanes {
  var busy = no_lanes
  for swings in @swings { busy = either(busy, swings) }
  busy
}

// Whether the cell has a car once the cars have moved in this tick.
inline fn occupied(cell: Cell, wires: [Lanes], taps: [Lanes]) -> Lanes {
  (before, entering, leaving) = (wires[cell.wire], taps[cell.enter], taps[cell.leave])
  lanes(k => before[k] ^ entering[k] ^ leaving[k])
}

inline fn update(cell: Cell, edit wires: [Lanes], taps: [Lanes]) -> Lanes {
  after = occupied(cell, wires, taps)
  wires[cell.wire] = after
  after
}

data DoorState { barred: Lanes, ajar: Lanes, closing: Lanes }

// Returns the swings that it began.
inline fn DoorState.begin_swings(edit self, called: Lanes) -> Lanes {
  shutting = lanes(k => ~@barred[k] & ~called[k])
  opening = without(called, @ajar)
  @barred = either(@barred, shutting)
  @closing = either(@closing, shutting)
  @ajar = either(@ajar, opening)
  either(shutting, opening)
}

inline fn DoorState.finish(edit self, due: Lanes) {
  @barred = without(@barred, without(due, @closing))
  @ajar = without(@ajar, both(due, @closing))
  @closing = without(@closing, due)
}

pub simd fn Machinery.work_doors(edit self, edit wires: [Lanes], taps: [Lanes]) {
  doors = @wiring.doors[..]
  begun = @swing_row
  due = if begun + doors.size == @swings.size { 0 } else { begun + doors.size }
  @swing_row = due
  edit swings = @swings[..]
  for index, door in doors {
    var called = no_lanes
    for cell in door.calls { called = either(called, update(cell, edit wires, taps)) }
    edit own = wires[door.first..Int(door.first) + door_wires]
    var state = DoorState { barred: own[0], ajar: own[1], closing: own[2] }
    swings[begun + index] = state.begin_swings(called)
    state.finish(swings[due + index])
    (own[0], own[1], own[2]) = (state.barred, state.ajar, state.closing)
  }
}
