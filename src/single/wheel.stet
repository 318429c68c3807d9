// A timing wheel: a ring with a slot for each of the coming ticks, which says what's due then.
import ../plan { Mask, bit }

pub const no_car = -1

// The cars that are due form a list, which goes on through the wheel's links.
pub data Due { first_car: Int = no_car, scenes: Mask = 0, doors: Mask = 0 }

pub type Wheel {
  slots: List<Due>,   // Their number is a power of two, and at least 64.
  in_use: List<u64>,  // A bit for each slot, so that idle ticks are skipped 64 at a time.
  links: List<Int>,
}

// Nothing may be booked more than `horizon` ticks ahead, and a car only for one tick at a time.
pub fn Wheel.new(horizon: Int, cars: Size) -> Wheel {
  var size = 64
  while size <= horizon { size *= 2 }
  Wheel {
    slots: List.filled(size, Due {}),
    in_use: List.filled(size / 64, u64(0)),
    links: List.filled(cars, no_car),
  }
}

// Makes a tick due, even if nothing is added to it, and returns its slot's index.
pub inline fn Wheel.mark(edit self, tick: Int) -> Int {
  slot = tick & (@slots.size - 1)
  @in_use[slot >> 6] |= bit(slot & 63)
  slot
}

pub inline fn Wheel.add_car(edit self, tick: Int, car: Int) {
  slot = @mark(tick)
  @links[car] = replace(edit @slots[slot].first_car, car)
}

pub fn Wheel.add_scenes(edit self, tick: Int, scenes: Mask) {
  slot = @mark(tick)
  @slots[slot].scenes |= scenes
}

pub fn Wheel.add_doors(edit self, tick: Int, doors: Mask) {
  slot = @mark(tick)
  @slots[slot].doors |= doors
}

// Ask for this before the car is added again.
pub inline fn Wheel.car_after(self, car: Int) -> Int { @links[car] }

// Returns the first tick, from this one on, at which anything is due.
pub inline fn Wheel.next_due(self, from: Int) -> Int? {
  var tick = from
  while tick < from + @slots.size {
    slot = tick & (@slots.size - 1)
    coming = @in_use[slot >> 6] >> (slot & 63)
    if coming != 0 { return tick + coming.trailing_zeros() }
    tick = (tick | 63) + 1
  }

  none
}

pub inline fn Wheel.remove(edit self, tick: Int) -> Due {
  slot = tick & (@slots.size - 1)
  @in_use[slot >> 6] &= ~bit(slot & 63)
  replace(edit @slots[slot], Due {})
}
