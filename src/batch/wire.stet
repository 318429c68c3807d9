// Each fact about a door, a scene or a sightline is a wire, which has a bit for each lane. A wire's
// number says what it means, whatever the ride. Only machinery.stet changes them.
import ../plan { Index, Mask, has, is_within, mask_bits, pop_bit, within_by_bits }
import ./lanes { Lane, Lanes, all_lanes, both, is_in, is_on }

// An index into a batch's wires.
pub type Wire = u32

// A sightline has two wires, and goes by the first. That one says whether its doors are all ajar as
// a tick begins. The second says whether they were when the doors last moved.
pub inline fn when_moved(line: Wire) -> Int { Int(line) + 1 }

// The sightline that has no doors.
pub const always: Wire = 0

// The door isn't fully open.
pub inline fn barred(door: Index) -> Wire { u32(2 + 4 * door) }

// The door is shut or closing.
pub inline fn unopened(door: Index) -> Wire { barred(door) + 1 }

// The sightline through just this door.
pub inline fn ajar(door: Index) -> Wire { barred(door) + 2 }

pub inline fn unready(scene: Index) -> Wire { u32(2 + 4 * mask_bits + 4 * scene) }

pub inline fn playing(scene: Index) -> Wire { unready(scene) + 1 }

pub inline fn out(scene: Index) -> Wire { unready(scene) + 2 }

pub inline fn resetting(scene: Index) -> Wire { unready(scene) + 3 }

// The sightlines through several doors come last.
pub const first_long_line = 2 + 8 * mask_bits

// How many wires a batch has, if its sightlines through several doors are these.
pub fn count(long_lines: [Mask]) -> Int { first_long_line + 2 * long_lines.size }

// The doors that are ajar in one lane.
pub spec fn ajar_in(wires: [Lanes], lane: Lane) -> Mask { ajar_below(wires, lane, mask_bits) }

spec fn ajar_below(wires: [Lanes], lane: Lane, end: Int) -> Mask {
  require 0 <= end <= mask_bits
  decreases end
  claim every door: Index {
    has(result, door) == (door < end and is_on(wires, ajar(door), lane))
  }

  if end == 0 { return 0 }
  with_bit(ajar_below(wires, lane, end - 1), end - 1, is_on(wires, ajar(end - 1), lane))
}

spec fn with_bit(mask: Mask, index: Index, is_set: Bool) -> Mask {
  claim every i in 0..64 { has(result, i) == (has(mask, i) or (is_set and i == index)) } by bits

  if is_set { mask | (u64(1) <<% index) } else { mask }
}

spec fn is_clear(wires: [Lanes], doors: Mask, lane: Lane) -> Bool {
  every door: Index {
    if has(doors, door) { is_on(wires, ajar(door), lane) }
  }
}

spec fn was_clear(wires: [Lanes], doors: Mask, lane: Lane) -> Bool {
  every door: Index {
    if has(doors, door) { is_on(wires, when_moved(ajar(door)), lane) }
  }
}

// Each sightline's wires agree with those of its doors.
pub spec fn are_joined(long_lines: [Mask], wires: [Lanes]) -> Bool {
  wires.size >= first_long_line
    and wires[always] == all_lanes
    and wires[when_moved(always)] == all_lanes
    and every index, doors in long_lines { is_joined(wires, index, doors, wires) }
}

// Here and in `join_lines`, a long line's two wires are bare sums. To pass one to `when_moved`, a
// proof would have to show that it fits a Wire, and the loop would have to guard that.
spec fn is_joined(wires: [Lanes], index: Int, doors: Mask, door_wires: [Lanes]) -> Bool {
  every lane: Lane {
    is_on(wires, first_long_line + 2 * index, lane) == is_clear(door_wires, doors, lane)
      and is_on(wires, first_long_line + 2 * index + 1, lane) == was_clear(door_wires, doors, lane)
  }
}

// Call this once the doors have moved.
pub inline fn join_lines(long_lines: [Mask], edit wires: [Lanes]) {
  require wires.size >= first_long_line
  proved require wires[always] == all_lanes and wires[when_moved(always)] == all_lanes
  claim every w in 0..first_long_line { wires[w] == (old wires)[w] }
  claim are_joined(long_lines, wires)

  for index, doors in long_lines {
    line = first_long_line + 2 * index
    (now, earlier) = clear_lanes(wires, doors)
    (wires[line], wires[line + 1]) = (now, earlier)
  }
}

inline fn clear_lanes(wires: [Lanes], doors: Mask) -> (Lanes, Lanes) {
  claim every lane: Lane { is_in(result.0, lane) == is_clear(wires, doors, lane) }
  claim every lane: Lane { is_in(result.1, lane) == was_clear(wires, doors, lane) }

  var now = all_lanes, earlier = all_lanes, rest = doors
  while rest != 0 {
    invariant every lane: Lane {
      (is_in(now, lane) and is_clear(wires, rest, lane)) == is_clear(wires, doors, lane)
    }

    invariant every lane: Lane {
      (is_in(earlier, lane) and was_clear(wires, rest, lane)) == was_clear(wires, doors, lane)
    }

    line = ajar(pop_bit(edit rest))
    (now, earlier) = (both(now, wires[line]), both(earlier, wires[when_moved(line)]))
  }

  (now, earlier)
}

// Returns the first wire of the sightline through these doors.
pub fn line_through(long_lines: [Mask], doors: Mask) -> Wire {
  claim is_line_through(long_lines, result, doors)

  if doors == 0 { return always }
  var others = doors
  door = pop_bit(edit others)
  if others == 0 { return ajar(door) }
  index = long_lines.find(doors) else panic("every line is wired")
  u32(first_long_line + 2 * index)
}

pub spec fn is_line_through(long_lines: [Mask], line: Wire, doors: Mask) -> Bool {
  (line == always and doors == 0)
    or (any door: Index {
      line == ajar(door) and every i: Index { has(doors, i) == (i == door) }
    })
    or any index, each in long_lines { line == first_long_line + 2 * index and each == doors }
}

pub proof fn a_line_is_on_while_its_doors_are_ajar(
  long_lines: [Mask],
  line: Wire,
  doors: Mask,
  wires: [Lanes],
  lane: Lane,
) {
  require are_joined(long_lines, wires), is_line_through(long_lines, line, doors)
  claim is_on(wires, line, lane) == is_within(doors, ajar_in(wires, lane))

  within_by_bits(doors, ajar_in(wires, lane))
  prove is_on(wires, line, lane) == is_clear(wires, doors, lane)
}

pub spec fn differ_only_in_scenes(a: [Lanes], b: [Lanes]) -> Bool {
  a.size == b.size and every w in 0..a.size { unready(0) <= w < first_long_line or a[w] == b[w] }
}

pub proof fn scenes_leave_lines_joined(long_lines: [Mask], before: [Lanes], after: [Lanes]) {
  require are_joined(long_lines, before), differ_only_in_scenes(before, after)
  claim are_joined(long_lines, after)
}
