// A set of evenings that run side by side, with a bit for each. One AND then asks a question of all
// of them, in a single vector instruction where the processor has one that wide.
import ../plan { bit, has }

pub const words = 8
pub const lane_count = 64 * words

pub type Lanes = [u64; words]
pub type Lane = Int where 0 <= it < lane_count
pub type Word = Int where 0 <= it < words

pub const no_lanes: Lanes = [u64(0); words]
pub const all_lanes: Lanes = [u64.max_value(); words]

pub spec fn is_in(set: Lanes, lane: Lane) -> Bool {
  opaque

  claim if set == no_lanes { not result }
  claim if set == all_lanes { result }

  has(set[lane / 64], lane % 64)
}

pub spec fn is_on(sets: [Lanes], index: Int, lane: Lane) -> Bool {
  0 <= index < sets.size and is_in(sets[index], lane)
}

// Makes a set a word at a time, as in `lanes(k => a[k] & ~b[k])`.
pub inline fn lanes(word: fn(Word) -> u64) -> Lanes {
  var made = no_lanes
  for k in 0..words { made[k] = word(k) }
  made
}

pub inline fn both(a: Lanes, b: Lanes) -> Lanes {
  claim every lane: Lane { is_in(result, lane) == (is_in(a, lane) and is_in(b, lane)) }

  lanes(k => a[k] & b[k])
}

pub inline fn either(a: Lanes, b: Lanes) -> Lanes {
  claim every lane: Lane { is_in(result, lane) == (is_in(a, lane) or is_in(b, lane)) }

  lanes(k => a[k] | b[k])
}

pub inline fn without(a: Lanes, b: Lanes) -> Lanes {
  claim every lane: Lane {
    is_in(result, lane) == (is_in(a, lane) and not is_in(b, lane))
  }

  lanes(k => a[k] & ~b[k])
}

pub inline fn toggled(a: Lanes, b: Lanes) -> Lanes {
  claim every lane: Lane { is_in(result, lane) == (is_in(a, lane) != is_in(b, lane)) }

  lanes(k => a[k] ^ b[k])
}

// Unites the sets of a few items. As a `for`, it would be unrolled, which only suits a long list.
pub inline fn any_of<T: Any>(items: [T], set_of: fn(T) -> Lanes) -> Lanes {
  var found = no_lanes, rest = items
  while not rest.is_empty() {
    found = either(found, set_of(rest[0]))
    rest = rest[1..]
  }

  found
}

// The lanes from 0 up to `count`, which is left out.
pub fn first_lanes(count: Int) -> Lanes {
  lanes(k => if count >= 64 * (k + 1) { u64.max_value() } else { bit(max(count - 64 * k, 0)) - 1 })
}

pub inline fn add_lane(edit set: Lanes, lane: Int) { set[lane >> 6] |= bit(lane & 63) }

pub inline fn set_lane(edit set: Lanes, lane: Int, is_in: Bool) {
  set[lane >> 6] = (set[lane >> 6] & ~bit(lane & 63)) | (u64(Int(is_in)) << (lane & 63))
}

pub inline fn has_lane(set: Lanes, lane: Int) -> Bool { set[lane >> 6] & bit(lane & 63) != 0 }

pub inline fn lowest_lane(set: Lanes) -> Int? {
  if set == no_lanes { return none }
  k = try set.find_where(word => word != 0)
  64 * k + set[k].trailing_zeros()
}

// Counts the members of many sets. It keeps a sum for each word, so that adding is one instruction.
pub type Census { sums: [u64; words] }

pub inline fn Census.new() -> Census { Census { sums: no_lanes } }

// A sum grows by at most 64 a call, so no run is long enough for it to wrap.
pub inline fn Census.add(edit self, set: Lanes) {
  for k in 0..words { @sums[k] +%= u64(set[k].count_ones()) }
}

pub inline fn Census.total(self) -> Int {
  var total: u64 = 0
  for k in 0..words { total +%= @sums[k] }
  Int(total)
}

pub inline fn size_of(set: Lanes) -> Int {
  var census = Census.new()
  census.add(set)
  census.total()
}
