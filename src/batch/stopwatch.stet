// Times the holds that one obstacle causes at one position, in every lane.
//
// Each tick marks the lanes in which a car is being held, from the tick that stops it to the one in
// which it goes on. So a hold is a run of marks, one longer than itself. The marks are only logged,
// and are added up a block of ticks at a time, which takes a few instructions for each tick.
import ../tally { Holds }
import ./lanes {
  Census, Lanes, all_lanes, both, either, lanes, no_lanes, size_of, toggled, without,
}

// A count of up to a block has this many bits.
const count_bits = 6
pub const block_ticks = 1 << (count_bits - 1)

pub type Beat = Int where 0 <= it < block_ticks  // A tick's place in its block.

// A number for each lane is kept as a set of lanes for each of its bits, lowest first.
type Count = [Lanes; count_bits]

pub type Stopwatch {
  log: List<Lanes>,   // This block's marks, and the rest of the last one's. It's empty while idle.
  ages: List<Lanes>,  // How many marks each unfinished hold had before this block.
}

pub fn Stopwatch.new() -> Stopwatch { Stopwatch { log: [], ages: [] } }

// Call this in every tick. `standing` has the cars that didn't move in the last one, for any cause.
pub inline fn Stopwatch.mark(edit self, beat: Beat, stopped: Lanes, standing: Lanes) {
  if @log.is_empty() {
    if stopped == no_lanes { return }
    @wind()
  }

  edit log = @log[..block_ticks]
  log[beat] = either(stopped, both(standing, log[(beat + block_ticks - 1) % block_ticks]))
}

pub fn Stopwatch.is_running(self) -> Bool { not @log.is_empty() }

fn Stopwatch.wind(edit self) {
  @log = List.filled(block_ticks, no_lanes)
  @ages = List.filled(count_bits, no_lanes)
}

// Call this after each block. The ticks of holds that haven't ended are counted too.
pub simd fn Stopwatch.add_block(edit self, edit holds: Holds) {
  if @log.is_empty() { return }
  log = @log[..block_ticks]
  var carried = no_lanes
  for plane in @ages { carried = either(carried, plane) }

  // `leading` and `trailing` count the marks that each lane has in a row at the block's two ends.
  var marks = Census.new(), ends = Census.new(), before = carried
  var unbroken = carried, leading: Count = [no_lanes; count_bits]
  for beat in 0..block_ticks {
    marks.add(log[beat])
    ends.add(without(before, log[beat]))
    before = log[beat]
    unbroken = both(unbroken, before)
    count_up_to(edit leading, beat + 1, unbroken)
  }

  var lasting = all_lanes, trailing: Count = [no_lanes; count_bits]
  for back in 0..block_ticks {
    lasting = both(lasting, log[block_ticks - 1 - back])
    count_up_to(edit trailing, back + 1, lasting)
  }

  holds.count += ends.total()
  holds.ticks += marks.total() - ends.total()
  while has_whole_run(log, holds.longest + 2) { holds.longest += 1 }
  add(edit @ages, leading)
  ended = without(carried, unbroken)
  if both(ended, above(@ages, holds.longest + 1)) != no_lanes {
    holds.longest = greatest(@ages, ended) - 1
  }

  for edit plane in @ages { plane = both(plane, unbroken) }
  for index in 0..count_bits {
    @ages[index] = either(@ages[index], without(trailing[index], unbroken))
  }

  if marks.total() == 0 { @log = [] }
}

// Takes back the ticks of the holds that a jam has made endless. Call it after a whole block.
pub fn Stopwatch.forget_unfinished(self, edit holds: Holds) {
  for index, plane in @ages { holds.ticks -= size_of(plane) << index }
}

// Takes these lanes' counts from `number - 1` to `number`.
inline fn count_up_to(edit count: Count, number: Int, set: Lanes) {
  for index in 0..count_bits {
    if number % (1 << index) == 0 { count[index] = toggled(count[index], set) }
  }
}

inline fn add(edit numbers: List<Lanes>, count: Count) {
  var carry = no_lanes
  for index in 0..count_bits {
    (a, b) = (numbers[index], count[index])
    numbers[index] = lanes(k => a[k] ^ b[k] ^ carry[k])
    carry = lanes(k => (a[k] & b[k]) | (carry[k] & (a[k] ^ b[k])))
  }

  for edit plane in numbers[count_bits..] {
    (plane, carry) = (toggled(plane, carry), both(plane, carry))
  }

  if carry != no_lanes { numbers.push(carry) }
}

// Returns the lanes whose number is more than the limit.
inline fn above(numbers: [Lanes], limit: Int) -> Lanes {
  var found = no_lanes, rest = limit
  for plane in numbers {
    found = if rest & 1 == 1 { both(found, plane) } else { either(found, plane) }
    rest >>= 1
  }

  if rest == 0 { found } else { no_lanes }
}

fn greatest(numbers: [Lanes], among: Lanes) -> Int {
  var leaders = among, number = 0
  for index, plane in reverse numbers {
    if both(leaders, plane) == no_lanes { continue }
    leaders = both(leaders, plane)
    number += 1 << index
  }

  number
}

// Says whether some lane has this many marks in a row, and then a tick with none.
inline fn has_whole_run(log: [Lanes], length: Int) -> Bool {
  var found = no_lanes
  for end in length..log.size {
    var run = without(all_lanes, log[end])
    for marks in log[end - length..end] { run = both(run, marks) }
    found = either(found, run)
  }

  found != no_lanes
}
