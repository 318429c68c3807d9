import random
import ./lanes { add_lane, lane_count }

test "holds are timed as a counter for each lane would time them" (seed: u32, scale: u8) {
  var rng = random.new(seed), stopwatch = Stopwatch.new(), holds = Holds {}, expected = Holds {}
  ticks = block_ticks * rng.between(1, 20)
  var stopped = List.filled(ticks, no_lanes), standing = List.filled(ticks, no_lanes)
  for lane in rng.sample(List.filled_by(lane_count, lane => lane), rng.between(1, 4)) {
    var start = rng.below(100)
    while start < ticks {
      // Some of the holds have another cause, and the last may never end.
      (length, is_ours) = (rng.between(1, 1 + scale), rng.below(4) > 0)
      if is_ours { add_lane(edit stopped[start], lane) }
      for tick in start + 1..min(start + length + 1, ticks) { add_lane(edit standing[tick], lane) }
      if is_ours and start + length + 1 < ticks {
        expected.add(Holds { count: 1, ticks: length, longest: length })
      }

      start += length + 2 + rng.below(1 + rng.below(100))
    }
  }

  for tick in 0..ticks {
    stopwatch.mark(tick % block_ticks, stopped[tick], standing[tick])
    if (tick + 1) % block_ticks == 0 { stopwatch.add_block(edit holds) }
  }

  stopwatch.forget_unfinished(edit holds)
  expect holds == expected
}
