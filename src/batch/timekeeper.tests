import random
import ../samples { two_room_text }
import ./lanes { add_lane, lane_count }

test "each party is timed, however many are on the track" (seed: u32) {
  ride = Ride.parse(two_room_text("cars {each(1, 2, 5)}\nboard {each("0.1", "0.7", "4")}"))
  var rng = random.new(seed), timekeeper = Timekeeper.new(ride, lane_count), times = List<Int>()
  ticks = rng.between(1, 600)
  var leaving = List.filled(ticks, no_lanes), arriving = List.filled(ticks, no_lanes)
  for lane in rng.sample(List.filled_by(lane_count, lane => lane), 3) {
    // The cars take turns at the station, some of them as fast as can be. The last never get back.
    var left = List<Int>(), now = rng.below(5)
    while now < ticks {
      if left.size >= ride.cars {
        add_lane(edit arriving[now], lane)
        times.push(now + 1 - left[left.size - ride.cars])
      }

      now += 1 + ride.boarding.usual.least + rng.below(1 + rng.below(5))
      if now < ticks { add_lane(edit leaving[now], lane) }
      left.push(now)
      now += 1 + rng.below(1 + rng.below(5))
    }
  }

  for tick in 0..ticks { timekeeper.record(leaving[tick], arriving[tick]) }
  var tally = Tally.new(0)
  timekeeper.report(edit tally)
  expect (tally.ride_ticks, tally.longest_ride) == (times.sum(), times.max() else 0)
}
