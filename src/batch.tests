import ./chart { Chart }
import ./plain_evening
import ./ride { Ride }
import ./samples { bride, extreme_chart, random_chart, two_room_chart }

// Returns the figures, once it has checked them against those of the evenings run one at a time.
fn checked_outcome(chart: Chart, seed: Int, first: Int, evenings: Size) -> Tally {
  var expected = Tally.new(chart.ride.scenes.size)
  for number in first..first + evenings { expected.add(evening.outcome(chart, seed, number)) }
  wiring = Wiring.of(chart)
  var batch = Batch.new(wiring, seed, first, evenings)
  expect batch.outcome() == expected
  expected
}

test "a batch comes out as its evenings do" (seed: u32, first: u8, count: u8) {
  _ = checked_outcome(random_chart(seed), seed, Int(first) + 1, count % 20 + 1)
}

test "every lane is its own evening" {
  tally = checked_outcome(random_chart(each(0..6)), 1, 1, lane_count)
  expect tally.evenings == lane_count
}

test "batches agree on every kind of trouble" {
  set_time_limit(120s)
  tallies = List.filled_by(700, seed => checked_outcome(random_chart(seed), seed, 1, 4))
  expect tallies.count(tally => tally.jams > 0) >= 10 and tallies.any(tally => 0 < tally.jams < 4)
  expect tallies.count(tally => tally.spoiled() > 0) >= 10
  expect tallies.count(tally => tally.doors.count > 0) >= 10
  expect tallies.count(tally => tally.scenes.any(scene => scene.waits.count > 0)) >= 10
  expect tallies.count(tally => tally.scenes.any(scene => scene.lingers.count > 0)) >= 10
}

test "a batch comes out as its evenings do, with extreme settings" (seed: u32, count: u8) {
  _ = checked_outcome(extreme_chart(seed), seed, 1, count % 10 + 1)
}

test "batches agree on many rides with extreme settings" {
  set_time_limit(120s)
  for seed in 0..200 { _ = checked_outcome(extreme_chart(seed), seed, 1, 3) }
}

test "a batch comes out exactly as in the plain version" (seed: u32) {
  chart = random_chart(seed)
  wiring = Wiring.of(chart)
  var batch = Batch.new(wiring, seed, 3, 2), expected = Tally.new(chart.ride.scenes.size)
  for number in [3, 4] {
    expected.add(plain_evening.outcome(chart.ride, seed, number))
  }

  expect batch.outcome() == expected
}

const rides = embed "../rides/"

test "batches agree on the sample rides" {
  set_time_limit(120s)
  for (_, bytes) in rides {
    chart = Chart.of(Ride { ..Ride.parse(bytes.utf8_lossy()), open_ticks: 12_000 })
    expect checked_outcome(chart, 1, 1, 20).queues.count > 0
  }
}

test "a party that has turned back doesn't watch a leap that's for the one behind" {
  // The station's queue reaches into the Bride's room, which has room for several cars.
  scene = bride.replace("play 2 reset 5", "play 6 reset 0.5")
  chart = two_room_chart("{scene}\ncars {each(11, 12)}\nboard 2\nslow 30% 10 to 40\nhours 0.2")
  expect checked_outcome(chart, 1, 1, 10).queues.count > 0
}

test "a hold is counted even if it ends as the batch does" {
  // The last party is held at the last position, and one of these lets it go in a block's last
  // tick.
  chart = two_room_chart("scene X ghost 2,1 cue 2,3 play 1 reset 1\ncars 1\nboard 1\nhours 0.01")
  expect chart.stagings[0].linger == chart.posts.size - 1
  for ticks in 400..400 + 256 {
    var ride = copy chart.ride
    ride.scenes[0].play_ticks = ticks
    expect checked_outcome(Chart.of(ride), 1, 1, 1).scenes[0].lingers.count == 1
  }
}
