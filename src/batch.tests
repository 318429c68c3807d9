import ./chart { Chart }
import ./samples { random_chart }

// Returns the figures, once it has checked them against those of the evenings run one at a time.
fn checked_outcome(chart: Chart, seed: Int, first: Int, evenings: Size) -> Tally {
  var expected = Tally.new(chart.ride.scenes.size)
  for number in first..first + evenings { expected.add(evening.outcome(chart, seed, number)) }
  wiring = Wiring.of(chart)
  var batch = Batch.new(wiring, seed, first, evenings)
  expect batch.outcome() == expected
  expected
}

test "a batch comes out as its evenings do" (seed: u32, first: u8, count: u8) {
  _ = checked_outcome(random_chart(seed), seed, Int(first) + 1, count % 20 + 1)
}

test "every lane is its own evening" {
  tally = checked_outcome(random_chart(each(0..6)), 1, 1, lane_count)
  expect tally.evenings == lane_count
}

test "batches agree on every kind of trouble" {
  set_time_limit(120s)
  tallies = List.filled_by(700, seed => checked_outcome(random_chart(seed), seed, 1, 4))
  expect tallies.count(tally => tally.jams > 0) >= 10 and tallies.any(tally => 0 < tally.jams < 4)
  expect tallies.count(tally => tally.spoiled() > 0) >= 10
  expect tallies.count(tally => tally.doors.count > 0) >= 10
  expect tallies.count(tally => tally.scenes.any(scene => scene.waits.count > 0)) >= 10
  expect tallies.count(tally => tally.scenes.any(scene => scene.lingers.count > 0)) >= 10
}
