import ./chart { Chart }
import ./ride { Ride }
import ./samples { random_chart }

// Returns the figures, once it has checked them against those of the evenings run one at a time.
fn checked_outcome(chart: Chart, seed: Int, first: Int, evenings: Size) -> Tally {
  var expected = Tally.new(chart.ride.scenes.size)
  for number in first..first + evenings { expected.add(evening.outcome(chart, seed, number)) }
  expect outcome(Wiring.of(chart), seed, first, evenings) == expected
  expected
}

fn without_scenes(chart: Chart) -> Chart { Chart.of(Ride { ..chart.ride, scenes: [] }) }

test "a batch comes out as its evenings do" (seed: u32, first: u8, count: u8) {
  _ = checked_outcome(without_scenes(random_chart(seed)), seed, Int(first) + 1, count % 20 + 1)
}

test "every lane is its own evening" {
  tally = checked_outcome(without_scenes(random_chart(each(0..6))), 1, 1, lane_count)
  expect tally.parties > 0
}
