import ./samples { random_chart }
import ./tally { Holds }

test "a season's figures are those of its evenings" (seed: u16, count: u8) {
  chart = random_chart(seed)
  each_one = List.filled_by(count % 100 + 1, index => evening.outcome(chart, seed, index + 1))
  total = run(chart, seed, each_one.size, 1 + seed % 4)
  riders = each_one.map(one => one.riders)
  expect (total.evenings, total.riders) == (each_one.size, riders.sum())
  expect total.fewest_riders == riders.min() and total.most_riders == riders.max()
  expect total.parties == each_one.sum(one => one.parties)
  expect total.ride_ticks == each_one.sum(one => one.ride_ticks)
  expect total.longest_ride == each_one.map(one => one.longest_ride).max()
  expect total.jams == each_one.sum(one => one.jams)
  expect total.first_jam == each_one.filter_map(one => one.first_jam).first()
  expect total.queues == summed(each_one.map(one => one.queues))
  expect total.doors == summed(each_one.map(one => one.doors))
  for index, scene in total.scenes {
    parts = each_one.map(one => one.scenes[index])
    expect (scene.leaps, scene.spoiled) == (parts.sum(p => p.leaps), parts.sum(p => p.spoiled))
    expect scene.first_spoiled == parts.filter_map(p => p.first_spoiled).first()
    expect scene.waits == summed(parts.map(p => p.waits))
    expect scene.lingers == summed(parts.map(p => p.lingers))
  }
}

test "a season comes out the same in batches" {
  set_time_limit(120s)
  (seed, evenings, cores) = each(
    (1, 1, 4),
    (2, lane_count, 1),
    (3, lane_count + 1, 3),
    (4, 2 * lane_count + 7, 2),
    (5, 4 * lane_count + 1, 2),
  )
  chart = random_chart(seed)
  expect run_batches(Wiring.of(chart), seed, evenings, cores) == run_singly(chart, seed, evenings)
}

fn summed(holds: [Holds]) -> Holds {
  Holds {
    count: holds.sum(part => part.count),
    ticks: holds.sum(part => part.ticks),
    longest: holds.map(part => part.longest).max() else 0,
  }
}
