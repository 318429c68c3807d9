import ./ride { Ride }
import ./samples { bride, jamming, random_chart, two_room_chart }

test "a season's figures are those of its evenings" (seed: u16, count: u8) {
  chart = random_chart(seed)
  each_one = List.filled_by(count % 100 + 1, index => evening.outcome(chart, seed, index + 1))
  total = run(chart, seed, each_one.size, 1 + seed % 4)
  riders = each_one.map(one => one.riders)
  expect (total.evenings, total.riders) == (each_one.size, riders.sum())
  expect total.fewest_riders == riders.min() and total.most_riders == riders.max()
  expect total.parties == each_one.sum(one => one.parties)
  expect total.ride_ticks == each_one.sum(one => one.ride_ticks)
  expect total.longest_ride == each_one.map(one => one.longest_ride).max()
  expect total.jams == each_one.sum(one => one.jams)
  expect total.first_jam == each_one.filter_map(one => one.first_jam).first()
  expect total.queues == summed(each_one.map(one => one.queues))
  expect total.doors == summed(each_one.map(one => one.doors))
  for index, scene in total.scenes {
    parts = each_one.map(one => one.scenes[index])
    expect (scene.leaps, scene.spoiled) == (parts.sum(p => p.leaps), parts.sum(p => p.spoiled))
    expect scene.first_spoiled == parts.filter_map(p => p.first_spoiled).first()
    expect scene.waits == summed(parts.map(p => p.waits))
    expect scene.lingers == summed(parts.map(p => p.lingers))
  }
}

test "a season comes out the same in batches" {
  set_time_limit(120s)
  (seed, evenings, cores) = each(
    (1, 1, 4),
    (2, lane_count, 1),
    (3, lane_count + 1, 3),
    (4, 2 * lane_count + 7, 2),
    (5, 4 * lane_count + 1, 2),
  )
  chart = random_chart(seed)
  expect run_batches(Wiring.of(chart), seed, evenings, cores) == run_singly(chart, seed, evenings)
}

fn summed(holds: [Holds]) -> Holds {
  Holds {
    count: holds.sum(part => part.count),
    ticks: holds.sum(part => part.ticks),
    longest: holds.map(part => part.longest).max() else 0,
  }
}

test "the report gives rates and means, and where trouble was first seen" {
  var tally = Tally {
    ..Tally.new(1),
    evenings: 4,
    riders: 1004,
    parties: 500,
    ride_ticks: 642_750,
    longest_ride: 2364,
    fewest_riders: 100,
    most_riders: 400,
  }

  tally.queues = Holds { count: 6, ticks: 100, longest: 45 }
  tally.scenes[0].leaps = 501
  tally.scenes[0].spoiled = 7
  tally.scenes[0].first_spoiled = When { evening: 2, tick: 37_234 }
  tally.scenes[0].lingers = Holds { count: 2, ticks: 10, longest: 6 }
  expect report(two_room_chart("{bride}\ncars 1\nboard 1\nhours 2"), tally) == """
    4 evenings, 1,004 riders in 500 parties
    Riders per hour: 125.5 (worst evening 50.0, best 200.0)
    Ride time (s): mean 128.6, longest 236.4
    Spoiled scenes: 7
    Jammed evenings: 0

    Scene  Leaps  Spoiled  First spoiled
    Bride    501        7  evening 2 at 1:02:03.4

    Holds            Count  Per evening  Mean (s)  Longest (s)
    behind a car         6          1.5       1.7          4.5
    to finish Bride      2          0.5       0.5          0.6

    """
}

fn report_on(chart: Chart) -> Text { report(chart, run(chart, 1, 2, 4)) }

test "there's no ride time if no party got to the end" {
  chart = two_room_chart("{bride}\nboard 2\n{each("cars 13", "cars 2\nempty 100%")}")
  expect report_on(chart).contains("\nRide time (s): -\n")
}

test "a jam is reported with its cause" {
  expect report_on(Chart.of(Ride.parse(jamming))).contains("unable to look away from Bride\n")

  // With 13 cars, the queue from the hold reaches round to a metre before the cue.
  expect report_on(two_room_chart("{bride}\ncars 13\nboard 2")).contains("too many cars\n")
  expect report_on(two_room_chart("{bride}\ncars 12\nboard 2")).contains("Jammed evenings: 0\n")
}

test "a jam isn't blamed on a scene that no car is waiting for" {
  // The second car is held before the Bride, with the spent Mob all round it.
  mob = "scene Mob ghost 1,1 4,1 5,1 5,3 3,3 cue 3,2 play 1 reset 1"
  expect report_on(two_room_chart("{bride}\n{mob}\ncars 13\nboard 2")).contains("too many cars\n")
  expect report_on(two_room_chart("{bride}\n{mob}\ncars 12\nboard 2"))
    .contains("Jammed evenings: 0\n")
}
