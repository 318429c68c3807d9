import ../audit
import ../plain_evening
import ../plain_track { PlainTrack }
import ../ride { Ride }
import ../samples { bride, jamming, paced, random_chart, two_room_chart, two_room_text, uneven }
import ../tally { Holds }
import ../trouble { Trouble, expect_trouble }

fn evening_of(lines: Str) -> Tally { outcome(two_room_chart("{lines}\nhours 0.1"), 1, 1) }

test "one car goes round without a hold, and the last party rides to the end" {
  // It pulls in every 28 + 2 seconds, which is 12 times in 6 minutes.
  tally = evening_of("{bride}\ncars 1\nboard 2")
  expect (tally.parties, tally.scenes[0].leaps, tally.jams) == (12, 12, 0)
  expect [tally.queues, tally.doors, tally.scenes[0].waits, tally.scenes[0].lingers].all(
    holds => holds == Holds {}
  )
}

test "an unheld ride takes a lap, and a hold on the way adds to it" {
  unheld = evening_of("{bride}\ncars 1\nboard 2 to 9\nempty 30%")
  expect (unheld.ride_ticks, unheld.longest_ride) == (unheld.parties * 280, 280)
  lingering = evening_of("scene Bride ghost 14,2 cue 9,2 play 5 reset 1\ncars 1\nboard 2")
  expect (lingering.ride_ticks, lingering.longest_ride) == (12 * 296, 296)
}

test "a car lingers until a long leap is over" {
  // The ghost is in view for 3.4 seconds of its 5.
  tally = evening_of("scene Bride ghost 14,2 cue 9,2 play 5 reset 1\ncars 1\nboard 2")
  expect tally.scenes[0].lingers == Holds { count: 12, ticks: 12 * 16, longest: 16 }
}

test "a car waits for a slow reset" {
  // From the hold, it's 8.3 seconds until the ghost is out of sight, and 21.7 more until the car is
  // back.
  tally = evening_of("scene Bride ghost 14,2 cue 9,2 play 2 reset 30\ncars 1\nboard 2")
  expect tally.scenes[0].waits == Holds { count: 9, ticks: 9 * 83, longest: 83 }
}

test "empty cars set nothing off, and their stops aren't holds" {
  expect evening_of("{bride}\ncars 5\nboard 9\nempty 100%")
    == Tally { ..Tally.new(1), evenings: 1, fewest_riders: 0 }
}

test "a ghost that's seen through a door opened for another car is spoiled" {
  tally = evening_of("scene Bride ghost 14,2 cue 7,2 play 2 reset 5\ncars 4\nboard 2")
  expect tally.scenes[0].spoiled > 0 and tally.jams == 0
}

test "the rules hold in every tick, however badly a ride is designed" (seed: u32) {
  audit.check_evening(random_chart(seed), seed)
}

test "a car can reach a cue in the tick that the reset ends" {
  ride = random_chart(1_095_620_051).ride
  chart = Chart.of(Ride { ..ride, scenes: ride.scenes.filter(scene => scene.name == "S14") })
  expect chart.stagings[0].hold + 1 == chart.stagings[0].cue
  audit.check_evening(chart, 1_095_620_051)
}

test "an evening comes out exactly as in the plain version" (seed: u32) {
  chart = random_chart(seed)
  expect outcome(chart, seed, 3) == plain_evening.outcome(chart.ride, seed, 3)
}

test "the random rides have every kind of trouble, and the plain version agrees on it" {
  set_time_limit(120s)
  var tallies = List<Tally>()
  for seed in 0..700 {
    chart = random_chart(seed)
    tallies.push(outcome(chart, seed, 1))
    expect tallies[seed] == plain_evening.outcome(chart.ride, seed, 1)
    audit.check_evening(chart, seed)
  }

  expect 10 <= Trouble.jam.count_in(tallies) <= 150
  expect_trouble(
    tallies,
    [:spoiled, :behind_a_car, :at_a_door, :before_a_scene, :to_finish],
    at_least: 10,
  )
}

// The queue for the station backs up to where the ghost is in view.
const long_queue = "cars 12\nboard 2\nslow 20% 40"

test "a held car turns its back, so that the scene can reset behind it" {
  chart = two_room_chart("{bride}\n{long_queue}")
  var evening = Evening.new(chart, 1, 1), has_turned_for_reset = false
  while evening.now < 6000 {
    evening.run_until(evening.now + 1)
    has_turned_for_reset = has_turned_for_reset
      or (evening.stage.scenes.resetting != 0
        and evening.snapshots().any(car => car.riders > 0 and 70 <= car.position < 100))
  }

  expect has_turned_for_reset and not evening.is_stuck()
}

test "the ride jams if riders can't be turned from a scene that they're waiting for" {
  tally = outcome(Chart.of(Ride.parse(jamming)), 1, 1)
  expect tally.jams == 1 and tally.first_jam?.scenes == 1
}

test "a ghost behind a door that never opens doesn't keep a held car from turning away" {
  // To turn its back on the Bride, a car has to face the wall that the Groom is behind.
  groom = "scene Groom ghost 7,5 cue 11,6 play 1 reset 1"
  text = two_room_text("{bride}\n{groom}\n{long_queue}\nview 240\nhours 0.2")
  with_door = text.replace("#.....######.###", "#.....#++++#.###")
  expect outcome(Chart.of(Ride.parse(text)), 1, 1).jams == 0
  expect outcome(Chart.of(Ride.parse(with_door)), 1, 1).jams == 0
}

test "a car doesn't go even a millimetre into a door that isn't fully open" {
  // The cars go west through the door at 6,6, and one position is 999 mm from its middle.
  text = two_room_text("cars 1\nboard 2\nhours 0.01").replace("speed 1", "speed 0.53")
  chart = Chart.of(Ride.parse(text))
  expect chart.track.spots.any(spot => spot.point.x == 7499 and spot.point.y == 6500)
  audit.check_evening(chart, 1)
}

test "every party but the first waits for the interval, even after closing time" {
  // The car is ready 30 seconds after it left. It leaves at 2.1, 47.1 and so on up to 362.1.
  tally = evening_of("{bride}\ncars 1\nboard 2\ndispatch 45")
  expect tally.dispatches == Holds { count: 8, ticks: 8 * 150, longest: 150 }
  expect (tally.parties, tally.longest_ride, tally.jams) == (9, 280, 0)
}

test "an interval that's over when boarding is holds nobody" {
  lines = "{bride}\ncars 1\nboard 2"
  expect evening_of("{lines}\ndispatch 30") == evening_of(lines)
  expect evening_of("{lines}\ndispatch 30.1").dispatches
    == Holds { count: 11, ticks: 11, longest: 1 }
}

test "empty cars neither wait for the interval nor restart it" {
  // A lap and a stop take 30 seconds, so only a party that follows another straight away waits.
  chart = two_room_chart("cars 1\nboard 2\nempty 50%\nhours 1\ndispatch 40")
  tally = outcome(chart, 1, 1)
  var crowd = Crowd.new(chart.ride.boarding, 1, 1), full = List<Bool>()
  while full.count(is_full => is_full) < tally.parties { full.push(crowd.next_party().riders > 0) }
  waits = List.filled_by(full.size - 1, i => full[i] and full[i + 1]).count(is_next => is_next)
  expect waits > 10 and tally.dispatches == Holds { count: waits, ticks: waits * 100, longest: 100 }
}

test "a hold is put down to dispatch whatever else is in the way, and lasts until the car moves" {
  // The third party is ready 4.1 seconds after the second left, and has that one in its way.
  lines = "{bride}\ncars 3\nboard 2\nhours 0.01"
  expect outcome(two_room_chart("{lines}\ndispatch 4.1"), 1, 1).dispatches.count == 0
  expect outcome(two_room_chart("{lines}\ndispatch 4.2"), 1, 1).dispatches.longest > 42
}

test "a car that's held for dispatch turns away, and has to turn back before it leaves" {
  // The second party waits from 6.2 to 42.1, facing a ghost that leaps for the first at about 27.
  chart = two_room_chart(
    "scene X ghost 2,1 cue 2,5 play 1 reset 20\ncars 2\nboard 2\nhours 0.01\ndispatch 40"
  )
  var evening = Evening.new(chart, 1, 1)
  evening.run_until(450)
  car = evening.snapshots()[1]
  expect (car.position, car.sees, evening.stage.scenes.resetting) == (0, 0, 1)
  expect car.held_by == :dispatch
  tally = outcome(chart, 1, 1)
  expect tally.dispatches.longest > 450 - 62 and tally == plain_evening.outcome(chart.ride, 1, 1)
}

test "an evening with an interval keeps the rules, and is as in the plain version" (seed: u32) {
  chart = paced(random_chart(seed), seed)
  expect outcome(chart, seed, 1) == plain_evening.outcome(chart.ride, seed, 1)
  audit.check_evening(chart, seed)
}

// The two rooms, where the cars creep along the second path at a quarter of their speed.
fn creeping_chart(lines: Str) -> Chart {
  Chart.of(Ride.parse(two_room_text(lines).replace("path 12,6", "path 12,6 speed 0.25")))
}

test "a car that catches up with a slower one follows it in stops and starts" {
  // The second party leaves 4.1 metres behind the first, and closes up to 2. For each step of the
  // last 2 metres before the slow path, the first has to take four.
  tally = outcome(creeping_chart("cars 2\nboard 2\nhours 0.01"), 1, 1)
  expect tally.queues == Holds { count: 14, ticks: 40, longest: 3 }
  expect (tally.parties, tally.ride_ticks, tally.longest_ride) == (2, 400 + 440, 440)
}

test "a queue is as tight on a slow path as on a fast one" {
  chart = creeping_chart("cars 13\nboard 600")
  var evening = Evening.new(chart, 1, 1)
  evening.run_until(3000)
  expect evening.snapshots().map(car => chart.track.spots[car.position].along_mm)
    == List.filled_by(13, index => (28_000 - 2000 * index) % 28_000)
}

test "an evening with several speeds keeps the rules, and is as in the plain version" (seed: u32) {
  set_time_limit(120s)
  chart = uneven(random_chart(seed), seed)
  expect outcome(chart, seed, 1) == plain_evening.outcome(chart.ride, seed, 1)
  audit.check_evening(chart, seed)
}

test "as many cars as fit never jam a ride that has no scenes" (seed: u32) {
  set_time_limit(120s)
  chart = uneven(random_chart(seed), seed)
  full = Chart.of(Ride { ..chart.ride, scenes: [], cars: chart.track.room })
  expect outcome(full, seed, 1).jams == 0
  audit.check_evening(full, seed)
}

test "a party that's never held takes a lap, at any speeds" (seed: u32) {
  ride = Ride { ..uneven(random_chart(seed), seed).ride, scenes: [], cars: 1, door_ticks: 1 }
  tally = outcome(Chart.of(ride), seed, 1)
  lap = PlainTrack.new(ride).points.size
  expect tally.doors.count == 0 and tally.ride_ticks == tally.parties * lap
}

test "a jam is blamed rightly when a hold is where the gap changes" {
  // In these two, whether a held car has room depends on the gap at its next position.
  seed = each(617, 2806)
  chart = uneven(random_chart(seed), seed)
  full = Chart.of(Ride { ..chart.ride, cars: chart.track.room })
  tally = outcome(full, seed, 1)
  expect tally.jams == 1 and tally == plain_evening.outcome(full.ride, seed, 1)
}
