import ./ride { Ride }
import ./samples { bride, jamming, two_room_chart }
import ./season

test "the report gives rates and means, and where trouble was first seen" {
  var tally = Tally {
    ..Tally.new(1),
    evenings: 4,
    riders: 1004,
    parties: 500,
    ride_ticks: 642_750,
    longest_ride: 2364,
    fewest_riders: 100,
    most_riders: 400,
  }

  tally.queues = Holds { count: 6, ticks: 100, longest: 45 }
  tally.scenes[0].leaps = 501
  tally.scenes[0].spoiled = 7
  tally.scenes[0].first_spoiled = When { evening: 2, tick: 37_234 }
  tally.scenes[0].lingers = Holds { count: 2, ticks: 10, longest: 6 }
  expect text(two_room_chart("{bride}\ncars 1\nboard 1\nhours 2"), tally) == """
    4 evenings, 1,004 riders in 500 parties
    Riders per hour: 125.5 (worst evening 50.0, best 200.0)
    Ride time (s): mean 128.6, longest 236.4
    Spoiled scenes: 7
    Jammed evenings: 0

    Scene  Leaps  Spoiled  First spoiled
    Bride    501        7  evening 2 at 1:02:03.4

    Holds            Count  Per evening  Mean (s)  Longest (s)
    behind a car         6          1.5       1.7          4.5
    to finish Bride      2          0.5       0.5          0.6

    """
}

fn report_on(chart: Chart) -> Text { text(chart, season.run(chart, 1, 2, 4)) }

test "there's no ride time if no party got to the end" {
  chart = two_room_chart("{bride}\nboard 2\n{each("cars 13", "cars 2\nempty 100%")}")
  expect report_on(chart).contains("\nRide time (s): -\n")
}

test "a jam is reported with its cause" {
  expect report_on(Chart.of(Ride.parse(jamming))).contains("unable to look away from Bride\n")

  // With 13 cars, the queue from the hold reaches round to a metre before the cue.
  expect report_on(two_room_chart("{bride}\ncars 13\nboard 2")).contains("too many cars\n")
  expect report_on(two_room_chart("{bride}\ncars 12\nboard 2")).contains("Jammed evenings: 0\n")
}

test "a jam isn't blamed on a scene that no car is waiting for" {
  // The second car is held before the Bride, with the spent Mob all round it.
  mob = "scene Mob ghost 1,1 4,1 5,1 5,3 3,3 cue 3,2 play 1 reset 1"
  expect report_on(two_room_chart("{bride}\n{mob}\ncars 13\nboard 2")).contains("too many cars\n")
  expect report_on(two_room_chart("{bride}\n{mob}\ncars 12\nboard 2"))
    .contains("Jammed evenings: 0\n")
}
