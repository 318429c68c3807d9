// Tests of `haunt run`.
import server/scenarios { run_command, write_file }
import ../main { expect_answer, with_tool }
import ../samples { bride, jamming, two_room_text }
import ./rides {
  creeping_house, house, house_with, imp_and_bat, imp_ride, open_house, small_ride,
  sometimes_jamming, steady, varied,
}

test "run exits with 1 only if a scene is spoiled or the ride jams" with scenarios {
  with_tool(() => {
    clean = run_command("run small -n 3")
    expect clean.exit_code == 0 and clean.stdout.contains("Spoiled scenes: 0\nJammed evenings: 0\n")

    write_file(
      "leaky",
      small_ride().replace("cue 9,2", "cue 7,2").replace("board 5 to 9", "board 1"),
    )
    leaky = run_command("run leaky -n 3")
    expect leaky.exit_code == 1 and leaky.stdout.contains("Jammed evenings: 0\n")

    write_file("jamming", jamming)
    jammed = run_command("run jamming -n 3")
    expect jammed.exit_code == 1
      and jammed.stdout.contains("Jammed evenings: 3\nFirst jam: evening 1 at 0:00:")
    expect run_command("run small -n 0").exit_code == 2
  })
}

test "a seed repeats a report" with scenarios {
  with_tool(() => {
    report = run_command("run small -n 5 --seed 7")
    expect report == run_command("run small -n 5 --seed 7")
    expect report != run_command("run small -n 5 --seed 8")
  })
}

test "run gives the mean and the longest ride time" with scenarios {
  expected = """
    1 evening, 12 riders in 12 parties
    Riders per hour: 240.0 (worst evening 240.0, best 240.0)
    Ride time (s): mean 28.5, longest 34.2
    Spoiled scenes: 0
    Jammed evenings: 0

    Scene  Leaps  Spoiled  First spoiled
    Bride     12        0  -
    Hound     12        0  -

    Holds         Count  Per evening  Mean (s)  Longest (s)
    before Bride      1          1.0       6.2          6.2

    """
  ride = "{house}\n{steady}\ncars 2"
  expect_answer("run house.ride -n 1 --seed 1", ride, 0, expected)
}

test "run lists the holds for dispatch" with scenarios {
  expected = """
    1 evening, 10 riders in 10 parties
    Riders per hour: 200.0 (worst evening 200.0, best 200.0)
    Ride time (s): mean 28.0, longest 28.0
    Spoiled scenes: 0
    Jammed evenings: 0

    Scene  Leaps  Spoiled  First spoiled
    Bride     10        0  -
    Hound     10        0  -

    Holds         Count  Per evening  Mean (s)  Longest (s)
    for dispatch      9          9.0       9.7         14.9

    """
  ride = "{house}\n{steady}\ncars 2\ndispatch 20"
  expect_answer("run house.ride -n 1 --seed 1", ride, 0, expected)
}

test "an interval that outlasts the evening isn't a jam" with scenarios {
  expected = """
    1 evening, 2 riders in 2 parties
    Riders per hour: 40.0 (worst evening 40.0, best 40.0)
    Ride time (s): mean 1815.1, longest 3602.1
    Spoiled scenes: 0
    Jammed evenings: 0

    Scene  Leaps  Spoiled  First spoiled
    Bride      2        0  -
    Hound      2        0  -

    Holds         Count  Per evening  Mean (s)  Longest (s)
    for dispatch      1          1.0    3594.9       3594.9
    behind a car      1          1.0    3574.1       3574.1

    """
  ride = "{house}\n{steady}\ncars 2\ndispatch 3600"
  expect_answer("run house.ride -n 1 --seed 1", ride, 0, expected)
}

test "many evenings with an interval, slow parties and empty cars" with scenarios {
  expected = """
    600 evenings, 31,932 riders in 12,711 parties
    Riders per hour: 532.2 (worst evening 330.0, best 730.0)
    Ride time (s): mean 33.0, longest 63.4
    Spoiled scenes: 8,290
    Jammed evenings: 0

    Scene   Leaps  Spoiled  First spoiled
    Bride  12,711    8,290  evening 1 at 0:00:08.6
    Hound  12,711        0  -

    Holds         Count  Per evening  Mean (s)  Longest (s)
    for dispatch  8,492         14.2       9.0         11.4
    behind a car  9,549         15.9       5.7         23.3
    before Bride  3,302          5.5       2.6          4.5

    """
  ride = "{open_house()}\n{varied}\ncars 3\ndispatch 15.5"
  expect_answer("run house.ride -n 600 --seed 7", ride, 1, expected)
}

test "a party that's never held takes the lap time that map gives" with scenarios {
  expected = """
    1 evening, 6 riders in 6 parties
    Riders per hour: 120.0 (worst evening 120.0, best 120.0)
    Ride time (s): mean 32.0, longest 32.0
    Spoiled scenes: 0
    Jammed evenings: 0

    Scene  Leaps  Spoiled  First spoiled
    Bride      6        0  -
    Hound      6        0  -

    No car was held.

    """
  ride = "{creeping_house()}\n{steady}\ncars 1"
  expect_answer("run house.ride -n 1 --seed 1", ride, 0, expected)
}

test "many evenings with a faster path, and one that states the ride's speed" with scenarios {
  expected = """
    600 evenings, 14,087 riders in 5,649 parties
    Riders per hour: 234.8 (worst evening 90.0, best 420.0)
    Ride time (s): mean 28.0, longest 28.0
    Spoiled scenes: 0
    Jammed evenings: 0

    Scene  Leaps  Spoiled  First spoiled
    Bride  5,649        0  -
    Hound  5,649        0  -

    No car was held.

    """
  paths = house_with(["", "speed 0.85", "speed 1.5", "", ""])
  ride = "{paths.replace("\nspeed 1", "\nspeed 0.85")}\n{varied}\ncars 1"
  expect_answer("run house.ride -n 600 --seed 7", ride, 0, expected)
}

test "paths that all have one speed run as a ride of that speed does" with scenarios {
  expected = """
    3 evenings, 218 riders in 86 parties
    Riders per hour: 726.7 (worst evening 640.0, best 790.0)
    Ride time (s): mean 26.9, longest 40.1
    Spoiled scenes: 59
    Jammed evenings: 0

    Scene  Leaps  Spoiled  First spoiled
    Bride     86       59  evening 1 at 0:00:21.5
    Hound     86        0  -

    Holds         Count  Per evening  Mean (s)  Longest (s)
    behind a car     27          9.0       5.2         12.8
    before Bride     58         19.3       4.3          6.4

    """
  paths = house_with(["speed 1.25"; 5])
  ride = "{paths.replace("\nspeed 1", "\nspeed 0.5")}\n{varied}\ncars 3"
  expect_answer("run house.ride -n 3 --seed 1", ride, 1, expected)
}

test "a ghost may leap as its door swings open" with scenarios {
  expected = """
    1 evening, 15 riders in 6 parties
    Riders per hour: 300.0 (worst evening 300.0, best 300.0)
    Ride time (s): mean 26.0, longest 26.0
    Spoiled scenes: 0
    Jammed evenings: 0

    Scene  Leaps  Spoiled  First spoiled
    Imp        6        0  -

    No car was held.

    """
  expect_answer("run house.ride -n 1 --seed 1", imp_ride("4,1", "speed 1\nboard 5"), 0, expected)
}

test "a cue just before a door will do at any speed" with scenarios {
  with_tool(() => {
    write_file("house.ride", imp_ride("4,1", "speed {each("0.5", "0.6", "0.9", "1.3")}\nboard 5"))
    result = run_command("run house.ride -n 1")
    expect result.exit_code == 0 and result.stdout.ends_with("No car was held.\n")
  })
}

test "many evenings with a ghost that leaps as a slow door opens" with scenarios {
  expected = """
    600 evenings, 6,683 riders in 2,667 parties
    Riders per hour: 222.8 (worst evening 60.0, best 400.0)
    Ride time (s): mean 32.5, longest 32.5
    Spoiled scenes: 0
    Jammed evenings: 0

    Scene  Leaps  Spoiled  First spoiled
    Imp    2,667        0  -

    No car was held.

    """
  ride = imp_ride("3,1", "speed 0.8\nboard 2 to 5\nslow 10% 5 to 20\nempty 20%\ndoor 2")
  expect_answer("run house.ride -n 600 --seed 7", ride, 0, expected)
}

test "run lists the holds at a door and to finish a leap" with scenarios {
  expected = """
    600 evenings, 9,425 riders in 3,781 parties
    Riders per hour: 314.2 (worst evening 160.0, best 520.0)
    Ride time (s): mean 50.7, longest 69.4
    Spoiled scenes: 2,634
    Jammed evenings: 0

    Scene  Leaps  Spoiled  First spoiled
    Imp    3,781      436  evening 3 at 0:03:03.1
    Bat    3,781    2,198  evening 1 at 0:00:19.6

    Holds          Count  Per evening  Mean (s)  Longest (s)
    behind a car     637          1.1       3.9         10.8
    at a door      4,515          7.5       6.1         24.1
    before Imp     4,557          7.6       1.4          9.0
    to finish Imp  3,781          6.3       2.3          2.8
    before Bat     2,198          3.7      21.9         22.0

    """
  ride = imp_and_bat("board 2 to 5\nslow 10% 5 to 20\nempty 20%")
    .replace("ghost 9,0 cue 4,1 play 2", "ghost 9,0 8,0 cue 4,1 play 7")
    .replace("cars 1", "cars 2")
  expect_answer("run house.ride -n 600 --seed 7", ride, 1, expected)
}

test "run reports a jam in which riders can't look away" with scenarios {
  expected = """
    600 evenings, 1,842 riders in 1,203 parties
    Riders per hour: 153.5 (worst evening 50.0, best 500.0)
    Ride time (s): mean 44.3, longest 100.0
    Spoiled scenes: 1,518
    Jammed evenings: 378
    First jam: evening 1 at 0:00:58.9, with riders unable to look away from Bride

    Scene  Leaps  Spoiled  First spoiled
    Bride  1,203    1,518  evening 1 at 0:00:18.9

    Holds         Count  Per evening  Mean (s)  Longest (s)
    behind a car  1,652          2.8       7.9         36.3
    before Bride    342          0.6      21.5         46.2

    """
  ride = sometimes_jamming()
  expect_answer("run house.ride -n 600 --seed 7", ride, 1, expected)
}

test "run reports a jam that comes of too many cars" with scenarios {
  expected = """
    2 evenings, 0 riders in 0 parties
    Riders per hour: 0.0 (worst evening 0.0, best 0.0)
    Ride time (s): -
    Spoiled scenes: 0
    Jammed evenings: 2
    First jam: evening 1 at 0:00:09.4, with a queue all the way round, so the ride has too many cars

    Scene  Leaps  Spoiled  First spoiled
    Bride      0        0  -

    Holds         Count  Per evening  Mean (s)  Longest (s)
    behind a car      2          1.0       1.3          1.3

    """
  ride = two_room_text("{bride}\ncars 13\nboard 2\nhours 0.05")
  expect_answer("run house.ride -n 2 --seed 1", ride, 1, expected)
}
