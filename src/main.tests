// These tests run the real main on a simulated machine.
import tasks
import server/scenarios { CommandResult, run_command, start_command, write_file }
import ./samples { bride, jamming, two_room_text }

fn small_ride() -> Text {
  two_room_text("{bride}\ncars 3\nboard 5 to 9\nslow 10% 30\nhours 0.1")
}

fn with_tool(scene: fn()) {
  scenarios.run(main, autostart: false, files: [("small", small_ride())], scene)
}

test "map draws the ride and lists its sightlines" with scenarios {
  expected = """
      0    5    10   15
    0 ################
    1 #     #        #
    2 # @.!.+..*... B#
    3 # .   #     .  #
    4 # .   ######.###
    5 # .   #     .  #
    6 # ....+......  #
    7 #     #        #
    8 ################
    @ station  ! hold  * cue  + door  . track  A-Z ghost

    A lap is 28.0 m, and takes 28.0 s without a stop.

    Scene  Hold         Cue          In view until  For (s)  Plays (s)
    Bride  4,2 (2.0 m)  9,2 (7.0 m)  12,2 (10.3 m)      3.4        2.0

    From         To             Sees   Through open doors
    2,2 (0.4 m)  7,2 (4.5 m)    -      Bride
    7,2 (4.6 m)  12,2 (10.3 m)  Bride  -

    """
  with_tool(() => {
    expect run_command("map small") == CommandResult { stdout: expected }
  })
}

test "a ride that can't be read or built exits with 2" with scenarios {
  with_tool(() => {
    write_file("typo", "cars 2\nsets 3")
    write_file("empty", "")
    expect run_command("map x")
      == CommandResult { exit_code: 2, stderr: "haunt: x: no such file or folder\n" }
    expect run_command("map typo")
      == CommandResult { exit_code: 2, stderr: "haunt: typo:2: `sets` isn't a setting\n" }
    expect run_command("map empty")
      == CommandResult { exit_code: 2, stderr: "haunt: empty: `plan` is missing\n" }
    expect run_command("--help").stdout.contains("usage")
  })
}

test "the help lists the commands" with scenarios {
  expected = """
    usage: haunt COMMAND
    Simulates a haunted house ride.
      run RIDE   test many evenings, and report holds, spoiled scenes and riders per hour
      map RIDE   draw the ride, and list what can be seen from where
      show RIDE  draw one moment of one evening
      pace RIDE  try several fleets and dispatch intervals, and choose the best
      -h, --help

    """
  with_tool(() => {
    expect run_command(each("--help", "-h", "help")) == CommandResult { stdout: expected }
  })
}

test "a reader that goes away ends the tool with 141" with scenarios {
  with_tool(() => {
    process = start_command("map small")
    process.close_output()
    expect process.wait_for_exit(1m) == 141
  })
}

// Changes one byte of a valid ride, or cuts it off there.
test "a damaged ride doesn't crash or hang the program" (position: u16, new_byte: u8?) {
  var input = small_ride().into_bytes()
  index = Int(position) % input.size
  if new_byte is some(byte) { input[index] = byte } else { input.truncate(index) }
  _ = tasks.isolated(limits: tasks.Limits { cpu: :total(10s), memory: 1 << 28 }, () => {
    chart = Chart.of(Ride.parse(input.utf8_lossy())) catch _ { return 0 }
    drawing.map(chart).size
  })
}

test "run exits with 1 only if a scene is spoiled or the ride jams" with scenarios {
  with_tool(() => {
    clean = run_command("run small -n 3")
    expect clean.exit_code == 0 and clean.stdout.contains("Spoiled scenes: 0\nJammed evenings: 0\n")

    write_file(
      "leaky",
      small_ride().replace("cue 9,2", "cue 7,2").replace("board 5 to 9", "board 1"),
    )
    leaky = run_command("run leaky -n 3")
    expect leaky.exit_code == 1 and leaky.stdout.contains("Jammed evenings: 0\n")

    write_file("jamming", jamming)
    jammed = run_command("run jamming -n 3")
    expect jammed.exit_code == 1
      and jammed.stdout.contains("Jammed evenings: 3\nFirst jam: evening 1 at 0:00:")
    expect run_command("run small -n 0").exit_code == 2
  })
}

test "show says that the ride has jammed, at the moment that the report names" with scenarios {
  with_tool(() => {
    write_file("jamming", jamming)
    expect run_command("run jamming -n 1").stdout.contains("First jam: evening 1 at 0:00:28.1,")
    expect run_command("show jamming --at 0:00:28.1").stdout
      .starts_with("Evening 1 at 0:00:28.1, jammed\n")
  })
}

test "a seed repeats a report" with scenarios {
  with_tool(() => {
    report = run_command("run small -n 5 --seed 7")
    expect report == run_command("run small -n 5 --seed 7")
    expect report != run_command("run small -n 5 --seed 8")
  })
}

test "show draws the cars, doors and scenes at one moment" with scenarios {
  expected = """
    Evening 1 at 0:01:00.0

      0    5    10   15
    0 ################
    1 #     #        #
    2 # @.>.+...>.. B#
    3 # .   #     .  #
    4 # .   ######.###
    5 # .   #     .  #
    6 # ...</......  #
    7 #     #        #
    8 ################
    ^>v< riders, as they face  o empty car  + shut  / swinging  _ open

    Car  Riders  Faces  At            Sees   Held
      1       2    270  5,6 (21.4 m)  -      -
      2       1     90  10,2 (8.1 m)  Bride  -
      3       2     90  4,2 (2.0 m)   -      before Bride

    State      Scenes
    ready      -
    booked     -
    playing    Bride
    spent      -
    resetting  -

    """
  with_tool(() => {
    expect run_command("show small --at 0:01:00") == CommandResult { stdout: expected }
    expect run_command("show small --at 1:00:00").stdout == "Evening 1 ended at 0:07:01.2.\n"
    expect run_command("show small --at soon").exit_code == 2
    write_file("jamming", jamming)
    expect run_command("show jamming --at 1:00:00").stdout
      .starts_with("Evening 1 at 1:00:00.0, jammed")
  })
}

// Picks out of a report the figures that a row of `pace` has.
fn figures_in(report: Str) -> List<Text> {
  words = report.lines()[1..5].map(line => line.words().map(word => "{word.trim_suffix(",")}"))
  (mean, longest) = if words[1][3] == "-" { ("-", "-") } else { (words[1][4][..], words[1][6][..]) }
  [words[0][3], mean, longest, words[2][2], words[3][2]]
}

test "each row of pace says what run would, with those settings in the ride" with scenarios {
  set_time_limit(120s)

  // With 13 cars it jams, and with this cue it's spoiled. The larger number is run in batches.
  (cue, options) = (each("9,2", "7,2"), each("-n 2 --seed 5", "-n 700"))
  ride = small_ride().replace("cue 9,2", "cue {cue}")
  with_tool(() => {
    write_file("ride", "{ride}\ndispatch 7")
    printed = run_command("pace ride --cars 13,1,4 --dispatch 0,12.5,400 {options}").stdout
    rows = printed.lines()[1..10].map(line => line.words().map(word => "{word}"))
    for index, row in rows {
      expect (row[0], row[1]) == (["1", "4", "13"][index / 3], ["0.0", "12.5", "400.0"][index % 3])
      write_file("edited", "{ride.replace("cars 3", "cars {row[0]}")}\ndispatch {row[1]}")
      expect row[2..] == figures_in(run_command("run edited {options}").stdout)
    }
  })
}

// Works out the last line of `pace` as a designer would, from the table above it.
fn verdict_for(table_rows: [Str], limit: F64) -> Text {
  var candidates = List<(F64, F64, Text)>()
  for row in table_rows {
    [cars, dispatch, per_hour, mean, _, "0", "0"] = row.words().list() else continue
    if per_hour.to_float() is some(riders) and mean.to_float() is some(ride) and ride <= limit {
      candidates.push((-riders, ride, "Best: cars {cars}, dispatch {dispatch}"))
    }
  }

  candidates.min_by(candidate => (candidate.0, candidate.1))?.2 else "No setting will do."
}

test "pace's choice can be worked out from its table and --mean-ride alone" with scenarios {
  set_time_limit(120s)

  // In a day, a rider or two may not show in the riders per hour. With 13 cars it jams.
  (seed, limit) = (each(1..=4), each(20, 35, 999))
  with_tool(() => {
    write_file("ride", "{house}\n{varied.replace("hours 0.1", "hours 24")}\ncars 2")
    options = "--cars 3-6,13 --dispatch 0,10.5 --mean-ride {limit} -n 2 --seed {seed}"
    printed = run_command("pace ride {options}").stdout
    lines = printed.lines()
    expect lines.size == 13 and lines[12] == verdict_for(lines[1..11], F64(limit))
  })
}

test "pace exits with 2 for bad input, and prints no table" with scenarios {
  (arguments, complaint) = each(
    ("crowded --cars 2", "haunt: crowded: at that gap, the track has room for 13 cars\n"),
    ("small --cars 2,14", "haunt: small: at that gap, the track has room for 13 cars\n"),
    ("small --cars 3-2", "--cars must list"),
    ("small --dispatch 1,,2", "--dispatch must list"),
    ("small --mean-ride 0", "--mean-ride must be"),
    ("small --dispatch 0-1000", "more than 1,000 pairs"),
    ("small --cars 1-7 --dispatch 1-143", "more than 1,000 pairs"),
    ("small -n 0", "--evenings must be at least 1"),
  )
  with_tool(() => {
    write_file("crowded", small_ride().replace("cars 3", "cars 14"))
    refusal = run_command("pace {arguments}")
    expect refusal.exit_code == 2 and refusal.stdout == "" and refusal.stderr.contains(complaint)
  })
}

test "pace takes 1,000 pairs, not counting repeats" with scenarios {
  with_tool(() => {
    write_file("brief", small_ride().replace("hours 0.1", "hours 0.01"))
    result = run_command("pace brief --cars 1-2,2 --dispatch 1-500,1-9 -n 1")
    expect result.exit_code == 0 and result.stdout.lines().size == 1003
  })
}

const house = """
  plan
  ###############
  #......#......#
  #......+......#
  #......#......#
  ##+#########+##
  #......#......#
  #......+......#
  #......#......#
  ###############
  end
  station 4,2
  path 12,2 look at 13,1
  path 12,6
  path 2,6 look at 1,7
  path 2,2
  path 4,2
  scene Bride ghost 13,1 cue 9,2 play 2 reset 4
  scene Hound ghost 1,7 cue 5,6 play 2 reset 4
  speed 1
  gap 2
  """

const steady = "seats 1\nboard 3\nhours 0.05"
const varied = "seats 4\nboard 2 to 5\nslow 10% 5 to 20\nempty 20%\nhours 0.1"

// The same house, with no wall to hide the Bride from the station.
fn open_house() -> Text {
  house
    .replace(
      "#......#......#\n#......+......#\n#......#......#\n##+",
      "#.............#\n#.............#\n#......#......#\n##+",
    )
    .replace("path 12,2", "path 5,2 look left\npath 12,2")
}

fn expect_answer(command: Str, ride: Str, exit_code: Int, stdout: Str) {
  with_tool(() => {
    write_file("house.ride", ride)
    expect run_command(command) == CommandResult { exit_code, stdout }
  })
}

test "run gives the mean and the longest ride time" with scenarios {
  expected = """
    1 evening, 12 riders in 12 parties
    Riders per hour: 240.0 (worst evening 240.0, best 240.0)
    Ride time (s): mean 28.5, longest 34.2
    Spoiled scenes: 0
    Jammed evenings: 0

    Scene  Leaps  Spoiled  First spoiled
    Bride     12        0  -
    Hound     12        0  -

    Holds         Count  Per evening  Mean (s)  Longest (s)
    before Bride      1          1.0       6.2          6.2

    """
  ride = "{house}\n{steady}\ncars 2"
  expect_answer("run house.ride -n 1 --seed 1", ride, 0, expected)
}

test "run lists the holds for dispatch" with scenarios {
  expected = """
    1 evening, 10 riders in 10 parties
    Riders per hour: 200.0 (worst evening 200.0, best 200.0)
    Ride time (s): mean 28.0, longest 28.0
    Spoiled scenes: 0
    Jammed evenings: 0

    Scene  Leaps  Spoiled  First spoiled
    Bride     10        0  -
    Hound     10        0  -

    Holds         Count  Per evening  Mean (s)  Longest (s)
    for dispatch      9          9.0       9.7         14.9

    """
  ride = "{house}\n{steady}\ncars 2\ndispatch 20"
  expect_answer("run house.ride -n 1 --seed 1", ride, 0, expected)
}

test "show names a hold for dispatch" with scenarios {
  expected = """
    Evening 1 at 0:00:10.0

      0    5    10
    0 ###############
    1 #      #     B#
    2 # ..>..+...>. #
    3 # .    #    . #
    4 ##+#########+##
    5 # .    #    . #
    6 # .....+..... #
    7 #H     #      #
    8 ###############
    ^>v< riders, as they face  o empty car  + shut  / swinging  _ open

    Car  Riders  Faces  At            Sees   Held
      1       1     63  11,2 (7.0 m)  Bride  -
      2       1     83  4,2 (0.0 m)   -      for dispatch

    State      Scenes
    ready      Hound
    booked     -
    playing    -
    spent      Bride
    resetting  -

    """
  ride = "{house}\n{steady}\ncars 2\ndispatch 20"
  expect_answer("show house.ride --at 0:00:10.0", ride, 0, expected)
}

test "an interval that outlasts the evening isn't a jam" with scenarios {
  expected = """
    1 evening, 2 riders in 2 parties
    Riders per hour: 40.0 (worst evening 40.0, best 40.0)
    Ride time (s): mean 1815.1, longest 3602.1
    Spoiled scenes: 0
    Jammed evenings: 0

    Scene  Leaps  Spoiled  First spoiled
    Bride      2        0  -
    Hound      2        0  -

    Holds         Count  Per evening  Mean (s)  Longest (s)
    for dispatch      1          1.0    3594.9       3594.9
    behind a car      1          1.0    3574.1       3574.1

    """
  ride = "{house}\n{steady}\ncars 2\ndispatch 3600"
  expect_answer("run house.ride -n 1 --seed 1", ride, 0, expected)
}

test "many evenings with an interval, slow parties and empty cars" with scenarios {
  expected = """
    600 evenings, 31,932 riders in 12,711 parties
    Riders per hour: 532.2 (worst evening 330.0, best 730.0)
    Ride time (s): mean 33.0, longest 63.4
    Spoiled scenes: 8,290
    Jammed evenings: 0

    Scene   Leaps  Spoiled  First spoiled
    Bride  12,711    8,290  evening 1 at 0:00:08.6
    Hound  12,711        0  -

    Holds         Count  Per evening  Mean (s)  Longest (s)
    for dispatch  8,492         14.2       9.0         11.4
    behind a car  9,549         15.9       5.7         23.3
    before Bride  3,302          5.5       2.6          4.5

    """
  ride = "{open_house()}\n{varied}\ncars 3\ndispatch 15.5"
  expect_answer("run house.ride -n 600 --seed 7", ride, 1, expected)
}

test "pace chooses the shortest ride among those with the most riders" with scenarios {
  expected = """
    Cars  Dispatch (s)  Riders per hour  Mean ride (s)  Longest ride (s)  Spoiled  Jammed
       3           0.0            606.7           32.1              45.7        0       0
       3           9.5            606.7           31.3              45.7        0       0
       3          10.5            606.7           30.8              45.7        0       0
       4           0.0            690.0           40.1              53.6        0       0
       4           9.5            690.0           39.3              53.4        0       0
       4          10.5            690.0           38.4              50.9        0       0
       5           0.0            690.0           50.5              64.9        0       0
       5           9.5            690.0           49.5              64.7        0       0
       5          10.5            690.0           48.5              62.2        0       0

    Best: cars 3, dispatch 10.5

    """
  ride = "{house}\n{varied}\ncars 2\ndispatch 30"
  expect_answer(
    "pace house.ride --cars 5,3-4,3 --dispatch 0,9.5-11 --mean-ride 35 -n 3 --seed 1",
    ride,
    0,
    expected,
  )
}

test "pace uses the ride's own interval, and exits with 1 if no setting will do" with scenarios {
  expected = """
    Cars  Dispatch (s)  Riders per hour  Mean ride (s)  Longest ride (s)  Spoiled  Jammed
       2          12.0            400.0           30.2              40.6       15       0
       3          12.0            586.7           31.4              47.9       56       0

    No setting will do.

    """
  ride = "{open_house()}\n{varied}\ncars 2\ndispatch 12"
  expect_answer("pace house.ride --cars 2-3 -n 3 --seed 1", ride, 1, expected)
}

test "pace refuses more cars than fit, as run does" with scenarios {
  with_tool(() => {
    write_file("house.ride", "{house}\n{steady}\ncars 2")
    expect run_command("pace house.ride --cars 12-14 --dispatch 0,20") == CommandResult {
      exit_code: 2,
      stderr: "haunt: house.ride: at that gap, the track has room for 13 cars\n",
    }
  })
}

// The house, with these endings for its five paths.
fn house_with(endings: [Str]) -> Text {
  var lines = house.lines().map(line => "{line}")
  first = lines.find_where(line => line.starts_with("path")) else panic("the house has paths")
  for index, ending in endings { lines[first + index].add(" {ending}") }
  lines.join("\n")
}

fn creeping_house() -> Text { house_with(["speed 0.5", "speed 2", "", "speed 2", ""]) }

test "map gives the lap time at the paths' speeds, and metres along the track" with scenarios {
  expected = """
      0    5    10
    0 ###############
    1 #      #     B#
    2 # ..@.!+.*... #
    3 # .    #    . #
    4 ##+#########+##
    5 # .    #    . #
    6 # ...*.+.!... #
    7 #H     #      #
    8 ###############
    @ station  ! hold  * cue  + door  . track  A-Z ghost

    A lap is 28.0 m, and takes 32.0 s without a stop.

    Scene  Hold          Cue           In view until  For (s)  Plays (s)
    Bride  6,2 (1.5 m)   9,2 (5.0 m)   12,2 (8.4 m)       6.3        2.0
    Hound  9,6 (15.0 m)  5,6 (19.0 m)  2,6 (22.4 m)       3.3        2.0

    From           To            Sees   Through open doors
    4,2 (0.0 m)    8,2 (3.5 m)   -      Bride
    8,2 (3.5 m)    12,2 (8.4 m)  Bride  -
    12,6 (12.3 m)  7,6 (17.5 m)  -      Hound
    6,6 (17.6 m)   2,6 (22.4 m)  Hound  -
    2,2 (26.3 m)   4,2 (27.9 m)  -      Bride

    """
  ride = "{creeping_house()}\n{steady}\ncars 1"
  expect_answer("map house.ride", ride, 0, expected)
}

test "a party that's never held takes the lap time that map gives" with scenarios {
  expected = """
    1 evening, 6 riders in 6 parties
    Riders per hour: 120.0 (worst evening 120.0, best 120.0)
    Ride time (s): mean 32.0, longest 32.0
    Spoiled scenes: 0
    Jammed evenings: 0

    Scene  Leaps  Spoiled  First spoiled
    Bride      6        0  -
    Hound      6        0  -

    No car was held.

    """
  ride = "{creeping_house()}\n{steady}\ncars 1"
  expect_answer("run house.ride -n 1 --seed 1", ride, 0, expected)
}

test "show puts a car where its paths' speeds have brought it" with scenarios {
  expected = """
    Evening 1 at 0:00:20.0

      0    5    10
    0 ###############
    1 #      #     B#
    2 # ..@..+..... #
    3 # .    #    . #
    4 ##+#########v##
    5 # .    #    . #
    6 # .....+..... #
    7 #H     #      #
    8 ###############
    ^>v< riders, as they face  o empty car  + shut  / swinging  _ open

    Car  Riders  Faces  At             Sees  Held
      1       1    145  12,4 (10.0 m)  -     -

    State      Scenes
    ready      Hound
    booked     -
    playing    -
    spent      -
    resetting  Bride

    """
  ride = "{creeping_house()}\n{steady}\ncars 1"
  expect_answer("show house.ride --at 0:00:20.0", ride, 0, expected)
}

test "many evenings with a faster path, and one that states the ride's speed" with scenarios {
  expected = """
    600 evenings, 14,087 riders in 5,649 parties
    Riders per hour: 234.8 (worst evening 90.0, best 420.0)
    Ride time (s): mean 28.0, longest 28.0
    Spoiled scenes: 0
    Jammed evenings: 0

    Scene  Leaps  Spoiled  First spoiled
    Bride  5,649        0  -
    Hound  5,649        0  -

    No car was held.

    """
  paths = house_with(["", "speed 0.85", "speed 1.5", "", ""])
  ride = "{paths.replace("\nspeed 1", "\nspeed 0.85")}\n{varied}\ncars 1"
  expect_answer("run house.ride -n 600 --seed 7", ride, 0, expected)
}

test "pace uses the paths' speeds" with scenarios {
  expected = """
    Cars  Dispatch (s)  Riders per hour  Mean ride (s)  Longest ride (s)  Spoiled  Jammed
       1           0.0            200.0           32.0              32.0        0       0
       1          40.0            180.0           32.0              32.0        0       0

    Best: cars 1, dispatch 0.0

    """
  ride = "{creeping_house()}\n{varied}\ncars 1"
  expect_answer("pace house.ride --dispatch 0,40 -n 3 --seed 1", ride, 0, expected)
}

test "paths that all have one speed run as a ride of that speed does" with scenarios {
  expected = """
    3 evenings, 218 riders in 86 parties
    Riders per hour: 726.7 (worst evening 640.0, best 790.0)
    Ride time (s): mean 26.9, longest 40.1
    Spoiled scenes: 59
    Jammed evenings: 0

    Scene  Leaps  Spoiled  First spoiled
    Bride     86       59  evening 1 at 0:00:21.5
    Hound     86        0  -

    Holds         Count  Per evening  Mean (s)  Longest (s)
    behind a car     27          9.0       5.2         12.8
    before Bride     58         19.3       4.3          6.4

    """
  paths = house_with(["speed 1.25"; 5])
  ride = "{paths.replace("\nspeed 1", "\nspeed 0.5")}\n{varied}\ncars 3"
  expect_answer("run house.ride -n 3 --seed 1", ride, 1, expected)
}

test "a path's speed is refused with its line" with scenarios {
  with_tool(() => {
    write_file("house.ride", "{house_with(["", "speed 10.01"])}\n{steady}\ncars 1")
    expect run_command("run house.ride") == CommandResult {
      exit_code: 2,
      stderr: "haunt: house.ride:14: expected metres a second, from 0.01 to 10, not `10.01`\n",
    }
  })
}

// Its first path takes 100 seconds for each metre.
fn crawling_ride(metres: Int) -> Text {
  plan = "plan\n{"{".".repeat(40)}\n".repeat(3)}end"
  paths = "path {metres},0 speed 0.01\npath {metres},2\npath 0,2\npath 0,0"
  "{plan}\nstation 0,0\n{paths}\ncars 1\nseats 1\nspeed 10\ngap 2\nboard 3"
}

test "the stretches together may not take more than an hour" with scenarios {
  with_tool(() => {
    write_file("house.ride", crawling_ride(36))
    expect run_command("map house.ride") == CommandResult {
      exit_code: 2,
      stderr: "haunt: house.ride: a lap would take more than an hour\n",
    }

    write_file("house.ride", crawling_ride(35))
    expect run_command("map house.ride").stdout.contains("A lap is 74.0 m, and takes 3503.9 s")
  })
}

// The Imp is behind the door at 5,1.
fn imp_ride(cue: Str, settings: Str) -> Text {
  """
    plan
    .....#.....
    .....+.....
    .....#.....
    .###.#####.
    ...........
    end
    station 0,1
    path 10,1
    path 10,4
    path 0,4
    path 0,1
    scene Imp ghost 9,0 cue {cue} play 2 reset 4
    cars 1
    seats 4
    gap 2
    hours 0.05
    {settings}
    """
}

test "a ghost may leap as its door swings open" with scenarios {
  expected = """
    1 evening, 15 riders in 6 parties
    Riders per hour: 300.0 (worst evening 300.0, best 300.0)
    Ride time (s): mean 26.0, longest 26.0
    Spoiled scenes: 0
    Jammed evenings: 0

    Scene  Leaps  Spoiled  First spoiled
    Imp        6        0  -

    No car was held.

    """
  expect_answer("run house.ride -n 1 --seed 1", imp_ride("4,1", "speed 1\nboard 5"), 0, expected)
}

test "a cue just before a door will do at any speed" with scenarios {
  with_tool(() => {
    write_file("house.ride", imp_ride("4,1", "speed {each("0.5", "0.6", "0.9", "1.3")}\nboard 5"))
    result = run_command("run house.ride -n 1")
    expect result.exit_code == 0 and result.stdout.ends_with("No car was held.\n")
  })
}

test "many evenings with a ghost that leaps as a slow door opens" with scenarios {
  expected = """
    600 evenings, 6,683 riders in 2,667 parties
    Riders per hour: 222.8 (worst evening 60.0, best 400.0)
    Ride time (s): mean 32.5, longest 32.5
    Spoiled scenes: 0
    Jammed evenings: 0

    Scene  Leaps  Spoiled  First spoiled
    Imp    2,667        0  -

    No car was held.

    """
  ride = imp_ride("3,1", "speed 0.8\nboard 2 to 5\nslow 10% 5 to 20\nempty 20%\ndoor 2")
  expect_answer("run house.ride -n 600 --seed 7", ride, 0, expected)
}

test "a ghost that's still behind a shut door is refused" with scenarios {
  with_tool(() => {
    write_file("house.ride", imp_ride("3,1", "speed 0.5\nboard 5"))
    expect run_command("map house.ride") == CommandResult {
      exit_code: 2,
      stderr: "haunt: house.ride:13: Imp can't be seen from its cue\n",
    }
  })
}

test "a car waits short of the cue while a reset keeps the door shut" with scenarios {
  // The door would also show the Bat, which is still resetting when the car comes round again.
  bat = "scene Bat ghost 10,0 cue 10,4 play 0.1 reset 25"
  ride = imp_ride("4,1", "speed 1\nboard 5\n{bat}")
    .replace("path 10,4", "path 10,2\npath 10,4 look north")
  with_tool(() => {
    write_file("house.ride", ride)
    waiting = run_command("show house.ride --at 0:00:42.0").stdout
    expect waiting.contains("4,1 (3.9 m)  -     at a door\n")
    expect waiting.contains("booked     Imp\nplaying    -\nspent      -\nresetting  Bat\n")
    leaping = run_command("show house.ride --at 0:00:44.0").stdout
    expect leaping.contains("4,1 (4.0 m)  Imp Bat") and leaping.contains("playing    Imp\n")
  })
}

// A loop of 14 metres, with these endings for its first two paths.
fn small_loop(first: Str, second: Str, turn: Int) -> Text {
  paths = "path 0,2 {first}\npath 5,2 {second}\npath 5,0\npath 0,0"
  settings = "cars 1\nseats 1\nspeed 1\ngap 2\nboard 5\nturn {turn}"
  "plan\n{"......\n".repeat(3)}end\nstation 0,0\n{paths}\n{settings}"
}

test "cars face as on the lap that they settle into" with scenarios {
  expected = """
    Evening 1 at 0:00:06.0

      0    5
    0 @.....
    1 <    .
    2 ......
    ^>v< riders, as they face  o empty car  + shut  / swinging  _ open

    Car  Riders  Faces  At           Sees  Held
      1       1    303  0,1 (1.0 m)  -     -

    State      Scenes
    ready      -
    booked     -
    playing    -
    spent      -
    resetting  -

    """
  ride = small_loop("look back", "look right", 30)
  expect_answer("show house.ride --at 0:00:06.0", ride, 0, expected)
}

test "a ride is refused for turning too slowly only if its cars never settle" with scenarios {
  with_tool(() => {
    write_file("settles", small_loop("look back", "look right", each(29..=34)))
    expect run_command("map settles").exit_code == 0
    write_file("spins", small_loop("", "", 21))
    expect run_command("map spins") == CommandResult {
      exit_code: 2,
      stderr: "haunt: spins: the cars turn too slowly to face the same way on every lap\n",
    }
  })
}

test "a number that's in range but too fine is told how many places it may have" with scenarios {
  (good, bad, complaint) = each(
    (
      "play 2",
      "play 2.25",
      "13: expected seconds, from 0.1 to 3600, not `2.25`. It may have at most 1 decimal place",
    ),
    (
      "play 2",
      "play 2.50",
      "13: expected seconds, from 0.1 to 3600, not `2.50`. It may have at most 1 decimal place",
    ),
    (
      "speed 1",
      "speed 0.125",
      "18: expected metres a second, from 0.01 to 10, not `0.125`. It may have at most 2 decimal places",
    ),
  )
  with_tool(() => {
    write_file("house.ride", imp_ride("5,1", "speed 1\nboard 5").replace(good, bad))
    expect run_command("{each("run", "map")} house.ride")
      == CommandResult { exit_code: 2, stderr: "haunt: house.ride:{complaint}\n" }
  })
}
