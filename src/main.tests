// These tests run the real main on a simulated machine.
import tasks
import server/scenarios { CommandResult, run_command, start_command, write_file }
import ./samples { bride, jamming, two_room_text }

fn small_ride() -> Text {
  two_room_text("{bride}\ncars 3\nboard 5 to 9\nslow 10% 30\nhours 0.1")
}

fn with_tool(scene: fn()) {
  scenarios.run(main, autostart: false, files: [("small", small_ride())], scene)
}

test "map draws the ride and lists its sightlines" with scenarios {
  expected = """
      0    5    10   15
    0 ################
    1 #     #        #
    2 # @.!.+..*... B#
    3 # .   #     .  #
    4 # .   ######.###
    5 # .   #     .  #
    6 # ....+......  #
    7 #     #        #
    8 ################
    @ station  ! hold  * cue  + door  . track  A-Z ghost

    A lap is 28.0 m, and takes 28.0 s without a stop.

    Scene  Hold         Cue          In view until  For (s)  Plays (s)
    Bride  4,2 (2.0 m)  9,2 (7.0 m)  12,2 (10.3 m)      3.4        2.0

    From         To             Sees   Through open doors
    2,2 (0.4 m)  7,2 (4.5 m)    -      Bride
    7,2 (4.6 m)  12,2 (10.3 m)  Bride  -

    """
  with_tool(() => {
    expect run_command("map small") == CommandResult { stdout: expected }
  })
}

test "a ride that can't be read or built exits with 2" with scenarios {
  with_tool(() => {
    write_file("typo", "cars 2\nsets 3")
    write_file("empty", "")
    expect run_command("map x")
      == CommandResult { exit_code: 2, stderr: "haunt: x: no such file or folder\n" }
    expect run_command("map typo")
      == CommandResult { exit_code: 2, stderr: "haunt: typo:2: `sets` isn't a setting\n" }
    expect run_command("map empty")
      == CommandResult { exit_code: 2, stderr: "haunt: empty: `plan` is missing\n" }
    expect run_command("--help").stdout.contains("usage")
  })
}

test "a reader that goes away ends the tool with 141" with scenarios {
  with_tool(() => {
    process = start_command("map small")
    process.close_output()
    expect process.wait_for_exit(1m) == 141
  })
}

// Changes one byte of a valid ride, or cuts it off there.
test "a damaged ride doesn't crash or hang the program" (position: u16, new_byte: u8?) {
  var input = small_ride().into_bytes()
  index = Int(position) % input.size
  if new_byte is some(byte) { input[index] = byte } else { input.truncate(index) }
  _ = tasks.isolated(limits: tasks.Limits { cpu: :total(10s), memory: 1 << 28 }, () => {
    chart = Chart.of(Ride.parse(input.utf8_lossy())) catch _ { return 0 }
    drawing.map(chart).size
  })
}

test "run exits with 1 only if a scene is spoiled or the ride jams" with scenarios {
  with_tool(() => {
    clean = run_command("run small -n 3")
    expect clean.exit_code == 0 and clean.stdout.contains("Spoiled scenes: 0\nJammed evenings: 0\n")

    write_file(
      "leaky",
      small_ride().replace("cue 9,2", "cue 7,2").replace("board 5 to 9", "board 1"),
    )
    leaky = run_command("run leaky -n 3")
    expect leaky.exit_code == 1 and leaky.stdout.contains("Jammed evenings: 0\n")

    write_file("jamming", jamming)
    jammed = run_command("run jamming -n 3")
    expect jammed.exit_code == 1
      and jammed.stdout.contains("Jammed evenings: 3\nFirst jam: evening 1 at 0:00:")
    expect run_command("run small -n 0").exit_code == 2
  })
}

test "show says that the ride has jammed, at the moment that the report names" with scenarios {
  with_tool(() => {
    write_file("jamming", jamming)
    expect run_command("run jamming -n 1").stdout.contains("First jam: evening 1 at 0:00:28.1,")
    expect run_command("show jamming --at 0:00:28.1").stdout
      .starts_with("Evening 1 at 0:00:28.1, jammed\n")
  })
}

test "a seed repeats a report" with scenarios {
  with_tool(() => {
    report = run_command("run small -n 5 --seed 7")
    expect report == run_command("run small -n 5 --seed 7")
    expect report != run_command("run small -n 5 --seed 8")
  })
}

test "show draws the cars, doors and scenes at one moment" with scenarios {
  expected = """
    Evening 1 at 0:01:00.0

      0    5    10   15
    0 ################
    1 #     #        #
    2 # @.>.+...>.. B#
    3 # .   #     .  #
    4 # .   ######.###
    5 # .   #     .  #
    6 # ...</......  #
    7 #     #        #
    8 ################
    ^>v< riders, as they face  o empty car  + shut  / swinging  _ open

    Car  Riders  Faces  At            Sees   Held
      1       2    270  5,6 (21.4 m)  -      -
      2       1     90  10,2 (8.1 m)  Bride  -
      3       2     90  4,2 (2.0 m)   -      before Bride

    State      Scenes
    ready      -
    booked     -
    playing    Bride
    spent      -
    resetting  -

    """
  with_tool(() => {
    expect run_command("show small --at 0:01:00") == CommandResult { stdout: expected }
    expect run_command("show small --at 1:00:00").stdout == "Evening 1 ended at 0:07:01.2.\n"
    expect run_command("show small --at soon").exit_code == 2
    write_file("jamming", jamming)
    expect run_command("show jamming --at 1:00:00").stdout
      .starts_with("Evening 1 at 1:00:00.0, jammed")
  })
}

// Picks out of a report the figures that a row of `pace` has.
fn figures_in(report: Str) -> List<Text> {
  words = report.lines()[1..5].map(line => line.words().map(word => "{word.trim_suffix(",")}"))
  (mean, longest) = if words[1][3] == "-" { ("-", "-") } else { (words[1][4][..], words[1][6][..]) }
  [words[0][3], mean, longest, words[2][2], words[3][2]]
}

test "each row of pace says what run would, with those settings in the ride" with scenarios {
  set_time_limit(120s)

  // With 13 cars it jams, and with this cue it's spoiled. The larger number is run in batches.
  (cue, options) = (each("9,2", "7,2"), each("-n 2 --seed 5", "-n 700"))
  ride = small_ride().replace("cue 9,2", "cue {cue}")
  with_tool(() => {
    write_file("ride", "{ride}\ndispatch 7")
    printed = run_command("pace ride --cars 13,1,4 --dispatch 0,12.5,400 {options}").stdout
    rows = printed.lines()[1..10].map(line => line.words().map(word => "{word}"))
    for index, row in rows {
      expect (row[0], row[1]) == (["1", "4", "13"][index / 3], ["0.0", "12.5", "400.0"][index % 3])
      write_file("edited", "{ride.replace("cars 3", "cars {row[0]}")}\ndispatch {row[1]}")
      expect row[2..] == figures_in(run_command("run edited {options}").stdout)
    }
  })
}

test "pace exits with 2 for bad input, and prints no table" with scenarios {
  (arguments, complaint) = each(
    ("crowded --cars 2", "haunt: crowded: at that gap, the track has room for 13 cars\n"),
    ("small --cars 2,14", "haunt: small: at that gap, the track has room for 13 cars\n"),
    ("small --cars 3-2", "--cars must list"),
    ("small --dispatch 1,,2", "--dispatch must list"),
    ("small --mean-ride 0", "--mean-ride must be"),
    ("small --dispatch 0-1000", "more than 1,000 pairs"),
    ("small --cars 1-7 --dispatch 1-143", "more than 1,000 pairs"),
    ("small -n 0", "--evenings must be at least 1"),
  )
  with_tool(() => {
    write_file("crowded", small_ride().replace("cars 3", "cars 14"))
    refusal = run_command("pace {arguments}")
    expect refusal.exit_code == 2 and refusal.stdout == "" and refusal.stderr.contains(complaint)
  })
}

test "pace takes 1,000 pairs, not counting repeats" with scenarios {
  with_tool(() => {
    write_file("brief", small_ride().replace("hours 0.1", "hours 0.01"))
    result = run_command("pace brief --cars 1-2,2 --dispatch 1-500,1-9 -n 1")
    expect result.exit_code == 0 and result.stdout.lines().size == 1003
  })
}
