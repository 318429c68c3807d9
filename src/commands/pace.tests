// Tests of `haunt pace`.
import server/scenarios { CommandResult, run_command, write_file }
import ../main { expect_answer, with_tool }
import ./rides { creeping_house, house, open_house, small_ride, sometimes_jamming, steady, varied }

test "pace chooses the shortest ride among those with the most riders" with scenarios {
  expected = """
    Cars  Dispatch (s)  Riders per hour  Mean ride (s)  Longest ride (s)  Spoiled  Jammed
       3           0.0            606.7           32.1              45.7        0       0
       3           9.5            606.7           31.3              45.7        0       0
       3          10.5            606.7           30.8              45.7        0       0
       4           0.0            690.0           40.1              53.6        0       0
       4           9.5            690.0           39.3              53.4        0       0
       4          10.5            690.0           38.4              50.9        0       0
       5           0.0            690.0           50.5              64.9        0       0
       5           9.5            690.0           49.5              64.7        0       0
       5          10.5            690.0           48.5              62.2        0       0

    Best: cars 3, dispatch 10.5

    """
  ride = "{house}\n{varied}\ncars 2\ndispatch 30"
  expect_answer(
    "pace house.ride --cars 5,3-4,3 --dispatch 0,9.5-11 --mean-ride 35 -n 3 --seed 1",
    ride,
    0,
    expected,
  )
}

test "pace uses the ride's own interval, and exits with 1 if no setting will do" with scenarios {
  expected = """
    Cars  Dispatch (s)  Riders per hour  Mean ride (s)  Longest ride (s)  Spoiled  Jammed
       2          12.0            400.0           30.2              40.6       15       0
       3          12.0            586.7           31.4              47.9       56       0

    No setting will do.

    """
  ride = "{open_house()}\n{varied}\ncars 2\ndispatch 12"
  expect_answer("pace house.ride --cars 2-3 -n 3 --seed 1", ride, 1, expected)
}

test "pace counts each row's jams, and gives no ride time if nobody got round" with scenarios {
  expected = """
    Cars  Dispatch (s)  Riders per hour  Mean ride (s)  Longest ride (s)  Spoiled  Jammed
       4           0.0            287.5           56.7              98.6       49       0
       4          12.0            287.5           56.8              98.6       56       0
       5           0.0            175.0           49.7              98.6       59      13
       5          12.0            192.5           54.9              98.6       62      10
       6           0.0              0.0              -                 -       53      20
       6          12.0              0.0              -                 -       61      20

    No setting will do.

    """
  ride = sometimes_jamming()
  expect_answer("pace house.ride --cars 4-6 --dispatch 0,12 -n 20 --seed 3", ride, 1, expected)
}

test "pace uses the paths' speeds" with scenarios {
  expected = """
    Cars  Dispatch (s)  Riders per hour  Mean ride (s)  Longest ride (s)  Spoiled  Jammed
       1           0.0            200.0           32.0              32.0        0       0
       1          40.0            180.0           32.0              32.0        0       0

    Best: cars 1, dispatch 0.0

    """
  ride = "{creeping_house()}\n{varied}\ncars 1"
  expect_answer("pace house.ride --dispatch 0,40 -n 3 --seed 1", ride, 0, expected)
}

// Picks out of a report the figures that a row of `pace` has.
fn figures_in(report: Str) -> List<Text> {
  words = report.lines()[1..5].map(line => line.words().map(word => "{word.trim_suffix(",")}"))
  (mean, longest) = if words[1][3] == "-" { ("-", "-") } else { (words[1][4][..], words[1][6][..]) }
  [words[0][3], mean, longest, words[2][2], words[3][2]]
}

test "each row of pace says what run would, with those settings in the ride" with scenarios {
  set_time_limit(120s)

  // With 13 cars it jams, and with this cue it's spoiled. The larger number is run in batches.
  (cue, options) = (each("9,2", "7,2"), each("-n 2 --seed 5", "-n 700"))
  ride = small_ride().replace("cue 9,2", "cue {cue}")
  with_tool(() => {
    write_file("ride", "{ride}\ndispatch 7")
    printed = run_command("pace ride --cars 13,1,4 --dispatch 0,12.5,400 {options}").stdout
    rows = printed.lines()[1..10].map(line => line.words().map(word => "{word}"))
    for index, row in rows {
      expect (row[0], row[1]) == (["1", "4", "13"][index / 3], ["0.0", "12.5", "400.0"][index % 3])
      write_file("edited", "{ride.replace("cars 3", "cars {row[0]}")}\ndispatch {row[1]}")
      expect row[2..] == figures_in(run_command("run edited {options}").stdout)
    }
  })
}

// Works out the last line of `pace` as a designer would, from the table above it.
fn verdict_for(table_rows: [Str], limit: F64) -> Text {
  var candidates = List<(F64, F64, Text)>()
  for row in table_rows {
    [cars, dispatch, per_hour, mean, _, "0", "0"] = row.words().list() else continue
    if per_hour.to_float() is some(riders) and mean.to_float() is some(ride) and ride <= limit {
      candidates.push((-riders, ride, "Best: cars {cars}, dispatch {dispatch}"))
    }
  }

  candidates.min_by(candidate => (candidate.0, candidate.1))?.2 else "No setting will do."
}

test "pace's choice can be worked out from its table and --mean-ride alone" with scenarios {
  set_time_limit(120s)

  // In a day, a rider or two may not show in the riders per hour. With 13 cars it jams.
  (seed, limit) = (each(1..=4), each(20, 35, 999))
  with_tool(() => {
    write_file("ride", "{house}\n{varied.replace("hours 0.1", "hours 24")}\ncars 2")
    options = "--cars 3-6,13 --dispatch 0,10.5 --mean-ride {limit} -n 2 --seed {seed}"
    printed = run_command("pace ride {options}").stdout
    lines = printed.lines()
    expect lines.size == 13 and lines[12] == verdict_for(lines[1..11], F64(limit))
  })
}

test "pace takes 1,000 pairs, not counting repeats" with scenarios {
  with_tool(() => {
    write_file("brief", small_ride().replace("hours 0.1", "hours 0.01"))
    result = run_command("pace brief --cars 1-2,2 --dispatch 1-500,1-9 -n 1")
    expect result.exit_code == 0 and result.stdout.lines().size == 1003
  })
}

test "pace exits with 2 for bad input, and prints no table" with scenarios {
  (arguments, complaint) = each(
    ("crowded --cars 2", "haunt: crowded: at that gap, the track has room for 13 cars\n"),
    ("small --cars 2,14", "haunt: small: at that gap, the track has room for 13 cars\n"),
    ("small --cars 3-2", "--cars must list"),
    ("small --dispatch 1,,2", "--dispatch must list"),
    ("small --mean-ride 0", "--mean-ride must be"),
    ("small --dispatch 0-1000", "more than 1,000 pairs"),
    ("small --cars 1-7 --dispatch 1-143", "more than 1,000 pairs"),
    ("small -n 0", "--evenings must be at least 1"),
  )
  with_tool(() => {
    write_file("crowded", small_ride().replace("cars 3", "cars 14"))
    refusal = run_command("pace {arguments}")
    expect refusal.exit_code == 2 and refusal.stdout == "" and refusal.stderr.contains(complaint)
  })
}

test "pace refuses more cars than fit, as run does" with scenarios {
  with_tool(() => {
    write_file("house.ride", "{house}\n{steady}\ncars 2")
    expect run_command("pace house.ride --cars 12-14 --dispatch 0,20") == CommandResult {
      exit_code: 2,
      stderr: "haunt: house.ride: at that gap, the track has room for 13 cars\n",
    }
  })
}
