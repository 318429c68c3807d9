import ./mistakes { verdict }

const smallest = """
  cars 2  // Comments and blank lines are skipped.

  seats 3
  speed 0.75
  gap 2.5
  board 8 to 14.5
  plan
  ..#
  end
  station 0,0
  path 1,0
  """

fn with_line(line: Str) -> Ride { Ride.parse("{smallest}\n{line}") }

fn refusal(line: Str) -> Text { verdict(() => with_line(line)) }

test "numbers are read in the simulation's units" {
  ride = with_line("view 90.5\nturn 45\ndoor 1.5\nhours 0.5\nslow 2.5% 20 to 60\nempty 10")
  expect (ride.cars, ride.mm_per_tick, ride.gap_mm) == (2, 75, 2500)
  expect (ride.field_of_view, ride.turn_per_tick) == (905, 45)
  expect (ride.door_ticks, ride.open_ticks) == (15, 18_000)
  expect ride.boarding == Boarding {
    seats: 3,
    usual: Ticks { least: 80, most: 145 },
    slow_per_mille: 25,
    slow_extra: Ticks { least: 200, most: 600 },
    empty_per_mille: 100,
  }
}

test "a dispatch interval is in tenths, from 0 to 3600 seconds" {
  expect with_line("").dispatch_ticks == 0 and with_line("dispatch 0").dispatch_ticks == 0
  expect with_line("dispatch 20.5").dispatch_ticks == 205
  expect with_line("dispatch 3600").dispatch_ticks == 36_000
  expect refusal("dispatch 1\ndispatch 1") == "13: `dispatch` is given twice"
  expect refusal("dispatch 0.05")
    == "12: expected seconds, from 0 to 3600, not `0.05`. It may have at most 1 decimal place"
  word = each("3600.1", "-1")
  expect refusal("dispatch {word}") == "12: expected seconds, from 0 to 3600, not `{word}`"
}

test "each way to say where cars look" {
  ride =
    with_line("path 2,0 look left\npath 3,0 look south\npath 4,0 look 22.5\npath 5,0 look at 7,8")
  expect ride.legs.map(leg => leg.look) == [
    :from_travel(0),
    :from_travel(2700),
    :from_north(1800),
    :from_north(225),
    :at(Square { column: 7, row: 8 }),
  ]
}

test "a path may end with a speed, which has the limits of the ride's" {
  ride = with_line("path 2,0 speed 0.01\npath 3,0 look at 7,8 speed 10\npath 4,0 look 90 speed 1.5")
  expect ride.legs.map(leg => leg.mm_per_tick) == [none, 1, 1000, 150] and ride.mm_per_tick == 75
  expect refusal("path 2,0 speed") == "12: expected metres a second, from 0.01 to 10"
  expect refusal("path 2,0 speed 1 look left") == "12: unexpected `look`"
  expect refusal("path 2,0 speed 1 speed 1") == "12: unexpected `speed`"
  expect Ride.parse("{smallest.replace("speed 0.75", "")} speed 1") fails Mistake {
    message: "`speed` is missing",
    ..,
  }

  expect refusal("path 2,0 speed 0.005")
    == "12: expected metres a second, from 0.01 to 10, not `0.005`. It may have at most 2 decimal places"
  word = each("0", "10.01", "-1", "fast")
  expect refusal("path 2,0 speed {word}")
    == "12: expected metres a second, from 0.01 to 10, not `{word}`"
}

test "a scene's ghost can cover several squares" {
  [scene] = with_line("scene Bride ghost 1,2 3,4 cue 5,6 play 2.5 reset 7").scenes else panic("one")
  expect scene.ghost.map(square => square.label()) == ["1,2", "3,4"]
  expect (scene.name, scene.cue.label(), scene.play_ticks, scene.reset_ticks)
    == ("Bride", "5,6", 25, 70)
}

test "a plan can have comments" {
  commented = smallest.replace("..#\nend", "// Upstairs\n..#  // The hall\nend  // of the plan")
  expect Ride.parse(commented).plan.rows == Ride.parse(smallest).plan.rows
  expect Ride.parse("plan\n// Upstairs\n..\n.?\nend") fails Mistake { line: some(4), .. }
}

test "a mistake is reported with its line" {
  expect refusal("cars 3") == "12: `cars` is given twice"
  expect refusal("ghosts 3") == "12: `ghosts` isn't a setting"
  expect refusal("door 1 2") == "12: unexpected `2`"
  expect refusal("door") == "12: expected seconds, from 0.1 to 3600"
  expect refusal("slow 5% 9 to 8") == "12: the shorter time has to come first"
  expect refusal("path 1") == "12: expected a square, as column,row, not `1`"
  expect refusal("scene A ghost 1,1") == "12: expected `cue`"
  expect refusal("scene A ghost 1,1 cue 1,0 play 1 reset 1\n".repeat(2))
    == "13: there's already a scene called A"
  expect Ride.parse("plan\n..\n.?\nend") fails Mistake { line: some(3), .. }
  expect Ride.parse("plan\n..") fails Mistake { line: some(1), .. }
  expect Ride.parse("") fails Mistake { line: none, message: "`plan` is missing" }
}

test "a number is refused if it's out of range or too fine" {
  expect refusal("door 0.05")
    == "12: expected seconds, from 0.1 to 3600, not `0.05`. It may have at most 1 decimal place"
  expect refusal("turn 22.5") == "12: expected whole degrees a second, from 10 to 1800, not `22.5`"
  word = each("0", "3600.1", "-1", ".5", "1e2", "1.2.3", "1.5s", "99999999999999999999")
  expect refusal("door {word}") == "12: expected seconds, from 0.1 to 3600, not `{word}`"
}

test "every number in a ride is refused with its places just if it has too many" {
  // Each line has an N for its number, and the words that a refusal should have for its places.
  (line, places, limit) = each(
    ("cars N", 0, ""),
    ("seats N", 0, ""),
    ("turn N", 0, ""),
    ("view N", 1, "1 decimal place"),
    ("door N", 1, "1 decimal place"),
    ("dispatch N", 1, "1 decimal place"),
    ("board N", 1, "1 decimal place"),
    ("board 1 to N", 1, "1 decimal place"),
    ("empty N", 1, "1 decimal place"),
    ("slow N% 5", 1, "1 decimal place"),
    ("slow 5% N to 99", 1, "1 decimal place"),
    ("slow 5% 1 to N", 1, "1 decimal place"),
    ("path 1,1 look N", 1, "1 decimal place"),
    ("scene A ghost 1,1 cue 1,0 play N reset 1", 1, "1 decimal place"),
    ("scene A ghost 1,1 cue 1,0 play 1 reset N", 1, "1 decimal place"),
    ("speed N", 2, "2 decimal places"),
    ("path 1,1 speed N", 2, "2 decimal places"),
    ("hours N", 2, "2 decimal places"),
    ("gap N", 3, "3 decimal places"),
  )
  for whole in ["10", "0", "99999999999999999999", "-1", ""] {
    for fraction in ["0", "5", "00", "25", "000", "125", "0000", "1".repeat(30)[..]] {
      message = {
        _ = Ride.parse(line.replace("N", "{whole}.{fraction}"))
        ""
      } catch e {
        e.message
      }

      if places > 0 and fraction.size > places {
        expect message.starts_with("expected ") and message.contains(" from ")
        expect message.ends_with(". It may have at most {limit}")
      } else {
        expect not message.contains("decimal")
      }

      // With nothing wrong in its line, it gets as far as looking for the plan.
      if whole == "10" and fraction == "0".repeat(places) { expect message == "`plan` is missing" }
    }
  }
}

test "there's a bit for each of 64 scenes, and no more" {
  scenes = List.filled_by(65, i => "scene S{i} ghost 1,1 cue 1,0 play 1 reset 1")
  expect with_line(scenes[..64].join("\n")).scenes.size == 64
  expect refusal(scenes.join("\n")) == "76: a ride has at most 64 scenes"
}

const rides = embed "../rides/"

// Blanks the line numbers, which a comment on a line of its own would change.
fn without_lines(take ride: Ride) -> Ride {
  for edit leg in ride.legs { leg.line = 0 }
  for edit scene in ride.scenes { scene.line = 0 }
  ride
}

test "a comment changes nothing, wherever it is" {
  (text, comment) =
    (each(rides.map(((_, bytes)) => bytes.utf8_lossy())), each("//", "  // end #+ é"))
  expected = without_lines(Ride.parse(text))
  for at in 0..text.lines().size {
    for before in ["", "\n"] {
      var lines = text.lines().map(line => "{line}")
      lines[at].add("{before}{comment}")
      expect without_lines(Ride.parse(lines.join("\n"))) == expected
    }
  }
}
