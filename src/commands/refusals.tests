// Tests of the rides that every command refuses. What only `pace` refuses is with its own tests.
import server/scenarios { CommandResult, run_command, write_file }
import ../main { with_tool }
import ../samples { bride, two_rooms }
import ./rides { crawling_ride, house_with, imp_ride, small_loop, steady }

test "a ride that can't be read or built exits with 2" with scenarios {
  with_tool(() => {
    write_file("typo", "cars 2\nsets 3")
    write_file("empty", "")
    expect run_command("map x")
      == CommandResult { exit_code: 2, stderr: "haunt: x: no such file or folder\n" }
    expect run_command("map typo")
      == CommandResult { exit_code: 2, stderr: "haunt: typo:2: `sets` isn't a setting\n" }
    expect run_command("map empty")
      == CommandResult { exit_code: 2, stderr: "haunt: empty: `plan` is missing\n" }
    expect run_command("--help").stdout.contains("usage")
  })
}

test "a number that's in range but too fine is told how many places it may have" with scenarios {
  (good, bad, complaint) = each(
    (
      "play 2",
      "play 2.25",
      "13: expected seconds, from 0.1 to 3600, not `2.25`. It may have at most 1 decimal place",
    ),
    (
      "play 2",
      "play 2.50",
      "13: expected seconds, from 0.1 to 3600, not `2.50`. It may have at most 1 decimal place",
    ),
    (
      "speed 1",
      "speed 0.125",
      "18: expected metres a second, from 0.01 to 10, not `0.125`. It may have at most 2 decimal places",
    ),
  )
  with_tool(() => {
    write_file("house.ride", imp_ride("5,1", "speed 1\nboard 5").replace(good, bad))
    expect run_command("{each("run", "map")} house.ride")
      == CommandResult { exit_code: 2, stderr: "haunt: house.ride:{complaint}\n" }
  })
}

test "a path's speed is refused with its line" with scenarios {
  with_tool(() => {
    write_file("house.ride", "{house_with(["", "speed 10.01"])}\n{steady}\ncars 1")
    expect run_command("run house.ride") == CommandResult {
      exit_code: 2,
      stderr: "haunt: house.ride:14: expected metres a second, from 0.01 to 10, not `10.01`\n",
    }
  })
}

test "a path that hits a wall is refused with its line" with scenarios {
  ride = "{two_rooms.replace("path 12,", "path 11,")}\n{bride}\ncars 1\nboard 2\nhours 0.05"
  with_tool(() => {
    write_file("house.ride", ride)
    expect run_command("map house.ride") == CommandResult {
      exit_code: 2,
      stderr: "haunt: house.ride:14: the path hits a wall at 11,4\n",
    }
  })
}

test "the stretches together may not take more than an hour" with scenarios {
  with_tool(() => {
    write_file("house.ride", crawling_ride(36))
    expect run_command("map house.ride") == CommandResult {
      exit_code: 2,
      stderr: "haunt: house.ride: a lap would take more than an hour\n",
    }

    write_file("house.ride", crawling_ride(35))
    expect run_command("map house.ride").stdout.contains("A lap is 74.0 m, and takes 3503.9 s")
  })
}

test "a ride is refused for turning too slowly only if its cars never settle" with scenarios {
  with_tool(() => {
    write_file("settles", small_loop("look back", "look right", each(29..=34)))
    expect run_command("map settles").exit_code == 0
    write_file("spins", small_loop("", "", 21))
    expect run_command("map spins") == CommandResult {
      exit_code: 2,
      stderr: "haunt: spins: the cars turn too slowly to face the same way on every lap\n",
    }
  })
}

test "a ghost that's still behind a shut door is refused" with scenarios {
  with_tool(() => {
    write_file("house.ride", imp_ride("3,1", "speed 0.5\nboard 5"))
    expect run_command("map house.ride") == CommandResult {
      exit_code: 2,
      stderr: "haunt: house.ride:13: Imp can't be seen from its cue\n",
    }
  })
}

test "a ghost that's in view all the way from the station is refused" with scenarios {
  scene = "scene Bride ghost 5,1 cue 3,2 play 2 reset 5"
  problem = "Bride is in view all the way from the station, so no car can be held before it"
  with_tool(() => {
    write_file("house.ride", "{two_rooms}\n{scene}\ncars 1\nboard 2\nhours 0.05\nview 360")
    expect run_command("run house.ride")
      == CommandResult { exit_code: 2, stderr: "haunt: house.ride:20: {problem}\n" }
  })
}
