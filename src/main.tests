// These tests run the real main on a simulated machine. Each command's own are in commands/.
import tasks
import server/scenarios { CommandResult, run_command, start_command, write_file }
import ./commands/rides { small_ride }

pub fn with_tool(scene: fn()) {
  scenarios.run(main, autostart: false, files: [("small", small_ride())], scene)
}

// Runs the command with this ride in the file house.ride.
pub fn expect_answer(command: Str, ride: Str, exit_code: Int, stdout: Str) {
  with_tool(() => {
    write_file("house.ride", ride)
    expect run_command(command) == CommandResult { exit_code, stdout }
  })
}

test "the help lists the commands" with scenarios {
  expected = """
    usage: haunt COMMAND
    Simulates a haunted house ride.
      run RIDE   test many evenings, and report holds, spoiled scenes and riders per hour
      map RIDE   draw the ride, and list what can be seen from where
      show RIDE  draw one moment of one evening
      pace RIDE  try several fleets and dispatch intervals, and choose the best
      -h, --help

    """
  with_tool(() => {
    expect run_command(each("--help", "-h", "help")) == CommandResult { stdout: expected }
  })
}

test "a reader that goes away ends the tool with 141" with scenarios {
  with_tool(() => {
    process = start_command("map small")
    process.close_output()
    expect process.wait_for_exit(1m) == 141
  })
}

// Changes one byte of a valid ride, or cuts it off there.
test "a damaged ride doesn't crash or hang the program" (position: u16, new_byte: u8?) {
  var input = small_ride().into_bytes()
  index = Int(position) % input.size
  if new_byte is some(byte) { input[index] = byte } else { input.truncate(index) }
  _ = tasks.isolated(limits: tasks.Limits { cpu: :total(10s), memory: 1 << 28 }, () => {
    chart = Chart.of(Ride.parse(input.utf8_lossy())) catch _ { return 0 }
    drawing.map(chart).size
  })
}
