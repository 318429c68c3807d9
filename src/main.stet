// haunt map RIDE
import cli
import io
import system
import ./chart { Chart }
import ./drawing
import ./ride { Mistake, Ride }

// Simulates a haunted house ride.
type Command =
  | map(ride: cli.File)  // draw the ride, and list what can be seen from where

Command is cli.Cli

const bad_input: u8 = 2
const output_lost: u8 = 3

fn load(file: cli.File) -> Chart { Chart.of(Ride.parse(io.read_text(file.path()))) }

fn main() -> u8 {
  command = cli.read<Command>("haunt") catch e { return cli.report(e) }
  :map(file) = command
  chart = load(file) catch e {
    return match e {
      io.Error(error) => complain(bad_input, "{error.unquoted()}")
      Mistake(mistake) =>
        complain(bad_input, "{file.text()}:{line_label(mistake)} {mistake.message}")
    }
  }

  io.with_stdout(add => add(drawing.map(chart))) catch e {
    return complain(output_lost, "the output is incomplete: {e.text()}")
  }

  0
}

fn line_label(mistake: Mistake) -> Text {
  if mistake.line is some(line) { "{line}:" } else { "" }
}

fn complain(exit_code: u8, message: Str) -> u8 {
  io.report(exit_code, "haunt: {system.unquoted_line(message)}")
}
