// The command line. README.md describes each command, and has a guide to the rest of the code.
import cli
import cores
import io
import system
import ./chart { Chart }
import ./choices { Fleets, Intervals, MeanRide }
import ./drawing
import ./elapsed { Elapsed }
import ./pace
import ./report
import ./ride { Mistake, Ride }
import ./season

// Simulates a haunted house ride.
type Command =
  // test many evenings, and report holds, spoiled scenes and riders per hour
  | run(ride: cli.File, Run)
  | map(ride: cli.File)         // draw the ride, and list what can be seen from where
  | show(ride: cli.File, Show)  // draw one moment of one evening
  | pace(ride: cli.File, Pace)  // try several fleets and dispatch intervals, and choose the best

type Count = Int where it >= 1

data Run {
  evenings: Count = 1000,  // how many to test
  seed: Int = 1,           // chooses the crowds
}

data Show {
  at: Elapsed,         // the time since opening, as in 1:02:03.4
  evening: Count = 1,  // which evening
  seed: Int = 1,       // chooses the crowds
}

const most_pairs = 1000

data Pace {
  cars: Fleets?,           // the fleets to try, as in 4,6-8, in place of the ride's own
  dispatch: Intervals?,    // the intervals to try, as in 0,18-21,24.5, in place of the ride's own
  mean_ride: MeanRide?,    // the longest mean ride that will do
  evenings: Count = 1000,  // how many to test for each pair
  seed: Int = 1,           // chooses the crowds
}
  where (cars?.cars.size else 1) * (dispatch?.ticks.size else 1) <= most_pairs,
    "--cars and --dispatch make more than 1,000 pairs"

Command is cli.Cli
Run is cli.Cli { evenings as "-n --evenings" }
Show is cli.Cli { at as "--at TIME" }

Pace is cli.Cli {
  cars as "--cars LIST",
  dispatch as "--dispatch LIST",
  mean_ride as "--mean-ride SECONDS",
  evenings as "-n --evenings"
}

const found_trouble: u8 = 1
const bad_input: u8 = 2
const output_lost: u8 = 3

// Returns what to print, and the exit code.
fn answer(command: Command, chart: Chart) -> (Text, u8) {
  match command {
    :run(_, options) => {
      tally = season.run(chart, options.seed, options.evenings, cores.count())
      (report.text(chart, tally), if tally.spoiled() + tally.jams > 0 { found_trouble } else { 0 })
    }
    :show(_, options) => (drawing.moment(chart, options.seed, options.evening, options.at), 0)
    :map(_) => (drawing.map(chart), 0)
    :pace(_, options) => {
      fleets = options.cars?.cars else [chart.ride.cars]
      intervals = options.dispatch?.ticks else [chart.ride.dispatch_ticks]
      rows = pace.try_all(chart, fleets, intervals, options.seed, options.evenings, cores.count())
      best = pace.best(rows, options.mean_ride?.ticks)
      (pace.report(rows, best), if best is none { found_trouble } else { 0 })
    }
  }
}

fn load(file: cli.File) -> Chart { Chart.of(Ride.parse(io.read_text(file.path()))) }

fn main() -> u8 {
  command = cli.read<Command>("haunt", prints_help: false) catch e {
    if e.reason is not :help { return cli.report(e) }
    return finish(e.help.map(line => "{line}\n").join(""), 0)
  }

  file = match command {
    :run(ride, _) | :map(ride) | :show(ride, _) | :pace(ride, _) => ride
  }

  (output, exit_code) = answer(command, load(file)) catch e {
    return match e {
      io.Error(error) => complain(bad_input, "{error.unquoted()}")
      Mistake(mistake) =>
        complain(bad_input, "{file.text()}:{line_label(mistake)} {mistake.message}")
    }
  }

  finish(output, exit_code)
}

// Prints all of the output, and returns this exit code unless some was lost.
fn finish(output: Str, exit_code: u8) -> u8 {
  io.with_stdout(add => add(output)) catch e {
    return complain(output_lost, "the output is incomplete: {e.text()}")
  }

  exit_code
}

fn line_label(mistake: Mistake) -> Text {
  if mistake.line is some(line) { "{line}:" } else { "" }
}

fn complain(exit_code: u8, message: Str) -> u8 {
  io.report(exit_code, "haunt: {system.unquoted_line(message)}")
}
