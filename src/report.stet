// Writes the report that `run` prints.
import unicode
import ./chart { Chart }
import ./elapsed { Elapsed }
import ./figures { describe, names, riders_per_hour, seconds, tenths }
import ./plan { bit }
import ./tally { Holds, Jam, Obstacle, Tally, When }

pub fn text(chart: Chart, tally: Tally) -> Text {
  fewest = tally.fewest_riders else panic("at least one evening is run")
  var summary = """
    {tally.evenings.with_noun("evening", "evenings")}, {tally.riders.with_commas()} riders in {tally.parties.with_commas()} parties
    Riders per hour: {hourly(chart, tally.riders, tally.evenings)} (worst evening {hourly(chart, fewest, 1)}, best {hourly(chart, tally.most_riders, 1)})
    Ride time (s): {ride_times(tally)}
    Spoiled scenes: {tally.spoiled().with_commas()}
    Jammed evenings: {tally.jams.with_commas()}

    """

  if tally.first_jam is some(jam) {
    summary.add("First jam: {evening_and_time(jam.when)}, {jam_cause(chart, jam)}\n")
  }

  "{summary}\n{scene_table(chart, tally)}\n{hold_table(chart, tally)}"
}

fn hourly(chart: Chart, riders: Int, evenings: Int) -> Text {
  tenths(riders_per_hour(chart, riders, evenings))
}

fn ride_times(tally: Tally) -> Text {
  mean = tally.mean_ride() else return "-"
  "mean {seconds(mean)}, longest {seconds(tally.longest_ride)}"
}

fn jam_cause(chart: Chart, jam: Jam) -> Text {
  if jam.scenes == 0 {
    return "with a queue all the way round, so the ride has too many cars"
  }

  "with riders unable to look away from {names(chart, jam.scenes)}"
}

fn evening_and_time(when: When) -> Text {
  "evening {when.evening} at {Elapsed { tick: when.tick }}"
}

fn scene_table(chart: Chart, tally: Tally) -> Text {
  var rows: List<List<Text>> = [["Scene", "Leaps", "Spoiled", "First spoiled"]]
  for index, scene in tally.scenes {
    first = scene.first_spoiled.map(when => evening_and_time(when)) else "-"
    rows.push([
      chart.ride.scenes[index].name,
      scene.leaps.with_commas(),
      scene.spoiled.with_commas(),
      first,
    ])
  }

  unicode.format_table(rows, [:left, :right, :right])
}

// Leaves out the causes that never held a car.
fn hold_table(chart: Chart, tally: Tally) -> Text {
  var causes: List<(Obstacle, Holds)> = [
    (:dispatch, tally.dispatches),
    (:car_ahead, tally.queues),
    (:door, tally.doors),
  ]
  for index, scene in tally.scenes {
    causes.push((:scene(bit(index)), scene.waits))
    causes.push((:leap(bit(index)), scene.lingers))
  }

  var rows: List<List<Text>> = [["Holds", "Count", "Per evening", "Mean (s)", "Longest (s)"]]
  for (cause, holds) in causes {
    if holds.count == 0 { continue }
    rows.push([
      describe(chart, cause),
      holds.count.with_commas(),
      (F64(holds.count) / F64(tally.evenings)).to_fixed(1),
      seconds((holds.ticks + holds.count / 2) / holds.count),
      seconds(holds.longest),
    ])
  }

  if rows.size == 1 { return "No car was held.\n" }
  unicode.format_table(rows, [:left, :right, :right, :right, :right])
}
