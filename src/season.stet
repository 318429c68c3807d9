// Runs many evenings on all cores, and reports on them.
import parallel
import unicode
import ./batch { Batch }
import ./chart { Chart }
import ./drawing { describe, names, seconds }
import ./elapsed { Elapsed }
import ./estimate { fewest_batched, pays_to_batch }
import ./evening
import ./house { Obstacle }
import ./lanes { lane_count }
import ./plan { bit }
import ./ride { ticks_per_hour }
import ./tally { Holds, Jam, Tally, When }
import ./wiring { Wiring }

const most_parts = 64

// Evenings are numbered from 1. The number of cores only decides how the work is shared.
pub fn run(chart: Chart, seed: Int, evenings: Int, cores: Int) -> Tally {
  if evenings >= fewest_batched {
    wiring = Wiring.of(chart)
    if pays_to_batch(wiring, evenings / cores) { return run_batches(wiring, seed, evenings, cores) }
  }

  run_singly(chart, seed, evenings)
}

fn run_singly(chart: Chart, seed: Int, evenings: Int) -> Tally {
  sum(chart, evenings, index => evening.outcome(chart, seed, index + 1))
}

// A batch takes about as long however few evenings it has, so there are as few as can keep the
// cores busy. If that leaves some over, the last ones take turns, rather than leave cores idle at
// the end.
fn run_batches(wiring: Wiring, seed: Int, evenings: Int, cores: Int) -> Tally {
  count = max(evenings.ceil_div(lane_count), min(cores, evenings))
  taking_turns = if count > cores and count % cores > 0 { cores + count % cores } else { 0 }
  var total = sum(wiring.chart, count - taking_turns, index => {
    var batch = nth_batch(wiring, seed, evenings, count, index)
    batch.outcome()
  })

  // Each batch gets as many turns, and they end up in their first order.
  var last = List.filled_by(taking_turns, index => Runner { index: count - taking_turns + index })
  turns = cores / cores.gcd(taking_turns)
  turn = (wiring.chart.ride.open_ticks + wiring.chart.posts.size) / turns
  for _ in 0..taking_turns * turns / cores {
    last[..cores].parallel_each((_, edit runner) => {
      var batch = runner.batch.take() else nth_batch(wiring, seed, evenings, count, runner.index)
      batch.move_in()
      runner.turns += 1
      if runner.turns == turns {
        runner.outcome = batch.outcome()
      } else {
        batch.run_for(turn)
        runner.batch = batch
      }
    })

    last.rotate_left(cores)
  }

  for runner in last {
    total.add(runner.outcome else panic("each batch has had its last turn"))
  }

  total
}

data Runner { index: Int, turns: Int = 0, batch: Batch? = none, outcome: Tally? = none }

// Shares the evenings evenly among `count` batches.
fn nth_batch(wiring: Wiring, seed: Int, evenings: Int, count: Int, index: Int) -> Batch {
  (each_has, extra) = (evenings / count, evenings % count)
  Batch.new(wiring, seed, 1 + index * each_has + min(index, extra), each_has + Int(index < extra))
}

fn sum(chart: Chart, count: Int, outcome: pure fn(Int) -> Tally) -> Tally {
  parallel.fold(
    count,
    count.clamp(1, most_parts),
    Tally.new(chart.ride.scenes.size),
    (edit total, index) => total.add(outcome(index)),
    (edit total, take part) => total.add(part),
  )
}

pub fn report(chart: Chart, tally: Tally) -> Text {
  fewest = tally.fewest_riders else panic("at least one evening is run")
  var text = """
    {tally.evenings.with_noun("evening", "evenings")}, {tally.riders.with_commas()} riders in {tally.parties.with_commas()} parties
    Riders per hour: {hourly(chart, tally.riders, tally.evenings)} (worst evening {hourly(chart, fewest, 1)}, best {hourly(chart, tally.most_riders, 1)})
    Ride time (s): {ride_times(tally)}
    Spoiled scenes: {tally.spoiled().with_commas()}
    Jammed evenings: {tally.jams.with_commas()}

    """

  if tally.first_jam is some(jam) {
    text.add("First jam: {moment(jam.when)}, {jam_cause(chart, jam)}\n")
  }

  "{text}\n{scene_table(chart, tally)}\n{hold_table(chart, tally)}"
}

fn ride_times(tally: Tally) -> Text {
  mean = tally.mean_ride() else return "-"
  "mean {seconds(mean)}, longest {seconds(tally.longest_ride)}"
}

fn jam_cause(chart: Chart, jam: Jam) -> Text {
  if jam.scenes == 0 {
    return "with a queue all the way round, so the ride has too many cars"
  }

  "with riders unable to look away from {names(chart, jam.scenes)}"
}

pub fn hourly(chart: Chart, riders: Int, evenings: Int) -> Text {
  hours = F64(evenings) * F64(chart.ride.open_ticks) / F64(ticks_per_hour)
  (F64(riders) / hours).to_fixed(1)
}

fn moment(when: When) -> Text { "evening {when.evening} at {Elapsed { tick: when.tick }}" }

fn scene_table(chart: Chart, tally: Tally) -> Text {
  var rows: List<List<Text>> = [["Scene", "Leaps", "Spoiled", "First spoiled"]]
  for index, scene in tally.scenes {
    first = scene.first_spoiled.map(when => moment(when)) else "-"
    rows.push([
      chart.ride.scenes[index].name,
      scene.leaps.with_commas(),
      scene.spoiled.with_commas(),
      first,
    ])
  }

  unicode.format_table(rows, [:left, :right, :right])
}

// Leaves out the causes that never held a car.
fn hold_table(chart: Chart, tally: Tally) -> Text {
  var causes: List<(Obstacle, Holds)> = [
    (:dispatch, tally.dispatches),
    (:car_ahead, tally.queues),
    (:door, tally.doors),
  ]
  for index, scene in tally.scenes {
    causes.push((:scene(bit(index)), scene.waits))
    causes.push((:leap(bit(index)), scene.lingers))
  }

  var rows: List<List<Text>> = [["Holds", "Count", "Per evening", "Mean (s)", "Longest (s)"]]
  for (cause, holds) in causes {
    if holds.count == 0 { continue }
    rows.push([
      describe(chart, cause),
      holds.count.with_commas(),
      (F64(holds.count) / F64(tally.evenings)).to_fixed(1),
      seconds((holds.ticks + holds.count / 2) / holds.count),
      seconds(holds.longest),
    ])
  }

  if rows.size == 1 { return "No car was held.\n" }
  unicode.format_table(rows, [:left, :right, :right, :right, :right])
}
