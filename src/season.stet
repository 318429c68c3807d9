// Runs many evenings, shares them among the cores, and adds up their outcomes.
import parallel
import ./batch/batch { Batch }
import ./batch/lanes { lane_count }
import ./batch/wiring { Wiring }
import ./chart { Chart }
import ./estimate { fewest_batched, pays_to_batch }
import ./single/evening
import ./tally { Tally }

const most_parts = 64

// Evenings are numbered from 1. The number of cores only decides how the work is shared.
pub fn run(chart: Chart, seed: Int, evenings: Int, cores: Int) -> Tally {
  if evenings >= fewest_batched {
    wiring = Wiring.of(chart)
    if pays_to_batch(wiring, evenings / cores) { return run_batches(wiring, seed, evenings, cores) }
  }

  run_singly(chart, seed, evenings)
}

fn run_singly(chart: Chart, seed: Int, evenings: Int) -> Tally {
  sum(chart, evenings, index => evening.outcome(chart, seed, index + 1))
}

// A batch takes about as long however few evenings it has, so there are as few as can keep the
// cores busy. If that leaves some over, the last ones take turns, rather than leave cores idle at
// the end.
fn run_batches(wiring: Wiring, seed: Int, evenings: Int, cores: Int) -> Tally {
  count = max(evenings.ceil_div(lane_count), min(cores, evenings))
  taking_turns = if count > cores and count % cores > 0 { cores + count % cores } else { 0 }
  var total = sum(wiring.chart, count - taking_turns, index => {
    var batch = nth_batch(wiring, seed, evenings, count, index)
    batch.outcome()
  })

  // Each batch gets as many turns, and they end up in their first order.
  var last = List.filled_by(taking_turns, index => Runner { index: count - taking_turns + index })
  turns = cores / cores.gcd(taking_turns)
  turn = (wiring.chart.ride.open_ticks + wiring.chart.posts.size) / turns
  for _ in 0..taking_turns * turns / cores {
    last[..cores].parallel_each((_, edit runner) => {
      var batch = runner.batch.take() else nth_batch(wiring, seed, evenings, count, runner.index)
      batch.move_in()
      runner.turns += 1
      if runner.turns == turns {
        runner.outcome = batch.outcome()
      } else {
        batch.run_for(turn)
        runner.batch = batch
      }
    })

    last.rotate_left(cores)
  }

  for runner in last {
    total.add(runner.outcome else panic("each batch has had its last turn"))
  }

  total
}

data Runner { index: Int, turns: Int = 0, batch: Batch? = none, outcome: Tally? = none }

// Shares the evenings evenly among `count` batches.
fn nth_batch(wiring: Wiring, seed: Int, evenings: Int, count: Int, index: Int) -> Batch {
  (each_has, extra) = (evenings / count, evenings % count)
  Batch.new(wiring, seed, 1 + index * each_has + min(index, extra), each_has + Int(index < extra))
}

fn sum(chart: Chart, count: Int, outcome: pure fn(Int) -> Tally) -> Tally {
  parallel.fold(
    count,
    count.clamp(1, most_parts),
    Tally.new(chart.ride.scenes.size),
    (edit total, index) => total.add(outcome(index)),
    (edit total, take part) => total.add(part),
  )
}
