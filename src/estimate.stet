// Guesses whether evenings would run sooner in batches or one at a time. The figures come out the
// same either way. The times here are nanoseconds, as measured on the sample rides.
import ./batch/lanes { lane_count }
import ./batch/wiring { Wiring }
import ./chart { Chart }

// With fewer, it isn't worth wiring the ride to find out.
pub const fewest_batched = 32

// A batch's memory grows with the length of the lap and of each timer, unlike an evening's.
const most_batch_bytes = 32 << 20

pub fn pays_to_batch(wiring: Wiring, evenings_per_core: Int) -> Bool {
  share = min(evenings_per_core, lane_count)
  batch_bytes(wiring) <= most_batch_bytes
    and batch_time(wiring) < share * evening_time(wiring.chart)
}

fn likely_stops(wiring: Wiring) -> Int {
  (ride, squeezes) = (wiring.chart.ride, wiring.lookahead.squeezes.size)
  min(3 * ride.cars + ride.scenes.size + squeezes / 2, wiring.chart.posts.size)
}

// The cells and wires that are in use.
fn parts(wiring: Wiring) -> Int {
  sensed = wiring.doors.sum(door => door.cells)
  wiring.cells + sensed + 4 * (wiring.doors.size + wiring.props.size) + 2 * wiring.long_lines.size
}

// A batch works every part and stop in every tick, until the last party has waited and gone round.
fn batch_time(wiring: Wiring) -> Int {
  chart = wiring.chart
  ticks = chart.ride.open_ticks + chart.ride.dispatch_ticks + chart.posts.size
  scanned = wiring.lookahead.squeezes.sum(squeeze => Int(squeeze.last - squeeze.first) + 1)
  ticks * (60 + 2 * parts(wiring) + 8 * likely_stops(wiring) + scanned)
}

fn batch_bytes(wiring: Wiring) -> Int {
  (chart, ride) = (wiring.chart, wiring.chart.ride)
  timers = ride.scenes.sum(scene => scene.play_ticks + scene.reset_ticks)
    + wiring.doors.size * ride.door_ticks
    + ride.boarding.usual.most
    + ride.boarding.slow_extra.most
    + ride.dispatch_ticks
  ride_times = 64 * ride.cars
  (3 * chart.posts.size + parts(wiring) + timers + ride_times + 64 * likely_stops(wiring))
    * lane_count / 8
}

// An evening by itself only takes time where a car has something to decide.
fn evening_time(chart: Chart) -> Int {
  (ride, lap) = (chart.ride, chart.posts.size)
  rules = ride.boarding
  boarding = (rules.usual.least + rules.usual.most) / 2
    + (rules.slow_extra.least + rules.slow_extra.most) * rules.slow_per_mille / 2000
  var headway = max(boarding + chart.track.gaps[0], (lap + boarding) / ride.cars)
  headway = max(headway, ride.dispatch_ticks * (1000 - rules.empty_per_mille) / 1000)
  for gap in chart.track.gaps { headway = max(headway, gap) }
  for index, scene in ride.scenes {
    staging = chart.stagings[index]
    serving = max(scene.play_ticks, staging.linger - staging.cue) + scene.reset_ticks
    headway =
      max(headway, (staging.cue - staging.hold + serving) * (1000 - rules.empty_per_mille) / 1000)
  }

  queued = max(ride.cars - lap / headway, 0)
  decisions = chart.posts.count(post => post.plain_steps == 0) + 4 * ride.scenes.size + 3 * queued
  (ride.open_ticks / headway + 1) * decisions * 30
}
