// Runs up to 512 evenings side by side, a tick at a time, with a bit for each in every fact. Each
// tick has the steps that src/single/evening.stet describes, and the figures come out the same.
import ../chart { Chart, runs_are_plain }
import ../plan { Index, Mask, has, is_within, within_by_bits }
import ../single/evening
import ../tally { Tally }
import ./belt { Belt, car_tap, parties_leaving_station, party_tap, tap_count }
import ./dispatcher { Dispatcher }
import ./lanes { Lane, Lanes, all_lanes, both, either, first_lanes, has_lane }
import ./lanes { is_on, lane_count, lowest_lane, no_lanes, size_of, without }
import ./machinery { Machinery, stay_open }
import ./sensor { is_called }
import ./station { Station }
import ./stops { Stops, keeps_back }
import ./stopwatch { Beat, block_ticks }
import ./timekeeper { Timekeeper }
import ./traffic { Step, Traffic, stays_spaced }
import ./wire
import ./wiring { Wiring }

pub type Batch {
  wiring: read Wiring,
  seed: Int,
  first_evening: Int,
  evenings: Size,
  lap: Int,
  now: Int = 0,
  is_over: Bool = false,
  cells: List<Lanes>,
  belt: Belt,
  station: Station,
  dispatcher: Dispatcher,
  machinery: Machinery,
  stops: Stops,
  timekeeper: Timekeeper,
  // Where a car turned, a timer ran out or the interval was running in the last tick.
  stirred: Lanes = no_lanes,
  tally: Tally,
}
  claim @stops.lap == @lap and @belt.contents().size == tap_count(@lap)

  // Cars never come closer than the gap.
  claim every lane: Lane { traffic_of(@stops, @belt, @station).is_spaced(lane) }

  // The interval that the dispatcher keeps between parties is the ride's.
  claim @dispatcher.interval == @stops.wiring.chart.ride.dispatch_ticks

  // Every door that a car is in is fully open.
  claim every at in 0..@lap {
    has_doors_open(@stops.wiring.chart, traffic_of(@stops, @belt, @station), @machinery.wires, at)
  }
  claim identical(@machinery.wiring, @stops.wiring)
  claim @machinery.senses(traffic_of(@stops, @belt, @station))

spec fn has_doors_open(chart: Chart, cars: Traffic, wires: [Lanes], at: Int) -> Bool {
  every door: Index {
    every lane: Lane {
      not (cars.has_car(at, lane)
        and has(chart.post(at).needs, door)
        and is_on(wires, wire.barred(door), lane))
    }
  }
}

// A car is either in a door already or is let into it, and then it calls it.
proof fn doors_stay_open(wiring: Wiring, step: Step, before: [Lanes], after: [Lanes], at: Int) {
  spec chart = wiring.chart
  spec behind = if at == 0 { chart.posts.size - 1 } else { at - 1 }

  require 0 <= at < chart.posts.size, step.before.lap == chart.posts.size
  require every lane: Lane { step.after.follows(step.before, lane) }
  require has_doors_open(chart, step.before, before, at),
    has_doors_open(chart, step.before, before, behind)
  require keeps_back(wiring, behind, before, step.after.taps),
    stay_open(chart, step.after, before, after)

  claim has_doors_open(chart, step.after, after, at)

  prove every lane: Lane {
    step.after.follows_at(step.before, at, lane)
      and step.after.follows_at(step.before, behind, lane)
  }

  prove every door: Index {
    if has(chart.post(at).needs, door) {
      has(chart.post(behind).needs, door)
        or has(chart.next_post(behind).needs & ~chart.post(behind).needs, door)
    }
  }

  prove has_doors_open(chart, step.after, before, at)
  runs_are_plain(chart, at, 0)
  prove every door: Index {
    every lane: Lane {
      if step.after.has_car(at, lane) and has(chart.post(at).needs, door) {
        is_called(chart, door, step.after, lane)
      }
    }
  }
}

spec fn traffic_of(stops: Stops, belt: Belt, station: Station) -> Traffic {
  Traffic {
    lap: stops.lap,
    posts: stops.wiring.chart.posts,
    standing: stops.standing[..stops.lap],
    taps: belt.contents(),
    boarding: station.cars,
  }
}

pub fn Batch.new(wiring: Wiring, seed: Int, first_evening: Int, evenings: Size) -> Batch {
  require 1 <= evenings <= lane_count

  chart = wiring.chart
  (lap, in_use) = (chart.posts.size, first_lanes(evenings))
  line = chart.starting_line()
  var open: Mask = 0
  for position in line { open |= chart.posts[position].needs }

  (stops, belt) = (Stops.new(wiring, line, in_use), Belt.new(lap))
  station = Station.new(chart.ride, seed, first_evening, evenings)
  spec cars = traffic_of(stops, belt, station)
  machinery = Machinery.new(wiring, open, in_use, stops.standing, proof_only(cars))
  prove every at in line {
    every door: Index {
      if has(chart.post(at).needs, door) { has(open, door) }
    }
  }

  Batch {
    wiring,
    seed,
    first_evening,
    evenings,
    lap,
    cells: List.filled(wiring.cells, no_lanes),
    belt,
    station,
    dispatcher: Dispatcher.new(chart.ride.dispatch_ticks),
    machinery,
    stops,
    timekeeper: Timekeeper.new(chart.ride, evenings),
    tally: Tally.new(chart.ride.scenes.size),
  }
}

// Runs at least this many ticks, unless every evening is over or jammed before then.
pub fn Batch.run_for(edit self, ticks: Int) {
  start = @now
  while @now - start < ticks and not @is_over {
    @run_block()
    @end_block()
  }
}

// Call this on a core that takes the batch over.
pub fn Batch.move_in(edit self) { @stops.move_in() }

simd fn Batch.run_block(edit self) {
  for beat in 0..block_ticks { @run_tick(beat) }
}

inline fn Batch.run_tick(edit self, beat: Beat) {
  // Cars keep their order.
  claim every lane: Lane {
    traffic_of(@stops, @belt, @station)
      .follows(traffic_of(old @stops, old @belt, old @station), lane)
  }

  // No car passes the hold of a scene that isn't ready, or enters a door that isn't fully open.
  claim every at in 0..@lap {
    keeps_back(@stops.wiring, at, (old @machinery).wires, @belt.contents())
  }

  // The dispatcher hears of just the cars with riders that left the station, in every tick.
  claim @dispatcher.departures
    == (old @dispatcher).departures + [parties_leaving_station(@belt.contents(), @lap)]

  spec before = traffic_of(@stops, @belt, @station)
  @belt.advance()
  edit taps = @belt.taps()
  (boarding, too_soon) = (@station.cars, @dispatcher.too_soon)
  (taps[car_tap(0)], taps[party_tap(@lap, 0)]) = @station.release()
  turning = @stops.work(
    @machinery.wires,
    edit @cells,
    edit taps,
    boarding,
    too_soon,
    beat,
    proof_only(before),
  )
  leaving = both(taps[car_tap(0)], taps[party_tap(@lap, 0)])
  @dispatcher.record(leaving)
  @timekeeper.record(leaving, taps[party_tap(@lap, @lap - 1)])
  arriving = taps[car_tap(@lap - 1)]
  taps[car_tap(-1)] = arriving
  taps[party_tap(@lap, -1)] = @station.pull_in(@now, arriving)
  spec after = traffic_of(@stops, @belt, @station)
  prove every lane: Lane {
    every at in 1..@lap { after.follows_at(before, at, lane) }
  }

  // The station is a case of its own, since a car can be boarding there.
  prove every lane: Lane { after.follows_at(before, 0, lane) }
  prove every lane: Lane { after.follows(before, lane) }
  prove every lane: Lane { after.is_spaced(lane) } by { stays_spaced(before, after, lane) }
  spec step = Step { before, after }
  prove every at in 0..@lap { keeps_back(@stops.wiring, at, @machinery.wires, after.taps) }
  ended = @machinery.work(edit @cells, @belt.taps(), @now, proof_only(step))
  @stirred = either(either(turning, ended), too_soon)
  @now += 1
  prove every at in 0..@lap {
    has_doors_open(@stops.wiring.chart, after, @machinery.wires, at)
  } by {
    doors_stay_open(@stops.wiring, step, (old @machinery).wires, @machinery.wires, at)
  }
}

// Adds up the block's holds, and tidies up if the belt has run out of slack.
fn Batch.end_block(edit self) {
  @stops.add_block(edit @tally)
  if @now % @belt.slack != 0 { return }
  @belt.wind_back()
  @stops.drop_idle()
  unfinished = if @now < @wiring.chart.ride.open_ticks { all_lanes } else { @occupied() }
  @is_over = both(unfinished, @stirring()) == no_lanes
}

// The lanes that have riders, or had some until the last tick. At the end, those are the jams.
simd fn Batch.occupied(self) -> Lanes {
  var found = @station.parties
  for parties in @belt.taps()[party_tap(@lap, 0)..party_tap(@lap, @lap)] {
    found = either(found, parties)
  }

  for stop in @stops.list { found = either(found, stop.parties) }
  found
}

// The lanes in which something changed in the last tick, or is due to. The rest never will.
simd fn Batch.stirring(self) -> Lanes {
  var found = either(either(@station.cars, @stirred), @machinery.busy())
  for cars in @belt.taps()[car_tap(0)..car_tap(@lap)] { found = either(found, cars) }
  found
}

// Runs what's left of the evenings, and returns the sum of their outcomes.
pub fn Batch.outcome(edit self) -> Tally {
  @run_for(Int.max_value())
  var tally = Tally { ..@tally, evenings: @evenings, jams: size_of(@occupied()) }

  // When a jam began isn't kept, so that one evening is run again by itself.
  if lowest_lane(@occupied()) is some(lane) {
    tally.first_jam = evening.outcome(@wiring.chart, @seed, @first_evening + lane).first_jam
  }

  @timekeeper.report(edit tally)
  for stop in @stops.list { stop.forget_unfinished(edit tally) }
  for lane in 0..@evenings {
    takings = @station.takings(lane, @stops.list.count(stop => has_lane(stop.parties, lane)))
    tally.riders += takings.riders
    tally.parties += takings.parties
    tally.fewest_riders = min(tally.fewest_riders else takings.riders, takings.riders)
    tally.most_riders = max(tally.most_riders, takings.riders)
  }

  // A scene has leapt once for each party that got past its cue.
  for scene, staging in @wiring.chart.stagings {
    stranded = @stops.list.sum(stop => {
      if stop.position >= staging.cue { size_of(stop.parties) } else { 0 }
    })

    tally.scenes[scene].leaps = tally.parties + stranded
    @machinery.spoilers[scene].report(edit tally.scenes[scene], @first_evening)
  }

  tally
}
