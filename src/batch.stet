// Runs up to 512 evenings side by side, a tick at a time, with a bit for each in every fact. Each
// tick has the steps that src/evening.stet describes, and the figures come out the same.
//
// A car can be stopped almost anywhere, but at any time only a few positions have one standing in
// any lane. So those alone have a Stop, and tripwires find the next position that needs one.
import ./belt { Belt, car_tap, party_tap }
import ./evening
import ./lanes { Lanes, all_lanes, both, either, first_lanes, has_lane }
import ./lanes { lane_count, lowest_lane, no_lanes, size_of, without }
import ./machinery { Machinery }
import ./plan { Mask }
import ./station { Station }
import ./stop { Stop, work_stops }
import ./stopwatch { Beat, block_ticks }
import ./tally { Tally }
import ./wiring { Tripwire, Wire, Wiring }

pub type Batch {
  wiring: read Wiring,
  seed: Int,
  first_evening: Int,
  evenings: Size,
  lap: Int,
  gap: Int,
  now: Int = 0,
  is_over: Bool = false,
  wires: List<Lanes>,
  belt: Belt,
  station: Station,
  machinery: Machinery,
  stops: List<Stop> = [],          // In order of position. The station always has one.
  standing: Map<Int, Wire>,        // For a position, the cars that stand there. See `wire_at`.
  tripwires: List<Tripwire> = [],  // For the positions that have no stop.
  stirred: Lanes = no_lanes,       // Where a car turned or a timer ran out in the last tick.
  tally: Tally,
}

// The cars start empty, in a line that ends just before the station.
pub fn Batch.new(wiring: Wiring, seed: Int, first_evening: Int, evenings: Size) -> Batch {
  require 1 <= evenings <= lane_count

  chart = wiring.chart
  (lap, gap, in_use) = (chart.posts.size, chart.track.gap, first_lanes(evenings))
  line = List.filled_by(chart.ride.cars, index => lap - 1 - index * gap)
  var wires = List.filled(wiring.wires, no_lanes), open: Mask = 0
  for position in line { open |= chart.posts[position].needs }
  for door in wiring.doors {
    for cell in door.calls.flat_map(span => span.cells(gap)) {
      if line.any(at => cell.enter < car_tap(at) <= cell.leave) { wires[cell.wire] = in_use }
    }
  }

  machinery = Machinery.new(wiring, edit wires, open, in_use)
  var batch = Batch {
    wiring,
    seed,
    first_evening,
    evenings,
    lap,
    gap,
    wires,
    belt: Belt.new(lap),
    station: Station.new(chart.ride, seed, first_evening, evenings),
    machinery,
    standing: Map(),
    tally: Tally.new(chart.ride.scenes.size),
  }

  batch.add_stops(line + [0])
  for position in line {
    wire = batch.wire_at(position)
    batch.wires[wire] = in_use
  }

  batch
}

// Returns the first of a stop's two wires. Stops are worked in order, so each finds the one ahead
// as it was when the tick began. That fails across the station, so in the first gap of the lap, a
// third wire keeps a copy of the first.
fn Batch.wire_at(edit self, position: Int) -> Wire {
  if @standing.get(position) is some(wire) { return wire }
  wire = u32(@wires.size)
  @wires.grow_by(if position < @gap { 3 } else { 2 }, no_lanes)
  @standing[position] = wire
  wire
}

fn Batch.wire_ahead_of(edit self, position: Int) -> Wire {
  ahead = position + @gap
  if ahead < @lap { @wire_at(ahead) } else { @wire_at(ahead - @lap) + 2 }
}

fn Batch.has_stop(self, position: Int) -> Bool {
  @stops.get(@stops.partition_point(stop => stop.position < position))?.position == position
}

fn Batch.add_stops(edit self, positions: [Int]) {
  for position in positions {
    if @has_stop(position) { continue }
    (cars, ahead) = (@wire_at(position), @wire_ahead_of(position))
    index = @stops.partition_point(stop => stop.position < position)
    @stops.insert(index, Stop.new(@wiring, position, cars, ahead))
  }

  @lay_tripwires()
}

fn Batch.lay_tripwires(edit self) {
  @tripwires = @wiring.tripwires.filter(tripwire => not @has_stop(tripwire.position))
  for index in 0..@stops.size {
    behind = (@stops[index].position - @gap).floor_mod(@lap)
    if @has_stop(behind) { continue }
    wire = @wire_ahead_of(behind)
    @tripwires.push(Tripwire { position: u32(behind), tap: car_tap(behind), wire })
  }
}

// Runs at least this many ticks, unless every evening is over or jammed before then.
pub fn Batch.run_for(edit self, ticks: Int) {
  start = @now
  while @now - start < ticks and not @is_over {
    @run_block()
    @end_block()
  }
}

// Call this on a core that takes the batch over. The stops' small lists lie among those of the core
// that made them, and two cores that write so close together slow each other down.
pub fn Batch.move_in(edit self) {
  stops = copy @stops
  @stops = stops
}

fn Batch.drop_idle_stops(edit self) {
  count = @stops.size
  for index in reverse 1..count {
    if @stops[index].is_wanted(@wires) { continue }
    stop = @stops.remove(index)
    if stop.position < @gap { @wires[stop.cars + 2] = no_lanes }
  }

  if @stops.size < count { @lay_tripwires() }
}

simd fn Batch.run_block(edit self) {
  for beat in 0..block_ticks { @run_tick(beat) }
}

inline fn Batch.run_tick(edit self, beat: Beat) {
  @leave_station()
  if @is_tripped() { @add_tripped_stops() }
  edit taps = @belt.taps()
  turning = work_stops(edit @stops, edit @wires, edit taps, beat)
  arriving = taps[car_tap(@lap - 1)]
  taps[car_tap(-1)] = arriving
  taps[party_tap(@lap, -1)] = @station.pull_in(@now, arriving)
  @stirred = either(turning, @machinery.work(edit @wires, taps, @now))
  @belt.advance()
  @now += 1
}

// Adds up the block's holds, and tidies up if the belt has run out of slack.
fn Batch.end_block(edit self) {
  for edit stop in @stops { stop.add_block(edit @tally) }
  if @now % @belt.slack != 0 { return }
  @belt.wind_back()
  @drop_idle_stops()
  unfinished = if @now < @wiring.chart.ride.open_ticks { all_lanes } else { @occupied() }
  @is_over = both(unfinished, @stirring()) == no_lanes
}

inline fn Batch.leave_station(edit self) {
  for stop in @stops {
    if stop.position >= @gap { break }
    boarding = if stop.position == 0 { @station.cars } else { no_lanes }
    @wires[stop.cars + 2] = either(@wires[stop.cars], boarding)
  }

  edit taps = @belt.taps()
  (taps[car_tap(0)], taps[party_tap(@lap, 0)]) = @station.release()
}

inline fn tripping(tripwire: Tripwire, wires: [Lanes], taps: [Lanes]) -> Lanes {
  both(taps[tripwire.tap], both(wires[tripwire.wire], wires[tripwire.also]))
}

inline fn Batch.is_tripped(self) -> Bool {
  (wires, taps) = (@wires[..], @belt.taps())
  var tripped = no_lanes
  for tripwire in @tripwires { tripped = either(tripped, tripping(tripwire, wires, taps)) }
  tripped != no_lanes
}

fn Batch.add_tripped_stops(edit self) {
  tripped = @tripwires.filter(tripwire => tripping(tripwire, @wires, @belt.taps()) != no_lanes)
  @add_stops(tripped.map(tripwire => Int(tripwire.position)))
}

// The lanes that have riders, or had some until the last tick. At the end, those are the jams.
simd fn Batch.occupied(self) -> Lanes {
  var found = @station.parties
  for parties in @belt.taps()[party_tap(@lap, 1)..=party_tap(@lap, @lap)] {
    found = either(found, parties)
  }

  for stop in @stops { found = either(found, @wires[stop.parties()]) }
  found
}

// The lanes in which something changed in the last tick, or is due to. The rest never will.
simd fn Batch.stirring(self) -> Lanes {
  var found = either(either(@station.cars, @stirred), @machinery.busy())
  for cars in @belt.taps()[car_tap(0)..car_tap(@lap)] { found = either(found, cars) }
  found
}

// Runs what's left of the evenings, and returns the sum of their outcomes.
pub fn Batch.outcome(edit self) -> Tally {
  @run_for(Int.max_value())
  var tally = Tally { ..@tally, evenings: @evenings, jams: size_of(@occupied()) }

  // When a jam began isn't kept, so that one evening is run again by itself.
  if lowest_lane(@occupied()) is some(lane) {
    tally.first_jam = evening.outcome(@wiring.chart, @seed, @first_evening + lane).first_jam
  }

  for stop in @stops { stop.forget_unfinished(edit tally) }
  for lane in 0..@evenings {
    takings = @station.takings(lane, @stops.count(stop => has_lane(@wires[stop.parties()], lane)))
    tally.riders += takings.riders
    tally.parties += takings.parties
    tally.fewest_riders = min(tally.fewest_riders else takings.riders, takings.riders)
    tally.most_riders = max(tally.most_riders, takings.riders)
  }

  // A scene has leapt once for each party that got past its cue.
  for scene, staging in @wiring.chart.stagings {
    stranded = @stops.sum(stop => {
      if stop.position >= staging.cue { size_of(@wires[stop.parties()]) } else { 0 }
    })

    tally.scenes[scene].leaps = tally.parties + stranded
    @machinery.spoilers[scene].report(edit tally.scenes[scene], @first_evening)
  }

  tally
}
