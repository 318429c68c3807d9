// The cars that are standing, in every lane.
//
// A car can be stopped almost anywhere, but at any time only a few positions have one standing in
// any lane. So those alone have a Stop, and tripwires find the next position that needs one.
import ./belt { car_tap }
import ./lanes { Lanes, both, either, no_lanes }
import ./stop { Stop }
import ./stopwatch { Beat }
import ./tally { Tally }
import ./wiring { Tripwire, Wiring }

pub type Stops {
  wiring: read Wiring,
  lap: Int,
  gap: Int,
  pub readonly list: List<Stop> = [],  // In order of position. The station always has one.

  // The cars that stand at each position. Stops are worked in order, so each finds the one ahead as
  // it was when the tick began. That fails across the station, so after the end of the lap there's
  // a copy of its first gap.
  pub readonly standing: List<Lanes>,

  // These are for the positions that have no stop.
  tripwires: List<Tripwire> = [],
  tails: List<Int> = [],  // Those that are a gap behind one, where a queue would grow.
}

// In these lanes, a car stands at each position in the line.
pub fn Stops.new(wiring: Wiring, line: [Int], in_use: Lanes) -> Stops {
  (lap, gap) = (wiring.chart.posts.size, wiring.chart.track.gap)
  var stops = Stops { wiring, lap, gap, standing: List.filled(lap + gap, no_lanes) }
  stops.add(line + [0])
  for position in line { stops.standing[position] = in_use }
  stops
}

fn Stops.has_stop(self, position: Int) -> Bool {
  @list.get(@list.partition_point(stop => stop.position < position))?.position == position
}

fn Stops.add(edit self, positions: [Int]) {
  for position in positions {
    if @has_stop(position) { continue }
    index = @list.partition_point(stop => stop.position < position)
    @list.insert(index, Stop.new(@wiring, position))
  }

  @lay_tripwires()
}

fn Stops.lay_tripwires(edit self) {
  @tripwires = @wiring.tripwires.filter(tripwire => not @has_stop(tripwire.position))
  @tails = @list.map(stop => (stop.position - @gap).floor_mod(@lap)).filter(at => not @has_stop(at))
}

// Decides which cars move in this tick. `boarding` has those that were in the station as it began.
// Returns the lanes in which a car turned.
pub simd fn Stops.work(
  edit self,
  wires: [Lanes],
  edit cells: [Lanes],
  edit taps: [Lanes],
  boarding: Lanes,
  beat: Beat,
) -> Lanes {
  for stop in @list {
    if stop.position >= @gap { break }
    @standing[@lap + stop.position] = @standing[stop.position]
  }

  @standing[@lap] = either(@standing[0], boarding)
  if @is_tripped(wires, taps) { @add_tripped(wires, taps) }
  edit standing = @standing[..]
  gap = @gap
  var turning = no_lanes
  for edit stop in @list {
    ahead = standing[stop.position + gap]
    turning = either(
      turning,
      stop.work(edit standing[stop.position], ahead, wires, edit cells, edit taps, beat),
    )
  }

  turning
}

inline fn tripping(tripwire: Tripwire, wires: [Lanes], taps: [Lanes]) -> Lanes {
  both(taps[tripwire.tap], both(wires[tripwire.wire], wires[tripwire.also]))
}

inline fn Stops.joining(self, tail: Int, taps: [Lanes]) -> Lanes {
  both(taps[car_tap(tail)], @standing[tail + @gap])
}

inline fn Stops.is_tripped(self, wires: [Lanes], taps: [Lanes]) -> Bool {
  var tripped = no_lanes
  for tripwire in @tripwires { tripped = either(tripped, tripping(tripwire, wires, taps)) }
  for tail in @tails { tripped = either(tripped, @joining(tail, taps)) }
  tripped != no_lanes
}

fn Stops.add_tripped(edit self, wires: [Lanes], taps: [Lanes]) {
  tripped = @tripwires.filter(tripwire => tripping(tripwire, wires, taps) != no_lanes)
  joined = @tails.filter(tail => @joining(tail, taps) != no_lanes)
  @add(tripped.map(tripwire => Int(tripwire.position)) + joined)
}

pub fn Stops.add_block(edit self, edit tally: Tally) {
  for edit stop in @list { stop.add_block(edit tally) }
}

// Drops each stop that has no car, and has had no party since the last call.
pub fn Stops.drop_idle(edit self) {
  count = @list.size
  for index in reverse 1..count {
    position = @list[index].position
    if @list[index].was_used_lately() or @standing[position] != no_lanes { continue }
    _ = @list.remove(index)
    if position < @gap { @standing[@lap + position] = no_lanes }
  }

  if @list.size < count { @lay_tripwires() }
}

// Call this on a core that takes them over. The stops' small lists lie among those of the core that
// made them, and two cores that write so close together slow each other down.
pub fn Stops.move_in(edit self) {
  list = copy @list
  @list = list
}
