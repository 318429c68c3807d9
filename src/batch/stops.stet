// The cars that are standing, in every lane.
//
// A car can be stopped almost anywhere, but at any time only a few positions have one standing in
// any lane. So those alone have a Stop, and tripwires find the next position that needs one.
import ../chart { Chart }
import ../tally { Tally }
import ./bars { Facts, a_held_car_is_stopped, is_held, keep_the_rule, needs_stop }
import ./belt { car_tap, has_car_at, has_party_at, party_tap, tap_for_cars }
import ./lanes { Lane, Lanes, all_lanes, both, either, is_in, is_on, no_lanes }
import ./lookahead { Lookahead, a_car_in_the_way_is_seen }
import ./stop { Cars, Stop }
import ./stopwatch { Beat }
import ./traffic { Traffic, wrapped }
import ./tripwires { Tripwire, miss_nothing, tripwires_of }
import ./wire { always }
import ./wiring { Wiring }

pub type Stops {
  pub readonly wiring: read Wiring,
  all_tripwires: List<Tripwire>,
  pub readonly lap: Int,
  first_gap: Int,
  pub readonly list: List<Stop>,  // In order of position. The station always has one.
  positions: ProofOnly<List<Int>>,

  // The cars that stand at each position. Stops are worked in order, so each finds the one ahead as
  // it was when the tick began. That fails across the station, so after the end of the lap there's
  // a copy of its first gap. After that come the cars that are in the way of each squeeze.
  pub readonly standing: List<Lanes>,

  // These are for the positions that have no stop.
  tripwires: List<Tripwire>,
  // The squeezes, and those that are a gap behind a stop, where a queue would grow.
  tails: List<Int>,
}
  claim @lap == @wiring.chart.posts.size and @first_gap == @wiring.chart.post(0).gap
  claim 1 <= @first_gap < @lap
    and @standing.size == @lap + @first_gap + @wiring.lookahead.squeezes.size
  claim are_at(@list, @positions, @wiring) and is_rising(@positions, @lap)

  // Cars are still only at stops.
  claim @positions.size > 0 and @positions[0] == 0
  claim every at in 0..@lap { @positions.has(at) or @standing[at] == no_lanes }
  claim every at in 1..@first_gap { @positions.has(at) or @standing[@lap + at] == no_lanes }

  // Something looks out for each car that comes up behind a stop.
  claim every at in @tails { 0 <= at < @lap }
  claim every at in 0..@lap {
    if needs_tail(@wiring.chart, @positions, at) { @positions.has(at) or @tails.has(at) }
  }

  // Something looks out for each car that has to be stopped for any other reason.
  claim every at in 0..@lap { miss_nothing(@all_tripwires, @wiring, at) }
  claim every tripwire in @all_tripwires { tripwire.position < @lap }
  claim every tripwire in @tripwires { tripwire.position < @lap }
  claim every tripwire in @all_tripwires {
    @positions.has(tripwire.position) or @tripwires.has(tripwire)
  }

// There's a stop at each of these positions, with the bars that it should have.
spec fn are_at(list: [Stop], positions: [Int], wiring: Wiring) -> Bool {
  list.size == positions.size and every i in 0..list.size {
    list[i].position == positions[i]
      and wiring.lookahead.slots.get(positions[i]) == list[i].slot
      and keep_the_rule(list[i].bars, wiring, positions[i])
  }
}

spec fn needs_tail(chart: Chart, positions: [Int], at: Int) -> Bool {
  (gap, reach) = (chart.post(at).gap, chart.next_post(at).gap)
  gap < reach or (gap == reach and positions.has(wrapped(chart.posts.size, at + gap)))
}

spec fn slot_of(wiring: Wiring, at: Int) -> Int { wiring.lookahead.slot(wiring.chart, at) }

spec fn is_rising(positions: [Int], lap: Int) -> Bool {
  every j in 0..positions.size {
    0 <= positions[j] < lap and every i in 0..j { positions[i] < positions[j] }
  }
}

pub spec fn Stops.has_same_cars(self, other: Stops) -> Bool {
  @lap == other.lap
    and identical(@wiring, other.wiring)
    and @standing[..@lap] == other.standing[..@lap]
}

// In these lanes, a car stands at each position in the line.
pub fn Stops.new(wiring: Wiring, line: [Int], in_use: Lanes) -> Stops {
  proved require every at in line { 0 <= at < wiring.chart.posts.size }
  claim identical(result.wiring, wiring)
  claim every at in line { result.standing[at] == in_use }
  claim result.lap == wiring.chart.posts.size
  claim every at in 0..result.lap { line.has(at) or result.standing[at] == no_lanes }

  (lap, first_gap) = (wiring.chart.posts.size, wiring.chart.posts[0].gap)
  list: List<Stop> = [Stop.new(wiring, 0)]
  all_tripwires = tripwires_of(wiring)
  var stops = Stops {
    wiring,
    lap,
    first_gap,
    tripwires: tripwires_between(list, all_tripwires),
    all_tripwires,
    tails: tails_of(list, wiring.lookahead),
    list,
    positions: proof_only([0]),
    standing: List.filled(lap + first_gap + wiring.lookahead.squeezes.size, no_lanes),
  }

  stops.add(line)
  for position in line { stops.standing[position] = in_use }

  stops
}

// Returns the index that a stop at this position has, or would have.
fn place_of(list: [Stop], position: Int) -> Size {
  list.partition_point(stop => stop.position < position)
}

fn has_stop(list: [Stop], position: Int) -> Bool {
  claim if result {
    any stop in list { stop.position == position }
  }

  list.get(place_of(list, position))?.position == position
}

fn Stops.add(edit self, wanted: [Int]) {
  proved require every at in wanted { 0 <= at < @lap }
  claim @lap == old @lap and @standing == old @standing
  claim @all_tripwires == old @all_tripwires
  claim every at in wanted { @positions.has(at) }
  claim every at in old @positions { @positions.has(at) }

  for position in wanted {
    invariant are_at(@list, @positions, @wiring) and is_rising(@positions, @lap)

    index = place_of(@list, position)
    if @list.get(index)?.position == position { continue }
    prove index == 0 or @positions[index - 1] < position
    @list.insert(index, Stop.new(@wiring, position))
    @positions = proof_only(@positions[..index] + [position] + @positions[index..])
  }

  (@tripwires, @tails) =
    (tripwires_between(@list, @all_tripwires), tails_of(@list, @wiring.lookahead))
}

fn tripwires_between(list: [Stop], all: [Tripwire]) -> List<Tripwire> {
  claim every tripwire in result { all.has(tripwire) }
  claim every tripwire in all {
    result.has(tripwire) or any stop in list { stop.position == tripwire.position }
  }

  var found = List<Tripwire>()
  for tripwire in all {
    if not has_stop(list, tripwire.position) { found.push(tripwire) }
  }

  found
}

fn tails_of(list: [Stop], lookahead: Lookahead) -> List<Int> {
  claim every at in result {
    (any follower in lookahead.followers { follower is some(behind) and behind == at })
      or any squeeze in lookahead.squeezes { squeeze.position == at }
  }

  claim every stop in list { is_followed(list, result, lookahead, stop.position) }
  claim every squeeze in lookahead.squeezes { is_tailed(list, result, squeeze.position) }

  var tails = List<Int>()
  for stop in list {
    if lookahead.followers[stop.position] is some(behind) and not has_stop(list, behind) {
      tails.push(behind)
    }
  }

  for squeeze in lookahead.squeezes {
    if not has_stop(list, squeeze.position) { tails.push(squeeze.position) }
  }

  tails
}

spec fn is_tailed(list: [Stop], tails: [Int], at: Int) -> Bool {
  tails.has(at) or any stop in list { stop.position == at }
}

spec fn is_followed(list: [Stop], tails: [Int], lookahead: Lookahead, at: Int) -> Bool {
  if lookahead.followers.get(at) is some(some(behind)) { is_tailed(list, tails, behind) }
}

// Decides which cars move in this tick. `boarding` has those that were in the station as it began,
// and `too_soon` the lanes in which no party may leave it. Returns the lanes in which a car turned.
pub simd fn Stops.work(
  edit self,
  wires: [Lanes],
  edit cells: [Lanes],
  edit taps: [Lanes],
  boarding: Lanes,
  too_soon: Lanes,
  beat: Beat,
  cars: ProofOnly<Traffic>,
) -> Lanes {
  proved require tap_for_cars(@lap - 1) < taps.size, wires.get(always) == all_lanes
  proved require cars.is_on_track(@wiring.chart) and are_moving(cars, taps)
  proved require cars.standing == @standing[..@lap] and cars.boarding == boarding
  proved require every lane: Lane { cars.is_spaced(lane) }
  claim @lap == old @lap

  // Wherever a car is, it either stays or goes, and it stays if another is in its way.
  claim every at in 0..@lap {
    every lane: Lane {
      stays_or_goes(
        has_car_at(old taps, at, lane) or is_on(old @standing, at, lane),
        cars.has_car(at, lane) and cars.is_blocked(at, lane),
        is_on(@standing, at, lane),
        has_car_at(taps, at, lane),
      )
    }
  }

  claim every at in 0..@lap { keeps_back(@wiring, at, wires, taps) }
  claim keeps_parties_in(@lap, taps, too_soon)

  @copy_first_gap(boarding)
  @scan_squeezes(taps, cars)
  prove every at in 0..@lap {
    every lane: Lane {
      if cars.has_car(at, lane) and cars.is_blocked(at, lane) {
        is_on(@standing, slot_of(@wiring, at), lane)
      }
    }
  } by {
    a_car_in_the_way_is_seen(@wiring.lookahead, @wiring.chart, cars, @standing, at, lane)
  }

  @add_needed(wires, taps)
  @work_all(wires, edit cells, edit taps, too_soon, beat)
}

// The taps have each of these cars that has just come to a position.
spec fn are_moving(cars: Traffic, taps: [Lanes]) -> Bool {
  every at in 0..cars.lap {
    every lane: Lane {
      if cars.is_moving(at, lane) { has_car_at(taps, at, lane) }
    }
  }
}

spec fn are_still(cars: Traffic, standing: [Lanes], end: Int) -> Bool {
  every at in 1..end {
    every lane: Lane {
      if cars.is_still(wrapped(cars.lap, at), lane) { is_on(standing, at, lane) }
    }
  }
}

// No car goes on from here past a scene that isn't ready, or into a door that isn't fully open.
pub spec fn keeps_back(wiring: Wiring, at: Int, wires: [Lanes], going: [Lanes]) -> Bool {
  every lane: Lane {
    not (has_car_at(going, at, lane) and is_held(wiring.chart, at, wires, lane))
  }
}

// No car with riders leaves the station in these lanes.
spec fn keeps_parties_in(lap: Int, going: [Lanes], too_soon: Lanes) -> Bool {
  every lane: Lane {
    not (has_car_at(going, 0, lane) and has_party_at(going, lap, 0, lane) and is_in(too_soon, lane))
  }
}

inline fn Stops.add_needed(edit self, wires: [Lanes], taps: [Lanes]) {
  proved require @are_queues_known()
  claim @standing == old @standing and @catches_all(taps)

  // Each car that has to be stopped is at a stop.
  claim every at in 0..@lap { @positions.has(at) or may_all_pass(@wiring, at, wires, taps) }

  if @is_tripped(wires, taps) { @add_tripped(wires, taps) }
  prove every tripwire in @all_tripwires {
    @positions.has(tripwire.position) or not is_sprung(tripwire, wires, taps)
  }
}

// The rule has nothing against the cars that have just come to this position.
spec fn may_all_pass(wiring: Wiring, at: Int, wires: [Lanes], taps: [Lanes]) -> Bool {
  every car: Facts {
    has_riders = has_party_at(taps, wiring.chart.posts.size, at, car.lane)
    if car.wires == wires
        and has_car_at(taps, at, car.lane)
        and (has_riders or not car.has_riders) {
      not needs_stop(wiring, at, car)
    }
  }
}

proof fn passing_cars_are_not_held(wiring: Wiring, at: Int, wires: [Lanes], taps: [Lanes]) {
  require may_all_pass(wiring, at, wires, taps), wires.get(always) == all_lanes
  claim keeps_back(wiring, at, wires, taps)

  prove every lane: Lane {
    if has_car_at(taps, at, lane) { not is_held(wiring.chart, at, wires, lane) }
  } by {
    prove not needs_stop(wiring, at, Facts { wires, cells: [], lane, has_riders: false })
  }
}

spec fn is_sprung(tripwire: Tripwire, wires: [Lanes], taps: [Lanes]) -> Bool {
  any lane: Lane { is_sprung_in(tripwire, wires, taps, lane) }
}

spec fn is_sprung_in(tripwire: Tripwire, wires: [Lanes], taps: [Lanes], lane: Lane) -> Bool {
  is_on(taps, tripwire.tap, lane)
    and is_on(wires, tripwire.wire, lane)
    and is_on(wires, tripwire.also, lane)
}

pub spec fn stays_or_goes(has_car: Bool, is_blocked: Bool, stays: Bool, goes: Bool) -> Bool {
  has_car == (stays or goes) and if goes { not stays and not is_blocked }
}

inline fn Stops.copy_first_gap(edit self, boarding: Lanes) {
  claim @lap == old @lap
  claim every at in 0..@lap { @standing[at] == (old @standing)[at] }
  claim every at in @lap + 1..@lap + @first_gap { @standing[at] == @standing[at - @lap] }
  claim every lane: Lane {
    is_in(@standing[@lap], lane) == (is_in(@standing[0], lane) or is_in(boarding, lane))
  }

  for index, stop in @list {
    invariant every at in @positions[..index] {
      at < @first_gap and @standing[@lap + at] == @standing[at]
    }

    if stop.position >= @first_gap { break }
    @standing[@lap + stop.position] = @standing[stop.position]
  }

  @standing[@lap] = either(@standing[0], boarding)
}

// Call this once the first gap is copied, and before any car moves.
inline fn Stops.scan_squeezes(edit self, taps: [Lanes], cars: ProofOnly<Traffic>) {
  proved require cars.lap == @lap and are_moving(cars, taps)
  proved require are_still(cars, @standing, @lap + @first_gap)
  claim every at in 0..@lap + @first_gap { @standing[at] == (old @standing)[at] }
  claim every lane: Lane {
    @wiring.lookahead.shows(@wiring.chart, cars, @standing, lane)
  }

  squeezes = @wiring.lookahead.squeezes[..]
  for index, squeeze in squeezes {
    invariant every at in 0..@lap + @first_gap { @standing[at] == (old @standing)[at] }

    var found = no_lanes
    for at in Int(squeeze.first)..Int(squeeze.last) + 1 {
      invariant every lane: Lane {
        if squeeze.has_car(cars, at, lane) { is_in(found, lane) }
      }

      moving = taps[car_tap(if at < @lap { at } else { at - @lap })]
      found = either(found, either(moving, @standing[at]))
    }

    @standing[@lap + @first_gap + index] = found
  }
}

spec fn Stops.are_queues_known(self) -> Bool {
  every at in 0..@lap {
    @positions.has(at)
      or @tails.has(at)
      or every lane: Lane { not is_on(@standing, slot_of(@wiring, at), lane) }
  }
}

// Each car that has come up behind one that's still is at a stop.
spec fn Stops.catches_all(self, taps: [Lanes]) -> Bool {
  every at in 0..@lap { @positions.has(at) or not @is_joined(at, taps) }
}

spec fn Stops.is_joined(self, at: Int, taps: [Lanes]) -> Bool {
  any lane: Lane {
    has_car_at(taps, at, lane) and is_on(@standing, slot_of(@wiring, at), lane)
  }
}

inline fn Stops.work_all(
  edit self,
  wires: [Lanes],
  edit cells: [Lanes],
  edit taps: [Lanes],
  too_soon: Lanes,
  beat: Beat,
) -> Lanes {
  proved require tap_for_cars(@lap - 1) < taps.size,
    @catches_all(taps),
    wires.get(always) == all_lanes
  proved require every at in 0..@lap {
    @positions.has(at) or may_all_pass(@wiring, at, wires, taps)
  }

  claim every at in 0..@lap { keeps_back(@wiring, at, wires, taps) }
  claim keeps_parties_in(@lap, taps, too_soon)
  claim @lap == old @lap
  claim every at in 0..@lap {
    is_worked(at, slot_of(@wiring, at), old @standing, old taps, @standing, taps)
  }

  prove every at in 0..@lap {
    if not @positions.has(at) { keeps_back(@wiring, at, wires, taps) }
  } by {
    passing_cars_are_not_held(@wiring, at, wires, taps)
  }

  work_each(
    edit @list,
    edit @standing,
    u32(@lap),
    wires,
    edit cells,
    edit taps,
    too_soon,
    beat,
    proof_only(@wiring),
    @positions,
  )
}

// As a method, it would fetch its lists again for each stop.
simd fn work_each(
  edit list: [Stop],
  edit standing: [Lanes],
  lap: u32,
  wires: [Lanes],
  edit cells: [Lanes],
  edit taps: [Lanes],
  too_soon: Lanes,
  beat: Beat,
  wiring: ProofOnly<Wiring>,
  positions: ProofOnly<List<Int>>,
) -> Lanes {
  proved require tap_for_cars(lap - 1) < taps.size,
    standing.size > lap,
    wires.get(always) == all_lanes
  proved require lap == wiring.chart.posts.size and positions.first() == 0
  proved require are_at(list, positions, wiring) and is_rising(positions, lap)
  claim are_at(list, positions, wiring) and keeps_parties_in(lap, taps, too_soon)
  claim every at in positions {
    keeps_back(wiring, at, wires, taps)
      and is_worked(at, slot_of(wiring, at), old standing, old taps, standing, taps)
  }

  claim every at in 0..standing.size { positions.has(at) or standing[at] == (old standing)[at] }
  claim every at in 0..Int(lap) {
    positions.has(at) or taps[tap_for_cars(at)] == (old taps)[tap_for_cars(at)]
  }

  var turning = no_lanes
  for index in 0..list.size {
    invariant every i in 0..index { keeps_back(wiring, positions[i], wires, taps) }
    invariant index == 0 or keeps_parties_in(lap, taps, too_soon)
    invariant are_at(list, positions, wiring)
    invariant every i in 0..index {
      is_worked(positions[i], slot_of(wiring, positions[i]), old standing, old taps, standing, taps)
    }

    invariant every at in 0..standing.size {
      positions[..index].has(at) or standing[at] == (old standing)[at]
    }

    invariant every at in 0..Int(lap) {
      positions[..index].has(at) or taps[tap_for_cars(at)] == (old taps)[tap_for_cars(at)]
    }

    // The lap and the position are both narrow, so there's no guard on the sums that find the taps.
    edit stop = list[index]
    position = Int(stop.position)
    prove every lane: Lane {
      if is_held(wiring.chart, position, wires, lane) {
        any bar in stop.bars { bar.stops(wires, cells, lane, false) }
      }
    } by {
      a_held_car_is_stopped(stop.bars, wiring, position, wires, cells, lane)
    }

    var moving = Cars { all: taps[car_tap(position)], parties: taps[party_tap(lap, position)] }
    ahead = standing[stop.slot]
    turned =
      stop.work(edit moving, edit standing[position], ahead, too_soon, wires, edit cells, beat)
    (taps[car_tap(position)], taps[party_tap(lap, position)]) = (moving.all, moving.parties)
    turning = either(turning, turned)
  }

  turning
}

spec fn is_worked(
  at: Int,
  ahead: Int,
  stood: [Lanes],
  came: [Lanes],
  standing: [Lanes],
  going: [Lanes],
) -> Bool {
  every lane: Lane {
    stays_or_goes(
      has_car_at(came, at, lane) or is_on(stood, at, lane),
      is_on(stood, ahead, lane),
      is_on(standing, at, lane),
      has_car_at(going, at, lane),
    )
  }
}

inline fn tripping(tripwire: Tripwire, wires: [Lanes], taps: [Lanes]) -> Lanes {
  claim every lane: Lane {
    is_in(result, lane) == is_sprung_in(tripwire, wires, taps, lane)
  }

  both(taps[tripwire.tap], both(wires[tripwire.wire], wires[tripwire.also]))
}

inline fn Stops.joining(self, tail: Int, taps: [Lanes]) -> Lanes {
  claim every lane: Lane {
    is_in(result, lane)
      == (has_car_at(taps, tail, lane) and is_on(@standing, @wiring.lookahead.slots[tail], lane))
  }

  both(taps[car_tap(tail)], @standing[@wiring.lookahead.slots[tail]])
}

inline fn Stops.is_tripped(self, wires: [Lanes], taps: [Lanes]) -> Bool {
  proved require @are_queues_known()
  claim result or @catches_all(taps)
  claim result or every tripwire in @tripwires { not is_sprung(tripwire, wires, taps) }

  var tripped = no_lanes
  for index, tripwire in @tripwires {
    invariant every done in @tripwires[..index] {
      every lane: Lane {
        if is_sprung_in(done, wires, taps, lane) { is_in(tripped, lane) }
      }
    }

    tripped = either(tripped, tripping(tripwire, wires, taps))
  }

  if tripped != no_lanes { return true }
  for index, tail in @tails {
    invariant every at in @tails[..index] {
      every lane: Lane {
        if has_car_at(taps, at, lane) and is_on(@standing, @wiring.lookahead.slots[at], lane) {
          is_in(tripped, lane)
        }
      }
    }

    tripped = either(tripped, @joining(tail, taps))
  }

  tripped != no_lanes
}

fn Stops.add_tripped(edit self, wires: [Lanes], taps: [Lanes]) {
  proved require @are_queues_known()
  claim @lap == old @lap and @standing == old @standing
  claim @catches_all(taps)
  claim every tripwire in @all_tripwires {
    @positions.has(tripwire.position) or not is_sprung(tripwire, wires, taps)
  }

  var wanted = List<Int>()
  for index, tripwire in @tripwires {
    invariant every done in @tripwires[..index] {
      wanted.has(done.position) or not is_sprung(done, wires, taps)
    }

    if tripping(tripwire, wires, taps) != no_lanes { wanted.push(tripwire.position) }
  }

  for index, tail in @tails {
    invariant every at in @tails[..index] { wanted.has(at) or not @is_joined(at, taps) }

    if @joining(tail, taps) != no_lanes { wanted.push(tail) }
  }

  prove every tripwire in @tripwires {
    wanted.has(tripwire.position) or not is_sprung(tripwire, wires, taps)
  }

  @add(wanted)
}

pub fn Stops.add_block(edit self, edit tally: Tally) {
  claim @has_same_cars(old self)

  for index in 0..@list.size { @list[index].add_block(edit tally) }
}

// Drops each stop that has no car, and has had no party since the last call.
pub fn Stops.drop_idle(edit self) {
  claim @has_same_cars(old self)

  count = @list.size
  for index in reverse 1..count {
    invariant are_at(@list, @positions, @wiring) and is_rising(@positions, @lap)
    invariant @list.size < count or @positions == old @positions
    invariant every at in 0..@lap { @standing[at] == (old @standing)[at] }
    invariant every at in 0..@lap { @positions.has(at) or @standing[at] == no_lanes }
    invariant every at in 1..@first_gap { @positions.has(at) or @standing[@lap + at] == no_lanes }

    position = @list[index].position
    if @list[index].was_used_lately() or @standing[position] != no_lanes { continue }
    _ = @list.remove(index)
    spec before = @positions
    @positions = proof_only(@positions.without(index))
    prove every at in before { at == position or @positions.has(at) }
    if position < @first_gap { @standing[@lap + position] = no_lanes }
  }

  if @list.size == count { return }
  (@tripwires, @tails) =
    (tripwires_between(@list, @all_tripwires), tails_of(@list, @wiring.lookahead))
}

// Call this on a core that takes them over. The stops' small lists lie among those of the core that
// made them, and two cores that write so close together slow each other down.
pub fn Stops.move_in(edit self) {
  list = copy @list
  @list = list
}
