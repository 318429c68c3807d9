import ../audit { Audit, Car, Frame, frame_of }
import ../chart { Chart }
import ../plain_evening
import ../plan { bit }
import ../ride { Ride }
import ../samples {
  Feature, bride, extreme_chart, paced, random_chart, swinging_chart, two_room_chart, two_room_text,
  uneven, varied_chart,
}
import ../trouble { Trouble, expect_trouble }

// Returns the figures, once it has checked them against those of the evenings run one at a time.
fn checked_outcome(chart: Chart, seed: Int, first: Int, evenings: Size) -> Tally {
  var expected = Tally.new(chart.ride.scenes.size)
  for number in first..first + evenings { expected.add(evening.outcome(chart, seed, number)) }
  wiring = Wiring.of(chart)
  var batch = Batch.new(wiring, seed, first, evenings)
  expect batch.outcome() == expected
  expected
}

test "a batch comes out as its evenings do" (seed: u32, first: u8, count: u8) {
  _ = checked_outcome(random_chart(seed), seed, Int(first) + 1, count % 20 + 1)
}

test "every lane is its own evening" {
  tally = checked_outcome(random_chart(each(0..6)), 1, 1, lane_count)
  expect tally.evenings == lane_count
}

test "batches agree on every kind of trouble" {
  set_time_limit(120s)
  tallies = List.filled_by(700, seed => checked_outcome(random_chart(seed), seed, 1, 4))
  expect_trouble(tallies, [:jam, :spoiled, :at_a_door, :before_a_scene, :to_finish], at_least: 10)
  expect tallies.any(tally => 0 < tally.jams < 4)
}

test "batches agree on many rides with extreme settings" {
  set_time_limit(120s)
  for seed in 0..200 { _ = checked_outcome(extreme_chart(seed), seed, 1, 3) }
}

test "a batch comes out exactly as in the plain version" (seed: u32) {
  chart = random_chart(seed)
  wiring = Wiring.of(chart)
  var batch = Batch.new(wiring, seed, 3, 2), expected = Tally.new(chart.ride.scenes.size)
  for number in [3, 4] {
    expected.add(plain_evening.outcome(chart.ride, seed, number))
  }

  expect batch.outcome() == expected
}

const rides = embed "../../rides/"

test "batches agree on the sample rides" {
  set_time_limit(120s)
  for (_, bytes) in rides {
    chart = Chart.of(Ride { ..Ride.parse(bytes.utf8_lossy()), open_ticks: 12_000 })
    expect checked_outcome(chart, 1, 1, 20).queues.count > 0
  }
}

test "a party that has turned back doesn't watch a leap that's for the one behind" {
  // The station's queue reaches into the Bride's room, which has room for several cars.
  scene = bride.replace("play 2 reset 5", "play 6 reset 0.5")
  chart = two_room_chart("{scene}\ncars {each(11, 12)}\nboard 2\nslow 30% 10 to 40\nhours 0.2")
  expect checked_outcome(chart, 1, 1, 10).queues.count > 0
  check_ticks(chart, 1, 10)
}

test "a hold is counted even if it ends as the batch does" {
  // The last party is held at the last position, and one of these lets it go in a block's last
  // tick.
  chart = two_room_chart("scene X ghost 2,1 cue 2,3 play 1 reset 1\ncars 1\nboard 1\nhours 0.01")
  expect chart.stagings[0].linger == chart.posts.size - 1
  for ticks in 400..400 + 256 {
    var ride = copy chart.ride
    ride.scenes[0].play_ticks = ticks
    expect checked_outcome(Chart.of(ride), 1, 1, 1).scenes[0].lingers.count == 1
  }
}

// A lane's cars, from the end of the lap to the station.
fn Batch.cars_in(self, lane: Int) -> List<Car> {
  (chart, taps) = (@wiring.chart, @belt.taps())
  var cars = List<Car>()
  for position in 1..@lap {
    if not has_lane(taps[car_tap(position - 1)], lane) { continue }
    has_riders = has_lane(taps[party_tap(@lap, position - 1)], lane)
    cars.push(Car { position, heading: chart.track.spots[position].heading, has_riders })
  }

  if has_lane(@station.cars, lane) {
    has_riders = has_lane(@station.parties, lane)
    cars.push(Car { position: 0, heading: chart.track.spots[0].heading, has_riders })
  }

  for stop in @stops.list {
    if not has_lane(@stops.standing[stop.position], lane) { continue }
    position = stop.position
    headings =
      [chart.track.spots[position].heading] + chart.turns[position].map(turn => turn.heading)
    turned = stop.turned.find_last_where(level => has_lane(level, lane)) else 0
    has_riders = has_lane(stop.parties, lane)
    cars.push(Car { position, heading: headings[turned], has_riders })
  }

  cars.sorted_by(car => -car.position)
}

// A lane's doors and scenes between ticks, when the timers that are due in the next have run out.
fn Batch.house_in(self, lane: Int) -> Frame {
  var house = Frame { cars: [] }
  wires = @machinery.wires[..]
  for door in 0..@wiring.chart.ride.plan.doors.size {
    if not has_lane(wires[wire.barred(door)], lane) { house.open |= bit(door) }
    if has_lane(wires[wire.ajar(door)], lane) { house.ajar |= bit(door) }
  }

  for scene in 0..@wiring.props.size {
    if has_lane(wires[wire.playing(scene)], lane) { house.playing |= bit(scene) }
    if has_lane(wires[wire.out(scene)], lane) { house.out |= bit(scene) }
    if has_lane(wires[wire.resetting(scene)], lane) { house.resetting |= bit(scene) }
  }

  house
}

// Runs a tick, and returns how a lane stood before the next tick's timers ran out. So a ghost that
// has come out was playing, and one that has gone in was resetting, if only for that tick.
fn Batch.next_frame(edit self, lane: Int, last: Frame) -> Frame {
  before = @house_in(lane)
  @run_tick(@now % block_ticks)
  if @now % block_ticks == 0 { @end_block() }
  after = @house_in(lane)

  // A batch's cars have no names. The first is the one that's least far on from where it was.
  var cars = @cars_in(lane)
  first = cars.find_min_by(car => (car.position - last.cars[0].position).floor_mod(@lap))
  cars.rotate_left(first else panic("a lane has cars"))
  Frame {
    cars,
    playing: before.playing | after.playing | (after.out & ~before.out),
    out: after.out,
    resetting: before.resetting | after.resetting | (before.out & ~after.out),
    open: before.open & after.open,
    ajar: before.ajar | after.ajar,
  }
}

// Audits a batch's last lane, and compares each of its ticks with that evening's, run by itself.
// The other lanes matter, since they all share the stops.
fn check_ticks(chart: Chart, seed: Int, evenings: Size) {
  wiring = Wiring.of(chart)
  var batch = Batch.new(wiring, seed, 1, evenings)
  var alone = evening.Evening.new(chart, seed, evenings)
  var inspector = Audit.new(chart.ride), before = frame_of(alone)
  while not batch.is_over {
    after = batch.next_frame(evenings - 1, before)
    inspector.check(before, after)
    alone.run_until(batch.now)
    if alone.now == batch.now { expect after == frame_of(alone) }
    before = after
  }
}

test "the rules hold in every tick of a batch" (seed: u32, count: u8) {
  check_ticks(random_chart(seed), seed, 2 * Int(count) + 1)
}

test "batches pass the audit on every kind of trouble" {
  set_time_limit(120s)
  first = each(0..7) * 100
  for seed in first..first + 100 { check_ticks(random_chart(seed), seed, 1 + seed % 4) }
}

test "batches pass the audit on many rides with extreme settings" {
  set_time_limit(120s)
  first = each(0..4) * 50
  for seed in first..first + 50 { check_ticks(extreme_chart(seed), seed, 1 + seed % 3) }
}

// Returns the figures, once the audit, a batch and the plain version have all agreed on them.
fn checked_every_way(chart: Chart, seed: Int) -> Tally {
  check_ticks(chart, seed, 3)
  expect evening.outcome(chart, seed, 1) == plain_evening.outcome(chart.ride, seed, 1)
  checked_outcome(chart, seed, 1, 3)
}

test "the rules hold with each feature, however an evening is run" (seed: u32) {
  set_time_limit(120s)
  _ = checked_every_way(each(Feature.all).chart(seed), seed)
}

test "the rules hold with each feature, with extreme settings" (seed: u32, count: u8) {
  set_time_limit(120s)
  feature = each(Feature.all)
  chart = feature.add_to(extreme_chart(seed), seed)
  evenings = if feature is :opening_doors { 3 } else { count % 10 + 1 }
  check_ticks(chart, seed, evenings)
  _ = checked_outcome(chart, seed, 1, evenings)
}

test "the loops of any shape have every kind of trouble, and the rules hold on them" {
  set_time_limit(120s)
  charts = List.filled_by(200, seed => varied_chart(seed))
  tallies = List.filled_by(charts.size, seed => checked_every_way(charts[seed], seed))
  expect charts.count(chart => chart.posts[0].needs != 0) >= 10
  expect charts.count(chart => chart.stagings.size > 4) >= 10
  expect_trouble(tallies, [:jam, :spoiled, :at_a_door], at_least: 10)
}

test "a full batch passes the audit on the sample rides" {
  set_time_limit(120s)
  for (_, bytes) in rides {
    check_ticks(
      Chart.of(Ride { ..Ride.parse(bytes.utf8_lossy()), open_ticks: 6000 }),
      1,
      lane_count,
    )
  }
}

test "rides with an interval have every kind of trouble, and the rules hold on them" {
  set_time_limit(120s)
  tallies = List.filled_by(200, seed => checked_every_way(paced(varied_chart(seed), seed), seed))
  held = tallies.filter(tally => Trouble.for_dispatch.is_in(tally))
  expect held.size >= 100
  expect_trouble(held, [:jam], at_least: 5)
  expect_trouble(held, [:spoiled, :at_a_door], at_least: 10)
}

test "every lane keeps an interval of its own" {
  chart = two_room_chart("{bride}\ncars 4\nboard 2 to 9\nempty 20%\nhours 0.1\ndispatch 15.5")
  expect checked_outcome(chart, 1, 1, lane_count).dispatches.count > 0
}

test "a batch doesn't take a wait for the interval for a jam, whenever it ends" {
  // All else is at rest, and one of these intervals ends just as the batch looks for jams.
  chart = two_room_chart("cars 1\nboard 1\nhours 0.01")
  for ticks in 400..400 + 256 {
    tally = checked_outcome(Chart.of(Ride { ..chart.ride, dispatch_ticks: ticks }), 1, 1, 1)
    expect (tally.dispatches.count, tally.parties, tally.jams) == (1, 2, 0)
  }
}

test "rides with several speeds have every kind of trouble, and the rules hold on them" {
  set_time_limit(120s)
  first = each(0..3) * 100
  charts = List.filled_by(100, index => uneven(varied_chart(first + index), first + index))
  tallies = List.filled_by(charts.size, index => checked_every_way(charts[index], first + index))
  expect charts.count(chart => chart.posts[chart.posts.size - 1].gap < chart.posts[0].gap) >= 10
  expect charts.count(chart => chart.posts[chart.posts.size - 1].gap > chart.posts[0].gap) >= 10
  expect_trouble(tallies, [:jam], at_least: 5)
  expect_trouble(tallies, [:spoiled, :at_a_door], at_least: 10)
}

test "a batch keeps the gap on a full track, at any speeds" (seed: u32) {
  set_time_limit(120s)
  chart = uneven(varied_chart(seed), seed)
  _ = checked_every_way(Chart.of(Ride { ..chart.ride, cars: chart.track.room }), seed)
}

test "every lane keeps the gap, on whichever path the cars creep" {
  set_time_limit(120s)
  path = each("path 12,2", "path 12,6", "path 2,6", "path 2,2")
  text = two_room_text("{bride}\ncars 9\nboard 1 to 9\nempty 20%\nhours 0.05")
  chart = Chart.of(Ride.parse(text.replace(path, "{path} speed 0.3")))
  expect checked_outcome(chart, 1, 1, lane_count).queues.count > 0
  check_ticks(chart, 1, lane_count)
}

// The states of the doors that keep some party from a cue in an evening.
fn doors_awaited(chart: Chart, seed: Int) -> Set<Text> {
  var alone = evening.Evening.new(chart, seed, 1), states = Set<Text>()
  while not alone.is_over() and not alone.is_stuck() {
    alone.run_until(alone.now + 1)
    for car in alone.snapshots() {
      if car.held_by != :door { continue }
      (next, doors) = (chart.posts[chart.after(car.position)], alone.stage.doors)
      if next.awaits & ~doors.ajar() != 0 { states.add("shut") }
      if next.awaits & doors.closing != 0 { states.add("closing") }
    }
  }

  states
}

test "the rules hold when a door that shows a leap is kept shut, or is still closing" {
  set_time_limit(120s)
  var awaited = List<Set<Text>>()
  for seed in 0..800 {
    chart = swinging_chart(seed)
    awaited.push(doors_awaited(chart, seed))
    if not awaited[seed].is_empty() { _ = checked_every_way(chart, seed) }
  }

  expect awaited.count(states => states.has("shut")) >= 10
  expect awaited.count(states => states.has("closing")) >= 10
}
