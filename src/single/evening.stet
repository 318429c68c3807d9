// Runs one evening. In each tick, in this order:
//
// 1. Plays, resets and door swings whose time is up come to an end.
// 2. Each car acts, on what was so at the end of step 1.
// 3. Doors begin to close, and to open.
// 4. Scenes begin to reset, and riders who see a ghost before their turn are counted.
//
// Most cars have nothing to decide in most ticks. So a car is only looked at when its run ends, or
// when what it's waiting for changes, and a tick in which nothing is due is skipped.
import ../chart { Chart, Concerns }
import ../crowd { Crowd, nobody }
import ../plan { Mask, bit, each_bit }
import ../tally { Jam, Obstacle, Tally, When }
import ./house { Doors, Scenes }
import ./roster { Roster }
import ./stage { Stage }
import ./wheel { Wheel, no_car }

data Hold { cause: Obstacle, since: Int }

// What's kept about a car for the figures and the schedule. The rest of it is on the stage.
data Trip {
  booked: Mask = 0,
  known: Mask = 0,  // Scenes that can no longer surprise its riders.
  hold: Hold? = none,
  left_at: Int = 0,         // The tick in which its riders left the station.
  is_parked: Bool = false,  // It isn't on the wheel, so something else has to wake it.
}

pub type Evening {
  chart: read Chart,
  number: Int,
  crowd: Crowd,
  wheel: Wheel,
  pub readonly now: Int = 0,  // The next tick to run.
  pub readonly stage: Stage,
  trips: List<Trip>,  // For each car.
  tally: Tally,
  aboard: Int = 0,

  // The car that's waiting for the interval to end. That isn't on the wheel, which would need a
  // slot for each tick of up to an hour.
  early_car: Int? = none,

  // The scenes and doors for which each parked car listens, and their state when cars last acted.
  scene_listeners: Roster,
  door_listeners: Roster,
  heard: (Scenes, Doors),
}

pub fn Evening.new(chart: Chart, seed: Int, number: Int) -> Evening {
  (ride, stage) = (chart.ride, Stage.new(chart))
  var wheel = Wheel.new(longest_wait(chart), ride.cars)
  for index in 0..ride.cars { wheel.add_car(0, index) }
  Evening {
    chart,
    number,
    crowd: Crowd.new(ride.boarding, seed, number),
    wheel,
    heard: (stage.scenes, stage.doors),
    stage,
    trips: List.filled(ride.cars, Trip {}),
    tally: Tally.new(ride.scenes.size),
    scene_listeners: Roster.new(ride.cars),
    door_listeners: Roster.new(ride.cars),
  }
}

fn longest_wait(chart: Chart) -> Int {
  boarding = chart.ride.boarding
  var longest = max(chart.posts.size, 1 + boarding.usual.most + boarding.slow_extra.most)
  for scene in chart.ride.scenes {
    longest = max(longest, max(scene.play_ticks, scene.reset_ticks))
  }

  max(longest, chart.ride.door_ticks)
}

// Runs a whole evening, until the last riders are off or the ride jams.
pub fn outcome(chart: Chart, seed: Int, number: Int) -> Tally {
  var evening = Evening.new(chart, seed, number)
  evening.run_until(Int.max_value())
  riders = evening.tally.riders
  Tally { ..evening.tally, evenings: 1, fewest_riders: riders, most_riders: riders }
}

// Runs the ticks before `end`. It stops early if the evening is over, but time goes on in a jam.
pub fn Evening.run_until(edit self, end: Int) {
  while @now < end and not @is_over() {
    tick = @next_due() else {
      @record_jam()
      @now = end
      return
    }

    // An empty house shuts at closing time, even if nothing is due then.
    @now = min(min(tick, end), if @aboard == 0 { @chart.ride.open_ticks } else { end })
    if @now < end and not @is_over() {
      @run_tick()
      @now += 1
    }
  }
}

inline fn Evening.next_due(self) -> Int? {
  due = @wheel.next_due(@now)
  if @early_car is none { due } else { min(due else @stage.next_dispatch, @stage.next_dispatch) }
}

pub fn Evening.is_over(self) -> Bool { @aboard == 0 and @now >= @chart.ride.open_ticks }

// All has come to rest in a jam, which may have begun some time ago.
pub fn Evening.is_stuck(self) -> Bool { @tally.jams > 0 }

fn Evening.record_jam(edit self) {
  tick = @stage.cars.map(car => car.run.arrives).max() else panic("a ride has cars")
  @tally.jams = 1
  @tally.first_jam = Jam { when: When { evening: @number, tick }, scenes: @jamming_scenes() }
}

// Returns the spent scenes that are all that's in some car's way. In a jam, a car that has room
// ahead of it is at a hold.
fn Evening.jamming_scenes(self) -> Mask {
  var found: Mask = 0
  for index, car in @stage.cars {
    holds = @chart.posts[car.position].holds
    has_room = @stage.run_ahead_of(index).end - car.run.end > @chart.reach(car.position)
    if has_room and holds & @stage.scenes.booked == 0 { found |= holds & @stage.scenes.spent }
  }

  found
}

inline fn Evening.run_tick(edit self) {
  if @now == @stage.next_dispatch and @early_car.take() is some(index) {
    wake(edit @trips[index], edit @wheel, @now, index)
  }

  due = @wheel.remove(@now)
  @stage.begin_tick(@now, due.scenes, due.doors)
  news = @news()
  @heard = (@stage.scenes, @stage.doors)
  if news != Concerns {} { @act_all(@wake_listeners(news)) }
  @act_all(due.first_car)
  @work_doors()
  @work_scenes()
  if @news() != Concerns {} { _ = @wheel.mark(@now + 1) }
}

// Returns what has changed that some car is listening for.
inline fn Evening.news(self) -> Concerns {
  Concerns {
    scenes: @stage.scenes.differences(@heard.0) & @scene_listeners.union,
    doors: @stage.doors.differences(@heard.1) & @door_listeners.union,
  }
}

// Returns the first in a list of the cars that it woke. They're all woken before any acts, or one
// that moved would put off its follower until the next tick.
fn Evening.wake_listeners(edit self, news: Concerns) -> Int {
  each_bit(news.scenes, scene => {
    for index in @scene_listeners.cars_with(scene) {
      wake(edit @trips[index], edit @wheel, @now, index)
    }
  })

  each_bit(news.doors, door => {
    for index in @door_listeners.cars_with(door) {
      wake(edit @trips[index], edit @wheel, @now, index)
    }
  })

  @wheel.remove(@now).first_car
}

inline fn wake(edit trip: Trip, edit wheel: Wheel, tick: Int, index: Int) {
  if replace(edit trip.is_parked, false) { wheel.add_car(tick, index) }
}

inline fn Evening.act_all(edit self, first_car: Int) {
  var car = first_car
  while car != no_car {
    next = @wheel.car_after(car)
    @act(car)
    car = next
  }
}

fn Evening.act(edit self, index: Int) {
  from = @stage.cars[index].position
  match @stage.try_to_go(index) {
    :went => @follow_up(index, from)
    :held(:car_ahead) =>
      @stand(index, :car_ahead, retries: @stage.run_ahead_of(index).arrives > @now)
    :held(:dispatch) => {
      @early_car = index
      @stand(index, :dispatch)
    }
    :held(cause) => @stand(index, cause)
    :must_turn_back => @stand(index, none)
  }
}

// Deals with a car that can't move in this tick. With no cause, it only has to turn back first.
fn Evening.stand(edit self, index: Int, cause: Obstacle?, retries: Bool = false) {
  (position, has_riders) = (@stage.cars[index].position, @stage.cars[index].riders > 0)
  edit trip = @trips[index]
  if cause is some(reason) and has_riders and trip.hold is none {
    trip.hold = Hold { cause: reason, since: @now }
  }

  can_turn = has_riders and not @chart.turns[position].is_empty()
  if (can_turn and @turn(index, is_held: cause is not none)) or retries {
    @wheel.add_car(@now + 1, index)
    return
  }

  @trips[index].is_parked = true
  if can_turn or cause != :car_ahead { @listen(index, @chart.concerns[position]) }
}

inline fn Evening.listen(edit self, index: Int, concerns: Concerns) {
  _ = @scene_listeners.set(index, concerns.scenes)
  _ = @door_listeners.set(index, concerns.doors)
}

// A held car turns away from any scene that's busy or spent, unless a ghost is leaping for its own
// riders. That lets the scene reset, and keeps it a surprise. Returns whether the car turned.
inline fn Evening.turn(edit self, index: Int, is_held: Bool) -> Bool {
  usual = @chart.posts[@stage.cars[index].position].view
  unwanted = @stage.visible(usual) & @heard.0.unready() & ~@trips[index].booked
  @stage.turn(index, is_held and unwanted != 0)
}

// Deals with a car that has just set off from this position.
fn Evening.follow_up(edit self, index: Int, from: Int) {
  proved require 0 <= index < @stage.cars.size
    and (@stage.may_board(index) or @stage.cars[index].position > 0)

  edit trip = @trips[index]
  if trip.hold.take() is some(hold) { @tally.add_hold(hold.cause, @now - hold.since) }
  if @stage.cars[index].riders > 0 {
    if from == 0 { trip.left_at = @now }
    cues = @chart.posts[@chart.after(from)].cues
    trip.booked = (trip.booked | @chart.posts[from].holds) & ~cues
    trip.known |= cues
    each_bit(cues, scene => {
      @tally.scenes[scene].leaps += 1
      @wheel.add_scenes(@now + @chart.ride.scenes[scene].play_ticks, bit(scene))
    })
  }

  boarding = if @stage.cars[index].position == 0 { @pull_in(index) } else { 0 }
  @wheel.add_car(@stage.cars[index].run.arrives + boarding, index)
  @listen(index, Concerns {})
  follower = if index + 1 == @trips.size { 0 } else { index + 1 }
  wake(edit @trips[follower], edit @wheel, @now + 1, follower)
}

// Changes a car's party, and returns how long that takes.
fn Evening.pull_in(edit self, index: Int) -> Int {
  proved require @stage.may_board(index)

  ride = @chart.ride
  party = if @now < ride.open_ticks { @crowd.next_party() } else { nobody(ride.boarding) }
  leaving = @stage.cars[index].riders
  if leaving > 0 { @tally.add_ride(leaving, @now + 1 - @trips[index].left_at) }
  @aboard += party.riders - leaving
  @stage.board(index, party.riders)
  @trips[index].known = 0
  party.ticks
}

fn Evening.work_doors(edit self) {
  swinging = @stage.begin_swings()
  if swinging != 0 { @wheel.add_doors(@now + @chart.ride.door_ticks, swinging) }
}

fn Evening.work_scenes(edit self) {
  each_bit(@stage.take_revealed() & @stage.scenes.out(), scene => @count_spoiled(scene))
  each_bit(@stage.begin_resets(), scene => {
    @wheel.add_scenes(@now + @chart.ride.scenes[scene].reset_ticks, bit(scene))
  })
}

fn Evening.count_spoiled(edit self, scene: Int) {
  for index in @stage.viewers.cars_with(scene) {
    if @trips[index].known & bit(scene) != 0 { continue }
    @trips[index].known |= bit(scene)
    edit tally = @tally.scenes[scene]
    tally.spoiled += 1
    tally.first_spoiled = tally.first_spoiled else When { evening: @number, tick: @now }
  }
}

// A car as it is at the start of the tick `now`.
pub data Snapshot { position: Int, heading: Int, riders: Int, sees: Mask, held_by: Obstacle? }

pub fn Evening.snapshots(self) -> List<Snapshot> {
  List.filled_by(@trips.size, index => {
    car = @stage.cars[index]
    position = car.run.distance_at(@now) % @chart.posts.size
    heading = if car.turned == 0 {
      @chart.track.spots[position].heading
    } else {
      @chart.turns[position][car.turned - 1].heading
    }

    Snapshot {
      position,
      heading,
      riders: car.riders,
      sees: @stage.viewers.masks[index],
      held_by: @trips[index].hold?.cause,
    }
  })
}
