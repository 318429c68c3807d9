// Runs one evening. In each tick, in this order:
//
// 1. Plays, resets and door swings whose time is up come to an end.
// 2. Each car acts, on what was so at the end of step 1.
// 3. Doors begin to close, and to open.
// 4. Scenes begin to reset, and riders who see a ghost before their turn are counted.
//
// Most cars have nothing to decide in most ticks. So a car is only looked at when its run ends, or
// when what it's waiting for changes, and a tick in which nothing is due is skipped.
import ./chart { Chart, Concerns }
import ./crowd { Crowd, nobody }
import ./house { Doors, Obstacle, Scenes, obstacle }
import ./motion { Run, next_run }
import ./plan { Mask, bit, each_bit, mask_bits }
import ./roster { Roster }
import ./tally { Jam, Tally, When }
import ./wheel { Wheel, no_car }

data Hold { cause: Obstacle, since: Int }

// Nothing in the chart changes during a run, so a car counts as being at the run's end throughout.
data Car {
  run: Run,
  position: Int,
  view: Int,
  turned: Int = 0,  // How many ticks' worth it has turned away. It moves only when this is 0.
  riders: Int = 0,
  booked: Mask = 0,
  watching: Mask = 0,  // Scenes that are playing for these riders.
  known: Mask = 0,     // Scenes that can no longer surprise them.
  hold: Hold? = none,
  is_parked: Bool = false,  // It isn't on the wheel, so something else has to wake it.
}

pub type Evening {
  chart: read Chart,
  number: Int,
  crowd: Crowd,
  wheel: Wheel,
  pub readonly now: Int = 0,  // The next tick to run.
  pub readonly scenes: Scenes,
  pub readonly doors: Doors,
  tally: Tally,
  aboard: Int = 0,

  // Each car follows the one before it, and the first follows the last.
  cars: List<Car>,

  callers: Roster,                                    // The doors that each car calls.
  viewers: Roster,                                    // The scenes that each car's riders see.
  peerers: Roster,                                    // The doors through which they might see one.
  audiences: [Int; mask_bits] = [no_car; mask_bits],  // The car that each scene last played for.

  // The scenes and doors for which each parked car listens, and their state when cars last acted.
  scene_listeners: Roster,
  door_listeners: Roster,
  heard: (Scenes, Doors),

  // What has happened so far in this tick, for steps 3 and 4 to follow up.
  swung: Mask = 0,     // Doors that have become ajar, or shut.
  revealed: Mask = 0,  // Scenes that have leapt, or come into some party's view.
}

// The cars start empty, in a line that ends just before the station.
pub fn Evening.new(chart: Chart, seed: Int, number: Int) -> Evening {
  ride = chart.ride
  cars = List.filled_by(ride.cars, index => {
    position = chart.posts.size - 1 - index * chart.track.gap
    Car { run: Run { end: position, arrives: 0 }, position, view: chart.posts[position].view }
  })

  var wheel = Wheel.new(longest_wait(chart), cars.size), open: Mask = 0
  var callers = Roster.new(cars.size)
  for index, car in cars {
    _ = callers.set(index, chart.posts[car.position].calls)
    wheel.add_car(0, index)
    open |= chart.posts[car.position].needs
  }

  Evening {
    chart,
    number,
    crowd: Crowd.new(ride.boarding, seed, number),
    wheel,
    scenes: Scenes.all_ready(),
    doors: Doors.new(open),
    tally: Tally.new(ride.scenes.size),
    callers,
    viewers: Roster.new(cars.size),
    peerers: Roster.new(cars.size),
    scene_listeners: Roster.new(cars.size),
    door_listeners: Roster.new(cars.size),
    cars,
    heard: (Scenes.all_ready(), Doors.new(open)),
  }
}

fn longest_wait(chart: Chart) -> Int {
  boarding = chart.ride.boarding
  var longest = max(chart.posts.size, 1 + boarding.usual.most + boarding.slow_extra.most)
  for scene in chart.ride.scenes {
    longest = max(longest, max(scene.play_ticks, scene.reset_ticks))
  }

  max(longest, chart.ride.door_ticks)
}

// Runs a whole evening, until the last riders are off or the ride jams.
pub fn outcome(chart: Chart, seed: Int, number: Int) -> Tally {
  var evening = Evening.new(chart, seed, number)
  evening.run_until(Int.max_value())
  riders = evening.tally.riders
  Tally { ..evening.tally, evenings: 1, fewest_riders: riders, most_riders: riders }
}

// Runs the ticks before `end`. It stops early if the evening is over, but time goes on in a jam.
pub fn Evening.run_until(edit self, end: Int) {
  while @now < end and not @is_over() {
    tick = @wheel.next_due(@now) else {
      @record_jam()
      @now = end
      return
    }

    // An empty house shuts at closing time, even if nothing is due then.
    @now = min(min(tick, end), if @aboard == 0 { @chart.ride.open_ticks } else { end })
    if @now < end and not @is_over() {
      @run_tick()
      @now += 1
    }
  }
}

pub fn Evening.is_over(self) -> Bool { @aboard == 0 and @now >= @chart.ride.open_ticks }

pub fn Evening.is_jammed(self) -> Bool { @tally.jams > 0 }

fn Evening.record_jam(edit self) {
  tick = @cars.map(car => car.run.arrives).max() else panic("a ride has cars")
  @tally.jams = 1
  @tally.first_jam = Jam { when: When { evening: @number, tick }, scenes: @scenes.spent }
}

inline fn Evening.run_tick(edit self) {
  due = @wheel.remove(@now)
  if due.scenes != 0 { @finish_scenes(due.scenes) }
  if due.doors != 0 {
    @swung = due.doors & @doors.closing
    @doors.finish(due.doors)
  }

  news = @news()
  @heard = (@scenes, @doors)
  if news != Concerns {} { @act_all(@wake_listeners(news)) }
  @act_all(due.first_car)
  @work_doors()
  @work_scenes()
  if @news() != Concerns {} { _ = @wheel.mark(@now + 1) }
}

// Returns what has changed that some car is listening for.
inline fn Evening.news(self) -> Concerns {
  Concerns {
    scenes: @scenes.differences(@heard.0) & @scene_listeners.union,
    doors: @doors.differences(@heard.1) & @door_listeners.union,
  }
}

fn Evening.finish_scenes(edit self, due: Mask) {
  each_bit(due & @scenes.playing, scene => { @cars[@audiences[scene]].watching &= ~bit(scene) })
  @scenes.finish(due)
}

// Returns the first in a list of the cars that it woke. They're all woken before any acts, or one
// that moved would put off its follower until the next tick.
fn Evening.wake_listeners(edit self, news: Concerns) -> Int {
  each_bit(news.scenes, scene => {
    for index in @scene_listeners.cars_with(scene) {
      wake(edit @cars[index], edit @wheel, @now, index)
    }
  })

  each_bit(news.doors, door => {
    for index in @door_listeners.cars_with(door) {
      wake(edit @cars[index], edit @wheel, @now, index)
    }
  })

  @wheel.remove(@now).first_car
}

inline fn wake(edit car: Car, edit wheel: Wheel, tick: Int, index: Int) {
  if replace(edit car.is_parked, false) { wheel.add_car(tick, index) }
}

inline fn Evening.act_all(edit self, first_car: Int) {
  var car = first_car
  while car != no_car {
    next = @wheel.car_after(car)
    @act(car)
    car = next
  }
}

fn Evening.act(edit self, index: Int) {
  posts = @chart.posts[..]
  car = @cars[index]
  to = if car.position + 1 == posts.size { 0 } else { car.position + 1 }
  ahead = @run_ahead_of(index)
  run = next_run(car.run.end, @now, 1 + posts[to].plain_steps, ahead, @chart.track.gap) else {
    @stand(index, :car_ahead, retries: ahead.arrives > @now)
    return
  }

  // A car that pulls into the station may be about to fill.
  would_see = if car.riders > 0 or to == 0 { @visible(posts[to].view, @doors.ajar()) } else { 0 }
  cause = obstacle(@heard.0, @doors, posts[car.position], posts[to], car.watching, would_see)
  if cause is none and car.turned == 0 {
    @go(index, to, run, would_see)
  } else {
    @stand(index, cause)
  }
}

inline fn Evening.run_ahead_of(self, index: Int) -> Run {
  if index > 0 { return @cars[index - 1].run }
  last = @cars[@cars.size - 1].run
  Run { ..last, end: last.end + @chart.posts.size }
}

inline fn Evening.visible(self, view: Int, ajar: Mask) -> Mask { @chart.views[view].scenes(ajar) }

// Deals with a car that can't move in this tick. With no cause, it only has to turn back first.
fn Evening.stand(edit self, index: Int, cause: Obstacle?, retries: Bool = false) {
  edit car = @cars[index]
  if cause is some(reason) and car.riders > 0 and car.hold is none {
    car.hold = Hold { cause: reason, since: @now }
  }

  can_turn = car.riders > 0 and not @chart.turns[car.position].is_empty()
  if (can_turn and @turn(index, is_held: cause is not none)) or retries {
    @wheel.add_car(@now + 1, index)
    return
  }

  @cars[index].is_parked = true
  if can_turn or cause != :car_ahead { @listen(index, @chart.concerns[@cars[index].position]) }
}

inline fn Evening.listen(edit self, index: Int, concerns: Concerns) {
  _ = @scene_listeners.set(index, concerns.scenes)
  _ = @door_listeners.set(index, concerns.doors)
}

// A held car turns away from any scene that's busy or spent, unless a ghost is leaping for its own
// riders. That lets the scene reset, and keeps it a surprise. Returns whether the car turned.
fn Evening.turn(edit self, index: Int, is_held: Bool) -> Bool {
  car = @cars[index]
  turns = @chart.turns[car.position][..]
  usual = @chart.posts[car.position].view
  unwanted = @visible(usual, @doors.ajar()) & @heard.0.unready() & ~car.booked
  turned = car.turned + if is_held and car.watching == 0 and unwanted != 0 { 1 } else { -1 }
  if turned < 0 or turned > turns.size { return false }
  view = if turned == 0 { usual } else { turns[turned - 1].view }
  would_see = @visible(view, @doors.ajar())
  if would_see & @scenes.resetting != 0 { return false }
  @cars[index].turned = turned
  @face(index, view, would_see)
  true
}

// Sends a car on a run whose first step is to `to`. The rest of its steps are plain.
fn Evening.go(edit self, index: Int, to: Int, run: Run, would_see: Mask) {
  posts = @chart.posts[..]
  edit car = @cars[index]
  from = car.position
  car.position += run.end - car.run.end
  car.run = run
  if car.hold.take() is some(hold) { @tally.add_hold(hold.cause, @now - hold.since) }
  if car.riders > 0 {
    @scenes.book(posts[from].holds)
    car.booked |= posts[from].holds
    if posts[to].cues != 0 { @cue(index, posts[to].cues) }
  }

  @wheel.add_car(run.arrives + if to == 0 { @pull_in(index) } else { 0 }, index)
  @face(index, posts[to].view, would_see)
  _ = @callers.set(index, posts[to].calls)
  @listen(index, Concerns {})
  follower = if index + 1 == @cars.size { 0 } else { index + 1 }
  wake(edit @cars[follower], edit @wheel, @now + 1, follower)
}

fn Evening.cue(edit self, index: Int, scenes: Mask) {
  @scenes.play(scenes)
  @cars[index].booked &= ~scenes
  @cars[index].watching |= scenes
  @cars[index].known |= scenes
  @revealed |= scenes
  each_bit(scenes, scene => {
    @audiences[scene] = index
    @tally.scenes[scene].leaps += 1
    @wheel.add_scenes(@now + @chart.ride.scenes[scene].play_ticks, bit(scene))
  })
}

// Changes a car's party, and returns how long that takes.
fn Evening.pull_in(edit self, index: Int) -> Int {
  ride = @chart.ride
  party = if @now < ride.open_ticks { @crowd.next_party() } else { nobody(ride.boarding) }
  edit car = @cars[index]
  @tally.riders += car.riders
  @tally.parties += Int(car.riders > 0)
  @aboard += party.riders - car.riders
  car.position = 0
  car.riders = party.riders
  car.known = 0
  _ = @viewers.set(index, 0)
  party.ticks
}

// Gives a car a new view, in which these scenes show.
inline fn Evening.face(edit self, index: Int, view: Int, scenes: Mask) {
  @cars[index].view = view
  is_occupied = @cars[index].riders > 0
  @revealed |= @viewers.set(index, if is_occupied { scenes } else { 0 })
  _ = @peerers.set(index, if is_occupied { @chart.views[view].doors() } else { 0 })
}

inline fn Evening.seen_from(self, car: Car, ajar: Mask) -> Mask {
  if car.riders > 0 { @visible(car.view, ajar) } else { 0 }
}

fn Evening.work_doors(edit self) {
  var swinging = @doors.begin_closing(@callers.union)
  each_bit(@callers.union & ~@doors.ajar(), door => {
    if not @would_show_reset(door) {
      @doors.begin_opening(bit(door))
      swinging |= bit(door)
      @swung |= bit(door)
    }
  })

  if swinging != 0 { @wheel.add_doors(@now + @chart.ride.door_ticks, swinging) }
  each_bit(replace(edit @swung, 0), door => {
    for index in @peerers.cars_with(door) {
      sees = @seen_from(@cars[index], @doors.ajar())
      @revealed |= @viewers.set(index, sees)
    }
  })
}

fn Evening.would_show_reset(self, door: Int) -> Bool {
  ajar = @doors.ajar() | bit(door)
  @peerers.cars_with(door).any(index => @seen_from(@cars[index], ajar) & @scenes.resetting != 0)
}

fn Evening.work_scenes(edit self) {
  each_bit(replace(edit @revealed, 0) & @scenes.out(), scene => @count_spoiled(scene))
  each_bit(@scenes.begin_resets(@viewers.union), scene => {
    @wheel.add_scenes(@now + @chart.ride.scenes[scene].reset_ticks, bit(scene))
  })
}

fn Evening.count_spoiled(edit self, scene: Int) {
  for index in @viewers.cars_with(scene) {
    if @cars[index].known & bit(scene) != 0 { continue }
    @cars[index].known |= bit(scene)
    edit tally = @tally.scenes[scene]
    tally.spoiled += 1
    tally.first_spoiled = tally.first_spoiled else When { evening: @number, tick: @now }
  }
}

// A car as it is at the start of the tick `now`.
pub data Snapshot { position: Int, heading: Int, riders: Int, sees: Mask, held_by: Obstacle? }

pub fn Evening.snapshots(self) -> List<Snapshot> {
  @cars.map(car => {
    position = car.run.distance_at(@now) % @chart.posts.size
    heading = if car.turned == 0 {
      @chart.track.spots[position].heading
    } else {
      @chart.turns[position][car.turned - 1].heading
    }

    Snapshot {
      position,
      heading,
      riders: car.riders,
      sees: @seen_from(car, @doors.ajar()),
      held_by: car.hold?.cause,
    }
  })
}
