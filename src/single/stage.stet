// The cars, doors and scenes of an evening that's run by itself. Every change to them is made here,
// and keeps the claims below. So those hold throughout each tick, however the changes are
// scheduled.
import ../chart { Chart, runs_are_plain }
import ../plan { Index, Mask, bit, has, is_within, mask_bits, pop_bit }
import ../sight { more_doors_show_more, only_its_doors_matter }
import ../tally { Obstacle }
import ./house { Doors, Scenes, obstacle }
import ./motion { Run, next_run, trails }
import ./roster { Roster }

// Nothing in the chart changes during a run, so a car counts as being at the run's end throughout.
pub data Car {
  run: Run,
  position: Int,
  view: Int,
  turned: Int = 0,  // How many ticks' worth it has turned away. It moves only when this is 0.
  riders: Int = 0,
  watching: Mask = 0,  // Scenes that are playing for these riders.
}

pub type Stage {
  pub readonly chart: read Chart,
  pub readonly cars: List<Car>,  // Each follows the one before it, and the first follows the last.
  pub readonly scenes: Scenes,
  pub readonly doors: Doors,
  now: Int = 0,
  pub readonly next_dispatch: Int = 0,  // The first tick in which another party may leave.
  departures: ProofOnly<List<Int>> = proof_only([]),  // The tick in which each party left.
  callers: Roster,  // The doors that each car calls.
  pub readonly viewers: Roster,  // The scenes that each car's riders see.
  peerers: Roster,  // The doors through which they might see one.
  audiences: [Int; mask_bits] = [0; mask_bits],  // The car that each scene last played for.
  revealed: Mask = 0,  // Scenes that have lately leapt, or come into some party's view.
}
  // No rider sees a ghost creep back, even as its reset begins.
  claim every car in @cars {
    seen_from(@chart, car, @doors.ajar()) & @scenes.resetting == 0
  }

  // A scene that's playing has riders who are sure to see it. See `every_leap_is_seen`.
  claim every scene: Index {
    if has(@scenes.playing, scene) {
      0 <= @audiences[scene] < @cars.size and has(@cars[@audiences[scene]].watching, scene)
    }
  }
  claim every car in @cars {
    is_within(car.watching, @chart.post(car.position).on_show)
      and (car.watching == 0 or (car.riders > 0 and car.turned == 0))
  }
  claim every car in @cars {
    if car.riders > 0 { is_within(@chart.post(car.position).awaits, @doors.opened()) }
  }

  // Cars keep their order, and never come closer than the gap.
  claim every index in 0..@cars.size { keeps_gap(@chart, @cars, index, @now) }

  // Every door that a car is in is fully open.
  claim every car in @cars { is_within(@chart.post(car.position).needs, @doors.open) }

  // No two parties leave the station closer together than the interval.
  claim every later in 0..@departures.size {
    every earlier in 0..later {
      @departures[later] - @departures[earlier] >= @chart.ride.dispatch_ticks
    }
  }
  claim every tick in @departures {
    tick <= @now and tick + @chart.ride.dispatch_ticks <= @next_dispatch
  }
  claim @now >= 0
    and @next_dispatch
      == if @departures.last() is some(tick) { tick + @chart.ride.dispatch_ticks } else { 0 }

  // What's kept about each car is up to date.
  claim every car in @cars { is_placed(@chart, car) }
  claim @callers.masks.size == @cars.size
    and every index, car in @cars { @callers.masks[index] == @chart.post(car.position).calls }
  claim are_seen(@chart, @cars, @doors.ajar(), @viewers.masks)
  claim are_peered_through(@chart, @cars, @peerers.masks)

spec fn is_placed(chart: Chart, car: Car) -> Bool {
  0 <= car.position < chart.posts.size
    and is_position_of(car.run.end, chart.posts.size, car.position)
    and 0 <= car.view < chart.views.size
    and if car.turned == 0 { car.view == chart.posts[car.position].view }
}

spec fn is_position_of(distance: Int, lap: Int, position: Int) -> Bool {
  opaque

  lap > 0 and distance >= 0 and distance % lap == position
}

proof fn positions_wrap(distance: Int, lap: Int, position: Int, steps: Int) {
  require is_position_of(distance, lap, position), 0 <= steps <= lap - position
  claim is_position_of(
    distance + steps,
    lap,
    if position + steps == lap { 0 } else { position + steps },
  )
}

spec fn keeps_gap(chart: Chart, cars: [Car], index: Int, now: Int) -> Bool {
  require 0 <= index < cars.size

  gap = chart.post(cars[index].position).gap
  if index > 0 {
    return trails(cars[index].run, cars[index - 1].run, gap, now)
  }

  trails(cars[0].run, cars[cars.size - 1].run, gap - chart.posts.size, now)
}

pub spec fn in_view(chart: Chart, view: Int, ajar: Mask) -> Mask {
  if 0 <= view < chart.views.size { chart.views[view].scenes(ajar) } else { 0 }
}

pub spec fn seen_from(chart: Chart, car: Car, ajar: Mask) -> Mask {
  if car.riders > 0 { in_view(chart, car.view, ajar) } else { 0 }
}

spec fn peered_through(chart: Chart, car: Car) -> Mask {
  if car.riders > 0 and 0 <= car.view < chart.views.size {
    chart.views[car.view].doors()
  } else {
    0
  }
}

spec fn are_seen(chart: Chart, cars: [Car], ajar: Mask, masks: [Mask]) -> Bool {
  masks.size == cars.size
    and every index, car in cars { masks[index] == seen_from(chart, car, ajar) }
}

spec fn are_peered_through(chart: Chart, cars: [Car], masks: [Mask]) -> Bool {
  masks.size == cars.size
    and every index, car in cars { masks[index] == peered_through(chart, car) }
}

// For as long as a scene plays, the riders who set it off can see it.
pub proof fn every_leap_is_seen(stage: Stage, scene: Index) {
  require has(stage.scenes.playing, scene)
  claim stage.cars.get(stage.audiences[scene]) is some(car)
    and has(seen_from(stage.chart, car, stage.doors.ajar()), scene)

  spec watcher = stage.cars[stage.audiences[scene]]
  spec post = stage.chart.post(watcher.position)
  more_doors_show_more(
    stage.chart.views[watcher.view],
    post.needs | post.awaits,
    stage.doors.ajar(),
  )
}

pub fn Stage.new(chart: Chart) -> Stage {
  line = chart.starting_line()
  count = line.size
  var cars = List<Car>(), callers = Roster.new(count), open: Mask = 0
  for index, position in line {
    invariant cars.size == index and callers.masks.size == count
    invariant every car in cars {
      is_placed(chart, car)
        and is_within(chart.post(car.position).needs, open)
        and car.riders == 0
        and car.watching == 0
        and car.run.arrives == 0
    }

    invariant every i in 0..index { cars[i].position == line[i] and cars[i].run.end == line[i] }

    prove is_position_of(position, chart.posts.size, position)
    proof runs_are_plain(chart, position, 0)
    post = chart.posts[position]
    cars.push(Car { run: Run { end: position, arrives: 0 }, position, view: post.view })
    _ = callers.set(index, post.calls)
    open |= post.needs
  }

  Stage {
    chart,
    cars,
    scenes: Scenes.all_ready(),
    doors: Doors.new(open),
    callers,
    viewers: Roster.new(count),
    peerers: Roster.new(count),
  }
}

// Begins a tick, in which these scenes' plays or resets end, and these doors' swings.
pub inline fn Stage.begin_tick(edit self, now: Int, scenes: Mask, doors: Mask) {
  require now >= @now

  @now = now
  var ending = scenes, swinging = doors
  while ending != 0 { @finish_scene(pop_bit(edit ending)) }
  while swinging != 0 { @finish_swing(pop_bit(edit swinging)) }
}

fn Stage.finish_scene(edit self, scene: Index) {
  claim not has(@scenes.playing | @scenes.resetting, scene)

  if @scenes.playing & bit(scene) != 0 { @cars[@audiences[scene]].watching &= ~bit(scene) }
  @scenes.finish(bit(scene))
}

fn Stage.finish_swing(edit self, door: Index) {
  claim not has(@doors.opening | @doors.closing, door)

  before = @doors.ajar()
  @doors.finish(bit(door))
  ajar = @doors.ajar()
  if ajar == before { return }
  prove every car in @cars {
    is_within(seen_from(@chart, car, ajar), seen_from(@chart, car, before))
  } by {
    more_doors_show_more(@chart.views[car.view], ajar, before)
  }

  _ = look_again(edit @viewers, @peerers, @chart, @cars, door, proof_only(before), ajar)
}

inline fn sees(chart: Chart, car: Car, ajar: Mask) -> Mask {
  claim result == seen_from(chart, car, ajar)

  if car.riders > 0 { chart.views[car.view].scenes(ajar) } else { 0 }
}

proof fn others_see_the_same(chart: Chart, car: Car, door: Index, before: Mask, after: Mask) {
  require is_within(before ^ after, bit(door)), not has(peered_through(chart, car), door)
  claim seen_from(chart, car, before) == seen_from(chart, car, after)

  if car.riders > 0 and 0 <= car.view < chart.views.size {
    only_its_doors_matter(chart.views[car.view], before, after)
  }
}

// Call this when one door has become ajar, or shut. Returns the scenes that came into view.
fn look_again(
  edit viewers: Roster,
  peerers: Roster,
  chart: Chart,
  cars: [Car],
  door: Index,
  before: ProofOnly<Mask>,
  ajar: Mask,
) -> Mask {
  proved require are_seen(chart, cars, before, viewers.masks),
    are_peered_through(chart, cars, peerers.masks)
  proved require is_within(before ^ ajar, bit(door))
  claim are_seen(chart, cars, ajar, viewers.masks)

  listed = peerers.cars_with(door)
  prove every i in 0..cars.size {
    if not has(peerers.masks[i], door) { viewers.masks[i] == seen_from(chart, cars[i], ajar) }
  } by {
    others_see_the_same(chart, cars[i], door, before, ajar)
  }

  var revealed: Mask = 0
  for done, index in listed {
    invariant every i in 0..cars.size {
      if listed[..done].has(i) or not has(peerers.masks[i], door) {
        viewers.masks[i] == seen_from(chart, cars[i], ajar)
      }
    }

    revealed |= viewers.set(index, sees(chart, cars[index], ajar))
  }

  revealed
}

pub inline fn Stage.run_ahead_of(self, index: Int) -> Run {
  if index > 0 { return @cars[index - 1].run }
  last = @cars[@cars.size - 1].run
  Run { ..last, end: last.end + @chart.posts.size }
}

pub inline fn Stage.visible(self, view: Int) -> Mask { @chart.views[view].scenes(@doors.ajar()) }

inline fn is_party_at_station(car: Car) -> Bool { car.position == 0 and car.riders > 0 }

pub type Attempt = went | held(Obstacle) | must_turn_back

// Sends a car on a run, if nothing is in its way.
pub inline fn Stage.try_to_go(edit self, index: Int) -> Attempt {
  require 0 <= index < @cars.size
  claim @cars.size == (old @cars).size
  claim if result is :went {
    @may_board(index) or @cars[index].position > 0
  } else {
    @cars == old @cars
  }

  // A car never goes on from the hold of a scene that isn't ready.
  claim if result is :went {
    @chart.post((old @cars)[index].position).holds & (old @scenes).unready() == 0
  }

  // Each party that leaves the station is recorded. Only a party waits for the interval, and only
  // while it's running, and then that's the cause that's given.
  spec is_due_out = (old @cars)[index].position == 0 and (old @cars)[index].riders > 0
  claim @departures
    == if result is :went and is_due_out { old @departures + [@now] } else { old @departures }
  claim (result is :held(:dispatch))
    == (is_due_out and any tick in old @departures { @now - tick < @chart.ride.dispatch_ticks })

  posts = @chart.posts[..]
  car = @cars[index]
  if is_party_at_station(car) and @now < @next_dispatch { return :held(:dispatch) }
  to = @chart.after(car.position)
  run = next_run(car.run.end, @now, 1 + posts[to].plain_steps, @run_ahead_of(index), posts[to].gap)
    else return :held(:car_ahead)

  // A car that pulls into the station may be about to fill.
  would_see = if car.riders > 0 or to == 0 { @visible(posts[to].view) } else { 0 }
  if obstacle(
    @scenes,
    @doors,
    posts[car.position],
    posts[to],
    car.riders > 0,
    car.watching,
    would_see,
  ) is some(cause) {
    return :held(cause)
  }

  if car.turned != 0 { return :must_turn_back }
  @go(index, to, run, if car.riders > 0 { would_see } else { 0 })
  :went
}

// The run's first step is to `to`, where its riders see these scenes. The rest of its steps are
// plain.
fn Stage.go(edit self, index: Int, to: Int, run: Run, seen: Mask) {
  proved require 0 <= index < @cars.size and @is_safe(index, to, run, seen)
  claim @cars.size == (old @cars).size and @scenes.resetting == (old @scenes).resetting
  claim @cars[index].view == @chart.post(to).view and to <= @cars[index].position
  claim if to == 0 { @cars[index].position == 0 }

  // A run goes past no hold or cue, and riders set off each scene whose cue they come to.
  claim every at in to..@cars[index].position {
    @chart.post(at).holds == 0 and @chart.post(at + 1).cues == 0
  }

  claim if @cars[index].riders > 0 {
    every scene: Index {
      if has(@chart.post(to).cues, scene) {
        has(@scenes.playing, scene) and @audiences[scene] == index
      }
    }
  }

  was = @cars[index]
  (here, next) = (@chart.posts[was.position], @chart.posts[to])
  steps = run.end - was.run.end
  proof runs_are_plain(@chart, was.position, 0)
  proof runs_are_plain(@chart, to, 0)
  proof runs_are_plain(@chart, to, steps - 1)
  proof positions_wrap(was.run.end, @chart.posts.size, was.position, steps)
  cues: Mask = if was.riders > 0 { next.cues } else { 0 }
  car = Car { ..was, run, position: to + steps - 1, view: next.view, watching: was.watching | cues }
  prove is_placed(@chart, car)
  prove is_within(was.watching, here.on_show & ~here.lingers)
  prove is_within(car.watching, next.on_show)
  prove is_within(car.watching, @chart.post(car.position).on_show)
  @scenes.book(if was.riders > 0 { here.holds } else { 0 })
  @scenes.play(cues)
  seat(edit @audiences, cues, index)
  if is_party_at_station(was) {
    @next_dispatch = @now + @chart.ride.dispatch_ticks
    @departures = proof_only(@departures + [@now])
  }

  @cars[index] = car
  _ = @callers.set(index, next.calls)
  @revealed |= cues | @viewers.set(index, seen)
  _ = @peerers.set(index, peers_through(@chart, car))
}

spec fn Stage.is_safe(self, index: Int, to: Int, run: Run, seen: Mask) -> Bool {
  require 0 <= index < @cars.size

  car = @cars[index]
  (here, next) = (@chart.post(car.position), @chart.post(to))
  steps = run.end - car.run.end
  ahead = @cars[if index > 0 { index - 1 } else { @cars.size - 1 }].run
  to == @chart.after(car.position)
    and (@now >= @next_dispatch or not is_party_at_station(car))
    and car.turned == 0
    and 1 <= steps <= 1 + next.plain_steps
    and run.arrives == @now + steps
    and trails(run, ahead, next.gap - if index > 0 { 0 } else { @chart.posts.size }, @now)
    and seen == (if car.riders > 0 { in_view(@chart, next.view, @doors.ajar()) } else { 0 })
    and seen & @scenes.resetting == 0
    and here.holds & @scenes.unready() == 0
    and here.lingers & car.watching == 0
    and is_within(next.needs, @doors.open)
    and (car.riders <= 0 or is_within(next.awaits, @doors.opened()))
}

inline fn seat(edit audiences: [Int; mask_bits], scenes: Mask, car: Int) {
  claim every scene: Index {
    audiences[scene] == if has(scenes, scene) { car } else { (old audiences)[scene] }
  }

  var rest = scenes
  while rest != 0 {
    invariant every scene: Index {
      if has(rest, scene) { has(scenes, scene) }
    }

    invariant every scene: Index {
      has(rest, scene)
        or audiences[scene] == if has(scenes, scene) { car } else { (old audiences)[scene] }
    }

    scene = pop_bit(edit rest)
    audiences[scene] = car
  }
}

inline fn peers_through(chart: Chart, car: Car) -> Mask {
  claim result == peered_through(chart, car)

  if car.riders > 0 { chart.views[car.view].doors() } else { 0 }
}

pub spec fn Stage.may_board(self, index: Int) -> Bool {
  0 <= index < @cars.size
    and @cars[index].position == 0
    and in_view(@chart, @cars[index].view, @doors.ajar()) & @scenes.resetting == 0
}

// Changes a car's party. All that's in view is new to them.
pub fn Stage.board(edit self, index: Int, riders: Int) {
  proved require @may_board(index)
  claim @cars.get(index)?.riders == riders

  proof runs_are_plain(@chart, 0, 0)
  @cars[index].riders = riders
  seen = sees(@chart, @cars[index], @doors.ajar())
  @revealed |= seen
  _ = @viewers.set(index, seen)
  _ = @peerers.set(index, peers_through(@chart, @cars[index]))
}

// Turns a car by a tick's worth, away if that's wanted and otherwise back. It doesn't turn from a
// leap that's for its own riders, or toward a reset. Returns whether it turned.
pub fn Stage.turn(edit self, index: Int, is_away_wanted: Bool) -> Bool {
  claim result or @cars == old @cars

  was = @cars[index]
  turns = @chart.turns[was.position][..]
  turned = was.turned + if is_away_wanted and was.watching == 0 { 1 } else { -1 }
  if turned < 0 or turned > turns.size { return false }
  view = if turned == 0 { @chart.posts[was.position].view } else { turns[turned - 1].view }
  would_see = @visible(view)
  if would_see & @scenes.resetting != 0 { return false }
  car = Car { ..was, turned, view }
  @cars[index] = car
  @revealed |= @viewers.set(index, if car.riders > 0 { would_see } else { 0 })
  _ = @peerers.set(index, peers_through(@chart, car))
  true
}

// Returns the doors that began to close or to open.
pub inline fn Stage.begin_swings(edit self) -> Mask {
  var swinging = @begin_closing(), wanted = @callers.union & ~@doors.ajar()
  while wanted != 0 {
    door = pop_bit(edit wanted)
    if @try_to_open(door) { swinging |= bit(door) }
  }

  swinging
}

inline fn Stage.begin_closing(edit self) -> Mask {
  // No door shuts on a car, or on one that's coming up to it.
  claim every car in @cars { result & @chart.post(car.position).calls == 0 }

  prove every index in 0..@cars.size {
    post = @chart.post(@cars[index].position)
    is_within(post.needs | post.awaits, post.calls)
      and is_within(@callers.masks[index], @callers.union)
  } by {
    runs_are_plain(@chart, @cars[index].position, 0)
  }

  @doors.begin_closing(@callers.union)
}

// A door stays shut if it would show anyone a reset.
fn Stage.try_to_open(edit self, door: Index) -> Bool {
  claim result == every car in @cars {
    seen_from(@chart, car, (old @doors).ajar() | bit(door)) & @scenes.resetting == 0
  }

  before = @doors.ajar()
  ajar = before | bit(door)
  listed = @peerers.cars_with(door)
  for done, index in listed {
    invariant every i in 0..@cars.size {
      if listed[..done].has(i) { seen_from(@chart, @cars[i], ajar) & @scenes.resetting == 0 }
    }

    if sees(@chart, @cars[index], ajar) & @scenes.resetting != 0 { return false }
  }

  prove every i in 0..@cars.size {
    if not has(@peerers.masks[i], door) {
      seen_from(@chart, @cars[i], ajar) & @scenes.resetting == 0
    }
  } by {
    others_see_the_same(@chart, @cars[i], door, before, ajar)
  }

  @doors.begin_opening(bit(door))
  prove @doors.ajar() == ajar
  @revealed |= look_again(edit @viewers, @peerers, @chart, @cars, door, proof_only(before), ajar)
  true
}

// Returns the scenes whose reset it began.
pub inline fn Stage.begin_resets(edit self) -> Mask {
  // A scene begins its reset only when no occupied car can see it.
  claim every car in @cars { seen_from(@chart, car, @doors.ajar()) & result == 0 }

  // The union has all that any party sees.
  prove every index in 0..@cars.size { is_within(@viewers.masks[index], @viewers.union) }
  @scenes.begin_resets(@viewers.union)
}

// Returns the scenes that have leapt, or come into some party's view, since the last call.
pub inline fn Stage.take_revealed(edit self) -> Mask { replace(edit @revealed, 0) }
