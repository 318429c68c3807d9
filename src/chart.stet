// All that an evening needs to know about each track position, worked out once.
import ./openings { Openings }
import ./plan { Index, Mask, Plan, Point, Square, bit, has, is_within }
import ./ride { Mistake, Ride, Scene }
import ./sight { View, every_door }
import ./survey { Survey, Turn }
import ./track { Track }

// A door has to be open for a car whose middle is nearer to it than this.
const half_car_mm = 500

// One track position.
pub data Post {
  view: Int,             // An index into the chart's views.
  gap: Int,              // How many positions a car here has to be behind the one ahead.
  needs: Mask,           // Doors that have to be fully open for a car to be here.
  calls: Mask,           // Doors that a car here asks for, early enough that it needn't stop.
  awaits: Mask = 0,      // Doors that have to be opening or open for riders to be here.
  holds: Mask = 0,       // Scenes that have to be ready before a car goes on.
  cues: Mask = 0,        // Scenes that play when riders get here.
  lingers: Mask = 0,     // Scenes that riders might lose sight of if their car went on.
  on_show: Mask = 0,     // Scenes that have been in sight all the way from their cue.
  plain_steps: Int = 0,  // How far a car can go from here with nothing to check or to set off.
}

// The scenes and doors that can make a difference to a car that's standing at some position.
pub data Concerns { scenes: Mask = 0, doors: Mask = 0 }

// The three positions at which a scene and a car deal with each other.
pub data Staging { hold: Int, cue: Int, linger: Int }

pub type Chart {
  pub readonly ride: Ride,
  pub readonly track: Track,
  pub readonly views: List<View>,  // No two are equal.
  pub readonly posts: List<Post>,
  pub readonly turns: List<List<Turn>>,  // How a held car turns away, at each position.
  pub readonly concerns: List<Concerns>,
  pub readonly stagings: List<Staging>,
}
  claim are_sound(@posts, @views)

// All that the proofs about an evening need to know of a chart. It's checked as each one is made.
fn are_sound(posts: [Post], views: [View]) -> Bool {
  every at in 0..posts.size {
    is_sound(posts[at], posts[if at + 1 < posts.size { at + 1 } else { 0 }], views)
      and (0 < at < posts.size - 1 or posts[at].plain_steps == 0)
      and (at > 0 or (posts[at].on_show == 0 and posts[at].awaits == 0))
      and posts[at].gap < posts.size
  }
}

pub fn is_sound(here: Post, next: Post, views: [View]) -> Bool {
  0 <= here.view < views.size
    and 1 <= here.gap <= next.gap + 1
    and here.needs & ~here.calls == 0
    and (here.awaits | next.awaits) & ~here.calls == 0
    and here.cues & ~here.on_show == 0
    and here.on_show & ~here.lingers & ~next.on_show == 0
    and here.on_show & ~views[here.view].scenes(here.needs | here.awaits) == 0
    and (here.plain_steps <= 0
      or (is_plain(here, next) and next.plain_steps == here.plain_steps - 1))
}

// Nothing that matters to a car changes in its plain steps.
pub proof fn runs_are_plain(chart: Chart, from: Int, steps: Int) {
  require 0 <= from < chart.posts.size,
    0 <= steps,
    steps == 0 or steps <= chart.posts[from].plain_steps
  decreases steps
  claim from + steps < chart.posts.size
    and is_sound(chart.post(from + steps), chart.next_post(from + steps), chart.views)
  claim if from == 0 {
    steps == 0 and chart.post(0).on_show == 0 and chart.post(0).awaits == 0
  }

  claim every at in from..from + steps {
    chart.post(at).holds == 0 and chart.post(at + 1).cues == 0
  }

  claim chart.post(from + steps).view == chart.post(from).view
  claim chart.post(from + steps).gap == chart.post(from).gap
  claim chart.post(from + steps).calls == chart.post(from).calls
  claim chart.post(from + steps).plain_steps == chart.post(from).plain_steps - steps
  claim chart.post(from + steps).needs == chart.post(from).needs
  claim chart.post(from + steps).awaits == chart.post(from).awaits
  claim is_within(chart.post(from).on_show, chart.post(from + steps).on_show)

  if steps > 0 { runs_are_plain(chart, from, steps - 1) }
}

// The further on a car is, the further on its gap ends.
pub proof fn gaps_end_in_order(chart: Chart, from: Int, to: Int) {
  require 0 <= from <= to < chart.posts.size
  decreases to - from
  claim from + chart.post(from).gap <= to + chart.post(to).gap

  if from < to { gaps_end_in_order(chart, from, to - 1) }
}

pub fn Chart.of(take ride: Ride) -> Chart {
  track = Track.lay(ride)
  for scene in ride.scenes { check_squares(ride.plan, track, scene) }
  cues = ride.scenes.map(scene => track.nearest(scene.cue))
  needs = track.spots.map(spot => doors_beside(ride.plan, spot.point))
  survey = Survey.of(ride, track, needs)
  openings = Openings.of(survey, needs, ride.door_ticks, cues)
  stagings = List.filled_by(cues.size, index => {
    find_staging(survey, openings, ride.scenes[index], index, cues[index])
  })

  posts = posts_of(track, survey, openings, stagings)
  if not are_sound(posts, survey.views) {
    panic("the posts agree with one another, and with their views")
  }

  concerns = List.filled_by(posts.size, at => concerns_at(posts, survey, at))
  Survey { views, turns, .. } = take survey
  Chart { ride, track, views, posts, turns, concerns, stagings }
}

// Nothing else in a chart depends on these two settings, so it needn't be worked out again.
pub fn Chart.set_pace(edit self, cars: Int, dispatch_ticks: Int) {
  @track.check_room(cars)
  (@ride.cars, @ride.dispatch_ticks) = (cars, dispatch_ticks)
}

// The cars start empty, in a line that ends just before the station. Returns their positions.
pub fn Chart.starting_line(self) -> List<Int> {
  claim result.size == @ride.cars and result.first() == @posts.size - 1
  claim every at in result { @post(0).gap <= at < @posts.size }
  claim is_in_line(self, result)

  (lap, first_gap) = (@posts.size, @posts[0].gap)
  var line: List<Int> = [lap - 1]
  for at in reverse 0..lap - 1 {
    invariant every car in line { 0 <= line[line.size - 1] <= car < lap }

    if line.size == @ride.cars { break }
    if at + @posts[at].gap <= line[line.size - 1] { line.push(at) }
  }

  if line.size != @ride.cars or line[line.size - 1] < first_gap { panic("the cars fit") }
  line
}

// Each is at least a gap behind all of those before it.
pub spec fn is_in_line(chart: Chart, line: [Int]) -> Bool {
  every rear in 0..line.size {
    every front in 0..rear { line[rear] + chart.post(line[rear]).gap <= line[front] }
  }
}

pub inline fn Chart.after(self, at: Int) -> Int {
  if 0 <= at < @posts.size - 1 { at + 1 } else { 0 }
}

// A car can go on from here unless there's another within this many positions.
pub inline fn Chart.reach(self, at: Int) -> Int { @posts[@after(at)].gap }

// Off the track, it's a post with nothing at it.
pub spec fn Chart.post(self, at: Int) -> Post {
  if 0 <= at < @posts.size { @posts[at] } else { Post { view: 0, gap: 0, needs: 0, calls: 0 } }
}

pub spec fn Chart.next_post(self, at: Int) -> Post {
  @post(if at + 1 < @posts.size { at + 1 } else { 0 })
}

fn check_squares(plan: Plan, track: Track, scene: Scene) {
  for square in scene.ghost {
    if plan.tile(square) is not :floor or track.touches(square) {
      fail mistake(scene, "needs floor for its ghost, off the track, and {square.label()} isn't")
    }
  }

  if not track.touches(scene.cue) { fail mistake(scene, "has its cue off the track") }
}

fn mistake(scene: Scene, problem: Str) -> Mistake {
  Mistake { line: scene.line, message: "{scene.name} {problem}" }
}

// Each is a square metre, so they overlap if their middles are less than a metre apart both ways.
spec fn overlaps(car: Point, square: Square) -> Bool {
  (square.column * 1000 + 500 - car.x).abs() < 1000
    and (square.row * 1000 + 500 - car.y).abs() < 1000
}

fn doors_beside(plan: Plan, middle: Point) -> Mask {
  // A car is in exactly the doors that it overlaps.
  claim every door: Index {
    has(result, door) == any square: Square {
      overlaps(middle, square) and plan.tile(square) == :door(u8(door))
    }
  }

  // A square has its west and north edges, but not the other two, and so does a car.
  first = Point { x: middle.x - half_car_mm, y: middle.y - half_car_mm }.square()
  last = Point { x: middle.x + half_car_mm - 1, y: middle.y + half_car_mm - 1 }.square()
  var doors: Mask = 0
  for square in [
    first,
    Square { ..first, row: last.row },
    Square { ..last, row: first.row },
    last,
  ] {
    if plan.tile(square) is :door(door) { doors |= bit(door) }
  }

  doors
}

// Refuses a scene that couldn't be shown properly.
fn find_staging(survey: Survey, openings: Openings, scene: Scene, index: Int, cue: Int) -> Staging {
  linger = find_linger(openings, index, cue) else fail mistake(scene, "can't be seen from its cue")
  hold = find_hold(survey, openings, index, cue) else fail mistake(
    scene,
    "is in view all the way from the station, so no car can be held before it",
  )
  Staging { hold, cue, linger }
}

// A car is held at the last place before the cue where it can't see the ghost, even through a door
// that it has called. So it waits with that door shut, and doesn't keep the scene from resetting.
fn find_hold(survey: Survey, openings: Openings, scene: Int, cue: Int) -> Int? {
  for at in reverse 0..cue {
    if not survey.shows(at, scene, openings.calls[at]) { return at }
  }

  none
}

// A car waits for a leap to end at the last place in the lap that has had it in view all the way
// from the cue. There's none if the cue itself hasn't.
fn find_linger(openings: Openings, scene: Int, cue: Int) -> Int? {
  var end = cue
  while end < openings.calls.size and openings.is_sure_to_show(scene, cue, end) { end += 1 }
  if end > cue { end - 1 } else { none }
}

fn posts_of(track: Track, survey: Survey, openings: Openings, stagings: [Staging]) -> List<Post> {
  var posts = List.filled_by(track.spots.size, at => Post {
    view: survey.usual[at],
    gap: track.gaps[at],
    needs: openings.needs[at],
    calls: openings.calls[at],
  })

  for scene, staging in stagings { mark_scene(edit posts, openings, scene, staging) }
  count_plain_steps(edit posts)
  posts
}

fn mark_scene(edit posts: [Post], openings: Openings, scene: Int, staging: Staging) {
  posts[staging.hold].holds |= bit(scene)
  posts[staging.cue].cues |= bit(scene)
  posts[staging.linger].lingers |= bit(scene)
  for at in staging.cue..=staging.linger {
    posts[at].on_show |= bit(scene)
    posts[at].awaits |= openings.awaited(scene, at)
  }
}

// The step into the station is never plain, and nor is the one out of it.
fn count_plain_steps(edit posts: [Post]) {
  for at in reverse 1..posts.size - 1 {
    (here, next) = (posts[at], posts[at + 1])
    if is_plain(here, next) { posts[at].plain_steps = next.plain_steps + 1 }
  }
}

fn is_plain(here: Post, next: Post) -> Bool {
  here.holds | here.lingers | next.cues == 0
    and here.view == next.view
    and here.gap == next.gap
    and here.calls == next.calls
    and here.needs == next.needs
    and here.awaits == next.awaits
}

fn concerns_at(posts: [Post], survey: Survey, at: Int) -> Concerns {
  (here, next) = (posts[at], posts[(at + 1) % posts.size])
  var concerns = Concerns { scenes: here.holds | here.lingers, doors: next.needs | next.awaits }
  for view in survey.turns[at].map(turn => turn.view) + [here.view, next.view] {
    concerns.scenes |= survey.views[view].scenes(every_door)
    concerns.doors |= survey.views[view].doors()
  }

  concerns
}
