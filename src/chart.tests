import random
import ./drawing
import ./mistakes { verdict }
import ./plain_sight { PlainSight }
import ./plain_track { PlainTrack }
import ./samples { bride, random_chart, two_room_chart, uneven, varied_chart }
import ./single/evening { Evening }

fn chart_with(scene: Str) -> Chart { two_room_chart("{scene}\ncars 2\nboard 5") }

fn positions(chart: Chart, matches: fn(Post) -> Bool) -> (Int?, Int?) {
  (chart.posts.find_where(matches), chart.posts.find_last_where(matches))
}

test "a door is needed while a car overlaps it, and called one swing earlier" {
  chart = chart_with(bride)
  expect positions(chart, post => post.needs == 0b01) == (31, 49)
  expect positions(chart, post => post.calls == 0b01) == (21, 49)
}

test "a ghost behind a door shows only while the door is ajar" {
  chart = chart_with(bride)
  before = chart.views[chart.posts[10].view]
  expect before.scenes(0b10) == 0 and before.scenes(0b01) == 1
  expect chart.views[chart.posts[60].view].scenes(0) == 1
}

test "a car is held before it calls the door, and lingers until it turns the corner" {
  chart = chart_with(bride)
  expect chart.stagings == [Staging { hold: 20, cue: 70, linger: 103 }]
  expect (chart.posts[20].holds, chart.posts[70].cues, chart.posts[103].lingers) == (1, 1, 1)
}

test "riders await the door that a ghost leaps through, until their car is in it" {
  chart = chart_with(bride.replace("cue 9,2", "cue 5,2"))
  expect chart.stagings == [Staging { hold: 20, cue: 30, linger: 103 }]
  expect positions(chart, post => post.awaits == 0b01) == (30, 30)
  expect chart_with(bride).posts.all(post => post.awaits == 0)
}

test "a door that would begin to open just at the cue is called a step sooner" {
  scene = "{bride.replace("cue 9,2", "cue 4,2")}\ndoor 1.1"
  chart = chart_with(scene)
  expect chart.stagings == [Staging { hold: 18, cue: 20, linger: 103 }]
  expect positions(chart, post => post.calls == 0b01) == (19, 49)
  expect positions(chart, post => post.awaits == 0b01) == (20, 30)
}

fn refusal(ghost: Str, cue: Str) -> Text {
  verdict(() => chart_with("scene X ghost {ghost} cue {cue} play 1 reset 1"))
}

test "a scene that couldn't be shown properly is refused" {
  expect refusal("14,2", "9,3") == "1: X has its cue off the track"
  expect refusal("14,2", "9,6") == "1: X can't be seen from its cue"
  expect refusal("14,2", "4,2") == "1: X can't be seen from its cue"
  expect refusal("3,1", "2,2").starts_with("1: X is in view all the way from the station")
  for ghost in ["15,2", "6,2", "10,2", "99,99"] {
    expect refusal(ghost, "9,2").starts_with("1: X needs floor for its ghost")
  }
}

// Sends one car round a ride that has no scenes. For each position, it returns the doors that have
// begun to open while the car is there, and not yet to close. It's none if the car has to stop.
fn doors_on_a_lap(ride: Ride) -> List<Mask>? {
  chart = Chart.of(ride)
  var lap = Evening.new(chart, 1, 1), doors = List<Mask>()
  while doors.size < chart.posts.size {
    lap.run_until(lap.now + 1)
    car = lap.snapshots()[0]
    if car.held_by is not none { return none }
    if car.position == doors.size { doors.push(lap.stage.doors.opening | lap.stage.doors.open) }
  }

  doors
}

test "a ghost is refused as unseen just if a car that never stops wouldn't see it from the cue" {
  set_time_limit(120s)
  var through_a_swing = 0, behind_a_door = 0
  for seed in 0..200 {
    drawn = if seed % 2 == 0 { varied_chart(seed) } else { uneven(random_chart(seed), seed) }
    var ride = Ride { ..drawn.ride, scenes: [], cars: 1 }, rng = random.new(seed)
    ride.boarding.empty_per_mille = 0
    doors = doors_on_a_lap(ride) else continue
    track = PlainTrack.new(ride)
    for _ in 0..30 {
      ghost = Square { column: rng.below(12), row: rng.below(9) }
      cue = track.points[rng.below(track.points.size)].square()
      at = track.nearest(cue)
      if at == 0 or ride.plan.tile(ghost) is not :floor or drawn.track.touches(ghost) { continue }
      ride.scenes = [
        Scene { line: 1, name: "X", ghost: [ghost], cue, play_ticks: 1, reset_ticks: 1 },
      ]
      (sight, heading) = (PlainSight.new(ride, [track.points[at]]), track.headings[at])
      is_seen = sight.sees(0, heading, 0, door => doors[at] & bit(door) != 0)
      expect (verdict(() => Chart.of(ride)) == "1: X can't be seen from its cue") == not is_seen
      through_a_swing += Int(
        is_seen and not sight.sees(0, heading, 0, door => sight.doors_at(0).has(door))
      )
      behind_a_door += Int(not is_seen and sight.sees(0, heading, 0, _ => true))
    }
  }

  expect through_a_swing >= 20 and behind_a_door >= 20
}

test "a car can be held at the station, if it faces away from the ghost there" {
  scene = "scene X ghost 5,1 cue 3,2 play 1 reset 1"
  expect chart_with(scene).stagings[0].hold == 1
  expect chart_with("{scene}\nturn 60").stagings[0].hold == 2
  expect chart_with("{scene}\nturn 150").stagings[0].hold == 0
  expect chart_with("{scene}\nview 360") fails Mistake { line: some(1), .. }
}

test "a car turns away by the shorter side, and not past another scene" {
  // At position 70 the car faces east. The bride is dead ahead.
  expect chart_with(bride).turns[70].map(turn => turn.heading)
    == [990, 1080, 1170, 1260, 1350, 1440]
  crowded = chart_with("{bride}\nscene Groom ghost 11,3 10,3 cue 7,2 play 1 reset 1\nview 40")
  expect crowded.turns[70].map(turn => turn.heading) == [810, 720, 630]
  expect chart_with(bride).turns[200].is_empty()
}

test "the check on a chart catches each kind of slip" {
  chart = chart_with(bride)
  var posts = copy chart.posts
  match each(0..11) {
    0 => posts[40].calls = 0
    1 => posts[69].cues = 1
    2 => posts[103].lingers = 0
    3 => posts[70].view = posts[200].view
    4 => posts[20].plain_steps = 1
    5 => posts[0].gap = 22
    6 => posts[200].gap = 19
    7 => posts[21].awaits = 1
    8 => posts[50].awaits = 1
    9 => (posts[30].on_show, posts[30].lingers) = (1, 1)
    else => posts[10].view = chart.views.size
  }

  expect are_sound(chart.posts, chart.views) and not are_sound(posts, chart.views)
}

// The same ride, with a wall in place of each door that no car is ever in.
fn walled_up(chart: Chart) -> Chart {
  points = chart.track.spots.map(spot => spot.point)
  sight = PlainSight.new(chart.ride, points)
  reached = List.filled_by(points.size, at => copy sight.doors_at(at)).flat_map(doors => doors)
  rows = chart.ride.plan.rows.map(row => {
    var text = ""
    for tile in row {
      text.add(match tile {
        :floor => "."
        :door(door) if reached.has(door) => "+"
        :door(_) | :wall => "#"
      })
    }

    text
  })

  plan = Plan.parse(rows.map(row => row[..]))
  Chart.of(Ride { ..chart.ride, plan })
}

fn turn_headings(chart: Chart) -> List<List<Int>> {
  chart.turns.map(turns => turns.map(turn => turn.heading))
}

test "a door that the track doesn't reach is as good as a wall" {
  set_time_limit(120s)
  var changed = 0
  for seed in 0..300 {
    chart = random_chart(seed)
    walled = walled_up(chart)
    changed += Int(walled.ride.plan.doors.size < chart.ride.plan.doors.size)
    expect turn_headings(chart) == turn_headings(walled)
    expect evening.outcome(chart, seed, 1) == evening.outcome(walled, seed, 1)
    expect drawing.map(chart).replace("+", "#") == drawing.map(walled).replace("+", "#")
  }

  expect changed >= 200
}

test "a chart with a new pace is the one that the edited ride would have" (seed: u32, cars: u8) {
  var chart = random_chart(seed)
  ride = Ride { ..chart.ride, cars: cars % 20 + 1, dispatch_ticks: seed % 36_001 }
  expected = Chart.of(ride) catch refusal {
    expect chart.set_pace(ride.cars, ride.dispatch_ticks) fails refusal
    return
  }

  chart.set_pace(ride.cars, ride.dispatch_ticks)
  expect chart == expected
}
