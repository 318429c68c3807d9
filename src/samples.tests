// Rides that several modules' tests share.
import random
import ./chart { Chart }
import ./plan { Square, bit }
import ./ride { Ride, Scene, Ticks }

// A lap is 280 positions. It goes from the station through door 0 at position 40, along a room that
// has a ghost at its far end, and back through door 1.
pub const two_rooms = """
  plan
  ################
  #.....#........#
  #.....+........#
  #.....#........#
  #.....######.###
  #.....#........#
  #.....+........#
  #.....#........#
  ################
  end
  station 2,2
  path 12,2
  path 12,6
  path 2,6
  path 2,2
  seats 2
  speed 1
  gap 2
  """

pub const bride = "scene Bride ghost 14,2 cue 9,2 play 2 reset 5"

pub fn two_room_text(lines: Str) -> Text { "{lines}\n{two_rooms}" }

pub fn two_room_chart(lines: Str) -> Chart { Chart.of(Ride.parse(two_room_text(lines))) }

// The cars see all round. A pillar hides the ghost from the hold, but not from the queue behind it.
pub const jamming = """
  plan
  ...........
  ...........
  ......#....
  ...........
  ...........
  end
  station 0,0
  path 10,0
  path 10,4
  path 0,4
  path 0,0
  scene Bride ghost 6,3 cue 10,1 play 2 reset 5
  cars 6
  seats 2
  speed 1
  gap 2
  view 360
  board 1
  """

// A small and badly designed ride, with stray walls, leaks, and ghosts wherever they can be seen.
pub fn random_chart(seed: Int) -> Chart {
  var rng = random.new(seed), text = random_plan(edit rng)
  looks = ["ahead", "ahead", "left", "right", "back", "at 5,4", "at 0,0", "200"]
  for corner in ["9,2", "9,5", "8,6", "2,6", "2,2"] {
    text.add("path {corner} look {looks[rng.below(looks.size)]}\n")
  }

  text.add("""
    station 2,2
    hours 0.03
    seats 3
    cars {rng.between(1, 7)}
    speed {rng.between(1, 3)}.{rng.below(10)}
    gap {rng.between(1, 2)}.{rng.below(6)}
    view {rng.between(40, 200)}
    turn {rng.between(150, 500)}
    door 0.{rng.between(1, 9)}
    board 0.{rng.between(1, 9)} to {rng.between(1, 4)}
    slow {rng.below(30)}% 2 to 15
    empty {rng.below(30)}%

    """)

  var chart = Chart.of(Ride.parse(text))
  wanted = rng.between(1, 4)
  for attempt in 0..40 {
    if chart.ride.scenes.size == wanted { break }
    cue = chart.track.spots[rng.below(chart.posts.size)].point.square().label()
    ghost = List.filled_by(rng.between(1, 2), _ => "{rng.below(12)},{rng.below(9)}").join(" ")
    times = "play {rng.below(3)}.{rng.between(1, 9)} reset {rng.below(6)}.{rng.between(1, 9)}"
    longer = "{text}scene S{attempt} ghost {ghost} cue {cue} {times}\n"
    chart = Chart.of(Ride.parse(longer)) catch _ { continue }
    text = longer
  }

  chart
}

// Each ? may be a wall, and each = may be a door.
fn random_plan(edit rng: random.Rng) -> Text {
  pattern = """
    ????????????
    ????????????
    ??..=.=.=.??
    ??.??????=??
    ??=??????.??
    ??.?????..??
    ??.=.=.=..??
    ????????????
    ????????????
    """

  walls = rng.below(50)
  var text = "plan\n"
  for symbol in pattern.bytes {
    text.push_char(match symbol {
      '?' => if rng.below(100) < walls { '#' } else if rng.below(20) == 0 { '+' } else { '.' }
      '=' => if rng.below(2) == 0 { '+' } else { '.' }
      else => Char(symbol)
    })
  }

  "{text}\nend\n"
}

// A random ride with some of its settings pushed toward their limits.
pub fn extreme_chart(seed: Int) -> Chart {
  var rng = random.new(seed), chart = random_chart(seed)
  for _ in 0..6 {
    var ride = copy chart.ride
    match rng.below(9) {
      0 => ride.gap_mm = [1, 300, 700, 5000, 12_000][rng.below(5)]
      1 => ride.cars = rng.between(1, chart.track.room)
      2 => ride.door_ticks = [1, 2, 40, 300][rng.below(4)]
      3 => ride.turn_per_tick = [40, 70, 1800][rng.below(3)]
      4 => ride.field_of_view = [100, 2500, 3000][rng.below(3)]
      5 => ride.mm_per_tick = [50, 100, 900][rng.below(3)]
      6 => ride.boarding.slow_extra = Ticks { least: 1, most: 700 }
      7 => for edit scene in ride.scenes { scene.play_ticks = [1, 2, 60, 150][rng.below(4)] }
      else => for edit scene in ride.scenes { scene.reset_ticks = [1, 2, 200][rng.below(3)] }
    }

    chart = Chart.of(ride) catch _ { continue }
  }

  chart
}

// A loop of any shape, run either way round, with doors anywhere, even at its station. It has up to
// 10 scenes, and its speed uses both decimal places.
pub fn varied_chart(seed: Int) -> Chart {
  var rng = random.new(seed)
  loop {
    var text = varied_ride(edit rng)
    var chart = Chart.of(Ride.parse(text)) catch _ { continue }
    for attempt in 0..rng.between(10, 60) {
      if chart.ride.scenes.size == 10 { break }
      cue = chart.track.spots[rng.below(chart.posts.size)].point.square().label()
      times = "play {rng.below(4)}.{rng.between(1, 9)} reset {rng.below(6)}.{rng.between(1, 9)}"
      longer = "{text}scene S{attempt} ghost {rng.below(12)},{rng.below(10)} cue {cue} {times}\n"
      chart = Chart.of(Ride.parse(longer)) catch _ { continue }
      text = longer
    }

    return chart
  }
}

// It has a corner in each quarter of its plan, and no scenes yet. Most are refused, for a wall.
fn varied_ride(edit rng: random.Rng) -> Text {
  (walls, doors) = (rng.below(20), rng.below(25))
  var text = "plan\n", corners = List<Text>()
  for _ in 0..10 {
    for _ in 0..12 {
      text.add(
        if rng.below(100) < walls { "#" } else if rng.below(100) < doors { "+" } else { "." }
      )
    }

    text.add("\n")
  }

  for (east, south) in [(0, 0), (6, 0), (6, 5), (0, 5)] {
    corners.push("{east + rng.below(6)},{south + rng.below(5)}")
  }

  corners.rotate_left(rng.below(4))
  if rng.below(2) == 0 { corners.reverse() }
  text.add("end\nstation {corners[3]}\n")
  for corner in corners {
    looks = ["ahead", "left", "right", "back", "at 5,5", "{rng.below(360)}"]
    text.add("path {corner} look {looks[rng.below(looks.size)]}\n")
  }

  """
    {text}hours 0.02
    seats 3
    cars {rng.between(1, 12)}
    speed {rng.between(1, 3)}.{rng.below(100).zero_pad(2)}
    gap {rng.below(3)}.{rng.between(1, 9)}
    view {rng.between(20, 300)}
    turn {rng.between(60, 600)}
    door {rng.below(2)}.{rng.between(1, 9)}
    board 0.{rng.between(1, 9)} to {rng.between(1, 4)}
    slow {rng.below(30)}% 2 to 15
    empty {rng.below(50)}%

    """
}

// One of the random rides above, with more scenes if it has room for them. Each has its cue where
// a door is opening, and a ghost that can only be seen through such a door.
fn with_cues_at_doors(take chart: Chart, seed: Int) -> Chart {
  var rng = random.stream(seed, 2)
  nearing = List
    .filled_by(chart.posts.size, at => at)
    .filter(at => chart.posts[at].calls != chart.posts[at].needs)
  for attempt in 0..60 {
    at = rng.choice(nearing) else break
    var ride = copy chart.ride
    ride.scenes.push(Scene {
      line: 0,
      name: "D{attempt}",
      ghost: List.filled_by(rng.between(1, 2), _ => Square {
        column: rng.below(12),
        row: rng.below(9),
      }),
      cue: chart.track.spots[at].point.square(),
      play_ticks: rng.between(1, 30),
      reset_ticks: rng.between(1, 200),
    })

    longer = Chart.of(ride) catch _ { continue }
    (scene, staging) = (chart.stagings.size, longer.stagings[chart.stagings.size])
    post = longer.posts[staging.cue]
    if longer.views[post.view].scenes(post.needs) & bit(scene) == 0 { chart = longer }
  }

  chart
}

// One of the random rides above, with a dispatch interval. Some intervals are too short to matter,
// and some outlast the evening.
pub fn paced(chart: Chart, seed: Int) -> Chart {
  var rng = random.stream(seed, 0)
  longest = [4, 40, 80, 80, 200, 200, 1500][rng.below(7)]
  Chart.of(Ride { ..chart.ride, dispatch_ticks: rng.between(1, longest) })
}

// Gives most paths a speed of their own. Some are the ride's, some are all but that, and some are
// many times another's.
pub fn with_random_speeds(take ride: Ride, seed: Int) -> Ride {
  var rng = random.stream(seed, 1)
  usual = ride.mm_per_tick
  for edit leg in ride.legs {
    speeds = [usual, usual + 1, 50, 100, 200, 1000, rng.between(40, 400), rng.between(40, 400)]
    leg.mm_per_tick = speeds.get(rng.below(speeds.size + 2))
  }

  ride
}

// One of the random rides above, with speeds for its paths, unless every try is refused.
pub fn uneven(chart: Chart, seed: Int) -> Chart {
  for attempt in 0..20 {
    return Chart.of(with_random_speeds(chart.ride, 20 * seed + attempt)) catch _ { continue }
  }

  chart
}

// One of the random rides above, with ghosts that leap through opening doors.
pub fn swinging_chart(seed: Int) -> Chart {
  chart = match seed % 4 {
    0 => random_chart(seed)
    1 => paced(random_chart(seed), seed)
    2 => uneven(varied_chart(seed), seed)
    else => varied_chart(seed)
  }

  with_cues_at_doors(chart, seed)
}

// What a random ride can be given. A feature that's added here is run in batches and singly, is
// audited, and is compared with the plain version. It's also tried with extreme settings.
pub type Feature = nothing | interval | speeds | opening_doors

pub fn Feature.add_to(self, chart: Chart, seed: Int) -> Chart {
  match self {
    :nothing => chart
    :interval => paced(chart, seed)
    :speeds => uneven(chart, seed)
    :opening_doors => with_cues_at_doors(chart, seed)
  }
}

// A random ride that has this feature, and sometimes an earlier one too.
pub fn Feature.chart(self, seed: Int) -> Chart {
  match self {
    :nothing => varied_chart(seed)
    :interval => paced(random_or_varied(seed), seed)
    :speeds => {
      chart = uneven(random_or_varied(seed), seed)
      if seed % 3 == 0 { paced(chart, seed) } else { chart }
    }
    :opening_doors => swinging_chart(seed)
  }
}

fn random_or_varied(seed: Int) -> Chart {
  if seed % 2 == 0 { random_chart(seed) } else { varied_chart(seed) }
}
