import random
import ./mistakes { verdict }
import ./plain_track { PlainTrack }
import ./samples { with_random_speeds }

// The room is 9 by 7, with a pillar at 4,3.
fn lay(lines: Str, cars: Int = 2, speed: Str = "1") -> Track {
  room = "{".........\n".repeat(3)}....#....\n{".........\n".repeat(3)}"
  Track.lay(
    Ride.parse(
      "{lines}\nplan\n{room}end\nstation 1,1\ncars {cars}\nseats 2\nspeed {speed}\ngap 2.05\nboard 5"
    )
  )
}

const oblong = "path 7,1\npath 7,5 look right\npath 1,5 look at 4,3\npath 1,1 look east"

fn refusal(lines: Str) -> Text { verdict(() => lay(lines)) }

test "positions are a tick apart, and the gap is rounded up" {
  track = lay(oblong)
  expect (track.length_mm, track.spots.size) == (20_000, 200) and track.gaps.all(gap => gap == 21)
  expect track.spots[0].point == Point { x: 1500, y: 1500 }
  expect track.spots[65].point == Point { x: 7500, y: 2000 }
  expect track.nearest(Square { column: 4, row: 5 }) == 130
}

test "a car turns to each leg's direction at its turning speed" {
  headings = lay(oblong).spots.map(spot => spot.heading)
  expect headings[59..62] == [900, 990, 1080]
  expect (headings[78], headings[79], headings[99]) == (2610, 2700, 2700)
  expect headings[130] == 0
  expect headings[199] == 900
}

// The oblong, with these endings for its paths, which are 6, 4, 6 and 4 metres long.
fn with_speeds(endings: [Str]) -> Text {
  List.filled_by(4, leg => "{oblong.lines()[leg]} {endings[leg]}").join("\n")
}

test "each stretch is cut into equal steps of its own" {
  spots = lay(with_speeds(["speed 0.5", "speed 3", "", ""])).spots
  expect spots.size == 120 + 14 + 100
  expect spots[119..123].map(spot => spot.along_mm) == [5950, 6000, 6285, 6571]
  expect spots[133..136].map(spot => spot.along_mm) == [9714, 10_000, 10_100]
  expect spots[121].point == Point { x: 7500, y: 1785 }

  // A car turns by 9 degrees a tick at any speed.
  expect spots[119..122].map(spot => spot.heading) == [900, 990, 1080]
}

test "paths in a row with one speed are one stretch, but not across the station" {
  // At 0.9, 6 metres take 66.7 ticks, 4 take 44.4, and 10 take 111.1.
  expect lay(with_speeds(["speed 2", "speed 2", "", ""]), speed: "0.9").spots.size == 50 + 112
  expect lay(with_speeds(["speed 2", "", "speed 0.9", ""]), speed: "0.9").spots.size == 30 + 156
  expect lay(with_speeds(["", "speed 2", "", ""]), speed: "0.7").spots.size == 86 + 20 + 143
  expect lay(with_speeds(["", "speed 2", "speed 2", ""]), speed: "0.7").spots.size == 86 + 50 + 58
}

test "a track whose paths all have one speed is the track at that speed" {
  endings = List.filled_by(4, _ => each("", "speed 0.73"))
  expect lay(with_speeds(endings), speed: "0.73") == lay(oblong, speed: "0.73")
  expect lay(with_speeds(["speed 0.73"; 4]), speed: "0.01") == lay(oblong, speed: "0.73")
}

test "the gap is as many metres at any speed, and across a change of speed" {
  track = lay(with_speeds(["speed 0.5", "speed 2", "", ""]))
  expect (track.gaps[0], track.gaps[120], track.gaps[140]) == (41, 11, 21)

  // From a metre before the end of the first path, and from a metre before the station.
  expect (track.gaps[100], track.gaps[230]) == (20 + 6, 10 + 21)
  expect track.room == 9
}

test "no car fits if the gap is longer than the lap" {
  ride = Ride { ..with_random_speeds(random_loop(1), 1), gap_mm: 1_000_000 }
  expect Track.lay(ride) fails Mistake { message: "at that gap, the track has room for 0 cars", .. }
}

type Digit = Int where 1 <= it <= 9
type TurnRate = Int where 90 <= it <= 400

test "no step is too long or turns too far, even across the station" (
  speed: Digit,
  turn: TurnRate,
) {
  track = lay(
    "path 8,0\npath 6,6 look back\npath 0,4 look at 4,3\npath 1,1\nturn {turn}",
    speed: "0.{speed}7",
  )
  for at, spot in track.spots {
    next = track.spots[(at + 1) % track.spots.size]
    expect turn_between(spot.heading, next.heading).abs() <= turn

    // Each end is rounded to a millimetre.
    expect distance_squared(spot.point, next.point).isqrt() <= speed * 10 + 7 + 2
  }
}

test "a track that can't be built is refused" {
  expect refusal("path 7,1\npath 7,5\npath 1,1") == "3: the path hits a wall at 4,3"
  expect refusal("path 9,1\npath 7,2\npath 1,1") == "1: the path hits a wall at 9,1"
  expect refusal("path 1,1\npath 7,2\npath 1,1") == "1: the path goes nowhere"
  expect refusal("path 7,1\npath 3,1\npath 1,1") == "2: the track runs into itself at 3,1"
  expect refusal("path 3,3\npath 3,1\npath 1,3\npath 1,1") == "3: the track runs into itself at 1,2"
  expect refusal("path 7,1\npath 7,5\npath 1,5").ends_with("has to end at the station")
}

test "a track that crosses or doubles back on itself beside the station is refused" {
  (paths, expected) = each(
    ("2,2 2,0 6,0 6,1 1,1", "5: the track runs into itself at 2,1"),
    ("2,1 2,5 6,5 6,1 1,1", "5: the track runs into itself at 2,1"),
    ("2,1 4,1 1,1", "3: the track runs into itself at 2,1"),
    ("2,1 3,1 1,1", "3: the track runs into itself at 3,1"),
  )
  expect refusal("path {paths.replace(" ", "\npath ")}") == expected
}

test "the cars have to fit, with a position to spare" {
  expect lay(oblong, cars: 9).gaps[0] == 21
  expect lay(oblong, cars: 10) fails Mistake {
    message: "at that gap, the track has room for 9 cars",
    ..,
  }
}

test "cars may take several laps to settle" {
  slow = "path 7,1\npath 7,5\npath 1,5\npath 1,1 look south\nturn 10"
  expect lay(slow, speed: "5").spots[0].heading == 1790
}

test "cars that never catch up with their directions are refused" {
  spinning = "path 7,1\npath 7,5\npath 1,5\npath 1,1\nturn 70"
  expect lay(spinning, speed: "5") fails Mistake {
    message: "the cars turn too slowly to face the same way on every lap",
    ..,
  }
}

test "each way of looking means what it says" {
  // At position 100, the car is at 7,5 and has been going south.
  (look, degrees) = each(
    ("ahead", 180),
    ("back", 0),
    ("left", 90),
    ("right", 270),
    ("north", 0),
    ("east", 90),
    ("south", 180),
    ("west", 270),
    ("123", 123),
    ("360", 0),
  )
  expect lay("path 7,1\npath 7,6 look {look}\npath 1,6\npath 1,1").spots[100].heading
    == 10 * degrees
}

// A loop with a corner in each quarter of an empty room, run either way round. Some are refused.
fn random_loop(seed: Int) -> Ride {
  var rng = random.new(seed), corners = List<Text>()
  for (east, south) in [(0, 0), (10, 0), (10, 10), (0, 10)] {
    corners.push("{east + rng.below(10)},{south + rng.below(10)}")
  }

  corners.rotate_left(rng.below(4))
  if rng.below(2) == 0 { corners.reverse() }
  var text = "plan\n{"....................\n".repeat(20)}end\nstation {corners[3]}\n"
  for corner in corners {
    square = "{rng.below(20)},{rng.below(20)}"
    looks = ["ahead", "left", "back", "west", "{rng.below(361)}", "at {square}", "at {corners[0]}"]
    text.add("path {corner} look {looks[rng.below(looks.size)]}\n")
  }

  text.add("speed {rng.below(4)}.{rng.between(10, 99)}\ngap {rng.below(4)}.{rng.between(1, 999)}\n")
  Ride.parse("{text}turn {rng.between(10, 400)}\ncars 1\nseats 1\nboard 1")
}

test "a track comes out exactly as in the plain version" {
  var compared = 0
  has_speeds = each(false, true)
  for seed in 0..500 {
    ride = if has_speeds { with_random_speeds(random_loop(seed), seed) } else { random_loop(seed) }
    track = Track.lay(ride) catch _ { continue }
    plain = PlainTrack.new(ride)
    expect track.spots.map(spot => spot.point) == plain.points
    expect track.spots.map(spot => spot.heading) == plain.headings
    expect track.length_mm == plain.length_mm
    for at, gap in track.gaps {
      expect plain.are_apart(at, (at + gap) % track.gaps.size, ride.gap_mm)
      expect gap == 1 or not plain.are_apart(at, (at + gap - 1) % track.gaps.size, ride.gap_mm)
    }

    square = plain.points[seed % plain.points.size].square()
    expect track.nearest(square) == plain.nearest(square)
    compared += 1
  }

  expect compared >= 400
}

test "slow cars are refused just if no lap ever ends facing as it began, and else face as on it" {
  set_time_limit(120s)
  var settled = 0, spinning = 0
  for seed in 0..1500 {
    quick = Ride { ..random_loop(seed), mm_per_tick: 400 + seed % 600, turn_per_tick: 1800 }
    _ = Track.lay(quick) catch _ { continue }
    ride = Ride { ..quick, turn_per_tick: 10 + seed % 47 }
    headings = (Track.lay(ride).spots.map(spot => spot.heading)) catch e {
      expect e.message.contains("turn too slowly")
      List<Int>()
    }

    expect headings == PlainTrack.new(ride).headings
    if headings.is_empty() { spinning += 1 } else { settled += 1 }
  }

  expect settled >= 100 and spinning >= 30
}

// Whether the first car could move, with all the rest queued behind it.
fn can_lead(plain: PlainTrack, first: Int, cars: Int, gap_mm: Int) -> Bool {
  queue = plain.queue(first, cars, gap_mm) else return false
  plain.has_room(first, queue[cars - 1], gap_mm)
}

test "cars fit exactly if no queue of them would block its own first car" {
  set_time_limit(120s)
  var only_fit_at_first = 0
  for seed in 0..100 {
    ride = with_random_speeds(random_loop(seed), seed)
    room = (Track.lay(ride) catch _ { continue }).room
    plain = PlainTrack.new(ride)
    firsts = List.filled_by(plain.points.size, at => at)
    expect firsts.all(first => can_lead(plain, first, room, ride.gap_mm))
    expect not firsts.all(first => can_lead(plain, first, room + 1, ride.gap_mm))
    only_fit_at_first += Int(can_lead(plain, firsts.size - 1, room + 1, ride.gap_mm))
  }

  expect only_fit_at_first >= 5
}

// Corners anywhere in a small room, so that most loops are tangled and many only just are.
fn random_corners(seed: Int) -> List<Square> {
  var rng = random.new(seed), corners = List<Square>()
  for _ in 0..rng.between(3, 6) {
    corners.push(Square { column: rng.below(6), row: rng.below(6) })
  }

  corners
}

// The last corner is the station.
fn can_lay(corners: [Square]) -> Bool {
  paths = corners.map(corner => "path {corner.label()}\n").join("")
  station = corners[corners.size - 1].label()
  settings = "cars 1\nseats 1\nspeed 1\ngap 0.1\nboard 1\nturn 1800"
  ride = Ride.parse("plan\n{"......\n".repeat(6)}end\nstation {station}\n{paths}{settings}")
  _ = Track.lay(ride) catch _ { return false }
  true
}

// Which side of the line from a to b a square is on, or 0 if it's on the line.
fn side(a: Square, b: Square, square: Square) -> Int {
  (
    (b.column - a.column) * (square.row - a.row) - (b.row - a.row) * (square.column - a.column)
  ).sign()
}

fn is_between(a: Square, b: Square, square: Square) -> Bool {
  side(a, b, square) == 0
    and min(a.column, b.column) <= square.column <= max(a.column, b.column)
    and min(a.row, b.row) <= square.row <= max(a.row, b.row)
}

// Two legs cross, or one goes through a corner that isn't one of its own two.
fn is_tangled(corners: [Square]) -> Bool {
  for leg, a in corners {
    next = (leg + 1) % corners.size
    b = corners[next]
    for other, c in corners {
      d = corners[(other + 1) % corners.size]
      if other != leg and other != next and is_between(a, b, c) { return true }
      if side(a, b, c) * side(a, b, d) < 0 and side(c, d, a) * side(c, d, b) < 0 { return true }
    }
  }

  false
}

test "no track that's laid meets itself" {
  laid = List.filled_by(20_000, seed => random_corners(seed)).filter(corners => can_lay(corners))
  expect laid.first_where(corners => is_tangled(corners)) is none
  expect laid.size >= 2000
}

test "whether a loop can be laid doesn't depend on its station, or on which way the cars go" {
  for seed in 0..5000 {
    var corners = random_corners(seed)
    expected = can_lay(corners.reversed())
    for _ in 0..corners.size {
      expect can_lay(corners) == expected
      corners.rotate_left(1)
    }
  }
}
