// Cuts the loop into positions, a tick's travel apart, and works out which way a car faces at each.
// Position 0 is the station.
import ./plan { Point, Square, all_touched }
import ./ride { Leg, Mistake, Ride, full_turn, ticks_per_hour }
import ./ruler { Mark, gaps_of, marks_of, room_for_cars, stretches_of }

pub data Spot { point: Point, heading: Int, along_mm: Int }

pub type Track {
  pub readonly spots: List<Spot>,
  pub readonly length_mm: Int,
  pub readonly gaps: List<Int>,     // How far a car at each position keeps from the one ahead.
  pub readonly room: Int,           // The most cars that fit.
  squares: Map<Square, List<Int>>,  // Each square that the track touches, and the legs that do.
}

pub fn Track.lay(ride: Ride) -> Track {
  if ride.legs.size < 3 or ride.legs[ride.legs.size - 1].to != ride.station {
    fail Mistake { message: "the track needs three or more paths, and has to end at the station" }
  }

  squares = touched_squares(ride)
  lengths = List.filled_by(ride.legs.size, i => {
    distance_squared(start_of(ride, i).centre(), ride.legs[i].to.centre()).isqrt()
  })

  length_mm = lengths.sum()
  stretches = stretches_of(lengths, ride.legs.map(leg => leg.mm_per_tick else ride.mm_per_tick))
  if stretches.sum(stretch => stretch.steps()) > ticks_per_hour {
    fail Mistake { message: "a lap would take more than an hour" }
  }

  marks = marks_of(stretches)
  gaps = gaps_of(marks, length_mm, ride.gap_mm)
  room = room_for_cars(gaps)
  check_fit(ride.cars, room)
  var spots = aimed_spots(ride, lengths, marks)
  limit_turning(edit spots, ride.turn_per_tick)
  Track { spots, length_mm, gaps, room, squares }
}

pub fn Track.check_room(self, cars: Int) { check_fit(cars, @room) }

fn check_fit(cars: Int, room: Int) {
  if cars > room {
    fail Mistake { message: "at that gap, the track has room for {room} cars" }
  }
}

pub fn Track.touches(self, square: Square) -> Bool { @squares.has(square) }

pub fn Track.nearest(self, square: Square) -> Int {
  @spots.find_min_by(spot => distance_squared(spot.point, square.centre()))
    else panic("a track has positions")
}

fn start_of(ride: Ride, leg: Int) -> Square {
  if leg == 0 { ride.station } else { ride.legs[leg - 1].to }
}

fn distance_squared(a: Point, b: Point) -> Int { (a.x - b.x).pow(2) + (a.y - b.y).pow(2) }

// The gap is kept along the track, so it would be no protection at a crossing.
fn touched_squares(ride: Ride) -> Map<Square, List<Int>> {
  var squares = Map<Square, List<Int>>()
  for index, leg in ride.legs {
    from = start_of(ride, index)
    if from == leg.to {
      fail Mistake { line: leg.line, message: "the path goes nowhere" }
    }

    var problem = ""
    is_clear = all_touched(from.centre(), leg.to.centre(), square => {
      edit legs = squares.get_or_insert(square, [])
      if ride.plan.tile(square) is :wall {
        problem = "the path hits a wall at {square.label()}"
      } else if not legs.all(earlier => may_share(ride, earlier, index, square)) {
        problem = "the track runs into itself at {square.label()}"
      }

      legs.push(index)
      problem.is_empty()
    })

    if not is_clear { fail Mistake { line: leg.line, message: problem } }
    if index > 0 and doubles_back(start_of(ride, index - 1), from, leg.to) {
      fail Mistake { line: leg.line, message: "the track runs into itself at {from.label()}" }
    }
  }

  squares
}

// Two legs may touch the same square only beside a corner at which one ends and the other starts.
fn may_share(ride: Ride, earlier: Int, later: Int, square: Square) -> Bool {
  (earlier == later - 1 and is_beside(square, start_of(ride, later)))
    or (earlier == 0 and later == ride.legs.size - 1 and is_beside(square, ride.station))
}

// Three short legs in one line share only squares that are beside their corners.
fn doubles_back(from: Square, corner: Square, to: Square) -> Bool {
  bearing(corner.centre(), from.centre()) == bearing(corner.centre(), to.centre())
}

fn is_beside(a: Square, b: Square) -> Bool {
  (a.column - b.column).abs() <= 1 and (a.row - b.row).abs() <= 1
}

// Returns the positions, each with the heading that its leg asks for.
fn aimed_spots(ride: Ride, lengths: [Int], marks: [Mark]) -> List<Spot> {
  var spots = List<Spot>(), leg_start = 0
  for index, leg in ride.legs {
    (from, to) = (start_of(ride, index).centre(), leg.to.centre())
    while marks.get(spots.size) is some(mark) and mark.whole_mm() < leg_start + lengths[index] {
      along = mark.whole_mm() - leg_start
      point = Point {
        x: from.x + (to.x - from.x) * along / lengths[index],
        y: from.y + (to.y - from.y) * along / lengths[index],
      }

      spots.push(Spot {
        point,
        heading: aim(leg, bearing(from, to), point),
        along_mm: mark.whole_mm(),
      })
    }

    leg_start += lengths[index]
  }

  spots
}

fn aim(leg: Leg, travel: Int, point: Point) -> Int {
  match leg.look {
    :from_travel(angle) => (travel + angle) % full_turn
    :from_north(angle) => angle % full_turn
    :at(square) => bearing(point, square.centre())
  }
}

// Makes each heading lag as far behind its aim as the cars' turning speed demands.
fn limit_turning(edit spots: [Spot], rate: Int) {
  var heading = settled_heading(spots, rate)
  for edit spot in spots {
    heading = turned_toward(heading, spot.heading, rate)
    spot.heading = heading
  }
}

// Sends a car round until it comes back to the station facing as it did the time before, and
// returns that heading. If it comes back as it did on some earlier lap, it will never settle.
fn settled_heading(spots: [Spot], rate: Int) -> Int {
  var heading = spots[0].heading, tried = Set<Int>()
  while tried.add(heading) {
    before = heading
    for spot in spots { heading = turned_toward(heading, spot.heading, rate) }
    if heading == before { return heading }
  }

  fail Mistake { message: "the cars turn too slowly to face the same way on every lap" }
}

fn turned_toward(heading: Int, target: Int, rate: Int) -> Int {
  require rate >= 0

  (heading + turn_between(heading, target).clamp(-rate, rate)).floor_mod(full_turn)
}

// Returns the shorter turn from one heading to another. Clockwise is positive, and wins a tie.
pub fn turn_between(from: Int, to: Int) -> Int {
  clockwise = (to - from).floor_mod(full_turn)
  if clockwise <= full_turn / 2 { clockwise } else { clockwise - full_turn }
}

pub fn bearing(from: Point, to: Point) -> Int {
  degrees = F64(to.x - from.x).atan2(F64(from.y - to.y)).to_degrees()
  tenths = (degrees * 10.0).round().to_int() else panic("an angle is finite")
  tenths.floor_mod(full_turn)
}
