// The track worked out from the ride by other means than src/track.stet's, for tests: each position
// by itself, in floats, and with cars that turn a tenth of a degree at a time.
import ./plan { Point, Square }
import ./ride { Look, Ride }

// It's `steps` of the `of` equal steps along a stretch that has this start and length.
data Place { start_mm: Int, length_mm: Int, steps: Int, of: Int }

pub data PlainTrack {
  places: List<Place>,
  points: List<Point>,
  headings: List<Int>,  // It's empty if the cars never settle.
  length_mm: Int,
}

pub fn PlainTrack.new(ride: Ride) -> PlainTrack {
  corners = ([ride.station] + ride.legs.map(leg => leg.to)).map(middle_of)
  lengths = List.filled_by(ride.legs.size, leg => whole(distance(corners[leg], corners[leg + 1])))
  length_mm = lengths.sum()
  places = places_of(ride, lengths)

  var points = List<Point>(), aims = List<Int>()
  for place in places {
    var leg = 0, along = place.start_mm + whole(F64(place.steps * place.length_mm) / F64(place.of))
    while along >= lengths[leg] {
      along -= lengths[leg]
      leg += 1
    }

    (from, to) = (corners[leg], corners[leg + 1])
    point = Point {
      x: from.x + whole(F64((to.x - from.x) * along) / F64(lengths[leg])),
      y: from.y + whole(F64((to.y - from.y) * along) / F64(lengths[leg])),
    }

    points.push(point)
    aims.push(aim(ride.legs[leg].look, compass(from, to), point))
  }

  PlainTrack { places, points, headings: settled_lap(aims, ride.turn_per_tick), length_mm }
}

// The headings on the first lap that ends facing as it began, or an empty list if no lap does.
// Once a lap begins as an earlier one did, there's nothing new to come.
fn settled_lap(aims: [Int], turn_per_tick: Int) -> List<Int> {
  var heading = aims[0], beginnings = List<Int>()
  while not beginnings.has(heading) {
    beginnings.push(heading)
    var headings = List<Int>()
    for at in 0..aims.size {
      headings.push(heading)
      wanted = aims[(at + 1) % aims.size]
      for _ in 0..turn_per_tick {
        if heading == wanted { break }
        heading = (heading + if (wanted + 3600 - heading) % 3600 <= 1800 { 1 } else { 3599 }) % 3600
      }
    }

    if heading == headings[0] { return headings }
  }

  []
}

// A stretch ends at the station, and wherever the next path has another speed.
fn places_of(ride: Ride, lengths: [Int]) -> List<Place> {
  speeds = ride.legs.map(leg => leg.mm_per_tick else ride.mm_per_tick)
  var places = List<Place>(), first = 0
  for last, speed in speeds {
    if speeds.get(last + 1) == speed { continue }
    (start_mm, length_mm) = (lengths[..first].sum(), lengths[first..=last].sum())
    var of = 1
    while of * speed < length_mm { of += 1 }
    for steps in 0..of { places.push(Place { start_mm, length_mm, steps, of }) }
    first = last + 1
  }

  places
}

// Whether one position is at least this far on from another. From one to itself is a lap. It's in
// whole numbers, since it's often exactly that far.
pub fn PlainTrack.are_apart(self, from: Int, to: Int, mm: Int) -> Bool {
  (a, b) = (@places[from], @places[to])
  between_starts = b.start_mm - a.start_mm + if to <= from { @length_mm } else { 0 }
  b.steps * b.length_mm * a.of - a.steps * a.length_mm * b.of >= (mm - between_starts) * a.of * b.of
}

// The first of the positions that are nearest to the square's middle.
pub fn PlainTrack.nearest(self, square: Square) -> Int {
  distances = @points.map(point => distance(point, middle_of(square)))
  var best = 0
  for position, far in distances {
    if far < distances[best] { best = position }
  }

  best
}

fn middle_of(square: Square) -> Point {
  Point { x: square.column * 1000 + 500, y: square.row * 1000 + 500 }
}

fn whole(number: F64) -> Int { number.trunc().to_int() else panic("the number is finite") }

fn distance(a: Point, b: Point) -> F64 { (F64(a.x - b.x).powi(2) + F64(a.y - b.y).powi(2)).sqrt() }

fn aim(look: Look, travel: Int, point: Point) -> Int {
  match look {
    :from_travel(angle) => (travel + angle) % 3600
    :from_north(angle) => angle % 3600
    :at(square) => compass(point, middle_of(square))
  }
}

// Tenths of a degree clockwise from the top of the plan. From a point to itself, it's north.
fn compass(from: Point, to: Point) -> Int {
  if from == to { return 0 }
  off_north = whole((F64(from.y - to.y) / distance(from, to)).acos().to_degrees() * 10.0 + 0.5)
  if to.x >= from.x { off_north } else { (3600 - off_north) % 3600 }
}

// Whether a car would still be a gap behind the one ahead, if it took a step.
pub fn PlainTrack.has_room(self, position: Int, ahead: Int, gap_mm: Int) -> Bool {
  next = (position + 1) % @places.size
  next != ahead and @are_apart(next, ahead, gap_mm)
}

// The positions of cars that have closed up behind the first. It's none if they don't all fit.
pub fn PlainTrack.queue(self, first: Int, cars: Int, gap_mm: Int) -> List<Int>? {
  var queue: List<Int> = [first]
  for back in 1..@places.size {
    position = (first - back).floor_mod(@places.size)
    if queue.size == cars { break }
    if @are_apart(position, queue[queue.size - 1], gap_mm) { queue.push(position) }
  }

  if queue.size == cars { queue } else { none }
}
