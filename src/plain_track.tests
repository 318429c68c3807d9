// The track worked out from the ride by other means than src/track.stet's, for tests: each position
// by itself, in floats, and with cars that turn a tenth of a degree at a time.
import ./plan { Point, Square }
import ./ride { Look, Ride }

pub data PlainTrack { points: List<Point>, headings: List<Int>, length_mm: Int, gap: Int }

pub fn PlainTrack.new(ride: Ride) -> PlainTrack {
  corners = ([ride.station] + ride.legs.map(leg => leg.to)).map(middle_of)
  lengths = List.filled_by(ride.legs.size, leg => whole(distance(corners[leg], corners[leg + 1])))
  length_mm = lengths.sum()
  var size = 1, gap = 1
  while size * ride.mm_per_tick < length_mm { size += 1 }
  while gap * length_mm < ride.gap_mm * size { gap += 1 }

  var points = List<Point>(), aims = List<Int>()
  for position in 0..size {
    var leg = 0, along = whole(F64(position * length_mm) / F64(size))
    while along >= lengths[leg] {
      along -= lengths[leg]
      leg += 1
    }

    (from, to) = (corners[leg], corners[leg + 1])
    point = Point {
      x: from.x + whole(F64((to.x - from.x) * along) / F64(lengths[leg])),
      y: from.y + whole(F64((to.y - from.y) * along) / F64(lengths[leg])),
    }

    points.push(point)
    aims.push(aim(ride.legs[leg].look, compass(from, to), point))
  }

  // The first lap is only to find how a car faces as it comes back.
  var headings = List<Int>(), heading = aims[0]
  for wanted in aims + aims {
    for _ in 0..ride.turn_per_tick {
      if heading == wanted { break }
      heading = (heading + if (wanted + 3600 - heading) % 3600 <= 1800 { 1 } else { 3599 }) % 3600
    }

    headings.push(heading)
  }

  PlainTrack { points, headings: headings[size..], length_mm, gap }
}

// The first of the positions that are nearest to the square's middle.
pub fn PlainTrack.nearest(self, square: Square) -> Int {
  distances = @points.map(point => distance(point, middle_of(square)))
  var best = 0
  for position, far in distances {
    if far < distances[best] { best = position }
  }

  best
}

fn middle_of(square: Square) -> Point {
  Point { x: square.column * 1000 + 500, y: square.row * 1000 + 500 }
}

fn whole(number: F64) -> Int { number.trunc().to_int() else panic("the number is finite") }

fn distance(a: Point, b: Point) -> F64 { (F64(a.x - b.x).powi(2) + F64(a.y - b.y).powi(2)).sqrt() }

fn aim(look: Look, travel: Int, point: Point) -> Int {
  match look {
    :from_travel(angle) => (travel + angle) % 3600
    :from_north(angle) => angle % 3600
    :at(square) => compass(point, middle_of(square))
  }
}

// Tenths of a degree clockwise from the top of the plan. From a point to itself, it's north.
fn compass(from: Point, to: Point) -> Int {
  if from == to { return 0 }
  off_north = whole((F64(from.y - to.y) / distance(from, to)).acos().to_degrees() * 10.0 + 0.5)
  if to.x >= from.x { off_north } else { (3600 - off_north) % 3600 }
}
