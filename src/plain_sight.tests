// Sight worked out the slow way, for tests: each line is tried against every square of the plan,
// and there are no masks.
import ./plan { Point }
import ./ride { Ride }

data Line { scene: Int, degrees: F64, doors: List<Int> }

// Has the unblocked lines from each track position.
pub type PlainSight { field_of_view: Int, lines: List<List<Line>>, overlaps: List<List<Int>> }

pub fn PlainSight.new(ride: Ride, points: [Point]) -> PlainSight {
  var walls = List<(Int, Int)>(), doors = List<(Int, Int, Int)>()
  for row, tiles in ride.plan.rows {
    for column, tile in tiles {
      if tile is :wall { walls.push((column, row)) }
      if tile is :door(door) { doors.push((column, row, Int(door))) }
    }
  }

  lines = points.map(eye => {
    var found = List<Line>()
    for scene, details in ride.scenes {
      for square in details.ghost {
        ghost = Point { x: square.column * 1000 + 500, y: square.row * 1000 + 500 }
        if walls.any(wall => touches(eye, ghost, wall.0, wall.1)) { continue }
        found.push(Line {
          scene,
          degrees: F64(ghost.x - eye.x).atan2(F64(eye.y - ghost.y)).to_degrees(),
          doors: doors.filter(door => touches(eye, ghost, door.0, door.1)).map(door => door.2),
        })
      }
    }

    found
  })

  // A car is a square metre.
  overlaps = points.map(
    car => doors
      .filter(
        door => (door.0 * 1000 + 500 - car.x).abs() < 1000
          and (door.1 * 1000 + 500 - car.y).abs() < 1000
      )
      .map(door => door.2)
  )
  PlainSight { field_of_view: ride.field_of_view, lines, overlaps }
}

pub fn PlainSight.sees(
  self,
  position: Int,
  heading: Int,
  scene: Int,
  is_ajar: fn(Int) -> Bool,
) -> Bool {
  @lines[position].any(line => @is_faced(line, heading, scene) and line.doors.all(is_ajar))
}

// The doors that the scene is seen through, if just these are ajar.
pub fn PlainSight.seen_through(
  self,
  position: Int,
  heading: Int,
  scene: Int,
  ajar: [Int],
) -> List<Int> {
  @lines[position]
    .filter(line => @is_faced(line, heading, scene) and line.doors.all(door => ajar.has(door)))
    .flat_map(line => line.doors)
}

fn PlainSight.is_faced(self, line: Line, heading: Int, scene: Int) -> Bool {
  if line.scene != scene { return false }
  clockwise = ((line.degrees * 10.0).round() - F64(heading)).floor_mod(3600.0)
  2.0 * min(clockwise, 3600.0 - clockwise) <= F64(@field_of_view)
}

// The doors that a car at this position is in.
pub fn PlainSight.doors_at(self, position: Int) -> [Int] { @overlaps[position] }

// A line misses a square if it's all to one side of it, or has all four corners on one side.
pub fn touches(from: Point, to: Point, column: Int, row: Int) -> Bool {
  (x, y) = (column * 1000, row * 1000)
  if max(from.x, to.x) < x or min(from.x, to.x) > x + 1000 { return false }
  if max(from.y, to.y) < y or min(from.y, to.y) > y + 1000 { return false }
  sides = [(x, y), (x + 1000, y), (x, y + 1000), (x + 1000, y + 1000)].map(
    ((cx, cy)) => (to.x - from.x) * (cy - from.y) - (to.y - from.y) * (cx - from.x)
  )
  not sides.all(side => side > 0) and not sides.all(side => side < 0)
}
