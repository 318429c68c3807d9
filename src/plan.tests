import ./plain_sight

fn centre(column: Int, row: Int) -> Point { Square { column, row }.centre() }

test "a wall blocks a line, and a door is named" {
  plan = Plan.parse([".#.", "...", ".+.+."])
  expect plan.doors_between(centre(0, 0), centre(2, 0)) is none
  expect plan.doors_between(centre(0, 1), centre(2, 1)) == 0
  expect plan.doors_between(centre(0, 2), centre(2, 2)) == 0b01
  expect plan.doors_between(centre(4, 2), centre(0, 2)) == 0b11
}

test "nobody sees through a diagonal wall, or outside the drawing" {
  expect Plan.parse([".#", "#."]).doors_between(centre(0, 0), centre(1, 1)) is none
  expect Plan.parse(["..", ".", ".."]).doors_between(centre(1, 0), centre(1, 2)) is none
}

test "door squares that share a side are one door" {
  plan = Plan.parse(["+.+.", "+++.", "...+"])
  expect plan.doors == [Square { column: 0, row: 0 }, Square { column: 3, row: 2 }]
  expect plan.tile(Square { column: 2, row: 0 }) == :door(0)
}

test "a bad drawing is refused" {
  expect Plan.parse(["..", ".x"]) fails DrawingError { row: 1, .. }
  expect Plan.parse(["+.".repeat(64)]).doors.size == 64
  expect Plan.parse(["+.".repeat(65)]) fails DrawingError { row: 0, .. }
}

// Quarters of a square, give or take a millimetre, often hit or just miss edges and corners.
data Coordinate { quarters: Int where 0 <= it <= 20, nudge: Int where -1 <= it <= 1 }

test "a line touches the same squares as by plain geometry" (ends: [Coordinate; 4]) {
  mm = ends.map(end => end.quarters * 250 + end.nudge)
  (from, to) = (Point { x: mm[0], y: mm[1] }, Point { x: mm[2], y: mm[3] })
  var touched = List<Square>(), expected = List<Square>()
  _ = all_touched(from, to, square => {
    touched.push(square)
    true
  })

  for column in -2..8 {
    for row in -2..8 {
      if plain_sight.touches(from, to, column, row) { expected.push(Square { column, row }) }
    }
  }

  expect touched == expected
}
