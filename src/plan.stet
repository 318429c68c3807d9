// The floor plan, and the straight lines across it. Places are whole millimetres, so whether a
// line touches a wall is decided exactly.

pub const square_mm = 1000

// A set of doors or of scenes, with one bit for each.
pub type Mask = u64
pub const mask_bits = 64

// The number of a door or a scene.
pub type Index = Int where 0 <= it < mask_bits

pub inline fn bit(index: Int) -> Mask {
  require 0 <= index < mask_bits

  u64(1) << index
}

pub spec fn has(mask: Mask, index: Int) -> Bool { 0 <= index < 64 and (mask >> index) & 1 == 1 }

pub spec fn is_within(part: Mask, whole: Mask) -> Bool { part & ~whole == 0 }

pub proof fn within_by_bits(part: Mask, whole: Mask) {
  claim is_within(part, whole) == every i in 0..64 { not has(part, i) or has(whole, i) } by bits
}

// Takes the lowest bit out of a mask, and returns its index.
pub inline fn pop_bit(edit mask: Mask) -> Index {
  require mask != 0
  claim has(old mask, result) by bits
  claim every i in 0..64 { has(mask, i) == (has(old mask, i) and i != result) } by bits

  index = mask.trailing_zeros()
  mask &= mask - 1
  index
}

// Returns the index of each bit that's set, lowest first.
pub fn bits_of(mask: Mask) -> List<Index> {
  claim every i: Index { result.has(i) == has(mask, i) }

  var found = List<Index>(), rest = mask
  while rest != 0 {
    invariant every i: Index { (found.has(i) or has(rest, i)) == has(mask, i) }

    found.push(pop_bit(edit rest))
  }

  found
}

// Calls visit with the index of each bit that's set, lowest first.
pub inline fn each_bit(mask: Mask, visit: fn(Int)) {
  var remaining = mask
  while remaining != 0 {
    visit(remaining.trailing_zeros())
    remaining &= remaining - 1
  }
}

// One character of the drawing. The top left one is 0,0.
pub data Square { column: Int, row: Int }

// Millimetres east and south of the plan's top left corner.
pub data Point { x: Int, y: Int }

pub fn Square.centre(self) -> Point {
  Point { x: @column * square_mm + square_mm / 2, y: @row * square_mm + square_mm / 2 }
}

pub fn Square.label(self) -> Text { "{@column},{@row}" }

pub fn Point.square(self) -> Square {
  Square { column: @x.floor_div(square_mm), row: @y.floor_div(square_mm) }
}

pub type Tile = floor | wall | door(u8)

pub type Plan {
  pub readonly rows: List<List<Tile>>,
  pub readonly doors: List<Square>,  // The first square of each door, in reading order.
}

pub fn Plan.empty() -> Plan { Plan { rows: [], doors: [] } }

pub data DrawingError { row: Int, message: Text }

// Reads a drawing in which # is a wall, + is a door and a period or a space is floor. Door squares
// that share a side are one door.
pub fn Plan.parse(drawing: [Str]) -> Plan {
  var plan = Plan.empty()
  for row, line in drawing {
    if not line.bytes.all(symbol => symbol is '#' | '+' | '.' | ' ') {
      fail DrawingError { row, message: "draw the plan with #, +, periods and spaces" }
    }

    plan.rows.push(line.bytes.map(symbol => if symbol == '#' { Tile.wall } else { Tile.floor }))
  }

  for row, line in drawing {
    for column, symbol in line.bytes {
      if symbol != '+' or plan.rows[row][column] is :door(_) { continue }
      if plan.doors.size == mask_bits {
        fail DrawingError { row, message: "a plan can have at most {mask_bits} doors" }
      }

      plan.add_door(drawing, Square { column, row })
    }
  }

  plan
}

fn Plan.add_door(edit self, drawing: [Str], first: Square) {
  var pending: List<Square> = [first]
  while pending.pop() is some(square) {
    if @tile(square) is not :floor or drawing[square.row][square.column] != '+' { continue }
    @rows[square.row][square.column] = :door(u8(@doors.size))
    for (east, south) in [(1, 0), (-1, 0), (0, 1), (0, -1)] {
      pending.push(Square { column: square.column + east, row: square.row + south })
    }
  }

  @doors.push(first)
}

// Everything outside the drawing is wall.
pub fn Plan.tile(self, square: Square) -> Tile {
  line = @rows.get(square.row) else return :wall
  line.get(square.column) else :wall
}

// Returns the doors that have to be ajar to see from one point to another, or none if a wall is in
// the way.
pub fn Plan.doors_between(self, from: Point, to: Point) -> Mask? {
  var doors: Mask = 0
  is_clear = all_touched(from, to, square => {
    tile = @tile(square)
    if tile is :door(door) { doors |= bit(door) }
    tile is not :wall
  })

  if is_clear { doors } else { none }
}

// Tests each square that a line touches, if only by a corner, until one fails. Counting corners
// means that nobody sees through a diagonal wall.
pub fn all_touched(from: Point, to: Point, passes: fn(Square) -> Bool) -> Bool {
  (west, east) = if from.x <= to.x { (from, to) } else { (to, from) }
  run = east.x - west.x
  rise = east.y - west.y
  for column in (west.x - 1).floor_div(square_mm)..=east.x.floor_div(square_mm) {
    // These are the heights at which the line enters and leaves the column, times scale.
    (enters, leaves, scale) = if run == 0 {
      (west.y, east.y, 1)
    } else {
      left = max(column * square_mm, west.x) - west.x
      right = min((column + 1) * square_mm, east.x) - west.x
      (west.y * run + left * rise, west.y * run + right * rise, run)
    }

    top = (min(enters, leaves) - 1).floor_div(square_mm * scale)
    bottom = max(enters, leaves).floor_div(square_mm * scale)
    for row in top..=bottom {
      if not passes(Square { column, row }) { return false }
    }
  }

  true
}
