// The cars that are moving, in every lane. They all go one position a tick, so it's the track that
// slides past them, and a car costs nothing between the places where something looks at it.
import ./lanes { Lane, Lanes, both, either, is_on, lanes, no_lanes }

// A place on the belt: a position, and whether it's for all cars or only for those with riders.
// Until the cars have moved in a tick, a tap has those that have just come to its position. After
// that, it has those that are leaving it. Position -1 has those that are pulling into the station.
pub type Tap = u32

// These two return an Int, so that a hot loop has no conversion to guard.
pub inline fn car_tap(position: Int) -> Int { 1 + position }

pub inline fn party_tap(lap: Int, position: Int) -> Int { lap + 2 + position }

// Both kinds run from position -1, and the parties' go on to the position after the lap's last.
pub inline fn tap_count(lap: Size) -> Int { 2 * lap + 3 }

// The same two for claims, which need the bare sums. A proof's numbers have no limit, so it could
// only call the functions above by assuming that they don't overflow.
pub spec fn tap_for_cars(at: Int) -> Int { 1 + at }

pub spec fn tap_for_parties(lap: Int, at: Int) -> Int { lap + 2 + at }

pub spec fn has_car_at(taps: [Lanes], at: Int, lane: Lane) -> Bool {
  is_on(taps, tap_for_cars(at), lane)
}

pub spec fn has_party_at(taps: [Lanes], lap: Int, at: Int, lane: Lane) -> Bool {
  is_on(taps, tap_for_parties(lap, at), lane)
}

// Once the cars have moved, these are the lanes in which a car with riders is leaving the station.
pub spec fn parties_leaving_station(taps: [Lanes], lap: Int) -> Lanes {
  both(taps[tap_for_cars(0)], taps[tap_for_parties(lap, 0)])
}

// A length of track that's too short for two cars, so one bit can say whether it has one.
pub data Cell { number: u32, enter: Tap, leave: Tap }

// Cells that follow one another, and whose numbers do. Each but the last is a gap long.
pub data Span { first_cell: u32, enter: Tap, leave: Tap, gap: u32 }

pub fn Span.cells(self) -> List<Cell> {
  gap = Int(@gap)
  List.filled_by(max(Int(@leave - @enter).ceil_div(gap), 1), index => {
    enter = @enter + index * gap
    Cell {
      number: u32(@first_cell + index),
      enter: u32(enter),
      leave: u32(min(enter + gap, @leave)),
    }
  })
}

// Brings its cells up to date, once the cars have moved. Returns the lanes in which any has a car.
pub inline fn Span.update(self, edit cells: [Lanes], taps: [Lanes]) -> Lanes {
  var found = no_lanes, cell = Int(@first_cell), tap = @enter, entering = taps[tap]
  loop {
    tap = u32(min(Int(tap) + @gap, @leave))
    (before, leaving) = (cells[cell], taps[tap])
    after = lanes(k => before[k] ^ entering[k] ^ leaving[k])
    cells[cell] = after
    found = either(found, after)
    if tap == @leave { return found }
    (entering, cell) = (leaving, cell + 1)
  }
}

pub type Belt {
  slots: List<Lanes>,
  pub readonly slack: Int,  // How many ticks it can run before it has to be wound back.
  start: Int,
}
  claim 0 <= @start <= @slack <= @slots.size

// Winding back copies the whole belt, so a long one gets more slack.
pub fn Belt.new(lap: Size) -> Belt {
  claim result.contents().size == tap_count(lap)
  claim every set in result.contents() { set == no_lanes }

  slack = (lap / 8 + 1).round_up(256)
  Belt { slots: List.filled(slack + tap_count(lap), no_lanes), slack, start: slack }
}

pub inline fn Belt.taps(self) -> edit [Lanes] { @slots[@start..] }

// What the taps have, without the slack that follows them.
pub spec fn Belt.contents(self) -> [Lanes] { @slots[@start..@start + @slots.size - @slack] }

// Begins a tick.
pub inline fn Belt.advance(edit self) {
  require @start > 0

  @start -= 1
}

pub fn Belt.wind_back(edit self) {
  claim @contents() == (old self).contents()

  @slots.copy_items(@start, @slack, @slots.size - @slack)
  @start = @slack
}
