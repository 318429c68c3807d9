// Turns a chart into a circuit, for running evenings side by side. Each fact about a door, a scene
// or a stretch of track is a wire, which has a bit for each lane.
import ./belt { Cell, Tap, car_tap }
import ./chart { Chart }
import ./house { Obstacle }
import ./plan { bit, each_bit, mask_bits }

// An index into a batch's wires.
pub type Wire = u32

pub const always: Wire = 0

// A door's wires are in a row, from `first`.
pub data Door { number: Int, first: Wire, calls: List<Cell> }

pub const door_wires = 3

// It isn't fully open.
pub inline fn Door.barred(self) -> Wire { @first }

// It can be seen through.
pub inline fn Door.ajar(self) -> Wire { @first + 1 }

pub inline fn Door.closing(self) -> Wire { @first + 2 }

// Stops a car while both wires are on.
pub data Bar { cause: Obstacle, wire: Wire, also: Wire = always }

// Finds the cars that a bar might stop, at a position where none has stood lately.
pub data Tripwire { position: u32, tap: Tap, wire: Wire, also: Wire = always }

pub type Wiring {
  pub readonly chart: read Chart,
  pub readonly wires: Int = 1,          // How many there are.
  pub readonly doors: List<Door> = [],  // Only those that the track reaches, in order.
  pub readonly tripwires: List<Tripwire> = [],
}

pub fn Wiring.of(chart: Chart) -> Wiring {
  var wiring = Wiring { chart }
  for number in 0..chart.ride.plan.doors.size { wiring.add_door(number) }
  for position in 0..chart.posts.size { wiring.add_tripwires(position) }
  wiring
}

fn Wiring.new_wires(edit self, count: Int) -> Wire {
  @wires += count
  u32(@wires - count)
}

fn Wiring.add_door(edit self, number: Int) {
  posts = @chart.posts[..]
  stretches = cut(0, posts.size, @chart.track.gap, at => posts[at].calls & bit(number) != 0)
  var calls = List<Cell>()
  for stretch in stretches {
    if posts[stretch.first].calls & bit(number) == 0 { continue }
    calls.push(Cell {
      wire: @new_wires(1),
      enter: car_tap(stretch.first - 1),
      leave: car_tap(stretch.last),
    })
  }

  if not calls.is_empty() {
    @doors.push(Door { number, first: @new_wires(door_wires), calls })
  }
}

data Stretch { first: Int, last: Int }

// Cuts these positions into stretches that have one key throughout, and room for just one car.
fn cut<K: Equal>(from: Int, until: Int, gap: Int, key: fn(Int) -> K) -> List<Stretch> {
  var stretches = List<Stretch>(), first = from
  for last in from..until {
    if last + 1 < until and last + 1 - first < gap and key(last + 1) == key(first) { continue }
    stretches.push(Stretch { first, last })
    first = last + 1
  }

  stretches
}

fn Wiring.door(self, number: Int) -> read Door {
  @doors.first_where(door => door.number == number) else panic("the track reaches this door")
}

// A door that a car is in can't be in its way.
fn Wiring.add_tripwires(edit self, at: Int) {
  (here, next) = (@chart.posts[at], @chart.posts[(at + 1) % @chart.posts.size])
  each_bit(next.needs & ~here.needs, door => {
    @tripwires.push(Tripwire { position: u32(at), tap: car_tap(at), wire: @door(door).barred() })
  })
}

// Returns all that can stop a car at a position, apart from the car ahead, in the order of blame.
pub fn Wiring.bars(self, at: Int) -> List<Bar> {
  (here, next) = (@chart.posts[at], @chart.posts[(at + 1) % @chart.posts.size])
  var bars = List<Bar>()
  each_bit(next.needs & ~here.needs, door => {
    bars.push(Bar { cause: :door, wire: @door(door).barred() })
  })

  bars
}
