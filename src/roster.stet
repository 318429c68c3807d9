// A mask for each car, indexed the other way too: which cars have a given bit. With it, the work
// that a door or a scene causes doesn't grow with the number of cars on the track.
import ./plan { Mask, bit, each_bit, mask_bits }

pub type Roster {
  masks: List<Mask>,
  cars: List<List<Int>>,  // For each bit, in no order. A list seldom has more than a few.
  pub readonly union: Mask = 0,
}

pub fn Roster.new(cars: Size) -> Roster {
  Roster { masks: List.filled(cars, u64(0)), cars: List.filled(mask_bits, List<Int>()) }
}

pub inline fn Roster.cars_with(self, index: Int) -> [Int] { @cars[index] }

// Returns the bits that the car gained.
pub inline fn Roster.set(edit self, car: Int, mask: Mask) -> Mask {
  before = replace(edit @masks[car], mask)
  each_bit(before & ~mask, index => {
    edit cars = @cars[index]
    _ = cars.swap_remove(cars.find(car) else panic("a car is listed under each of its bits"))
    if cars.is_empty() { @union &= ~bit(index) }
  })

  each_bit(mask & ~before, index => @cars[index].push(car))
  @union |= mask
  mask & ~before
}
