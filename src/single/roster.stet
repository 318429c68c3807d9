// A mask for each car, indexed the other way too: which cars have a given bit. With it, the work
// that a door or a scene causes doesn't grow with the number of cars on the track.
import ../plan { Index, Mask, bit, has, is_within, mask_bits, pop_bit, within_by_bits }

pub type Roster {
  pub readonly masks: List<Mask>,
  cars: List<List<Int>>,  // For each bit, in no order. A list seldom has more than a few.
  pub readonly union: Mask = 0,
}
  // No car is missing from a list, and no bit from the union.
  claim @cars.size == mask_bits
  claim every car, mask in @masks {
    every index: Index {
      if has(mask, index) { is_listed(@cars, @union, car, index) }
    }
  }
  claim every mask in @masks { is_within(mask, @union) }

spec fn is_listed(cars: [List<Int>], union: Mask, car: Int, index: Index) -> Bool {
  index < cars.size and cars[index].has(car) and has(union, index)
}

pub fn Roster.new(cars: Size) -> Roster {
  claim result.masks.size == cars and every mask in result.masks { mask == 0 }

  Roster { masks: List.filled(cars, u64(0)), cars: List.filled(mask_bits, List<Int>()) }
}

pub inline fn Roster.cars_with(self, index: Index) -> [Int] {
  claim every car, mask in @masks {
    if has(mask, index) { result.has(car) }
  }

  @cars[index]
}

// Returns the bits that the car gained.
pub inline fn Roster.set(edit self, car: Int, mask: Mask) -> Mask {
  require 0 <= car < @masks.size
  claim @masks == (old @masks).with_item_at(car, mask)

  before = replace(edit @masks[car], mask)
  var gained = mask & ~before, lost = before & ~mask
  while gained != 0 {
    invariant every other, bits in @masks {
      every i: Index {
        if has(bits, i) {
          is_listed(@cars, @union, other, i) or (other == car and has(gained, i))
        }
      }
    }

    index = pop_bit(edit gained)
    @cars[index].push(car)
    @union |= bit(index)
  }

  while lost != 0 {
    invariant every i: Index { not (has(lost, i) and has(mask, i)) }
    invariant every other, bits in @masks {
      every i: Index {
        if has(bits, i) { is_listed(@cars, @union, other, i) }
      }
    }

    index = pop_bit(edit lost)
    strike_off(edit @cars[index], car)
    if @cars[index].is_empty() { @union &= ~bit(index) }
  }

  mask & ~before
}

inline fn strike_off(edit cars: List<Int>, car: Int) {
  claim every other in old cars { other == car or cars.has(other) }

  _ = cars.swap_remove(cars.find(car) else panic("a car is listed under each of its bits"))
}
