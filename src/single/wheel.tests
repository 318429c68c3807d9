test "things come out at their ticks, across the end of the ring" (start: u16, delays: List<u8>) {
  var wheel = Wheel.new(255, delays.size), got = List<(Int, Int)>(), now = Int(start)
  for car, delay in delays { wheel.add_car(now + delay, car) }
  while wheel.next_due(now) is some(tick) {
    var car = wheel.remove(tick).first_car
    while car != no_car {
      got.push((tick, car))
      car = wheel.car_after(car)
    }

    now = tick + 1
  }

  expect got.map(due => due.0).is_sorted()
  expect got.sorted()
    == List.filled_by(delays.size, car => (Int(start) + delays[car], car)).sorted()
}

test "scenes and doors share a tick, which can be a whole horizon away" {
  var wheel = Wheel.new(64, 0)
  wheel.add_scenes(70, 0b01)
  wheel.add_scenes(70, 0b10)
  wheel.add_doors(70, 0b100)
  expect wheel.next_due(6) == 70
  expect wheel.remove(70) == Due { scenes: 0b11, doors: 0b100 }
  expect wheel.next_due(71) is none
}
