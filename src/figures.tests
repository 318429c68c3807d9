test "a rate that's at a tie, or just beside one, rounds as `to_fixed` does" {
  for first in [0, 1_000_000, 1_000_000_000_000] {
    for count in first..first + 5000 {
      tie = F64(2 * count + 1) / 20.0
      for rate in [tie.nextafter(0.0), tie, tie.nextafter(F64.infinity())] {
        expect tenths(nearest_tenths(rate)) == rate.to_fixed(1)
      }
    }
  }
}

test "any rate rounds as `to_fixed` does" (riders: u32, hundredths_of_an_hour: u16) {
  rate = F64(riders) / ((F64(hundredths_of_an_hour) + 1.0) / 100.0)
  expect tenths(nearest_tenths(rate)) == rate.to_fixed(1)
}
