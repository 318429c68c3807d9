type Car = Int where 0 <= it < 3

test "a roster agrees with a plain list of masks" (changes: List<(Car, u64)>) {
  var roster = Roster.new(3), masks = [u64(0); 3]
  for (car, mask) in changes {
    expect roster.set(car, mask) == mask & ~masks[car]
    masks[car] = mask
    expect roster.union == masks[0] | masks[1] | masks[2]
    for index in 0..64 {
      expect roster.cars_with(index).sorted()
        == [0, 1, 2].filter(other => masks[other] & bit(index) != 0)
    }
  }
}
