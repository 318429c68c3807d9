fn members(set: Lanes) -> List<Int> {
  List.filled_by(lane_count, lane => lane).filter(lane => has_lane(set, lane))
}

test "a set has the lanes that were added to it" (numbers: List<u16>) {
  wanted = Set.of(numbers.map(number => Int(number) % lane_count)).keys().sorted()
  var set = no_lanes
  for lane in wanted { add_lane(edit set, lane) }
  expect members(set) == wanted and size_of(set) == wanted.size
  expect lowest_lane(set) == wanted.first()
  expect wanted.all(lane => has_lane(set, lane) and not has_lane(without(all_lanes, set), lane))
  for lane in wanted { set_lane(edit set, lane, lane % 2 == 0) }
  expect members(set) == wanted.filter(lane => lane % 2 == 0)
}

test "the first lanes are counted from 0" {
  for count in 0..=lane_count {
    expect members(first_lanes(count)) == List.filled_by(count, lane => lane)
  }
}
