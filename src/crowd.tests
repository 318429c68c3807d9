const boarding = Boarding {
  seats: 4,
  usual: Ticks { least: 80, most: 120 },
  slow_per_mille: 100,
  slow_extra: Ticks { least: 200, most: 600 },
  empty_per_mille: 200,
}

fn parties(seed: Int, evening: Int, count: Size) -> List<Party> {
  var crowd = Crowd.new(boarding, seed, evening), all_parties = List<Party>()
  for _ in 0..count { all_parties.push(crowd.next_party()) }
  all_parties
}

test "parties come in the stated sizes, times and shares" {
  drawn = parties(1, 1, 10_000)
  expect drawn.all(party => 80 <= party.ticks <= 120 or 280 <= party.ticks <= 720)
  expect drawn.all(party => 0 <= party.riders <= 4)
  for riders in 0..=4 {
    expect 1850 < drawn.count(party => party.riders == riders) < 2150
  }

  expect 700 < drawn.count(party => party.ticks > 120) < 900
}

test "an evening depends on its seed and its number, and nothing else" {
  expect parties(1, 2, 20) == parties(1, 2, 20)
  expect parties(1, 2, 20) != parties(2, 1, 20) and parties(1, 2, 20) != parties(1, 3, 20)
}
