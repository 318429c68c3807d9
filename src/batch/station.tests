import ../crowd { nobody }
import ../samples { two_room_text }
import ./lanes { first_lanes, has_lane }

test "each lane's cars stand for as long as its own crowd takes to board" (seed: u8) {
  lines =
    "cars 1\nboard {each("0.1", "0.2", "3.1", "3.5")} to 4\nslow 20% 1 to 2\nempty 30%\nhours 0.01"
  ride = Ride.parse(two_room_text(lines))
  var station = Station.new(ride, seed, 5, 70), arriving = first_lanes(70)
  var crowds = List.filled_by(70, lane => Crowd.new(ride.boarding, seed, 5 + lane))
  var leaves = List.filled(70, 0), boarded = List.filled(70, List<Int>())

  // A car comes back as soon as it's released, until a little after closing time.
  for now in 0..ride.open_ticks + 60 {
    (released, _) = station.release()
    arriving = if now == 0 { arriving } else { released }
    filled = station.pull_in(now, arriving)
    for lane in 0..70 {
      expect has_lane(arriving, lane) == (leaves[lane] == now)
      if leaves[lane] != now { continue }
      party = if now < ride.open_ticks { crowds[lane].next_party() } else { nobody(ride.boarding) }
      expect has_lane(filled, lane) == (party.riders > 0)
      leaves[lane] = now + 1 + party.ticks
      if party.riders > 0 { boarded[lane].push(party.riders) }
    }
  }

  for lane, sizes in boarded {
    stranded = min(lane % 3, sizes.size)
    finished = sizes[..sizes.size - stranded]
    expect station.takings(lane, stranded)
      == Takings { riders: finished.sum(), parties: finished.size }
  }
}
