import ./lanes { Lane, add_lane, no_lanes }

type Tick = Int where 0 <= it < most_logged_ticks

test "each event in a log is visited once" (logged: List<(Tick, Lane)>) {
  var log = List.filled(most_logged_ticks, no_lanes), visited = List<(Int, Int)>()
  for (tick, lane) in logged { add_lane(edit log[tick], lane) }
  var events = Events.of(log)
  events.each((tick, lane) => visited.push((tick, lane)))
  expect visited.sorted()
    == Set.of(logged.map(((tick, lane)) => (Int(tick), Int(lane)))).keys().sorted()
}
