// Keeps the dispatch interval, in every lane.
import ./lanes { Lanes, either, no_lanes, without }

pub type Dispatcher {
  pub readonly too_soon: Lanes = no_lanes,  // The lanes in which no party may leave in this tick.
  // A ring, with the parties that left in each tick that's less than an interval ago.
  recent: List<Lanes>,
  slot: Int = 0,  // The oldest tick's place in the ring.
}

pub fn Dispatcher.new(interval: Int) -> Dispatcher {
  Dispatcher { recent: List.filled(max(interval - 1, 0), no_lanes) }
}

// Call this in every tick, with the parties that leave the station.
pub inline fn Dispatcher.record(edit self, leaving: Lanes) {
  if @recent.is_empty() { return }
  ended = replace(edit @recent[@slot], leaving)
  @too_soon = either(without(@too_soon, ended), leaving)
  @slot = if @slot + 1 == @recent.size { 0 } else { @slot + 1 }
}
