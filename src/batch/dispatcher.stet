// Keeps the dispatch interval, in every lane.
import ./lanes { Lane, Lanes, either, is_in, is_on, no_lanes, without }

pub type Dispatcher {
  pub readonly interval: ProofOnly<Int>,
  // The parties that left in each tick.
  pub readonly departures: ProofOnly<List<Lanes>> = proof_only([]),
  pub readonly too_soon: Lanes = no_lanes,  // The lanes in which no party may leave in this tick.

  // A ring, with the parties that left in each tick that's less than an interval ago.
  recent: List<Lanes>,
  slot: Int = 0,  // The oldest tick's place in the ring.
}
  // No two parties leave the station closer together than the interval.
  claim every lane: Lane {
    every later in 0..@departures.size {
      every earlier in 0..later {
        if is_on(@departures, earlier, lane) and is_on(@departures, later, lane) {
          later - earlier >= @interval
        }
      }
    }
  }

  // It's too soon exactly when a party left less than an interval ago.
  claim every lane: Lane {
    is_in(@too_soon, lane) == any tick in 0..@departures.size {
      is_on(@departures, tick, lane) and @departures.size - tick < @interval
    }
  }

  // The ring has the end of that history.
  claim @recent.size == max(@interval - 1, 0) and 0 <= @slot < max(@recent.size, 1)
  claim every place in 0..@recent.size {
    every lane: Lane {
      age = if place < @slot { @slot - place } else { @slot - place + @recent.size }
      is_on(@recent, place, lane) == is_on(@departures, @departures.size - age, lane)
    }
  }

pub fn Dispatcher.new(interval: Int) -> Dispatcher {
  Dispatcher { interval: proof_only(interval), recent: List.filled(max(interval - 1, 0), no_lanes) }
}

// Call this in every tick, with the parties that leave the station.
pub inline fn Dispatcher.record(edit self, leaving: Lanes) {
  proved require every lane: Lane { not (is_in(leaving, lane) and is_in(@too_soon, lane)) }
  claim @departures == old @departures + [leaving] and @interval == old @interval

  @departures = proof_only(@departures + [leaving])
  if @recent.is_empty() { return }
  ended = replace(edit @recent[@slot], leaving)
  @too_soon = either(without(@too_soon, ended), leaving)
  @slot = if @slot + 1 == @recent.size { 0 } else { @slot + 1 }
}
