// The parties that turn up at the station on one evening.
import random
import ./ride { Boarding, Ticks }

// `ticks` is how long the car stands at the station, for one party to leave and this one to board.
pub data Party { riders: Int, ticks: Int }

// Each evening has a stream of its own, so it can be run again without the ones before it.
pub type Crowd { boarding: Boarding, rng: random.Rng }

pub fn Crowd.new(boarding: Boarding, seed: Int, evening: Int) -> Crowd {
  Crowd { boarding, rng: random.stream(seed, evening) }
}

pub fn Crowd.next_party(edit self) -> Party {
  if @rng.below(1000) < @boarding.empty_per_mille { return nobody(@boarding) }
  riders = @rng.between(1, @boarding.seats)
  usual = @draw(@boarding.usual)
  is_slow = @rng.below(1000) < @boarding.slow_per_mille
  Party { riders, ticks: if is_slow { usual + @draw(@boarding.slow_extra) } else { usual } }
}

fn Crowd.draw(edit self, ticks: Ticks) -> Int { @rng.between(ticks.least, ticks.most) }

pub fn nobody(boarding: Boarding) -> Party { Party { riders: 0, ticks: boarding.usual.least } }
