// The parties that turn up at the station on one evening.
import random
import ./ride { Boarding, Ticks }

// `ticks` is how long the car stands at the station, for one party to leave and this one to board.
pub data Party { riders: Int, ticks: Int }

// Each evening has a stream of its own, so it can be run again without the ones before it.
pub type Crowd { boarding: Boarding, rng: random.Rng }

pub fn Crowd.new(boarding: Boarding, seed: Int, evening: Int) -> Crowd {
  Crowd { boarding, rng: random.stream(seed, evening) }
}

pub fn Crowd.next_party(edit self) -> Party { draw_party(edit @rng, @boarding) }

pub inline fn draw_party(edit rng: random.Rng, boarding: Boarding) -> Party {
  if rng.below(1000) < boarding.empty_per_mille { return nobody(boarding) }
  riders = rng.between(1, boarding.seats)
  usual = draw(edit rng, boarding.usual)
  is_slow = rng.below(1000) < boarding.slow_per_mille
  Party { riders, ticks: if is_slow { usual + draw(edit rng, boarding.slow_extra) } else { usual } }
}

inline fn draw(edit rng: random.Rng, ticks: Ticks) -> Int { rng.between(ticks.least, ticks.most) }

pub fn nobody(boarding: Boarding) -> Party { Party { riders: 0, ticks: boarding.usual.least } }
