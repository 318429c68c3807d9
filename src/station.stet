// The station, in every lane. It's the one place where evenings are dealt with one at a time, since
// each has a crowd of its own.
import random
import ./crowd { Crowd, draw_party }
import ./lanes { Lanes, add_lane, both, each_lane, either, no_lanes, without }
import ./ride { Boarding, Ride }

// One evening's crowd, and how much of it has boarded.
data Turnstile { rng: random.Rng, riders: Int = 0, parties: Int = 0 }

pub data Takings { riders: Int, parties: Int }

pub type Station {
  rules: Boarding,
  closes: Int,
  seed: Int,
  first_evening: Int,
  turnstiles: List<Turnstile>,
  departures: List<Lanes>,  // A ring, with the cars that are due to leave in each coming tick.
  slot: Int = 0,  // This tick's place in the ring.
  pub readonly cars: Lanes = no_lanes,  // The cars that are being boarded.
  pub readonly parties: Lanes = no_lanes,  // Those of them that will have riders.
}

pub fn Station.new(ride: Ride, seed: Int, first_evening: Int, evenings: Size) -> Station {
  rules = ride.boarding
  Station {
    rules,
    closes: ride.open_ticks,
    seed,
    first_evening,
    turnstiles: List.filled_by(evenings, lane => {
      Turnstile { rng: random.stream(seed, first_evening + lane) }
    }),
    departures: List.filled(2 + rules.usual.most + rules.slow_extra.most, no_lanes),
  }
}

// Begins a tick. Returns the cars whose boarding is over, and those of them that have riders.
pub inline fn Station.release(edit self) -> (Lanes, Lanes) {
  @slot = if @slot + 1 == @departures.size { 0 } else { @slot + 1 }
  cars = replace(edit @departures[@slot], no_lanes)
  parties = both(cars, @parties)
  @cars = without(@cars, cars)
  @parties = without(@parties, cars)
  (cars, parties)
}

// Takes in the cars that arrive in this tick, and returns those that a party boards.
pub inline fn Station.pull_in(edit self, now: Int, cars: Lanes) -> Lanes {
  @cars = either(@cars, cars)
  if now >= @closes {
    edit due = @departures[@slot_after(@rules.usual.least)]
    due = either(due, cars)
    return no_lanes
  }

  var boarded = no_lanes
  each_lane(cars, lane => {
    edit turnstile = @turnstiles[lane]
    party = draw_party(edit turnstile.rng, @rules)
    turnstile.riders += party.riders
    if party.riders > 0 {
      turnstile.parties += 1
      add_lane(edit boarded, lane)
    }

    add_lane(edit @departures[@slot_after(party.ticks)], lane)
  })

  @parties = either(@parties, boarded)
  boarded
}

inline fn Station.slot_after(self, boarding_ticks: Int) -> Int {
  slot = @slot + 1 + boarding_ticks
  slot - @departures.size * Int(slot >= @departures.size)
}

// Returns who got to the end in a lane, where the last `stranded` parties to board never did.
pub fn Station.takings(self, lane: Int, stranded: Int) -> Takings {
  turnstile = @turnstiles[lane]
  if stranded == 0 {
    return Takings { riders: turnstile.riders, parties: turnstile.parties }
  }

  var crowd = Crowd.new(@rules, @seed, @first_evening + lane)
  var takings = Takings { riders: 0, parties: 0 }
  while takings.parties < turnstile.parties - stranded {
    riders = crowd.next_party().riders
    takings.riders += riders
    takings.parties += Int(riders > 0)
  }

  takings
}
