// The station, in every lane. It's the one place where evenings are dealt with one at a time, since
// each has a crowd of its own.
//
// All that a tick needs to know is whether the next car leaves empty. So each lane's next party is
// drawn in advance, and arrivals are only logged, to be dealt with some ticks' worth at a time.
import random
import ../crowd { Crowd, Party, draw_party }
import ../ride { Boarding, Ride }
import ./events { Events, log_ticks }
import ./lanes { Lane, Lanes, add_lane, both, either, is_in, no_lanes, set_lane, without }

// One evening's crowd, and how much of it has boarded.
data Turnstile { rng: random.Rng, next: Party, riders: Int = 0, parties: Int = 0 }

pub data Takings { riders: Int, parties: Int }

pub type Station {
  rules: Boarding,
  closes: Int,
  seed: Int,
  first_evening: Int,
  turnstiles: List<Turnstile>,
  waiting: Lanes,    // The lanes in which the next car will have riders.
  log: List<Lanes>,  // It's dealt with before any of its cars can be due to leave.
  logged: Int = 0,
  departures: List<Lanes>,  // A ring, with the cars that are due to leave in each coming tick.
  slot: Int = 0,  // This tick's place in the ring.
  pub readonly cars: Lanes = no_lanes,  // The cars that are being boarded.
  pub readonly parties: Lanes = no_lanes,  // Those of them that will have riders.
}

pub fn Station.new(ride: Ride, seed: Int, first_evening: Int, evenings: Size) -> Station {
  claim result.cars == no_lanes

  rules = ride.boarding
  var turnstiles = List<Turnstile>(), waiting = no_lanes
  turnstiles.reserve(evenings)
  for lane in 0..evenings {
    var rng = random.stream(seed, first_evening + lane)
    next = draw_party(edit rng, rules)
    turnstiles.push(Turnstile { rng, next })
    if next.riders > 0 { add_lane(edit waiting, lane) }
  }

  Station {
    rules,
    closes: ride.open_ticks,
    seed,
    first_evening,
    turnstiles,
    waiting,
    log: List.filled(log_ticks(rules), no_lanes),
    departures: List.filled(2 + rules.usual.most + rules.slow_extra.most, no_lanes),
  }
}

// Begins a tick. Returns the cars whose boarding is over, and those of them that have riders.
pub inline fn Station.release(edit self) -> (Lanes, Lanes) {
  claim every lane: Lane {
    is_in(@cars, lane) == (is_in(old @cars, lane) and not is_in(result.0, lane))
      and if is_in(result.0, lane) { is_in(old @cars, lane) }
  }

  @slot = if @slot + 1 == @departures.size { 0 } else { @slot + 1 }
  cars = both(@cars, replace(edit @departures[@slot], no_lanes))
  parties = both(cars, @parties)
  @cars = without(@cars, cars)
  @parties = without(@parties, cars)
  (cars, parties)
}

// Takes in the cars that arrive in this tick, and returns those that a party boards.
pub inline fn Station.pull_in(edit self, now: Int, cars: Lanes) -> Lanes {
  claim every lane: Lane {
    is_in(@cars, lane) == (is_in(old @cars, lane) or is_in(cars, lane))
  }

  @cars = either(@cars, cars)
  if now >= @closes {
    edit due = @departures[(@slot + 1 + @rules.usual.least) % @departures.size]
    due = either(due, cars)
    return no_lanes
  }

  boarded = both(cars, @waiting)
  @parties = either(@parties, boarded)
  @log[@logged] = cars
  @logged += 1
  if @logged == @log.size or now + 1 == @closes { @catch_up() }
  boarded
}

// Books a departure for each logged arrival, and draws that lane's next party.
simd fn Station.catch_up(edit self) {
  // A car that arrived in the log's first tick would leave from this slot, if boarding took no
  // time.
  soonest = @slot + 2 - @logged
  var events = Events.of(@log[..replace(edit @logged, 0)])
  events.each((tick, lane) => @board(lane, soonest + tick))
}

inline fn Station.board(edit self, lane: Int, soonest: Int) {
  edit turnstile = @turnstiles[lane]
  party = replace(edit turnstile.next, draw_party(edit turnstile.rng, @rules))
  turnstile.riders += party.riders
  turnstile.parties += Int(party.riders > 0)
  set_lane(edit @waiting, lane, turnstile.next.riders > 0)
  slot = soonest + party.ticks
  add_lane(edit @departures[slot - @departures.size * Int(slot >= @departures.size)], lane)
}

// Returns who got to the end in a lane, where the last `stranded` parties to board never did. Only
// ask after closing time, or when no car is boarding.
pub fn Station.takings(self, lane: Int, stranded: Int) -> Takings {
  turnstile = @turnstiles[lane]
  if stranded == 0 {
    return Takings { riders: turnstile.riders, parties: turnstile.parties }
  }

  var crowd = Crowd.new(@rules, @seed, @first_evening + lane)
  var takings = Takings { riders: 0, parties: 0 }
  while takings.parties < turnstile.parties - stranded {
    riders = crowd.next_party().riders
    takings.riders += riders
    takings.parties += Int(riders > 0)
  }

  takings
}
