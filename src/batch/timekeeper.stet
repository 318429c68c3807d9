// Times each party's ride, in every lane. Cars keep their order, so the party that pulls in is the
// one that left longest ago. A tick only logs who left and who pulled in.
import ../ride { Ride }
import ../tally { Tally }
import ./events { Events, log_ticks }
import ./lanes { Lanes, no_lanes }

// Where a lane's ring has its oldest party, and where the next to leave will go.
data Queue { oldest: u32 = 0, next: u32 = 0 }

pub type Timekeeper {
  leaving: List<Lanes>,
  arriving: List<Lanes>,
  logged: Int = 0,
  log_start: Int = 0,  // The tick that the logs begin with.

  // Each lane has a ring, with the tick in which each party that's on the track left.
  queues: List<Queue>,
  rings: List<Int>,
  ring_size: u32,
  total: Int = 0,
  longest: Int = 0,
}

pub fn Timekeeper.new(ride: Ride, evenings: Size) -> Timekeeper {
  log = List.filled(log_ticks(ride.boarding), no_lanes)
  Timekeeper {
    leaving: log,
    arriving: log,
    queues: List.filled(evenings, Queue {}),
    rings: List.filled(evenings * ride.cars, 0),
    ring_size: u32(ride.cars),
  }
}

// Call this in every tick, with the parties that leave the station and those that pull in.
pub inline fn Timekeeper.record(edit self, leaving: Lanes, arriving: Lanes) {
  @leaving[@logged] = leaving
  @arriving[@logged] = arriving
  @logged += 1
  if @logged == @leaving.size { @catch_up() }
}

// No car can pull in and leave again within one log. So the departures can all go first, and still
// no ring has more than a party for each car.
simd fn Timekeeper.catch_up(edit self) {
  (start, size) = (@log_start, @ring_size)
  var departures = Events.of(@leaving[..@logged])
  departures.each((tick, lane) => {
    @rings[lane * size + step(edit @queues[lane].next, size)] = start + tick
  })

  var arrivals = Events.of(@arriving[..@logged])
  arrivals.each((tick, lane) => {
    ticks = start + tick + 1 - @rings[lane * size + step(edit @queues[lane].oldest, size)]
    @total += ticks
    @longest = max(@longest, ticks)
  })

  @log_start += replace(edit @logged, 0)
}

// Moves a place on round its ring, and returns where it was.
inline fn step(edit place: u32, size: u32) -> u32 {
  replace(edit place, if place + 1 == size { 0 } else { place + 1 })
}

pub fn Timekeeper.report(edit self, edit tally: Tally) {
  @catch_up()
  (tally.ride_ticks, tally.longest_ride) = (@total, @longest)
}
