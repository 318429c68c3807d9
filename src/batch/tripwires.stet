// A batch only has a stop where cars have stood lately. Everywhere else, a tripwire for each of the
// position's bars looks out for a car that needs one.
import ./bars { Facts, bars_at, needs_stop }
import ./belt { Tap, car_tap, party_tap, tap_for_cars, tap_for_parties }
import ./wire { Wire }
import ./wiring { Wiring }

// Finds the cars that might be stopped, at a position where none has stood lately.
pub data Tripwire { position: u32, tap: Tap, wire: Wire, also: Wire }

pub spec fn Tripwire.finds(self, lap: Int, at: Int, car: Facts) -> Bool {
  @position == at
    and car.is_lit(@wire)
    and car.is_lit(@also)
    and (@tap == tap_for_cars(at) or (car.has_riders and @tap == tap_for_parties(lap, at)))
}

// One of them finds any car that has to be stopped at this position.
pub spec fn miss_nothing(list: [Tripwire], wiring: Wiring, at: Int) -> Bool {
  every car: Facts {
    if needs_stop(wiring, at, car) {
      any tripwire in list { tripwire.finds(wiring.chart.posts.size, at, car) }
    }
  }
}

pub fn tripwires_of(wiring: Wiring) -> List<Tripwire> {
  claim every tripwire in result { tripwire.position < wiring.chart.posts.size }
  claim every at in 0..wiring.chart.posts.size { miss_nothing(result, wiring, at) }

  lap = wiring.chart.posts.size
  var found = List<Tripwire>()
  for at in 0..lap { found.append(tripwires_at(wiring, at)) }

  found
}

fn tripwires_at(wiring: Wiring, at: Int) -> List<Tripwire> {
  require 0 <= at < wiring.chart.posts.size
  claim every tripwire in result { tripwire.position == at }
  claim miss_nothing(result, wiring, at)

  (position, cars, parties) = (u32(at), car_tap(at), party_tap(wiring.chart.posts.size, at))
  list = bars_at(wiring, at, [])

  list.map(bar => {
    Tripwire {
      position,
      tap: u32(if bar.stops_empty_cars { cars } else { parties }),
      wire: bar.wire,
      also: bar.also,
    }
  })
}
