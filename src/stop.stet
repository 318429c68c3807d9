// A position at which cars have stood lately, in some lane. A stop takes a car off the belt for as
// long as something is in its way.
import ./belt { Tap, car_tap, party_tap }
import ./lanes { Lanes, both, either, no_lanes, without }
import ./stopwatch { Beat, Stopwatch }
import ./tally { Tally }
import ./wiring { Bar, Wire, Wiring }

data Gate { bar: Bar, stopwatch: Stopwatch }

pub type Stop {
  pub readonly position: Int,
  car_tap: Tap,
  party_tap: Tap,
  pub readonly cars: Wire,                 // The cars that stand here.
  pub readonly parties: Lanes = no_lanes,  // Those of them that have riders.
  gates: List<Gate>,
  is_in_use: Bool = true,
}

// `ahead` has the cars that stand a gap further on. A car that's moving is never in another's way.
pub fn Stop.new(wiring: Wiring, position: Int, cars: Wire, ahead: Wire) -> Stop {
  var bars: List<Bar> = [Bar { cause: :car_ahead, wire: ahead }]
  bars.append(wiring.bars(position))
  Stop {
    position,
    car_tap: car_tap(position),
    party_tap: party_tap(wiring.chart.posts.size, position),
    cars,
    gates: bars.map(bar => Gate { bar, stopwatch: Stopwatch.new() }),
  }
}

pub inline fn Stop.work(edit self, edit wires: [Lanes], edit taps: [Lanes], beat: Beat) {
  (arriving, waiting) = (taps[@party_tap], @parties)
  cars = either(taps[@car_tap], wires[@cars])
  parties = either(arriving, waiting)
  var held = no_lanes
  for edit gate in @gates {
    barred = both(wires[gate.bar.wire], wires[gate.bar.also])
    gate.stopwatch.mark(beat, both(arriving, without(barred, held)), waiting)
    held = either(held, barred)
  }

  staying = both(cars, held)
  wires[@cars] = staying
  @parties = both(parties, staying)
  taps[@car_tap] = without(cars, staying)
  taps[@party_tap] = without(parties, staying)
  @is_in_use |= staying != no_lanes
}

pub fn Stop.add_block(edit self, edit tally: Tally) {
  for edit gate in @gates {
    gate.stopwatch.add_block(edit tally.holds_for(gate.bar.cause))
  }
}

pub fn Stop.forget_unfinished(self, edit tally: Tally) {
  for gate in @gates {
    gate.stopwatch.forget_unfinished(edit tally.holds_for(gate.bar.cause))
  }
}

// Says whether a car has stood here since it was last asked.
pub fn Stop.was_used(edit self) -> Bool { replace(edit @is_in_use, false) }
