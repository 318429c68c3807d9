// A position at which cars have stood lately, in some lane. A stop takes a car off the belt for as
// long as something is in its way, and turns it.
import ./belt { Tap, car_tap, party_tap }
import ./lanes { Lanes, all_lanes, both, either, lanes, no_lanes, toggled, without }
import ./stopwatch { Beat, Stopwatch }
import ./tally { Tally }
import ./wiring { Bar, Eyesore, Notch, Watch, Wire, Wiring }

data Gate { bar: Bar, stopwatch: Stopwatch }

pub type Stop {
  pub readonly position: Int,
  car_tap: Tap,
  party_tap: Tap,
  pub readonly cars: Wire,  // The cars that stand here. The next wire has those with riders.
  watches: List<Watch>,
  gates: List<Gate>,
  eyesores: List<Eyesore>,
  notches: List<Notch>,

  // The cars that have turned away by at least 0, 1, 2... ticks' worth, up to one more than can be.
  // It's empty if cars can't turn here.
  turned: List<Lanes>,
  is_in_use: Bool = true,
}

// `ahead` has the cars that stand a gap further on. A car that's moving is never in another's way.
pub fn Stop.new(wiring: Wiring, position: Int, cars: Wire, ahead: Wire) -> Stop {
  duties = wiring.duties(position)
  var bars: List<Bar> = [Bar { cause: :car_ahead, wire: ahead }], turned = List<Lanes>()
  bars.extend(duties.bars)
  if duties.levels > 0 {
    turned =
      List.filled_by(duties.levels + 2, level => if level == 0 { all_lanes } else { no_lanes })
  }

  Stop {
    position,
    car_tap: car_tap(position),
    party_tap: party_tap(wiring.chart.posts.size, position),
    cars,
    watches: duties.watches,
    gates: bars.map(bar => Gate { bar, stopwatch: Stopwatch.new() }),
    eyesores: duties.eyesores,
    notches: duties.notches,
    turned,
  }
}

pub inline fn Stop.parties(self) -> Wire { @cars + 1 }

// Returns the lanes in which a car turned.
pub inline fn Stop.work(edit self, edit wires: [Lanes], edit taps: [Lanes], beat: Beat) -> Lanes {
  (arriving, waiting) = (taps[@party_tap], wires[@parties()])
  cars = either(taps[@car_tap], wires[@cars])
  parties = either(arriving, waiting)
  var watching = no_lanes
  for watch in @watches {
    var watched = both(parties, wires[watch.playing])
    for cell in watch.behind { watched = without(watched, wires[cell]) }
    wires[watch.watched] = watched
    watching = either(watching, watched)
  }

  var held = no_lanes
  for edit gate in @gates {
    liable = if gate.bar.stops_empty_cars { cars } else { parties }
    barred = both(liable, both(wires[gate.bar.wire], wires[gate.bar.also]))
    gate.stopwatch.mark(beat, both(arriving, without(barred, held)), waiting)
    held = either(held, barred)
  }

  var staying = held, turning = no_lanes
  if not @turned.is_empty() {
    staying = either(held, @turned[1])
    turning = @turn(edit wires, without(both(held, parties), watching))
  }

  wires[@cars] = staying
  wires[@parties()] = both(parties, staying)
  taps[@car_tap] = without(cars, staying)
  taps[@party_tap] = without(parties, staying)
  @is_in_use |= staying != no_lanes
  turning
}

// The cars that may do so turn away from any scene that's busy or spent, and the rest turn back.
// None turns toward a reset. Returns those that turned.
inline fn Stop.turn(edit self, edit wires: [Lanes], may_turn_away: Lanes) -> Lanes {
  edit turned = @turned[..]
  var unwanted = no_lanes
  for sore in @eyesores {
    unwanted = either(unwanted, both(wires[sore.line], wires[sore.unready]))
  }

  wishing = both(may_turn_away, unwanted)
  var away = without(wishing, turned[turned.size - 2]), back = without(turned[1], wishing)
  if either(away, back) == no_lanes { return no_lanes }
  for notch in @notches {
    creeping = both(wires[notch.line], wires[notch.resetting])
    if notch.appears {
      away = without(away, both(creeping, exactly(turned, notch.level - 1)))
    } else {
      back = without(back, both(creeping, exactly(turned, notch.level)))
    }
  }

  for notch in @notches {
    crossing =
      either(both(away, exactly(turned, notch.level - 1)), both(back, exactly(turned, notch.level)))
    wires[notch.cell] = toggled(wires[notch.cell], crossing)
  }

  var less = all_lanes, this = turned[1]
  for level in 1..turned.size - 1 {
    more = turned[level + 1]
    turned[level] = lanes(k => (away[k] & less[k]) | (back[k] & more[k]) | (~back[k] & this[k]))
    (less, this) = (this, more)
  }

  either(away, back)
}

inline fn exactly(turned: [Lanes], level: Int) -> Lanes {
  without(turned[level], turned[level + 1])
}

pub fn Stop.add_block(edit self, edit tally: Tally) {
  for edit gate in @gates {
    gate.stopwatch.add_block(edit tally.holds_for(gate.bar.cause))
  }
}

pub fn Stop.forget_unfinished(self, edit tally: Tally) {
  for gate in @gates {
    gate.stopwatch.forget_unfinished(edit tally.holds_for(gate.bar.cause))
  }
}

// Says whether a car has stood here since it was last asked.
pub fn Stop.was_used(edit self) -> Bool { replace(edit @is_in_use, false) }
