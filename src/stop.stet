// A position at which cars have stood lately, in some lane. A stop takes a car off the belt for as
// long as something is in its way, and turns it.
import ./belt { Tap, car_tap, party_tap }
import ./lanes { Lanes, all_lanes, any_of, both, either, lanes, no_lanes, toggled, without }
import ./stopwatch { Beat, Stopwatch }
import ./tally { Tally }
import ./wiring { Bar, Duties, Eyesore, Notch, Watch, Wiring }

data Gate { bar: Bar, stopwatch: Stopwatch }

pub type Stop {
  pub readonly position: Int,
  car_tap: Tap,
  party_tap: Tap,
  pub readonly parties: Lanes = no_lanes,  // The cars that stand here with riders.
  queue: Stopwatch,
  is_plain: Bool,  // Nothing but the car ahead matters here.
  was_used: Bool = true,
  watches: List<Watch>,
  gates: List<Gate>,
  eyesores: List<Eyesore>,
  notches: List<Notch>,

  // The cars that have turned away by at least 0, 1, 2... ticks' worth, up to one more than can be.
  // It's empty if cars can't turn here.
  pub readonly turned: List<Lanes>,
}

pub fn Stop.new(wiring: Wiring, position: Int) -> Stop {
  Duties { watches, bars, levels, eyesores, notches } = wiring.duties(position)
  var turned = List.filled(if levels == 0 { 0 } else { levels + 2 }, no_lanes)
  if levels > 0 { turned[0] = all_lanes }
  Stop {
    position,
    car_tap: car_tap(position),
    party_tap: party_tap(wiring.chart.posts.size, position),
    queue: Stopwatch.new(),
    is_plain: bars.is_empty() and levels == 0,
    watches,
    gates: bars.map(bar => Gate { bar, stopwatch: Stopwatch.new() }),
    eyesores,
    notches,
    turned,
  }
}

// Works it for one tick. `standing` has the cars that stand here, and `ahead` those that stand a
// gap further on, since a moving car is never in another's way. Returns the lanes in which a car
// turned.
pub inline fn Stop.work(
  edit self,
  edit standing: Lanes,
  ahead: Lanes,
  wires: [Lanes],
  edit cells: [Lanes],
  edit taps: [Lanes],
  beat: Beat,
) -> Lanes {
  (arriving, waiting) = (taps[@party_tap], @parties)
  cars = either(taps[@car_tap], standing)
  parties = either(arriving, waiting)
  var staying = both(cars, ahead), turning = no_lanes
  @queue.mark(beat, both(arriving, staying), waiting)
  if not @is_plain {
    for edit gate in @gates {
      liable = if gate.bar.stops_empty_cars { cars } else { parties }
      excused = any_of(gate.bar.unless, cell => cells[cell])
      barred = both(without(liable, excused), both(wires[gate.bar.wire], wires[gate.bar.also]))
      gate.stopwatch.mark(beat, both(arriving, without(barred, staying)), waiting)
      staying = either(staying, barred)
    }

    if not @turned.is_empty() {
      may_turn_away = without(both(parties, staying), @watching(wires, cells))
      staying = either(staying, @turned[1])
      turning = @turn(wires, edit cells, may_turn_away)
    }
  }

  standing = staying
  @parties = both(parties, staying)
  taps[@car_tap] = without(cars, staying)
  taps[@party_tap] = without(parties, staying)
  turning
}

// Returns the lanes in which a scene is playing for the party here, if there is one.
inline fn Stop.watching(self, wires: [Lanes], cells: [Lanes]) -> Lanes {
  any_of(
    @watches,
    watch => without(wires[watch.playing], any_of(watch.behind, cell => cells[cell])),
  )
}

// The cars that may do so turn away from any scene that's busy or spent, and the rest turn back.
// None turns toward a reset. Returns those that turned.
inline fn Stop.turn(edit self, wires: [Lanes], edit cells: [Lanes], may_turn_away: Lanes) -> Lanes {
  edit turned = @turned[..]
  unwanted = any_of(@eyesores, sore => both(wires[sore.line], wires[sore.unready]))
  wishing = both(may_turn_away, unwanted)
  var away = without(wishing, turned[turned.size - 2]), back = without(turned[1], wishing)
  if either(away, back) == no_lanes { return no_lanes }
  for notch in @notches {
    creeping = both(wires[notch.line], wires[notch.resetting])
    if notch.appears {
      away = without(away, both(creeping, exactly(turned, notch.level - 1)))
    } else {
      back = without(back, both(creeping, exactly(turned, notch.level)))
    }
  }

  for notch in @notches {
    crossing =
      either(both(away, exactly(turned, notch.level - 1)), both(back, exactly(turned, notch.level)))
    cells[notch.cell] = toggled(cells[notch.cell], crossing)
  }

  var less = all_lanes, this = turned[1]
  for level in 1..turned.size - 1 {
    more = turned[level + 1]
    turned[level] = lanes(k => (away[k] & less[k]) | (back[k] & more[k]) | (~back[k] & this[k]))
    (less, this) = (this, more)
  }

  either(away, back)
}

inline fn exactly(turned: [Lanes], level: Int) -> Lanes {
  without(turned[level], turned[level + 1])
}

pub fn Stop.add_block(edit self, edit tally: Tally) {
  @was_used = @was_used or @is_timing()
  @queue.add_block(edit tally.queues)
  for edit gate in @gates {
    gate.stopwatch.add_block(edit tally.holds_for(gate.bar.cause))
  }
}

fn Stop.is_timing(self) -> Bool {
  @queue.is_running() or @gates.any(gate => gate.stopwatch.is_running())
}

pub fn Stop.forget_unfinished(self, edit tally: Tally) {
  @queue.forget_unfinished(edit tally.queues)
  for gate in @gates {
    gate.stopwatch.forget_unfinished(edit tally.holds_for(gate.bar.cause))
  }
}

// Says whether it has held a party since it was last asked.
pub fn Stop.was_used_lately(edit self) -> Bool { replace(edit @was_used, false) }
