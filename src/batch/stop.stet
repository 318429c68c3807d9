// A position at which cars have stood lately, in some lane. A stop takes a car off the belt for as
// long as something is in its way, and turns it.
import ../tally { Tally }
import ./bars { Bar, keep_the_rule }
import ./lanes {
  Lane, Lanes, all_lanes, any_of, both, either, is_in, is_on, lanes, no_lanes, toggled, without,
}
import ./stopwatch { Beat, Stopwatch }
import ./wiring { Duties, Eyesore, Notch, Watch, Wiring }

pub type Stop {
  pub readonly position: u32,
  pub readonly slot: u32,                  // Where it looks for the car ahead.
  pub readonly parties: Lanes = no_lanes,  // The cars that stand here with riders.
  dispatch: Stopwatch,                     // Only the station's is used.
  queue: Stopwatch,
  is_plain: Bool,  // It has no bars, and cars can't turn here.
  was_used: Bool = true,
  watches: List<Watch>,
  pub readonly bars: List<Bar>,
  stopwatches: List<Stopwatch>,  // For each bar.
  eyesores: List<Eyesore>,
  notches: List<Notch>,

  // The cars that have turned away by at least 0, 1, 2... ticks' worth, up to one more than can be.
  // It's empty if cars can't turn here.
  pub readonly turned: List<Lanes>,
}
  claim if @is_plain { @bars.is_empty() and @turned.is_empty() }

pub fn Stop.new(wiring: Wiring, position: Int) -> Stop {
  claim wiring.lookahead.slots.get(position) == result.slot
  claim result.position == position and keep_the_rule(result.bars, wiring, position)

  Duties { watches, bars, levels, eyesores, notches } = wiring.duties(position)
  var turned = List.filled(if levels == 0 { 0 } else { levels + 2 }, no_lanes)
  if levels > 0 { turned[0] = all_lanes }
  Stop {
    position: u32(position),
    slot: wiring.lookahead.slots[position],
    dispatch: Stopwatch.new(),
    queue: Stopwatch.new(),
    is_plain: bars.is_empty() and levels == 0,
    watches,
    stopwatches: List.filled(bars.size, Stopwatch.new()),
    bars,
    eyesores,
    notches,
    turned,
  }
}

pub spec fn Stop.is_turned(self, lane: Lane) -> Bool { is_on(@turned, 1, lane) }

// Some cars, and those of them that have riders.
pub data Cars { all: Lanes, parties: Lanes }

// Works it for one tick. `moving` has the cars that have just come, and is left with those that go.
// `standing` has the cars that stand here, and `ahead` those that would be in their way. No party
// may leave the station in the lanes that are `too_soon`. Returns the lanes in which a car turned.
pub inline fn Stop.work(
  edit self,
  edit moving: Cars,
  edit standing: Lanes,
  ahead: Lanes,
  too_soon: Lanes,
  wires: [Lanes],
  edit cells: [Lanes],
  beat: Beat,
) -> Lanes {
  // A car stays exactly when the interval, the one ahead or a bar is in its way, or it has yet to
  // turn back.
  claim every lane: Lane {
    has_car = is_in((old moving).all, lane) or is_in(old standing, lane)
    has_riders = is_in((old moving).parties, lane) or is_in(old @parties, lane)
    stays = (@position == 0 and has_riders and is_in(too_soon, lane))
      or is_in(ahead, lane)
      or (any bar in @bars { bar.stops(wires, old cells, lane, has_riders) })
      or (old self).is_turned(lane)
    is_in(standing, lane) == (has_car and stays)
      and is_in(moving.all, lane) == (has_car and not stays)
  }

  // Riders stay with their car.
  claim every lane: Lane {
    has_riders = is_in((old moving).parties, lane) or is_in(old @parties, lane)
    is_in(@parties, lane) == (has_riders and is_in(standing, lane))
      and is_in(moving.parties, lane) == (has_riders and not is_in(standing, lane))
  }

  claim @position == old @position and @slot == old @slot and @bars == old @bars

  (arriving, waiting) = (moving.parties, @parties)
  here = Cars { all: either(moving.all, standing), parties: either(arriving, waiting) }
  var early = no_lanes
  if @position == 0 {
    early = both(here.parties, too_soon)
    @dispatch.mark(beat, both(arriving, early), waiting)
  }

  var staying = both(here.all, either(early, ahead)), turning = no_lanes
  @queue.mark(beat, both(arriving, without(staying, early)), waiting)
  if not @is_plain {
    for index, bar in @bars {
      invariant every lane: Lane {
        is_barred = any earlier in @bars[..index] {
          earlier.stops(wires, cells, lane, is_in(here.parties, lane))
        }

        is_in(staying, lane)
          == (is_in(here.all, lane) and (is_in(early, lane) or is_in(ahead, lane) or is_barred))
      }

      barred = stopped_by(bar, here, wires, cells)
      @stopwatches[index].mark(beat, both(arriving, without(barred, staying)), waiting)
      staying = either(staying, barred)
    }

    if not @turned.is_empty() and either(staying, @turned[1]) != no_lanes {
      may_turn_away = without(both(here.parties, staying), @watching(wires, cells))
      staying = either(staying, both(here.all, @turned[1]))
      turning = @turn(wires, edit cells, may_turn_away)
    }
  }

  standing = staying
  @parties = both(here.parties, staying)
  moving = Cars { all: without(here.all, staying), parties: without(here.parties, staying) }
  turning
}

inline fn stopped_by(bar: Bar, cars: Cars, wires: [Lanes], cells: [Lanes]) -> Lanes {
  claim every lane: Lane {
    is_in(result, lane)
      == (is_in(cars.all, lane) and bar.stops(wires, cells, lane, is_in(cars.parties, lane)))
  }

  liable = if bar.stops_empty_cars { cars.all } else { both(cars.all, cars.parties) }
  raised = both(liable, both(wires[bar.wire], wires[bar.also]))
  if bar.unless.is_empty() { raised } else { without(raised, any_cell(bar.unless, cells)) }
}

inline fn any_cell(numbers: [u32], cells: [Lanes]) -> Lanes {
  claim every lane: Lane {
    is_in(result, lane) == any cell in numbers { is_on(cells, cell, lane) }
  }

  // As in `any_of`, a `for` would be unrolled.
  var found = no_lanes, rest = numbers
  while not rest.is_empty() {
    found = either(found, cells[rest[0]])
    rest = rest[1..]
  }

  found
}

// Returns the lanes in which a scene is playing for the party here, if there is one.
inline fn Stop.watching(self, wires: [Lanes], cells: [Lanes]) -> Lanes {
  any_of(@watches, watch => without(wires[watch.playing], any_cell(watch.behind, cells)))
}

// The cars that may do so turn away from any scene that's busy or spent, and the rest turn back.
// None turns toward a reset. Returns those that turned.
inline fn Stop.turn(edit self, wires: [Lanes], edit cells: [Lanes], may_turn_away: Lanes) -> Lanes {
  claim @position == old @position and @slot == old @slot and @bars == old @bars

  edit turned = @turned[..]
  unwanted = any_of(@eyesores, sore => both(wires[sore.line], wires[sore.unready]))
  wishing = both(may_turn_away, unwanted)
  var away = without(wishing, turned[turned.size - 2]), back = without(turned[1], wishing)
  if either(away, back) == no_lanes { return no_lanes }
  for notch in @notches {
    creeping = both(wires[notch.line], wires[notch.resetting])
    if notch.appears {
      away = without(away, both(creeping, exactly(turned, notch.level - 1)))
    } else {
      back = without(back, both(creeping, exactly(turned, notch.level)))
    }
  }

  for notch in @notches {
    crossing =
      either(both(away, exactly(turned, notch.level - 1)), both(back, exactly(turned, notch.level)))
    cells[notch.cell] = toggled(cells[notch.cell], crossing)
  }

  var less = all_lanes, this = turned[1]
  for level in 1..turned.size - 1 {
    more = turned[level + 1]
    turned[level] = lanes(k => (away[k] & less[k]) | (back[k] & more[k]) | (~back[k] & this[k]))
    (less, this) = (this, more)
  }

  either(away, back)
}

inline fn exactly(turned: [Lanes], level: Int) -> Lanes {
  without(turned[level], turned[level + 1])
}

pub fn Stop.add_block(edit self, edit tally: Tally) {
  @was_used = @was_used or @is_timing()
  @dispatch.add_block(edit tally.dispatches)
  @queue.add_block(edit tally.queues)
  for index, bar in @bars {
    @stopwatches[index].add_block(edit tally.holds_for(bar.cause))
  }
}

fn Stop.is_timing(self) -> Bool {
  @queue.is_running() or @stopwatches.any(stopwatch => stopwatch.is_running())
}

pub fn Stop.forget_unfinished(self, edit tally: Tally) {
  @dispatch.forget_unfinished(edit tally.dispatches)
  @queue.forget_unfinished(edit tally.queues)
  for index, bar in @bars {
    @stopwatches[index].forget_unfinished(edit tally.holds_for(bar.cause))
  }
}

// Says whether it has held a party since it was last asked.
pub fn Stop.was_used_lately(edit self) -> Bool { replace(edit @was_used, false) }
