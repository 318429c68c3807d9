// What stops a car in a batch, apart from the car ahead. This is the rule of `house.obstacle`, as
// wires for a stop to read.
import ../chart { Chart }
import ../plan { Index, Mask, bit, bits_of, has, is_within }
import ../tally { Obstacle }
import ./glimpse { Glimpse, any_shows, glimpses }
import ./lanes { Lane, Lanes, is_on }
import ./wire { Wire, ajar_in, always, are_joined }
import ./wiring { Wiring }

// Stops a car while both wires are on, unless one of these cells has a party.
pub data Bar {
  cause: Obstacle,
  wire: Wire,
  also: Wire = always,
  unless: List<u32> = [],
  stops_empty_cars: Bool = true,
}

// All that decides whether one car may go on.
pub spec data Facts { wires: List<Lanes>, cells: List<Lanes>, lane: Lane, has_riders: Bool }

pub spec fn Facts.is_lit(self, number: Int) -> Bool { is_on(@wires, number, @lane) }

pub spec fn Bar.stops(self, wires: [Lanes], cells: [Lanes], lane: Lane, has_riders: Bool) -> Bool {
  (has_riders or @stops_empty_cars)
    and is_on(wires, @wire, lane)
    and is_on(wires, @also, lane)
    and not any cell in @unless { is_on(cells, cell, lane) }
}

spec fn any_stops(list: [Bar], car: Facts) -> Bool {
  any bar in list { bar.stops(car.wires, car.cells, car.lane, car.has_riders) }
}

// A scene at its hold isn't ready, or a door that it would enter isn't fully open.
pub spec fn is_held(chart: Chart, at: Int, wires: [Lanes], lane: Lane) -> Bool {
  (any scene: Index {
    has(chart.post(at).holds, scene) and is_on(wires, wire.unready(scene), lane)
  })
    or any door: Index {
      has(chart.next_post(at).needs & ~chart.post(at).needs, door)
        and is_on(wires, wire.barred(door), lane)
    }
}

// Riders would come to depend on a door that hasn't begun to open, for their view of a leap.
spec fn awaits_door(chart: Chart, at: Int, car: Facts) -> Bool {
  car.has_riders and any door: Index {
    has(chart.next_post(at).awaits & ~chart.post(at).awaits, door)
      and car.is_lit(wire.unopened(door))
  }
}

spec fn shows_reset(chart: Chart, view: Int, car: Facts) -> Bool {
  0 <= view < chart.views.size and any scene: Index {
    chart.views[view].has_in_sight(scene, ajar_in(car.wires, car.lane))
      and car.is_lit(wire.resetting(scene))
  }
}

// A car that pulls into the station may be about to fill.
spec fn would_see_reset(chart: Chart, at: Int, car: Facts) -> Bool {
  (car.has_riders or at + 1 == chart.posts.size)
    and shows_reset(chart, chart.next_post(at).view, car)
}

spec fn is_watching(wiring: Wiring, scene: Index, at: Int, car: Facts) -> Bool {
  car.has_riders
    and car.is_lit(wire.playing(scene))
    and wiring.is_in_reach(scene, at)
    and not wiring.has_party_behind(scene, at, car.cells, car.lane)
}

// The rule.
spec fn must_stop(wiring: Wiring, at: Int, car: Facts) -> Bool {
  is_held(wiring.chart, at, car.wires, car.lane)
    or awaits_door(wiring.chart, at, car)
    or would_see_reset(wiring.chart, at, car)
    or any scene: Index {
      has(wiring.chart.post(at).lingers, scene) and is_watching(wiring, scene, at, car)
    }
}

// What a batch takes for granted, to do with fewer bars: the position's givens, that a scene isn't
// ready while it resets, and that riders aren't seeing a reset already.
spec fn is_as_given(wiring: Wiring, at: Int, car: Facts) -> Bool {
  0 <= at < wiring.givens.size
    and are_joined(wiring.long_lines, car.wires)
    and wiring.givens[at].allow(ajar_in(car.wires, car.lane))
    and not (car.has_riders and shows_reset(wiring.chart, wiring.chart.post(at).view, car))
    and every scene: Index {
      if car.is_lit(wire.resetting(scene)) {
        car.is_lit(wire.unready(scene)) and not has(wiring.givens[at].booked, scene)
      }
    }
}

// Holds and doors take nothing for granted.
pub spec fn needs_stop(wiring: Wiring, at: Int, car: Facts) -> Bool {
  (car.is_lit(always) and is_held(wiring.chart, at, car.wires, car.lane))
    or (is_as_given(wiring, at, car) and must_stop(wiring, at, car))
}

// These bars stop a car at this position exactly when the rule does.
pub spec fn keep_the_rule(list: [Bar], wiring: Wiring, at: Int) -> Bool {
  opaque

  every car: Facts {
    if needs_stop(wiring, at, car) {
      any_stops(list, car)
    } else {
      not (is_as_given(wiring, at, car) and any_stops(list, car))
    }
  }
}

pub proof fn a_held_car_is_stopped(
  list: [Bar],
  wiring: Wiring,
  at: Int,
  wires: [Lanes],
  cells: [Lanes],
  lane: Lane,
) {
  require keep_the_rule(list, wiring, at),
    is_on(wires, always, lane),
    is_held(wiring.chart, at, wires, lane)
  claim any bar in list { bar.stops(wires, cells, lane, false) }

  spec car = Facts { wires, cells, lane, has_riders: false }
  prove needs_stop(wiring, at, car)
  prove any_stops(list, car) by { unfold keep_the_rule(list, wiring, at) }
}

// Returns them in the order of blame. A car here may have turned away from the `lost` glimpses.
pub fn bars_at(wiring: Wiring, at: Int, lost: [Glimpse]) -> List<Bar> {
  require 0 <= at < wiring.chart.posts.size
  claim keep_the_rule(result, wiring, at)

  (here, next) = (wiring.chart.posts[at], wiring.chart.posts[wiring.chart.after(at)])
  leaps = leap_bars(wiring, at, here.lingers)
  holds = hold_bars(here.holds)
  resets = reset_bars(wiring, at, lost)
  doors = door_bars(next.needs & ~here.needs)
  swings = swing_bars(next.awaits & ~here.awaits)
  all = in_order_of_blame(leaps, holds, resets, doors, swings)
  prove every car: Facts {
    (any_stops(holds, car) or any_stops(doors, car))
      == (car.is_lit(always) and is_held(wiring.chart, at, car.wires, car.lane))
  }

  all
}

fn in_order_of_blame(
  leaps: [Bar],
  holds: [Bar],
  resets: [Bar],
  doors: [Bar],
  swings: [Bar],
) -> List<Bar> {
  claim every car: Facts {
    any_stops(result, car)
      == (any_stops(leaps, car)
        or any_stops(holds, car)
        or any_stops(resets, car)
        or any_stops(doors, car)
        or any_stops(swings, car))
  }

  var waits = holds + resets
  waits.sort_by(bar => if bar.cause is :scene(scenes) { scenes } else { 0 })

  leaps + waits + doors + swings
}

fn leap_bars(wiring: Wiring, at: Int, lingers: Mask) -> List<Bar> {
  claim every car: Facts {
    any_stops(result, car)
      == (car.is_lit(always)
        and any scene: Index { has(lingers, scene) and is_watching(wiring, scene, at, car) })
  }

  scenes = bits_of(lingers)
  var found = List<Bar>()
  for done, scene in scenes {
    invariant every car: Facts {
      any_stops(found, car)
        == (car.is_lit(always)
          and any each in scenes[..done] { is_watching(wiring, each, at, car) })
    }

    if not wiring.may_be_playing(scene, at) { continue }
    unless = wiring.cells_behind(scene, at)
    bar = Bar {
      cause: :leap(bit(scene)),
      wire: wire.playing(scene),
      unless,
      stops_empty_cars: false,
    }

    found.push(bar)
  }

  found
}

fn hold_bars(holds: Mask) -> List<Bar> {
  claim every car: Facts {
    any_stops(result, car)
      == (car.is_lit(always)
        and any scene: Index { has(holds, scene) and car.is_lit(wire.unready(scene)) })
  }

  bits_of(holds).map(scene => Bar { cause: :scene(bit(scene)), wire: wire.unready(scene) })
}

fn door_bars(doors: Mask) -> List<Bar> {
  claim every car: Facts {
    any_stops(result, car)
      == (car.is_lit(always)
        and any door: Index { has(doors, door) and car.is_lit(wire.barred(door)) })
  }

  bits_of(doors).map(door => Bar { cause: :door, wire: wire.barred(door) })
}

fn swing_bars(doors: Mask) -> List<Bar> {
  claim every car: Facts {
    any_stops(result, car)
      == (car.is_lit(always)
        and car.has_riders
        and any door: Index { has(doors, door) and car.is_lit(wire.unopened(door)) })
  }

  bits_of(doors)
    .map(door => Bar { cause: :door, wire: wire.unopened(door), stops_empty_cars: false })
}

spec fn has_reset(list: [Glimpse], car: Facts) -> Bool {
  any glimpse in list {
    is_within(glimpse.doors, ajar_in(car.wires, car.lane))
      and car.is_lit(wire.resetting(glimpse.scene))
  }
}

// Riders never see a reset, so there's none in a glimpse that they have already.
fn reset_bars(wiring: Wiring, at: Int, lost: [Glimpse]) -> List<Bar> {
  require 0 <= at < wiring.chart.posts.size
  claim every car: Facts {
    if is_as_given(wiring, at, car) and not is_held(wiring.chart, at, car.wires, car.lane) {
      any_stops(result, car) == would_see_reset(wiring.chart, at, car)
    }
  }

  chart = wiring.chart
  ahead = wiring.glimpses_ahead(at)
  prove every car: Facts {
    if is_as_given(wiring, at, car) and not is_held(chart, at, car.wires, car.lane) {
      has_reset(ahead, car) == shows_reset(chart, chart.next_post(at).view, car)
    }
  }

  if at + 1 == chart.posts.size { return glimpse_bars(wiring, ahead, true) }

  usual = glimpses(chart.views[chart.posts[at].view], wiring.givens[at])

  // This is why only the newcomers need bars.
  prove every car: Facts {
    if is_as_given(wiring, at, car) and car.has_riders { not has_reset(usual, car) }
  }

  glimpse_bars(wiring, newcomers(ahead, usual, lost), false)
}

// Leaves out the glimpses that a car is sure to have already.
fn newcomers(ahead: [Glimpse], usual: [Glimpse], lost: [Glimpse]) -> List<Glimpse> {
  claim every car: Facts {
    has_reset(usual, car) or has_reset(result, car) == has_reset(ahead, car)
  }

  var found = List<Glimpse>()
  for glimpse in ahead {
    if not usual.any(had => had.covers(glimpse) and not lost.has(had)) { found.push(glimpse) }
  }

  found
}

fn glimpse_bars(wiring: Wiring, list: [Glimpse], stops_empty_cars: Bool) -> List<Bar> {
  claim every car: Facts {
    if are_joined(wiring.long_lines, car.wires) {
      any_stops(result, car) == ((car.has_riders or stops_empty_cars) and has_reset(list, car))
    }
  }

  var found = List<Bar>()
  for done, glimpse in list {
    invariant every car: Facts {
      if are_joined(wiring.long_lines, car.wires) {
        any_stops(found, car)
          == ((car.has_riders or stops_empty_cars) and has_reset(list[..done], car))
      }
    }

    also = wire.line_through(wiring.long_lines, glimpse.doors)
    prove every car: Facts {
      if are_joined(wiring.long_lines, car.wires) {
        car.is_lit(also) == is_within(glimpse.doors, ajar_in(car.wires, car.lane))
      }
    } by {
      wire.a_line_is_on_while_its_doors_are_ajar(
        wiring.long_lines, also, glimpse.doors, car.wires, car.lane,
      )
    }

    found.push(Bar {
      cause: :scene(bit(glimpse.scene)),
      wire: wire.resetting(glimpse.scene),
      also,
      stops_empty_cars,
    })
  }

  found
}
