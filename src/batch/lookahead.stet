// Says where a batch looks for the car that's in the way of one at each position.
//
// Where the gap stays the same, that can only be a car that's still, just a gap ahead. Where it
// shrinks, there's always room for a step. Where it grows, which is on the way into a slower
// stretch, it can be a car at any of several positions, even one that's moving. Such a position is
// a squeeze.
import ../chart { Chart, gaps_end_in_order }
import ./lanes { Lane, Lanes, is_on }
import ./traffic { Traffic, distance, wrapped }

// A car here can't go on while there's one from `first` to `last`. Those may be in the next lap.
pub data Squeeze { position: u32, first: u32, last: u32 }

// The cars to look at are in a list of slots. There's one for each position, then one for each in
// the first gap of the next lap, and then one for each squeeze.
pub data Lookahead {
  slots: List<u32>,       // The slot that each position looks at.
  followers: List<u32?>,  // For each position, the one at which a car can be stopped by one there.
  squeezes: List<Squeeze>,
}

pub spec fn Lookahead.is_for(self, chart: Chart) -> Bool {
  lap = chart.posts.size
  @slots.size == lap
    and @followers.size == lap
    and (every at in 0..lap { @is_right_at(chart, at) })
    and (every follower in @followers {
      if follower is some(at) { at < lap }
    })
    and every squeeze in @squeezes { squeeze.is_on_track(chart) }
}

spec fn Squeeze.is_on_track(self, chart: Chart) -> Bool {
  @position < chart.posts.size and @position < @first < @last < first_scan(chart)
}

spec fn first_scan(chart: Chart) -> Int { chart.posts.size + chart.post(0).gap }

spec fn Lookahead.is_right_at(self, chart: Chart, at: Int) -> Bool {
  slot = @slots.get(at) else return false
  (first, last) = (at + chart.post(at).gap, at + chart.next_post(at).gap)
  if first < last {
    @squeezes.get(slot - first_scan(chart)) is some(squeeze)
      and squeeze.position == at
      and squeeze.first == first
      and squeeze.last == last
  } else {
    slot == last
      and last < first_scan(chart)
      and if first == last {
        @followers.get(wrapped(chart.posts.size, last)) is some(some(follower)) and follower == at
      }
  }
}

// The slot that matters to a car at this position. It's no slot at all where the gap shrinks.
pub spec fn Lookahead.slot(self, chart: Chart, at: Int) -> Int {
  if 0 <= at < @slots.size and chart.post(at).gap <= chart.next_post(at).gap {
    @slots[at]
  } else {
    -1
  }
}

// The slots have each of these cars that they should.
pub spec fn Lookahead.shows(self, chart: Chart, cars: Traffic, slots: [Lanes], lane: Lane) -> Bool {
  (every at in 1..first_scan(chart) {
    if cars.is_still(wrapped(cars.lap, at), lane) { is_on(slots, at, lane) }
  })
    and every index, squeeze in @squeezes {
      if squeeze.has_car(cars, Int(squeeze.last) + 1, lane) {
        is_on(slots, first_scan(chart) + index, lane)
      }
    }
}

pub spec fn Squeeze.has_car(self, cars: Traffic, end: Int, lane: Lane) -> Bool {
  any at in Int(@first)..end { cars.has_car(wrapped(cars.lap, at), lane) }
}

pub proof fn a_car_in_the_way_is_seen(
  lookahead: Lookahead,
  chart: Chart,
  cars: Traffic,
  slots: [Lanes],
  at: Int,
  lane: Lane,
) {
  require lookahead.is_for(chart), cars.is_on_track(chart), cars.is_spaced(lane)
  require lookahead.shows(chart, cars, slots, lane)
  require 0 <= at < cars.lap, cars.has_car(at, lane), cars.is_blocked(at, lane)
  claim is_on(slots, lookahead.slot(chart, at), lane)

  prove every to in 0..cars.lap {
    if cars.has_car(to, lane) and distance(cars.lap, at, to) <= chart.next_post(at).gap {
      is_on(slots, lookahead.slot(chart, at), lane)
    }
  } by {
    prove cars.has_car(wrapped(cars.lap, at + distance(cars.lap, at, to)), lane)
  }
}

pub fn Lookahead.of(chart: Chart) -> Lookahead {
  claim result.is_for(chart)

  lap = chart.posts.size
  var slots = List<u32>(), followers = List<u32?>.filled(lap, none), squeezes = List<Squeeze>()
  for at, post in chart.posts {
    invariant slots.size == at and followers.size == lap
    invariant every done in 0..at {
      Lookahead { slots, followers, squeezes }.is_right_at(chart, done)
    }

    prove every done in 0..=at { is_seen_after(chart, done, at) } by {
      sightings_are_in_order(chart, done, at)
    }

    (first, last) = (at + post.gap, at + chart.reach(at))
    if first < last {
      slots.push(u32(lap + chart.posts[0].gap + squeezes.size))
      squeezes.push(Squeeze { position: u32(at), first: u32(first), last: u32(last) })
    } else {
      slots.push(u32(last))
      if first == last {
        followers[if last < lap { last } else { last - lap }] = u32(at)
      }
    }
  }

  Lookahead { slots, followers, squeezes }
}

// Two positions at which the gap stays the same never look at the same place, even a lap apart.
spec fn is_seen_after(chart: Chart, earlier: Int, later: Int) -> Bool {
  (before, last) = (earlier + chart.post(earlier).gap, later + chart.next_post(later).gap)
  last < first_scan(chart)
    and last < before + chart.posts.size
    and (earlier == later or earlier + chart.next_post(earlier).gap < later + chart.post(later).gap)
}

proof fn sightings_are_in_order(chart: Chart, earlier: Int, later: Int) {
  require 0 <= earlier <= later < chart.posts.size
  claim is_seen_after(chart, earlier, later)

  gaps_end_in_order(chart, 0, earlier)
  if earlier < later { gaps_end_in_order(chart, earlier + 1, later) }
  if later + 1 < chart.posts.size { gaps_end_in_order(chart, later + 1, chart.posts.size - 1) }
}
