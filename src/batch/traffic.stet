// Where a batch's cars are between two ticks, for claims to speak of, and why they keep the gap.
import ../chart { Chart, Post }
import ./belt { has_car_at }
import ./lanes { Lane, Lanes, is_in, is_on }

pub spec data Traffic {
  lap: Int,
  posts: List<Post>,
  standing: List<Lanes>,  // For each position.
  taps: List<Lanes>,
  boarding: Lanes,
}

// A car went from this position to the next in the last tick.
pub spec fn Traffic.has_left(self, at: Int, lane: Lane) -> Bool { has_car_at(@taps, at, lane) }

pub spec fn Traffic.is_moving(self, at: Int, lane: Lane) -> Bool {
  at > 0 and @has_left(at - 1, lane)
}

pub spec fn Traffic.is_still(self, at: Int, lane: Lane) -> Bool {
  is_on(@standing, at, lane) or (at == 0 and is_in(@boarding, lane))
}

pub spec fn Traffic.has_car(self, at: Int, lane: Lane) -> Bool {
  @is_moving(at, lane) or @is_still(at, lane)
}

// How far it is along the track from one position to another.
pub spec fn distance(lap: Int, from: Int, to: Int) -> Int {
  if to > from { to - from } else { to - from + lap }
}

// The position of a place that may be in the next lap.
pub spec fn wrapped(lap: Int, at: Int) -> Int {
  if at < lap { at } else { at - lap }
}

pub spec fn Traffic.gap(self, at: Int) -> Int {
  if 0 <= at < @posts.size { @posts[at].gap } else { 0 }
}

pub spec fn Traffic.has_gaps(self) -> Bool {
  @lap > 1 and every at in 0..@lap { 1 <= @gap(at) < @lap }
}

pub spec fn Traffic.is_on_track(self, chart: Chart) -> Bool {
  @lap == chart.posts.size and identical(@posts, chart.posts)
}

// A step from here would bring a car within the gap of another, as that one is now.
pub spec fn Traffic.is_blocked(self, at: Int, lane: Lane) -> Bool {
  any to in 0..@lap {
    @has_car(to, lane) and distance(@lap, at, to) <= @gap(wrapped(@lap, at + 1))
  }
}

// No two cars share a position, or are less than a gap apart. One that's moving has more than a gap
// behind it, which is why its follower needn't look out for it unless the gap grows.
pub spec fn Traffic.is_spaced(self, lane: Lane) -> Bool {
  not (is_on(@standing, 0, lane) and is_in(@boarding, lane))
    and (every at in 0..@lap { not (@is_moving(at, lane) and @is_still(at, lane)) })
    and every from in 0..@lap {
      every to in 0..@lap { @are_apart(from, to, lane) }
    }
}

pub spec fn Traffic.are_apart(self, from: Int, to: Int, lane: Lane) -> Bool {
  if @has_car(from, lane) and @has_car(to, lane) {
    distance(@lap, from, to) >= @gap(from) + if @is_moving(to, lane) { 1 } else { 0 }
  }
}

// Each car has either stayed or gone one position, so none is lost, added or overtaken. None has
// gone on while another was in its way.
pub spec fn Traffic.follows(self, before: Traffic, lane: Lane) -> Bool {
  @lap == before.lap
    and identical(@posts, before.posts)
    and (every at in 0..@lap { @follows_at(before, at, lane) })
    and if is_on(@standing, 0, lane) {
      before.has_car(0, lane) and if is_in(@boarding, lane) { @has_left(@lap - 1, lane) }
    }
}

pub spec fn Traffic.follows_at(self, before: Traffic, at: Int, lane: Lane) -> Bool {
  has_stayed = before.has_car(at, lane) and not @has_left(at, lane)
  @is_still(at, lane) == (has_stayed or (at == 0 and @has_left(@lap - 1, lane)))
    and if @has_left(at, lane) { before.has_car(at, lane) and not before.is_blocked(at, lane) }
}

pub proof fn stays_spaced(before: Traffic, after: Traffic, lane: Lane) {
  require before.has_gaps(), before.is_spaced(lane), after.follows(before, lane)
  claim after.is_spaced(lane)

  spec lap = before.lap
  prove every from in 0..lap {
    every to in 0..lap { after.are_apart(from, to, lane) }
  } by {
    stay_apart(before, after, from, to, lane)
  }
}

// Where the car that's at this position was a tick ago.
spec fn Traffic.origin(self, at: Int, lane: Lane) -> Int {
  behind = if at == 0 { @lap - 1 } else { at - 1 }
  if @has_left(behind, lane) { behind } else { at }
}

proof fn stay_apart(before: Traffic, after: Traffic, from: Int, to: Int, lane: Lane) {
  require before.has_gaps(), before.is_spaced(lane), after.follows(before, lane)
  require 0 <= from < before.lap, 0 <= to < before.lap
  claim after.are_apart(from, to, lane)

  spec rear = after.origin(from, lane)
  spec front = after.origin(to, lane)
  prove before.are_apart(rear, front, lane)
}

pub spec fn Traffic.are_all_in(self, sets: [Lanes]) -> Bool {
  every at in 0..@lap {
    every lane: Lane { @has_car(at, lane) == is_on(sets, at, lane) }
  }
}

// The cars before and after one tick.
pub spec data Step { before: Traffic, after: Traffic }

// It keeps the rules on this chart's track, and the taps have the cars that moved.
pub spec fn Step.is_shown_by(self, taps: [Lanes], chart: Chart) -> Bool {
  lap = chart.posts.size
  @before.is_on_track(chart) and @before.has_gaps() and every lane: Lane {
    @before.is_spaced(lane)
      and @after.follows(@before, lane)
      and has_car_at(taps, -1, lane) == @after.has_left(lap - 1, lane)
      and every at in 0..lap { has_car_at(taps, at, lane) == @after.has_left(at, lane) }
  }
}

pub spec fn Traffic.has_car_in(self, first: Int, end: Int, lane: Lane) -> Bool {
  any at in first..end { @has_car(at, lane) }
}

// A zone of up to a gap changes between empty and not exactly when a car crosses one of its ends.
pub proof fn ends_tell_of_a_zone(
  before: Traffic,
  after: Traffic,
  first: Int,
  end: Int,
  lane: Lane,
) {
  require before.has_gaps(), before.is_spaced(lane), after.follows(before, lane)
  require 0 <= first < end <= before.lap, every at in first..end { end <= at + before.gap(at) }

  spec behind = if first == 0 { before.lap - 1 } else { first - 1 }
  claim (after.has_car_in(first, end, lane) != before.has_car_in(first, end, lane))
    == (after.has_left(behind, lane) != after.has_left(end - 1, lane))

  prove every at in first..end {
    if before.has_car(at, lane) {
      not after.has_left(behind, lane)
        and if after.has_left(end - 1, lane) {
          at == end - 1
        } else {
          after.has_car_in(first, end, lane)
        }
    }
  }
}
