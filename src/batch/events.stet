// Goes through a log of something that happens at the station, which has a set of lanes for each
// tick. The loops have few branches, since the processor can't predict which lanes had an event.
import ../ride { Boarding }
import ./lanes { Lanes, words }

const most_logged_ticks = 32

// A log of this many ticks is too short for a car to board, so no lane has the same event twice.
pub fn log_ticks(rules: Boarding) -> Int { min(rules.usual.least + 1, most_logged_ticks) }

// Some of the lanes of one word, which had an event in a tick. `place` is `tick * words + word`.
data Group { lanes: u64, place: Int }

pub type Events { groups: [Group; most_logged_ticks * words], count: Int }

pub inline fn Events.of(log: [Lanes]) -> Events {
  var events = Events {
    groups: [Group { lanes: 0, place: 0 }; most_logged_ticks * words],
    count: 0,
  }

  for tick, set in log {
    for k in 0..words {
      events.groups[events.count] = Group { lanes: set[k], place: tick * words + k }
      events.count += Int(set[k] != 0)
    }
  }

  events
}

// Uses them up. It passes on each one's tick in the log and its lane, in no particular order.
pub inline fn Events.each(edit self, visit: fn(Int, Int)) {
  while @count > 0 {
    var left = 0
    for index in 0..@count {
      Group { lanes, place } = @groups[index]
      visit(place / words, 64 * (place & (words - 1)) + lanes.trailing_zeros())
      @groups[left] = Group { lanes: lanes & (lanes - 1), place }
      left += Int(lanes & (lanes - 1) != 0)
    }

    @count = left
  }
}
