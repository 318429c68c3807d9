// What happened on one evening, or on many added together.
import ./house { Obstacle }
import ./plan { Mask }

// A hold is an unbroken time for which an occupied car doesn't move, apart from boarding.
pub data Holds { count: Int = 0, ticks: Int = 0, longest: Int = 0 }

pub data When { evening: Int, tick: Int }

pub data SceneTally {
  leaps: Int = 0,
  spoiled: Int = 0,  // Parties that saw the ghost out before their turn.
  first_spoiled: When? = none,
  waits: Holds = Holds {},
  lingers: Holds = Holds {},
}

// No car could move from this time on, since riders had these spent scenes in view.
pub data Jam { when: When, scenes: Mask }

pub data Tally {
  evenings: Int = 0,
  riders: Int = 0,  // Only those who got to the end count, here and in `parties`.
  parties: Int = 0,
  fewest_riders: Int? = none,
  most_riders: Int = 0,
  queues: Holds = Holds {},
  doors: Holds = Holds {},
  scenes: List<SceneTally>,
  jams: Int = 0,
  first_jam: Jam? = none,
}

pub fn Tally.new(scenes: Size) -> Tally { Tally { scenes: List.filled(scenes, SceneTally {}) } }

// A hold is put down to what first stopped the car, and among scenes, to the first in the file.
pub fn Tally.add_hold(edit self, cause: Obstacle, ticks: Int) {
  hold = Holds { count: 1, ticks, longest: ticks }
  match cause {
    :car_ahead => @queues.add(hold)
    :door => @doors.add(hold)
    :scene(scenes) => @scenes[scenes.trailing_zeros()].waits.add(hold)
    :leap(scenes) => @scenes[scenes.trailing_zeros()].lingers.add(hold)
  }
}

pub fn Holds.add(edit self, other: Holds) {
  @count += other.count
  @ticks += other.ticks
  @longest = max(@longest, other.longest)
}
