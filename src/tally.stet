// What happened on one evening, or on many added together.
import ./plan { Mask }

// Why a car can't go on. If there are several reasons, the first here is the one that's given.
pub type Obstacle =
  | dispatch  // It has riders, and the last party left the station too lately.
  | car_ahead
  | leap(Mask)   // Its riders would lose sight of these scenes while they play.
  | scene(Mask)  // These scenes aren't ready, or would be seen to reset.
  | door

// A hold is an unbroken time for which an occupied car doesn't move, apart from boarding.
pub data Holds { count: Int = 0, ticks: Int = 0, longest: Int = 0 }

pub data When { evening: Int, tick: Int }

pub data SceneTally {
  leaps: Int = 0,
  spoiled: Int = 0,  // Parties that saw the ghost out before their turn.
  first_spoiled: When? = none,
  waits: Holds = Holds {},
  lingers: Holds = Holds {},
}

// No car could move from this time on, since riders had in view these spent scenes, which cars were
// waiting for. If there are none, the queue for a booked scene went all the way round to the car
// that had booked it.
pub data Jam { when: When, scenes: Mask }

pub data Tally {
  evenings: Int = 0,
  riders: Int = 0,  // Only those who got to the end count, here and in the next three.
  parties: Int = 0,
  ride_ticks: Int = 0,  // The sum of the parties' times, from leaving the station to pulling in.
  longest_ride: Int = 0,
  fewest_riders: Int? = none,
  most_riders: Int = 0,
  dispatches: Holds = Holds {},
  queues: Holds = Holds {},
  doors: Holds = Holds {},
  scenes: List<SceneTally>,
  jams: Int = 0,
  first_jam: Jam? = none,
}

pub fn Tally.new(scenes: Size) -> Tally { Tally { scenes: List.filled(scenes, SceneTally {}) } }

pub fn Tally.add_ride(edit self, riders: Int, ticks: Int) {
  @riders += riders
  @parties += 1
  @ride_ticks += ticks
  @longest_ride = max(@longest_ride, ticks)
}

pub fn Tally.add_hold(edit self, cause: Obstacle, ticks: Int) {
  @holds_for(cause).add(Holds { count: 1, ticks, longest: ticks })
}

// A hold is put down to what first stopped the car, and among scenes, to the first in the file.
pub fn Tally.holds_for(self, cause: Obstacle) -> edit Holds {
  match cause {
    :dispatch => @dispatches
    :car_ahead => @queues
    :door => @doors
    :scene(scenes) => @scenes[scenes.trailing_zeros()].waits
    :leap(scenes) => @scenes[scenes.trailing_zeros()].lingers
  }
}

pub fn Holds.add(edit self, other: Holds) {
  @count += other.count
  @ticks += other.ticks
  @longest = max(@longest, other.longest)
}

// Adds evenings that come after those that are here already.
pub fn Tally.add(edit self, later: Tally) {
  @evenings += later.evenings
  @riders += later.riders
  @parties += later.parties
  @ride_ticks += later.ride_ticks
  @longest_ride = max(@longest_ride, later.longest_ride)
  if later.fewest_riders is some(fewest) {
    @fewest_riders = min(@fewest_riders else fewest, fewest)
  }

  @most_riders = max(@most_riders, later.most_riders)
  @dispatches.add(later.dispatches)
  @queues.add(later.queues)
  @doors.add(later.doors)
  for index, scene in later.scenes { @scenes[index].add(scene) }
  @jams += later.jams
  @first_jam = @first_jam else later.first_jam
}

fn SceneTally.add(edit self, later: SceneTally) {
  @leaps += later.leaps
  @spoiled += later.spoiled
  @first_spoiled = @first_spoiled else later.first_spoiled
  @waits.add(later.waits)
  @lingers.add(later.lingers)
}

pub fn Tally.spoiled(self) -> Int { @scenes.sum(scene => scene.spoiled) }

// In ticks, rounded half up. It's none if no party got to the end.
pub fn Tally.mean_ride(self) -> Int? {
  claim (result is none) == (@parties == 0)
  claim if result is some(mean) and @parties > 0 and @ride_ticks >= 0 {
    (2 * mean - 1) * @parties <= 2 * @ride_ticks < (2 * mean + 1) * @parties
  }

  if @parties == 0 { none } else { (@ride_ticks + @parties / 2) / @parties }
}
