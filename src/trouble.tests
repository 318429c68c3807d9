// What can go wrong in an evening. Tests count it, to show that their random rides aren't too tame.
import ./tally { Tally }

pub type Trouble =
  | jam
  | spoiled
  | for_dispatch
  | behind_a_car
  | at_a_door
  | before_a_scene
  | to_finish

pub fn Trouble.is_in(self, tally: Tally) -> Bool {
  match self {
    :jam => tally.jams > 0
    :spoiled => tally.spoiled() > 0
    :for_dispatch => tally.dispatches.count > 0
    :behind_a_car => tally.queues.count > 0
    :at_a_door => tally.doors.count > 0
    :before_a_scene => tally.scenes.any(scene => scene.waits.count > 0)
    :to_finish => tally.scenes.any(scene => scene.lingers.count > 0)
  }
}

pub fn Trouble.count_in(self, tallies: [Tally]) -> Int { tallies.count(tally => @is_in(tally)) }

// Each of these kinds has to turn up in at least this many of the tallies.
pub fn expect_trouble(tallies: [Tally], kinds: [Trouble], at_least: Int) {
  expect kinds.filter(kind => kind.count_in(tallies) < at_least) == []
}
