// When doors begin to open for a car, and which of them its riders can count on to see a leap.
// NOTES.md's rule for opening doors is kept here. All that the engines add is to make riders wait
// for the doors that `Openings.awaited` gives.
import ./plan { Mask, bit }
import ./survey { Survey }

pub type Openings {
  survey: read Survey,
  pub readonly needs: [Mask],      // For each position, the doors that a car there is in.
  pub readonly calls: List<Mask>,  // For each position, the doors that a car there asks for.
}

// A car calls each door one swing before it would be in it. But riders wait a step short of a cue
// for the doors that show its ghost, so those are called from there, even if that's a step sooner.
pub fn Openings.of(survey: Survey, needs: [Mask], swing_ticks: Int, cues: [Int]) -> Openings {
  var calls = List.filled_by(needs.size, at => doors_coming_up(needs, at, swing_ticks))
  for scene, cue in cues {
    coming_up = doors_coming_up(needs, cue, swing_ticks)
    calls[before(needs.size, cue)] |= doors_to_await(survey, scene, cue, needs[cue], coming_up)
  }

  Openings { survey, needs, calls }
}

// The doors that a car is in now, or will be in within this many steps.
fn doors_coming_up(needs: [Mask], at: Int, steps: Int) -> Mask {
  var doors: Mask = 0
  for ahead in 0..=min(steps, needs.size) { doors |= needs[(at + ahead) % needs.size] }
  doors
}

fn before(lap: Int, at: Int) -> Int { (at - 1).floor_mod(lap) }

// The doors that a car has called by the time it gets here, and still calls. That leaves out any
// that's closing behind it.
fn Openings.begun(self, at: Int) -> Mask { @calls[before(@calls.size, at)] & @calls[at] }

// Says whether riders are sure to see a scene from this position, which is at its cue or after.
pub fn Openings.is_sure_to_show(self, scene: Int, cue: Int, at: Int) -> Bool {
  // Only a leap that begins through an opening door counts on such doors. Any other counts on just
  // those that the car is in, so it never has its riders wait for one.
  needs_opening_door = not @survey.shows(cue, scene, @needs[cue])
  @survey.shows(at, scene, if needs_opening_door { @begun(at) } else { @needs[at] })
}

// The doors that have to be opening or open before riders may come here, to see this scene.
pub fn Openings.awaited(self, scene: Int, at: Int) -> Mask {
  doors_to_await(@survey, scene, at, @needs[at], @begun(at))
}

// Returns those of the `called` doors that riders here depend on to see a scene. They depend on
// none if the doors that their car is in will do.
fn doors_to_await(survey: Survey, scene: Int, at: Int, needs: Mask, called: Mask) -> Mask {
  if survey.shows(at, scene, needs) { return 0 }
  var doors: Mask = 0
  for veil in survey.views[survey.usual[at]].veils {
    if veil.scenes & bit(scene) != 0 and veil.doors & ~called == 0 { doors |= veil.doors }
  }

  doors & ~needs
}
