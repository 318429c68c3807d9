// The state of every scene and door, as bit masks, and the rules for changing it.
import ../chart { Post }
import ../plan { Mask, has }
import ../tally { Obstacle }

// A scene goes from ready to booked, playing, spent, resetting and ready again. It's booked from
// when riders pass its hold until they reach its cue, and it's ready if it's in none of the masks.
pub type Scenes {
  pub readonly booked: Mask = 0,
  pub readonly playing: Mask = 0,
  pub readonly spent: Mask = 0,
  pub readonly resetting: Mask = 0,
}
  // No scene is in two states at once.
  claim @booked & (@playing | @spent | @resetting) == 0
  claim @playing & (@spent | @resetting) == 0
  claim @spent & @resetting == 0

pub fn Scenes.all_ready() -> Scenes { Scenes {} }

pub fn Scenes.unready(self) -> Mask { @booked | @playing | @spent | @resetting }

// The scenes whose ghost has left its hiding place, and not begun to go back.
pub fn Scenes.out(self) -> Mask { @playing | @spent }

pub fn Scenes.differences(self, other: Scenes) -> Mask {
  (@booked ^ other.booked)
    | (@playing ^ other.playing)
    | (@spent ^ other.spent)
    | (@resetting ^ other.resetting)
}

pub fn Scenes.book(edit self, scenes: Mask) {
  require scenes & @unready() == 0
  claim @resetting == old @resetting and @playing == old @playing

  @booked |= scenes
}

pub fn Scenes.play(edit self, scenes: Mask) {
  require scenes & ~@booked == 0
  claim @resetting == old @resetting and @playing == old @playing | scenes

  @booked &= ~scenes
  @playing |= scenes
}

// Ends the play or the reset of each scene whose time is up.
pub fn Scenes.finish(edit self, due: Mask) {
  claim @resetting == old @resetting & ~due and @playing == old @playing & ~due

  @spent |= @playing & due
  @playing &= ~due
  @resetting &= ~due
}

// This is the only way for a reset to begin. Returns the scenes whose reset it began.
pub fn Scenes.begin_resets(edit self, seen: Mask) -> Mask {
  claim every scene in 0..64 {
    has(result, scene) == (has(old @spent, scene) and not has(seen, scene))
  } by bits

  claim @resetting == old @resetting | result and result & seen == 0

  // No scene that's seen starts to creep back, and no leap is cut short.
  claim @resetting & seen == old @resetting & seen
  claim @playing == old @playing

  unseen = @spent & ~seen
  @spent &= seen
  @resetting |= unseen
  unseen
}

// A door goes from shut to opening, open, closing and shut again, and always finishes a swing.
pub type Doors {
  pub readonly opening: Mask = 0,
  pub readonly open: Mask = 0,
  pub readonly closing: Mask = 0,
}
  // No door is in two states at once.
  claim @opening & (@open | @closing) == 0
  claim @open & @closing == 0

pub fn Doors.new(open: Mask) -> Doors { Doors { open } }

// The doors that can be seen through.
pub fn Doors.ajar(self) -> Mask { @opening | @open | @closing }

// The doors that stay ajar for as long as they're called. A closing one may shut and stay shut.
pub fn Doors.opened(self) -> Mask { @opening | @open }

pub fn Doors.differences(self, other: Doors) -> Mask {
  (@opening ^ other.opening) | (@open ^ other.open) | (@closing ^ other.closing)
}

pub fn Doors.finish(edit self, due: Mask) {
  claim @open == old @open | (old @opening & due)
  claim @opening == old @opening & ~due and @closing == old @closing & ~due

  @open |= @opening & due
  @opening &= ~due
  @closing &= ~due
}

pub fn Doors.begin_opening(edit self, doors: Mask) {
  require doors & @ajar() == 0
  claim @open == old @open and @closing == old @closing and @opening == old @opening | doors

  @opening |= doors
}

// Returns the doors that began to close.
pub fn Doors.begin_closing(edit self, called: Mask) -> Mask {
  // A door stays open for as long as any car calls it.
  claim @open & called == old @open & called
  claim @closing & called == old @closing & called
  claim result & called == 0 and @ajar() == (old self).ajar()

  unwanted = @open & ~called
  @open &= called
  @closing |= unwanted
  unwanted
}

// What stops a car from going from one position to the next, apart from other cars and the dispatch
// interval. `watching` has the scenes that are playing for its riders, and `would_see` those that
// they'd see if it went.
pub inline fn obstacle(
  scenes: Scenes,
  doors: Doors,
  here: Post,
  next: Post,
  has_riders: Bool,
  watching: Mask,
  would_see: Mask,
) -> Obstacle? {
  claim (result is none) == every i in 0..64 {
    not (has(here.lingers, i) and has(watching, i))
      and not (has(here.holds, i) and not is_ready(scenes, i))
      and not (has(would_see, i) and has(scenes.resetting, i))
      and not (has(next.needs, i) and not has(doors.open, i))
      and not (has_riders and has(next.awaits, i) and not has(doors.opening | doors.open, i))
  } by bits

  // The same, of whole masks.
  claim (result is none)
    == (here.lingers & watching == 0
      and here.holds & scenes.unready() == 0
      and would_see & scenes.resetting == 0
      and next.needs & ~doors.open == 0
      and (not has_riders or next.awaits & ~doors.opened() == 0))

  leaping = here.lingers & watching
  if leaping != 0 { return :leap(leaping) }
  awaited = (here.holds & scenes.unready()) | (would_see & scenes.resetting)
  if awaited != 0 { return :scene(awaited) }
  if next.needs & ~doors.open != 0 { return :door }
  if has_riders and next.awaits & ~doors.opened() != 0 { return :door }
  none
}

spec fn is_ready(scenes: Scenes, scene: Int) -> Bool {
  not has(scenes.booked, scene)
    and not has(scenes.playing, scene)
    and not has(scenes.spent, scene)
    and not has(scenes.resetting, scene)
}
