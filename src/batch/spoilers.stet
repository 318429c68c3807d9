// Counts the parties that see one scene's ghost out before their turn, in every lane.
import ../tally { SceneTally, When }
import ./lanes { Census, Lanes, any_of, both, either, lowest_lane, no_lanes, without }
import ./wire { when_moved }
import ./wiring { Prop }

pub type Spoilers {
  // For each section of the scene's approach, whether it has a party for whom the scene is spoiled.
  // It's empty until there's one, so that a scene that's well hidden costs nothing.
  known: List<Lanes> = [],
  count: Int = 0,
  first: (Int, Int)? = none,  // The lowest lane that had one, and the tick of its first.
}

pub fn Spoilers.new() -> Spoilers { Spoilers {} }

// Call this once the scene's cells are up to date, in every tick from the first that spoils it.
pub inline fn Spoilers.count(
  edit self,
  prop: Prop,
  out: Lanes,
  wires: [Lanes],
  cells: [Lanes],
  taps: [Lanes],
  now: Int,
) {
  if @known.is_empty() { @known = List.filled(prop.approach.size, no_lanes) }
  var census = Census.new(), anywhere = no_lanes, entering = no_lanes
  for index, section in prop.approach {
    eyes = prop.early_eyes[section.first_eye..section.end_eye]
    seeing = any_of(eyes, eye => both(cells[eye.span.first_cell], wires[when_moved(eye.line)]))
    (before, leaving) = (@known[index], taps[section.leave])
    known = either(without(before, leaving), entering)
    spoiled = without(both(seeing, out), known)
    @known[index] = either(known, spoiled)
    entering = both(before, leaving)
    census.add(spoiled)
    anywhere = either(anywhere, spoiled)
  }

  @count += census.total()
  if @first is some((0, _)) { return }
  if lowest_lane(anywhere) is some(lane) and lane < (@first?.0 else lane + 1) {
    @first = (lane, now)
  }
}

pub fn Spoilers.report(self, edit tally: SceneTally, first_evening: Int) {
  tally.spoiled = @count
  tally.first_spoiled = @first.map(((lane, tick)) => When { evening: first_evening + lane, tick })
}
