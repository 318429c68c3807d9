// What can be seen from one place, as bit masks. All geometry is done here, ahead of time, so that
// an evening only needs ANDs and ORs.
import ./plan { Mask, Point, bit, has, is_within, within_by_bits }
import ./ride { Ride, full_turn }
import ./track { bearing, turn_between }

// Scenes that show when all of these doors are ajar.
pub data Veil { doors: Mask, scenes: Mask }

// The clear scenes show whatever the doors do. Most views have no veils.
pub data View { clear: Mask, veils: List<Veil> }

pub const every_door: Mask = u64.max_value()

// Returns the doors that make any difference to what shows.
pub inline fn View.doors(self) -> Mask {
  claim every veil in @veils { is_within(veil.doors, result) }

  var doors: Mask = 0
  for veil in @veils { doors |= veil.doors }

  doors
}

// Returns the scenes that show while these doors are ajar and the rest are shut.
pub inline fn View.scenes(self, ajar: Mask) -> Mask {
  claim every scene in 0..64 { has(result, scene) == @has_in_sight(scene, ajar) }

  var scenes = @clear
  for veil in @veils {
    if veil.doors & ~ajar == 0 { scenes |= veil.scenes }
  }

  scenes
}

pub spec fn View.has_in_sight(self, scene: Int, ajar: Mask) -> Bool {
  has(@clear, scene) or any veil in @veils { shows(veil, ajar, scene) }
}

pub spec fn shows(veil: Veil, ajar: Mask, scene: Int) -> Bool {
  has(veil.scenes, scene) and veil.doors & ajar == veil.doors
}

pub proof fn more_doors_show_more(view: View, fewer: Mask, more: Mask) {
  require is_within(fewer & view.doors(), more)
  claim is_within(view.scenes(fewer), view.scenes(more))
}

pub proof fn only_its_doors_matter(view: View, before: Mask, after: Mask) {
  require (before ^ after) & view.doors() == 0
  claim view.scenes(before) == view.scenes(after)
}

// A line from an eye to one square of a ghost, with no wall in the way.
pub data Sightline { scene: Int, doors: Mask, bearing: Int }

// `reached` has the doors that the track reaches. The others never open, so they count as walls.
pub fn sightlines(ride: Ride, reached: Mask, eye: Point) -> List<Sightline> {
  var lines = List<Sightline>()
  for index, scene in ride.scenes {
    for square in scene.ghost {
      doors = ride.plan.doors_between(eye, square.centre()) else continue
      if doors & ~reached != 0 { continue }
      lines.push(Sightline { scene: index, doors, bearing: bearing(eye, square.centre()) })
    }
  }

  lines
}

pub fn View.facing(lines: [Sightline], heading: Int, field_of_view: Int) -> View {
  var view = View { clear: 0, veils: [] }
  for line in lines {
    if 2 * turn_between(heading, line.bearing).abs() > field_of_view { continue }
    if line.doors == 0 {
      view.clear |= bit(line.scene)
    } else if view.veils.find_where(veil => veil.doors == line.doors) is some(at) {
      view.veils[at].scenes |= bit(line.scene)
    } else {
      view.veils.push(Veil { doors: line.doors, scenes: bit(line.scene) })
    }
  }

  view
}

// Returns the headings, one for each tick, of the shortest turn that takes every scene out of view
// without bringing another into it. It's empty if there's no such turn, or no need for one.
pub fn turn_away(ride: Ride, lines: [Sightline], heading: Int) -> List<Int> {
  at_first = View.facing(lines, heading, ride.field_of_view).scenes(every_door)
  if at_first == 0 { return [] }
  clockwise = sweep(ride, lines, heading, ride.turn_per_tick, at_first)
  other_way = sweep(ride, lines, heading, -ride.turn_per_tick, at_first)
  if clockwise.is_empty() or 0 < other_way.size < clockwise.size { other_way } else { clockwise }
}

fn sweep(ride: Ride, lines: [Sightline], from: Int, step: Int, allowed: Mask) -> List<Int> {
  var headings = List<Int>()
  for ticks in 1..=(full_turn / 2).ceil_div(ride.turn_per_tick) {
    heading = (from + ticks * step).floor_mod(full_turn)
    headings.push(heading)
    seen = View.facing(lines, heading, ride.field_of_view).scenes(every_door)
    if seen == 0 { return headings }
    if seen & ~allowed != 0 { break }
  }

  []
}
