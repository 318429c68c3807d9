// What riders would see from each track position, as their car passes and as it turns away.
import parallel
import ./plan { Mask, bit }
import ./ride { Ride }
import ./sight { View, sightlines, turn_away }
import ./track { Spot, Track }

// One tick's worth of turning away.
pub data Turn { heading: Int, view: Int }

// A view is given by its index in `views`.
pub data Survey {
  views: List<View>,        // No two are equal.
  usual: List<Int>,         // For each position, the view from a car that hasn't turned away.
  turns: List<List<Turn>>,  // For each position, how a held car turns away.
}

// `needs` has the doors that a car is in at each position. No other door ever opens.
pub fn Survey.of(ride: Ride, track: Track, needs: [Mask]) -> Survey {
  var reached: Mask = 0
  for doors in needs { reached |= doors }
  found = parallel.map(track.spots, spot => views_from(ride, reached, spot))
  var numbers = Map<View, Int>(), usual = List<Int>(), turns = List<List<Turn>>()
  for at, (passing, turned) in found {
    usual.push(number_of(edit numbers, passing))
    turns.push([])
    for (heading, view) in turned {
      turns[at].push(Turn { heading, view: number_of(edit numbers, view) })
    }
  }

  Survey { views: numbers.keys(), usual, turns }
}

// Says whether riders who pass this position see the scene, while just these doors are ajar.
pub fn Survey.shows(self, at: Int, scene: Int, ajar: Mask) -> Bool {
  @views[@usual[at]].scenes(ajar) & bit(scene) != 0
}

// Returns the usual view from a spot, and each heading and view of a car that turns away there.
fn views_from(ride: Ride, reached: Mask, spot: Spot) -> (View, List<(Int, View)>) {
  lines = sightlines(ride, reached, spot.point)
  turned = turn_away(ride, lines, spot.heading)
    .map(heading => (heading, View.facing(lines, heading, ride.field_of_view)))
  (View.facing(lines, spot.heading, ride.field_of_view), turned)
}

fn number_of(edit numbers: Map<View, Int>, view: View) -> Int {
  numbers.get_or_insert(view, numbers.size)
}
