// Breaks views into their smallest parts, leaving out those that can make no difference. A circuit
// has work to do for each part in every tick, so the fewer the better.
import ./chart { Chart }
import ./plan { Mask, bit, each_bit }
import ./sight { View }

// The scene shows while all of these doors are ajar.
pub data Glimpse { scene: Int, doors: Mask }

// Says whether the other's scene shows whenever it does.
pub fn Glimpse.covers(self, other: Glimpse) -> Bool {
  @scene == other.scene and @doors & ~other.doors == 0
}

// What's certain while a party is at some position.
pub data Givens {
  open: Mask,    // The doors that its car is in.
  shut: Mask,    // The doors that the track doesn't reach.
  booked: Mask,  // Its own scenes, which can't be out or resetting.
}

// Returns them for each position.
pub fn givens(chart: Chart) -> List<Givens> {
  var reached: Mask = 0, booked: Mask = 0, found = List<Givens>()
  for post in chart.posts { reached |= post.needs }
  for post in chart.posts {
    booked &= ~post.cues
    found.push(Givens { open: post.needs, shut: ~reached, booked })
    booked |= post.holds
  }

  found
}

// Returns them in order of scene. None covers another.
pub fn glimpses(view: View, given: Givens) -> List<Glimpse> {
  var found = List<Glimpse>()
  each_bit(view.clear & ~given.booked, scene => found.push(Glimpse { scene, doors: 0 }))
  for veil in view.veils {
    if veil.doors & given.shut != 0 { continue }
    each_bit(veil.scenes & ~given.booked, scene => {
      glimpse = Glimpse { scene, doors: veil.doors & ~given.open }
      if not found.any(other => other.covers(glimpse)) {
        found.retain(other => not glimpse.covers(other))
        found.push(glimpse)
      }
    })
  }

  found.sort_by(glimpse => (glimpse.scene, glimpse.doors))
  found
}

pub fn scenes_of(list: [Glimpse]) -> Mask {
  var scenes: Mask = 0
  for glimpse in list { scenes |= bit(glimpse.scene) }
  scenes
}

// A glimpse that comes or goes as a car turns from `level - 1` ticks' worth to `level`.
pub data Edge { level: Int, glimpse: Glimpse, appears: Bool }

// What a party can see from one position. It never turns if there's nothing to turn from.
pub data Outlook { usual: List<Glimpse>, levels: Int, edges: List<Edge> }

pub fn Outlook.at(chart: Chart, position: Int, given: Givens) -> Outlook {
  var view = chart.posts[position].view
  usual = glimpses(chart.views[view], given)
  if usual.is_empty() { return Outlook { usual, levels: 0, edges: [] } }
  var before = copy usual, edges = List<Edge>()
  for index, turn in chart.turns[position] {
    if replace(edit view, turn.view) == turn.view { continue }
    after = glimpses(chart.views[view], given)
    for glimpse in before {
      if not after.has(glimpse) {
        edges.push(Edge { level: index + 1, glimpse, appears: false })
      }
    }

    for glimpse in after {
      if not before.has(glimpse) {
        edges.push(Edge { level: index + 1, glimpse, appears: true })
      }
    }

    before = after
  }

  Outlook { usual, levels: chart.turns[position].size, edges }
}
