// Breaks views into their smallest parts, leaving out those that can make no difference. A circuit
// has work to do for each part in every tick, so the fewer the better.
import ../chart { Chart }
import ../plan { Index, Mask, bits_of, has, is_within }
import ../sight { View, shows }

// The scene shows while all of these doors are ajar.
pub data Glimpse { scene: Index, doors: Mask }

// Says whether the other's scene shows whenever it does.
pub fn Glimpse.covers(self, other: Glimpse) -> Bool {
  @scene == other.scene and @doors & ~other.doors == 0
}

// What's certain while a party is at some position.
pub data Givens {
  open: Mask,    // The doors that its car is in.
  booked: Mask,  // Its own scenes, which can't be out or resetting.
}

pub spec fn Givens.allow(self, ajar: Mask) -> Bool { is_within(@open, ajar) }

// Returns them for each position.
pub fn givens(chart: Chart) -> List<Givens> {
  var booked: Mask = 0, found = List<Givens>()
  for post in chart.posts {
    booked &= ~post.cues
    found.push(Givens { open: post.needs, booked })
    booked |= post.holds
  }

  found
}

pub spec fn any_shows(list: [Glimpse], scene: Index, ajar: Mask) -> Bool {
  any glimpse in list { glimpse.scene == scene and is_within(glimpse.doors, ajar) }
}

// Returns them in order of scene. None covers another.
pub fn glimpses(view: View, given: Givens) -> List<Glimpse> {
  // They show just what the view's masks do, apart from the party's own scenes.
  claim every ajar: Mask {
    every scene: Index {
      if given.allow(ajar) {
        any_shows(result, scene, ajar)
          == (view.has_in_sight(scene, ajar) and not has(given.booked, scene))
      }
    }
  }

  var found = List<Glimpse>()
  add_scenes(edit found, view.clear & ~given.booked, 0)
  for done, veil in view.veils {
    invariant every ajar: Mask {
      every scene: Index {
        is_seen = has(view.clear, scene)
          or any each in view.veils[..done] { shows(each, ajar, scene) }
        if given.allow(ajar) {
          any_shows(found, scene, ajar) == (is_seen and not has(given.booked, scene))
        }
      }
    }

    add_scenes(edit found, veil.scenes & ~given.booked, veil.doors & ~given.open)
  }

  found.sort_by(glimpse => (glimpse.scene, glimpse.doors))

  found
}

fn add_scenes(edit list: List<Glimpse>, scenes: Mask, doors: Mask) {
  claim every ajar: Mask {
    every scene: Index {
      any_shows(list, scene, ajar)
        == (any_shows(old list, scene, ajar) or (has(scenes, scene) and is_within(doors, ajar)))
    }
  }

  indexes = bits_of(scenes)
  for done, index in indexes {
    invariant every ajar: Mask {
      every scene: Index {
        any_shows(list, scene, ajar)
          == (any_shows(old list, scene, ajar)
            or (indexes[..done].has(scene) and is_within(doors, ajar)))
      }
    }

    add(edit list, Glimpse { scene: index, doors })
  }
}

fn add(edit list: List<Glimpse>, glimpse: Glimpse) {
  claim every ajar: Mask {
    every scene: Index {
      any_shows(list, scene, ajar)
        == (any_shows(old list, scene, ajar)
          or (scene == glimpse.scene and is_within(glimpse.doors, ajar)))
    }
  }

  if list.any(other => other.covers(glimpse)) { return }
  list.retain(other => not glimpse.covers(other))
  list.push(glimpse)
}

// A glimpse that comes or goes as a car turns from `level - 1` ticks' worth to `level`.
pub data Edge { level: Int, glimpse: Glimpse, appears: Bool }

// What a party can see from one position. It never turns if there's nothing to turn from.
pub data Outlook { usual: List<Glimpse>, levels: Int, edges: List<Edge> }

pub fn Outlook.at(chart: Chart, position: Int, given: Givens) -> Outlook {
  var view = chart.posts[position].view
  usual = glimpses(chart.views[view], given)
  if usual.is_empty() { return Outlook { usual, levels: 0, edges: [] } }
  var before = copy usual, edges = List<Edge>()
  for index, turn in chart.turns[position] {
    if replace(edit view, turn.view) == turn.view { continue }
    after = glimpses(chart.views[view], given)
    for glimpse in before {
      if not after.has(glimpse) {
        edges.push(Edge { level: index + 1, glimpse, appears: false })
      }
    }

    for glimpse in after {
      if not before.has(glimpse) {
        edges.push(Edge { level: index + 1, glimpse, appears: true })
      }
    }

    before = after
  }

  Outlook { usual, levels: chart.turns[position].size, edges }
}
