import random
import ../plan { bit }
import ../samples { bride, random_chart, two_room_chart }

test "a scene is the party's own from its hold to its cue, and a door is open while it's in it" {
  chart = two_room_chart("{bride}\ncars 2\nboard 5")
  given = givens(chart)
  usual = [20, 21, 69, 70].map(at => Outlook.at(chart, at, given[at]).usual)
  expect usual == [[Glimpse { scene: 0, doors: 1 }], [], [], [Glimpse { scene: 0, doors: 0 }]]
  expect glimpses(chart.views[chart.posts[35].view], Givens { ..given[35], booked: 0 })
    == [Glimpse { scene: 0, doors: 0 }]
}

fn scenes_of(list: [Glimpse]) -> Mask {
  var scenes: Mask = 0
  for glimpse in list { scenes |= bit(glimpse.scene) }
  scenes
}

test "glimpses show what the views do, at each step of a turn" (seed: u32) {
  chart = random_chart(seed)
  var rng = random.new(seed)
  for at, given in givens(chart) {
    outlook = Outlook.at(chart, at, given)
    ajar = rng.next() | given.open
    var current = copy outlook.usual
    for level in 0..=outlook.levels {
      for edge in outlook.edges.filter(edge => edge.level == level) {
        if edge.appears {
          current.push(edge.glimpse)
        } else {
          current.retain(glimpse => glimpse != edge.glimpse)
        }
      }

      view = if level == 0 { chart.posts[at].view } else { chart.turns[at][level - 1].view }
      expect scenes_of(current.filter(glimpse => glimpse.doors & ~ajar == 0))
        == chart.views[view].scenes(ajar) & ~given.booked
    }
  }
}
