// Says where a batch looks for the car that's in the way of one at each position.
//
// Where the gap stays the same, that can only be a car that's still, just a gap ahead. Where it
// shrinks, there's always room for a step. Where it grows, which is on the way into a slower
// stretch, it can be a car at any of several positions, even one that's moving. Such a position is
// a squeeze.
import ./chart { Chart }

// A car here can't go on while there's one from `first` to `last`. Those may be in the next lap.
pub data Squeeze { position: u32, first: u32, last: u32 }

// The cars to look at are in a list of slots. There's one for each position, then one for each in
// the first gap of the next lap, and then one for each squeeze.
pub data Lookahead {
  slots: List<u32>,       // The slot that each position looks at.
  followers: List<u32?>,  // For each position, the one that a car standing there stops a car at.
  squeezes: List<Squeeze>,
}

pub fn Lookahead.of(chart: Chart) -> Lookahead {
  lap = chart.posts.size
  var slots = List<u32>(), followers = List<u32?>.filled(lap, none), squeezes = List<Squeeze>()
  for at, post in chart.posts {
    (first, last) = (at + post.gap, at + chart.reach(at))
    if first < last {
      slots.push(u32(lap + chart.posts[0].gap + squeezes.size))
      squeezes.push(Squeeze { position: u32(at), first: u32(first), last: u32(last) })
    } else {
      slots.push(u32(last))
      if first == last {
        followers[if last < lap { last } else { last - lap }] = u32(at)
      }
    }
  }

  Lookahead { slots, followers, squeezes }
}
