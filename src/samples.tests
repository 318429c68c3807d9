// Rides that several modules' tests share.
import ./chart { Chart }
import ./ride { Ride }

// A lap is 280 positions. It goes from the station through door 0 at position 40, along a room that
// has a ghost at its far end, and back through door 1.
const two_rooms = """
  plan
  ################
  #.....#........#
  #.....+........#
  #.....#........#
  #.....######.###
  #.....#........#
  #.....+........#
  #.....#........#
  ################
  end
  station 2,2
  path 12,2
  path 12,6
  path 2,6
  path 2,2
  seats 2
  speed 1
  gap 2
  """

pub const bride = "scene Bride ghost 14,2 cue 9,2 play 2 reset 5"

pub fn two_room_text(lines: Str) -> Text { "{lines}\n{two_rooms}" }

pub fn two_room_chart(lines: Str) -> Chart { Chart.of(Ride.parse(two_room_text(lines))) }
