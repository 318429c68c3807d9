// The ride files that the commands' tests share.
import ../samples { bride, jamming, two_room_text }

// The two rooms, with three cars and some slow parties. `with_tool` saves it as the file `small`.
pub fn small_ride() -> Text {
  two_room_text("{bride}\ncars 3\nboard 5 to 9\nslow 10% 30\nhours 0.1")
}

// The ride that jams, with a car fewer and gaps in its crowd, so that only some evenings do.
pub fn sometimes_jamming() -> Text {
  jamming.replace("cars 6", "cars 5").replace("board 1", "board 1 to 14\nempty 50%\nhours 0.02")
}

// Four rooms, with two ghosts. It still needs a number of cars, and one of the two crowds below.
pub const house = """
  plan
  ###############
  #......#......#
  #......+......#
  #......#......#
  ##+#########+##
  #......#......#
  #......+......#
  #......#......#
  ###############
  end
  station 4,2
  path 12,2 look at 13,1
  path 12,6
  path 2,6 look at 1,7
  path 2,2
  path 4,2
  scene Bride ghost 13,1 cue 9,2 play 2 reset 4
  scene Hound ghost 1,7 cue 5,6 play 2 reset 4
  speed 1
  gap 2
  """

pub const steady = "seats 1\nboard 3\nhours 0.05"
pub const varied = "seats 4\nboard 2 to 5\nslow 10% 5 to 20\nempty 20%\nhours 0.1"

// The same house, with no wall to hide the Bride from the station.
pub fn open_house() -> Text {
  house
    .replace(
      "#......#......#\n#......+......#\n#......#......#\n##+",
      "#.............#\n#.............#\n#......#......#\n##+",
    )
    .replace("path 12,2", "path 5,2 look left\npath 12,2")
}

// The house, with these endings for its five paths.
pub fn house_with(endings: [Str]) -> Text {
  var lines = house.lines().map(line => "{line}")
  first = lines.find_where(line => line.starts_with("path")) else panic("the house has paths")
  for index, ending in endings { lines[first + index].add(" {ending}") }
  lines.join("\n")
}

pub fn creeping_house() -> Text { house_with(["speed 0.5", "speed 2", "", "speed 2", ""]) }

// Its first path takes 100 seconds for each metre.
pub fn crawling_ride(metres: Int) -> Text {
  plan = "plan\n{"{".".repeat(40)}\n".repeat(3)}end"
  paths = "path {metres},0 speed 0.01\npath {metres},2\npath 0,2\npath 0,0"
  "{plan}\nstation 0,0\n{paths}\ncars 1\nseats 1\nspeed 10\ngap 2\nboard 3"
}

// The Imp is behind the door at 5,1.
pub fn imp_ride(cue: Str, settings: Str) -> Text {
  """
    plan
    .....#.....
    .....+.....
    .....#.....
    .###.#####.
    ...........
    end
    station 0,1
    path 10,1
    path 10,4
    path 0,4
    path 0,1
    scene Imp ghost 9,0 cue {cue} play 2 reset 4
    cars 1
    seats 4
    gap 2
    hours 0.05
    {settings}
    """
}

// The Imp leaps as its door opens. That door would also show the Bat, which is slow to reset.
pub fn imp_and_bat(settings: Str) -> Text {
  bat = "scene Bat ghost 10,0 cue 10,4 play 0.1 reset 25"
  imp_ride("4,1", "speed 1\n{settings}\n{bat}")
    .replace("path 10,4", "path 10,2\npath 10,4 look north")
}

// A loop of 14 metres, with these endings for its first two paths.
pub fn small_loop(first: Str, second: Str, turn: Int) -> Text {
  paths = "path 0,2 {first}\npath 5,2 {second}\npath 5,0\npath 0,0"
  settings = "cars 1\nseats 1\nspeed 1\ngap 2\nboard 5\nturn {turn}"
  "plan\n{"......\n".repeat(3)}end\nstation 0,0\n{paths}\n{settings}"
}
