// Draws a ride for the terminal.
import unicode
import ./chart { Chart }
import ./elapsed { Elapsed }
import ./figures { describe, metres, names, seconds }
import ./plan { Mask, Square, bit }
import ./ride { full_turn }
import ./sight { every_door }
import ./single/evening { Evening, Snapshot, outcome }
import ./single/house { Doors, Scenes }

// The plan, where each scene is staged, and what can be seen along the track.
pub fn map(chart: Chart) -> Text {
  var canvas = Canvas.of(chart, Doors.new(0))
  for staging in chart.stagings { canvas.put(square_at(chart, staging.hold), '!') }
  for staging in chart.stagings { canvas.put(square_at(chart, staging.cue), '*') }
  canvas.put(chart.ride.station, '@')
  """
    {canvas.text()}@ station  ! hold  * cue  + door  . track  A-Z ghost

    A lap is {metres(chart.track.length_mm)} m, and takes {seconds(chart.posts.size)} s without a stop.

    {staging_table(chart)}
    {sight_table(chart)}
    """
}

fn staging_table(chart: Chart) -> Text {
  var rows: List<List<Text>> = [["Scene", "Hold", "Cue", "In view until", "For (s)", "Plays (s)"]]
  for index, staging in chart.stagings {
    scene = chart.ride.scenes[index]
    rows.push([
      scene.name,
      place(chart, staging.hold),
      place(chart, staging.cue),
      place(chart, staging.linger),
      seconds(staging.linger - staging.cue + 1),
      seconds(scene.play_ticks),
    ])
  }

  unicode.format_table(rows, [:left, :left, :left, :left, :right, :right])
}

// Has a row for each length of track from which the same scenes can be seen.
fn sight_table(chart: Chart) -> Text {
  seen = chart.posts.map(post => {
    view = chart.views[post.view]
    (view.clear, view.scenes(every_door) & ~view.clear)
  })

  var rows: List<List<Text>> = [["From", "To", "Sees", "Through open doors"]], first = 0
  for at, (clear, veiled) in seen {
    if seen.get(at + 1) == seen[at] { continue }
    if clear | veiled != 0 {
      rows.push([place(chart, first), place(chart, at), names(chart, clear), names(chart, veiled)])
    }

    first = at + 1
  }

  unicode.format_table(rows, [])
}

// The cars, doors and scenes as they are once this tick has run.
pub fn moment(chart: Chart, seed: Int, number: Int, time: Elapsed) -> Text {
  var evening = Evening.new(chart, seed, number)
  evening.run_until(time.tick + 1)
  if evening.now <= time.tick {
    return "Evening {number} ended at {Elapsed { tick: evening.now - 1 }}.\n"
  }

  cars = evening.snapshots()
  var canvas = Canvas.of(chart, evening.stage.doors)
  canvas.put(chart.ride.station, '@')
  for car in cars { canvas.put(square_at(chart, car.position), car_symbol(car)) }

  // A jam is only found once all else has come to rest, some time after the cars.
  is_jammed = outcome(chart, seed, number).first_jam is some(jam) and jam.when.tick <= time.tick
  """
    Evening {number} at {time}{if is_jammed { ", jammed" } else { "" }}

    {canvas.text()}^>v< riders, as they face  o empty car  + shut  / swinging  _ open

    {car_table(chart, cars)}
    {state_table(chart, evening.stage.scenes)}
    """
}

fn car_symbol(car: Snapshot) -> u8 {
  quarter = full_turn / 4
  if car.riders == 0 { 'o' } else { "^>v<"[(car.heading + quarter / 2) / quarter % 4] }
}

fn car_table(chart: Chart, cars: [Snapshot]) -> Text {
  var rows: List<List<Text>> = [["Car", "Riders", "Faces", "At", "Sees", "Held"]]
  for index, car in cars {
    rows.push([
      "{index + 1}",
      "{car.riders}",
      "{car.heading / 10}",
      place(chart, car.position),
      names(chart, car.sees),
      car.held_by.map(cause => describe(chart, cause)) else "-",
    ])
  }

  unicode.format_table(rows, [:right, :right, :right])
}

fn state_table(chart: Chart, scenes: Scenes) -> Text {
  states = [
    ("ready", ~scenes.unready()),
    ("booked", scenes.booked),
    ("playing", scenes.playing),
    ("spent", scenes.spent),
    ("resetting", scenes.resetting),
  ]

  var rows: List<List<Text>> = [["State", "Scenes"]]
  for (state, mask) in states { rows.push([state, names(chart, mask)]) }
  unicode.format_table(rows, [])
}

fn square_at(chart: Chart, position: Int) -> Square { chart.track.spots[position].point.square() }

// Gives a position's square, and how far along the track it is.
fn place(chart: Chart, position: Int) -> Text {
  along = chart.track.spots[position].along_mm
  "{square_at(chart, position).label()} ({metres(along)} m)"
}

type Canvas { rows: List<List<u8>> }

// Starts with the walls, doors, track and ghosts.
fn Canvas.of(chart: Chart, doors: Doors) -> Canvas {
  var canvas = Canvas { rows: chart.ride.plan.rows.map(row => List.filled(row.size, u8(' '))) }
  for spot in chart.track.spots { canvas.put(spot.point.square(), '.') }
  for row, tiles in chart.ride.plan.rows {
    for column, tile in tiles {
      match tile {
        :wall => canvas.put(Square { column, row }, '#')
        :door(door) => canvas.put(Square { column, row }, door_symbol(doors, bit(door)))
        :floor => {}
      }
    }
  }

  for scene in chart.ride.scenes {
    initial: u8 = if scene.name[0].is_letter() { scene.name[0].upper_ascii() } else { 'G' }
    for square in scene.ghost { canvas.put(square, initial) }
  }

  canvas
}

fn door_symbol(doors: Doors, door: Mask) -> u8 {
  if doors.open & door != 0 { '_' } else if doors.ajar() & door != 0 { '/' } else { '+' }
}

fn Canvas.put(edit self, square: Square, symbol: u8) { @rows[square.row][square.column] = symbol }

// Adds rulers, so that a designer can read off a square's column and row.
fn Canvas.text(self) -> Text {
  width = @rows.map(row => row.size).max() else 0
  margin = "{@rows.size - 1}".size
  var ruler = " ".repeat(margin + 1)
  for column in 0..width by 5 { ruler.add("{column}".pad_end(5)) }
  var text = "{ruler.trim_end()}\n"
  for number, row in @rows {
    text.add("{"{number}".pad_start(margin)} {row.trim_end().utf8_lossy()}\n")
  }

  text
}
