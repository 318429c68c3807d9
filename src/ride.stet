// Reads a ride file, whose format is in README.md.
import ./plan { Plan, Square, mask_bits }

// Time moves in ticks of a tenth of a second, and angles are in tenths of a degree.
pub const ticks_per_second = 10
pub const ticks_per_hour = 3600 * ticks_per_second
pub const full_turn = 3600

// Something wrong with a ride, and the line of its file that's to blame if there's just one.
pub data Mistake { line: Int? = none, message: Text }

// Angles go clockwise, and north is the top of the plan.
pub type Look = from_travel(Int) | from_north(Int) | at(Square)

// A leg with no speed of its own has the ride's.
pub data Leg { line: Int, to: Square, look: Look, mm_per_tick: Int? }

pub data Scene {
  line: Int,
  name: Text,
  ghost: List<Square>,
  cue: Square,
  play_ticks: Int,
  reset_ticks: Int,
}

// Both ends are included.
pub data Ticks { least: Int, most: Int }

pub data Boarding {
  seats: Int,
  usual: Ticks,
  slow_per_mille: Int,
  slow_extra: Ticks,
  empty_per_mille: Int,
}

pub data Ride {
  plan: Plan,
  station: Square,
  legs: List<Leg>,
  scenes: List<Scene>,
  cars: Int,
  mm_per_tick: Int,
  gap_mm: Int,
  field_of_view: Int,
  turn_per_tick: Int,
  door_ticks: Int,
  open_ticks: Int,
  dispatch_ticks: Int,  // The least time between two parties leaving the station.
  boarding: Boarding,
}

// Each kind of number is read as a whole count of its last decimal place, which is the unit that
// the simulation uses. For example, hundredths of a metre a second are millimetres a tick.
pub table Number | places: Int | least: Int | most: Int | wanted: Str {
  count          | 0           | 1          | 10_000    | "a whole number from 1 to 10000"
  speed          | 2           | 1          | 1000      | "metres a second, from 0.01 to 10"
  metres         | 3           | 1          | 1_000_000 | "metres, from 0.001 to 1000"
  field          | 1           | 10         | 3600      | "degrees, from 1 to 360"
  bearing        | 1           | 0          | 3600      | "a direction, `at` a square, or degrees from 0 to 360"
  turn_rate      | 0           | 10         | 1800      | "whole degrees a second, from 10 to 1800"
  seconds        | 1           | 1          | 36_000    | "seconds, from 0.1 to 3600"
  interval       | 1           | 0          | 36_000    | "seconds, from 0 to 3600"
  hours          | 2           | 1          | 2400      | "hours, from 0.01 to 24"
  percent        | 1           | 0          | 1000      | "a percentage, from 0 to 100"
}

table Direction | look: Look {
  ahead         | :from_travel(0)
  right         | :from_travel(900)
  back          | :from_travel(1800)
  left          | :from_travel(2700)
  north         | :from_north(0)
  east          | :from_north(900)
  south         | :from_north(1800)
  west          | :from_north(2700)
}

const required = ["plan", "station", "path", "cars", "seats", "speed", "gap", "board"]

pub fn Ride.parse(text: Str) -> Ride {
  lines = without_comments(text.trim_prefix("\u{feff}"))
  var ride = defaults(), given = Set<Text>(), done = 0
  while done < lines.size {
    var line = Line { number: lines[done].number, words: lines[done].text.words().list() }
    done += 1
    if line.words.is_empty() { continue }
    keyword = line.word("a setting")
    if given.has(keyword) and keyword != "path" and keyword != "scene" {
      fail line.mistake("`{keyword}` is given twice")
    }

    given.add(keyword)
    if keyword == "plan" {
      height = lines[done..].find_where(row => row.text.trim() == "end")
        else fail line.mistake("the plan needs a line that says `end`")
      ride.plan = Plan.parse(lines[done..done + height].map(row => row.text)) catch e {
        fail Mistake { line: lines[done + e.row].number, message: e.message }
      }

      done += height + 1
    } else {
      ride.set(keyword, edit line)
    }

    if line.peek() is some(extra) { fail line.mistake("unexpected `{extra}`") }
  }

  for keyword in required {
    if not given.has(keyword) { fail Mistake { message: "`{keyword}` is missing" } }
  }

  ride
}

data Numbered { number: Int, text: Str }

// A comment takes the spaces before it along, and its line too if that's all there is. In a plan,
// those would be floor and a row.
fn without_comments(text: Str) -> List<Numbered> {
  var lines = List<Numbered>()
  for index, line in text.lines() {
    (before, comment) = line.cut_text("//")
    if comment is none {
      lines.push(Numbered { number: index + 1, text: line })
    } else if not before.is_blank() {
      lines.push(Numbered { number: index + 1, text: before.trim_end() })
    }
  }

  lines
}

// The zeros among the required settings are all replaced before a ride is returned.
fn defaults() -> Ride {
  no_time = Ticks { least: 0, most: 0 }
  Ride {
    plan: Plan.empty(),
    station: Square { column: 0, row: 0 },
    legs: [],
    scenes: [],
    cars: 0,
    mm_per_tick: 0,
    gap_mm: 0,
    field_of_view: 1000,
    turn_per_tick: 90,
    door_ticks: ticks_per_second,
    open_ticks: 4 * ticks_per_hour,
    dispatch_ticks: 0,
    boarding: Boarding {
      seats: 0,
      usual: no_time,
      slow_per_mille: 0,
      slow_extra: no_time,
      empty_per_mille: 0,
    },
  }
}

fn Ride.set(edit self, keyword: Str, edit line: Line) {
  match keyword {
    "cars" => @cars = line.read(:count)
    "seats" => @boarding.seats = line.read(:count)
    "speed" => @mm_per_tick = line.read(:speed)
    "gap" => @gap_mm = line.read(:metres)
    "view" => @field_of_view = line.read(:field)
    "turn" => @turn_per_tick = line.read(:turn_rate)
    "door" => @door_ticks = line.read(:seconds)
    "hours" => @open_ticks = line.read(:hours) * ticks_per_hour / 100
    "dispatch" => @dispatch_ticks = line.read(:interval)
    "board" => @boarding.usual = line.ticks()
    "empty" => @boarding.empty_per_mille = line.read(:percent)
    "slow" => {
      @boarding.slow_per_mille = line.read(:percent)
      @boarding.slow_extra = line.ticks()
    }
    "station" => @station = line.square()
    "path" => @legs.push(line.leg())
    "scene" => {
      scene = line.scene()
      if @scenes.size == mask_bits { fail line.mistake("a ride has at most {mask_bits} scenes") }
      if @scenes.any(other => other.name == scene.name) {
        fail line.mistake("there's already a scene called {scene.name}")
      }

      @scenes.push(scene)
    }
    else => fail line.mistake("`{keyword}` isn't a setting")
  }
}

type Line { number: Int, words: List<Str>, used: Size = 0 }

fn Line.mistake(self, message: Str) -> Mistake { Mistake { line: @number, message } }

fn Line.peek(self) -> Str? { @words.get(@used) }

fn Line.word(edit self, wanted: Str) -> Text {
  word = @peek() else fail @mistake("expected {wanted}")
  @used += 1
  word
}

fn Line.accepts(edit self, word: Str) -> Bool {
  is_next = @peek() == word
  if is_next { @used += 1 }
  is_next
}

fn Line.skip(edit self, word: Str) {
  if not @accepts(word) { fail @mistake("expected `{word}`") }
}

fn Line.read(edit self, kind: Number) -> Int {
  word = @word(kind.wanted)
  digits = if kind is :percent { word.trim_suffix("%") } else { word[..] }
  kind.read(digits) else fail @mistake("expected {kind.wanted}, not `{word}`{kind.hint(digits)}")
}

// Gives the limit on decimal places, if this is a number with more. A kind that has none asks for a
// whole number already.
fn Number.hint(self, text: Str) -> Text {
  (whole, some(fraction)) = text.trim_prefix("-").trim_prefix("+").cut('.') else return ""
  is_number = "{whole}{fraction}".bytes.all(byte => byte.is_digit())
  if not is_number or @places == 0 or fraction.size <= @places { return "" }
  ". It may have at most {@places.with_noun("decimal place")}"
}

pub fn Number.read(self, digits: Str) -> Int? {
  value = try scaled(digits, @places)
  if @least <= value <= @most { value } else { none }
}

// Reads a decimal as a count of its last allowed place, so "1.5" with two places is 150.
pub fn scaled(text: Str, places: Int) -> Int? {
  (whole, after_point) = text.cut('.')
  fraction = after_point else ""
  if whole.is_empty() or fraction.size > places { return none }
  Int.of(try "{whole}{fraction.pad_end(places, '0')}".parse_digits(10))
}

// Reads "8" or "8 to 14".
fn Line.ticks(edit self) -> Ticks {
  least = @read(:seconds)
  most = if @accepts("to") { @read(:seconds) } else { least }
  if most < least { fail @mistake("the shorter time has to come first") }
  Ticks { least, most }
}

fn Line.square(edit self) -> Square {
  word = @word("a square, as column,row")
  parse_square(word) else fail @mistake("expected a square, as column,row, not `{word}`")
}

fn parse_square(word: Str) -> Square? {
  (column, row) = word.cut(',')
  Square { column: try coordinate(column), row: try coordinate(try row) }
}

// A u16 keeps the products of millimetres well inside an Int.
fn coordinate(digits: Str) -> Int? { Int(try u16.of(try digits.parse_digits(10))) }

fn Line.leg(edit self) -> Leg {
  to = @square()
  look = if @accepts("look") { @look() } else { Direction.ahead.look }
  Leg { line: @number, to, look, mm_per_tick: if @accepts("speed") { @read(:speed) } else { none } }
}

fn Line.look(edit self) -> Look {
  if @accepts("at") { return :at(@square()) }
  for direction in Direction.all {
    if @accepts(direction.name) { return direction.look }
  }

  :from_north(@read(:bearing))
}

fn Line.scene(edit self) -> Scene {
  name = @word("the scene's name")
  if name.chars.any(c => c.is_unsafe_to_print()) { fail @mistake("the name can't be printed") }
  @skip("ghost")
  var ghost: List<Square> = [@square()]
  while not @accepts("cue") {
    if @peek() is none { fail @mistake("expected `cue`") }
    ghost.push(@square())
  }

  cue = @square()
  @skip("play")
  play_ticks = @read(:seconds)
  @skip("reset")
  Scene { line: @number, name, ghost, cue, play_ticks, reset_ticks: @read(:seconds) }
}
