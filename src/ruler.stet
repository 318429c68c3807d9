// Measures how far along the track each position is. A step is as long as its path's speed allows,
// so the gap takes more positions in some places than in others.

// Paths in a row that have the same speed.
pub data Stretch { length_mm: Int, mm_per_tick: Int }

pub fn Stretch.steps(self) -> Int { @length_mm.ceil_div(@mm_per_tick) }

// Takes the length and the speed of each path, from the station round to the station.
pub fn stretches_of(lengths: [Int], speeds: [Int]) -> List<Stretch> {
  var stretches = List<Stretch>()
  for index, mm_per_tick in speeds {
    if stretches.last()?.mm_per_tick != mm_per_tick {
      stretches.push(Stretch { length_mm: 0, mm_per_tick })
    }

    stretches[stretches.size - 1].length_mm += lengths[index]
  }

  stretches
}

// An exact distance from the station, which is seldom a whole number of millimetres.
pub type Mark { parts: Int, parts_per_mm: Int }

pub fn Mark.whole_mm(self) -> Int { @parts / @parts_per_mm }

fn Mark.is_less_than_past(self, mm: Int, other: Mark) -> Bool {
  (@parts - mm * @parts_per_mm) * other.parts_per_mm < other.parts * @parts_per_mm
}

// Returns one for each position.
pub fn marks_of(stretches: [Stretch]) -> List<Mark> {
  var marks = List<Mark>(), start_mm = 0
  for stretch in stretches {
    steps = stretch.steps()
    for step in 0..steps {
      marks.push(Mark { parts: start_mm * steps + step * stretch.length_mm, parts_per_mm: steps })
    }

    start_mm += stretch.length_mm
  }

  marks
}

// Returns how far it is from each position to the first that's a gap further on, in positions.
pub fn gaps_of(marks: [Mark], lap_mm: Int, gap_mm: Int) -> List<Int> {
  var gaps = List<Int>(), ahead = 0
  for at, mark in marks {
    while marks[ahead % marks.size].is_less_than_past(gap_mm - ahead / marks.size * lap_mm, mark) {
      ahead += 1
    }

    gaps.push(ahead - at)
  }

  gaps
}

// Returns the most cars that have a position to spare, wherever they queue. A queue that fills the
// lap has a car in the first gap, so only those that begin there need be tried.
pub fn room_for_cars(gaps: [Int]) -> Int {
  var room = gaps.size
  for start in 0..=min(gaps[0], gaps.size - 1) {
    var cars = 0, end = start + gaps[start]
    while end < start + gaps.size {
      cars += 1
      end += gaps[end % gaps.size]
    }

    room = min(room, cars)
  }

  room
}
