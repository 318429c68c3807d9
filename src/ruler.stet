// Measures how far along the track each position is. A step is as long as its path's speed allows.

// Paths in a row that have the same speed.
pub data Stretch { length_mm: Int, mm_per_tick: Int }

pub fn Stretch.steps(self) -> Int { @length_mm.ceil_div(@mm_per_tick) }

// Takes the length and the speed of each path, from the station round to the station.
pub fn stretches_of(lengths: [Int], speeds: [Int]) -> List<Stretch> {
  var stretches = List<Stretch>()
  for index, mm_per_tick in speeds {
    if stretches.last()?.mm_per_tick != mm_per_tick {
      stretches.push(Stretch { length_mm: 0, mm_per_tick })
    }

    stretches[stretches.size - 1].length_mm += lengths[index]
  }

  stretches
}

// An exact distance from the station, which is seldom a whole number of millimetres.
pub type Mark { parts: Int, parts_per_mm: Int }

pub fn Mark.whole_mm(self) -> Int { @parts / @parts_per_mm }

// Returns one for each position.
pub fn marks_of(stretches: [Stretch]) -> List<Mark> {
  var marks = List<Mark>(), start_mm = 0
  for stretch in stretches {
    steps = stretch.steps()
    for step in 0..steps {
      marks.push(Mark { parts: start_mm * steps + step * stretch.length_mm, parts_per_mm: steps })
    }

    start_mm += stretch.length_mm
  }

  marks
}
