// What `pace` is asked to try. A list is written as in 0,18-21,24.5, and its values are read as a
// ride file's are.
import ./figures { seconds }
import ./ride { Number, scaled }

// In both, the values are in rising order, with no repeats.
pub data Fleets { cars: List<Int> }
pub data Intervals { ticks: List<Int> }

pub Fleets is Shown {
  fn text(self) -> Text { @cars.map(cars => "{cars}").join(",") }
}

pub Fleets is FromText {
  misfit = "must list whole numbers from 1 to 10000, or rising ranges of them, as in 4,6-8"

  fn read(text: Str) -> Fleets? { Fleets { cars: try read_list(text, :count) } }
}

pub Intervals is Shown {
  fn text(self) -> Text { @ticks.map(ticks => seconds(ticks)).join(",") }
}

pub Intervals is FromText {
  misfit =
    "must list seconds from 0 to 3600 in tenths, or rising ranges of them, as in 0,18-21,24.5"

  fn read(text: Str) -> Intervals? { Intervals { ticks: try read_list(text, :interval) } }
}

fn read_list(text: Str, kind: Number) -> List<Int>? {
  one = 10.pow(kind.places)
  var values = Set<Int>()
  for item in text.split(',') {
    (start, end) = item.cut('-')
    (first, last) = (try kind.read(start), try kind.read(end else start))
    if last < first { return none }
    for value in first..=last by one { _ = values.add(value) }
  }

  values.keys().sorted()
}

// The longest mean ride that will do.
pub data MeanRide { ticks: Int }

pub MeanRide is Shown {
  fn text(self) -> Text { seconds(@ticks) }
}

pub MeanRide is FromText {
  misfit = "must be seconds in tenths, from 0.1 up"

  fn read(text: Str) -> MeanRide? {
    ticks = try scaled(text, 1)
    if ticks >= 1 { MeanRide { ticks } } else { none }
  }
}
