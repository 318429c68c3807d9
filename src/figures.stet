// How figures and names are written, so that every command writes them alike.
import ./chart { Chart }
import ./plan { Mask, bit }
import ./ride { ticks_per_hour, ticks_per_second }
import ./tally { Obstacle }

pub fn seconds(ticks: Int) -> Text { "{ticks / ticks_per_second}.{ticks % ticks_per_second}" }

pub fn metres(mm: Int) -> Text { (F64(mm) / 1000.0).to_fixed(1) }

pub fn tenths(count: Int) -> Text { "{count / 10}.{count % 10}" }

// In tenths of a rider, which is as exactly as it's ever printed or compared.
pub fn riders_per_hour(chart: Chart, riders: Int, evenings: Int) -> Int {
  hours = F64(evenings) * F64(chart.ride.open_ticks) / F64(ticks_per_hour)
  nearest_tenths(F64(riders) / hours)
}

// Rounds as `to_fixed(1)` does, for a number that isn't negative. Multiplying by 10 can turn one
// that's just short of a tie into a tie, so `mul_add` checks that against the exact product.
fn nearest_tenths(number: F64) -> Int {
  rounded = (number * 10.0).round()
  is_too_high = number.mul_add(10.0, 0.5 - rounded) < 0.0
  (rounded.to_int() else panic("a rate is finite")) - Int(is_too_high)
}

pub fn names(chart: Chart, scenes: Mask) -> Text {
  var found = List<Text>()
  for index, scene in chart.ride.scenes {
    if scenes & bit(index) != 0 { found.push(scene.name) }
  }

  if found.is_empty() { "-" } else { found.join(" ") }
}

// Says why a car is held.
pub fn describe(chart: Chart, cause: Obstacle) -> Text {
  match cause {
    :dispatch => "for dispatch"
    :car_ahead => "behind a car"
    :door => "at a door"
    :scene(scenes) => "before {names(chart, scenes)}"
    :leap(scenes) => "to finish {names(chart, scenes)}"
  }
}
