// How figures and names are written, so that every command writes them alike.
import ./chart { Chart }
import ./house { Obstacle }
import ./plan { Mask, bit }
import ./ride { ticks_per_hour, ticks_per_second }

pub fn seconds(ticks: Int) -> Text { "{ticks / ticks_per_second}.{ticks % ticks_per_second}" }

pub fn metres(mm: Int) -> Text { (F64(mm) / 1000.0).to_fixed(1) }

pub fn hourly(chart: Chart, riders: Int, evenings: Int) -> Text {
  hours = F64(evenings) * F64(chart.ride.open_ticks) / F64(ticks_per_hour)
  (F64(riders) / hours).to_fixed(1)
}

pub fn names(chart: Chart, scenes: Mask) -> Text {
  var found = List<Text>()
  for index, scene in chart.ride.scenes {
    if scenes & bit(index) != 0 { found.push(scene.name) }
  }

  if found.is_empty() { "-" } else { found.join(" ") }
}

// Says why a car is held.
pub fn describe(chart: Chart, cause: Obstacle) -> Text {
  match cause {
    :dispatch => "for dispatch"
    :car_ahead => "behind a car"
    :door => "at a door"
    :scene(scenes) => "before {names(chart, scenes)}"
    :leap(scenes) => "to finish {names(chart, scenes)}"
  }
}
