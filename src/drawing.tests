import ./samples { random_chart }

fn is_marked(chart: Chart, seed: Int, tick: Int) -> Bool {
  moment(chart, seed, 1, Elapsed { tick }).lines()[0].ends_with(", jammed")
}

test "a moment is marked as jammed from the time that the report gives, and never before" {
  set_time_limit(120s)
  var jams = 0
  for seed in 0..700 {
    chart = random_chart(seed)
    since = outcome(chart, seed, 1).first_jam?.when.tick
    jams += Int(since is not none)
    middle = since else 500
    for tick in [0, middle - 1, middle, middle + 1, middle + 1000] {
      expect is_marked(chart, seed, tick) == (since is some(start) and tick >= start)
    }
  }

  expect jams >= 10
}
