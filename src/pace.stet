// Runs a ride with each of several fleets and dispatch intervals, and chooses among them.
import unicode
import ./chart { Chart }
import ./figures { riders_per_hour, seconds, tenths }
import ./season

// The figures for one pair of settings, none of them more exact than it's printed. So the choice
// among rows can be worked out from the table. Times are in ticks.
pub data Row {
  cars: Int,
  interval: Int,
  per_hour: Int,    // In tenths of a rider.
  mean_ride: Int?,  // It's none if no party got to the end.
  longest_ride: Int,
  spoiled: Size,
  jams: Size,
}

// Fails before it runs any evening if some fleet doesn't fit.
pub fn try_all(
  take chart: Chart,
  fleets: [Int],
  intervals: [Int],
  seed: Int,
  evenings: Int,
  cores: Int,
) -> List<Row> {
  for cars in fleets { chart.track.check_room(cars) }
  var rows = List<Row>()
  for cars in fleets {
    for interval in intervals {
      chart.set_pace(cars, interval)
      tally = season.run(chart, seed, evenings, cores)
      rows.push(Row {
        cars,
        interval,
        per_hour: riders_per_hour(chart, tally.riders, evenings),
        mean_ride: tally.mean_ride(),
        longest_ride: tally.longest_ride,
        spoiled: tally.spoiled(),
        jams: tally.jams,
      })
    }
  }

  rows
}

// Returns the index of the best row that will do. `limit` is the longest mean ride that's wanted.
pub fn best(rows: [Row], limit: Int?) -> Int? {
  claim (result is none) == every row in rows { not will_do(row, limit) }
  claim if result is some(index) { is_best(rows, index, limit) }

  var found: (Int, Int)? = none  // An index, and its mean ride.
  for index, row in rows {
    invariant if found is some((leader, its_mean)) {
      is_best(rows[..index], leader, limit) and rows[leader].mean_ride == its_mean
    } else {
      every earlier in rows[..index] { not will_do(earlier, limit) }
    }

    mean = row.mean_ride else continue
    if row.spoiled > 0 or row.jams > 0 or mean > (limit else mean) { continue }
    if found is some((leader, its_mean)) {
      // Only a better row takes the lead, so a tie goes to the earlier one.
      has_more_riders = row.per_hour > rows[leader].per_hour
      is_as_busy_but_quicker = row.per_hour == rows[leader].per_hour and mean < its_mean
      if not (has_more_riders or is_as_busy_but_quicker) { continue }
    }

    found = (index, mean)
  }

  found?.0
}

spec fn will_do(row: Row, limit: Int?) -> Bool {
  row.mean_ride is some(mean)
    and row.spoiled == 0
    and row.jams == 0
    and if limit is some(most) { mean <= most }
}

spec fn is_best(rows: [Row], index: Int, limit: Int?) -> Bool {
  0 <= index < rows.size and will_do(rows[index], limit) and every other, row in rows {
    if other != index and will_do(row, limit) {
      beats(rows[index], row) or (index < other and not beats(row, rows[index]))
    }
  }
}

spec fn beats(a: Row, b: Row) -> Bool {
  a.per_hour > b.per_hour
    or (a.per_hour == b.per_hour
      and a.mean_ride is some(ours)
      and b.mean_ride is some(theirs)
      and ours < theirs)
}

pub fn report(rows: [Row], chosen: Int?) -> Text {
  var lines: List<List<Text>> = [
    [
      "Cars", "Dispatch (s)", "Riders per hour", "Mean ride (s)", "Longest ride (s)", "Spoiled",
      "Jammed",
    ],
  ]

  for row in rows {
    lines.push([
      "{row.cars}",
      seconds(row.interval),
      tenths(row.per_hour),
      row.mean_ride.map(mean => seconds(mean)) else "-",
      if row.mean_ride is none { "-" } else { seconds(row.longest_ride) },
      row.spoiled.with_commas(),
      row.jams.with_commas(),
    ])
  }

  verdict = if chosen is some(index) {
    "Best: cars {rows[index].cars}, dispatch {seconds(rows[index].interval)}"
  } else {
    "No setting will do."
  }

  "{unicode.format_table(lines, [:right; 7])}\n{verdict}\n"
}
