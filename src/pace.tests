import ./ride { Mistake }
import ./samples { bride, two_room_chart }

fn row(per_hour: Int, mean_ride: Int?, spoiled: Size = 0, jams: Size = 0) -> Row {
  Row { cars: 1, interval: 0, per_hour, mean_ride, longest_ride: 999, spoiled, jams }
}

test "the best row has the most per hour, then the shortest mean ride, and then comes first" {
  expect best([row(8, 300), row(9, 400), row(7, 200)], none) == 1
  expect best([row(9, 400), row(9, 399), row(9, 399), row(9, 400)], none) == 1
}

test "a row won't do if it has no riders, a spoiled scene, a jam or too long a ride" {
  flawed = each(row(0, none), row(9, 300, spoiled: 1), row(9, 300, jams: 1), row(9, 351))
  expect best([flawed], 350) is none
  expect best([flawed, row(1, 350), flawed], 350) == 1
}

test "a fleet that doesn't fit is refused before any evening is run" {
  // These evenings would never all be run.
  chart = two_room_chart("{bride}\ncars 1\nboard 2")
  expect try_all(chart, [1, 14], [0], 1, 1_000_000_000, 1) fails Mistake {
    line: none,
    message: "at that gap, the track has room for 13 cars",
  }
}

test "the table writes its figures as a report does" {
  rows = [
    row(0, none, jams: 1000),
    Row { ..row(10_002, 285, spoiled: 1234), cars: 1000, interval: 36_000 },
  ]
  expect report(rows, none) == """
    Cars  Dispatch (s)  Riders per hour  Mean ride (s)  Longest ride (s)  Spoiled  Jammed
       1           0.0              0.0              -                 -        0   1,000
    1000        3600.0           1000.2           28.5              99.9    1,234       0

    No setting will do.

    """
}
