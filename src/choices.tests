test "a list is sorted, and repeats count once" {
  expect Fleets.read("5,3-4,3")?.text() == "3,4,5"
  expect Intervals.read("24.5,0,18-21,20.0")?.text() == "0.0,18.0,19.0,20.0,21.0,24.5"
}

test "a range goes up in ones from its start, without passing its end" {
  expect Intervals.read("9.5-11")?.ticks == [95, 105]
  expect Intervals.read("9.5-10.4,7-7")?.ticks == [70, 95]
  expect Intervals.read("3599-3600")?.ticks == [35_990, 36_000]
  expect Fleets.read("1-10000")?.cars.size == 10_000
}

test "a malformed list or a backward range is refused" {
  text = each("", ",", "1,", ",1", "1,,2", "1-", "-1", "1--2", "1-2-3", "1, 2", "+1", "x", "3-2")
  expect Fleets.read(text) is none and Intervals.read(text) is none
}

test "a value that a ride couldn't state is refused" {
  expect ["0", "0-2", "10001", "9999-10001", "2.5", "2-3.5"].all(text => Fleets.read(text) is none)
  expect ["0.05", "3600.1", "3600-3600.5", "1-99999999999999999999"].all(
    text => Intervals.read(text) is none
  )
}

test "a mean ride is in tenths, from 0.1 up" {
  expect MeanRide.read("0.1")?.ticks == 1 and MeanRide.read("100000")?.text() == "100000.0"
  expect ["0", "0.0", "35.05", "-1", "1-2", ""].all(text => MeanRide.read(text) is none)
}
