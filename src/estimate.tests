import ./ride { Ride }
import ./samples { bride, two_room_chart, two_room_text }

fn pays(lines: Str, evenings: Int) -> Bool {
  chart = two_room_chart(lines)
  pays_to_batch(Wiring.of(chart), evenings)
}

test "batches are for many evenings of a busy ride" {
  busy = "{bride}\ncars 3\nboard 5 to 9"
  expect pays(busy, 1000) and pays(busy, Int.max_value())
  expect not pays(busy, 8)
  expect not pays("{bride}\ncars 1\nboard 3600", 100_000)
}

test "a long interval leaves a ride too idle for batches" {
  busy = "{bride}\ncars 3\nboard 5 to 9"
  expect pays("{busy}\ndispatch 20", 1000)
  expect not pays("{busy}\ndispatch 3600", 100_000)
  expect not pays("{busy}\ndispatch 600\nhours 0.01", 100_000)
}

test "a ride with several speeds is batched, but takes more evenings to pay if there's much to scan" {
  busy = two_room_text("{bride}\ncars 3\nboard 5 to 9")
  creeping = Chart.of(Ride.parse(busy.replace("path 12,6", "path 12,6 speed 0.3")))
  expect pays_to_batch(Wiring.of(creeping), 1000)
  crawling = Chart.of(Ride.parse(busy.replace("path 12,6", "path 12,6 speed 0.01")))
  expect pays_to_batch(Wiring.of(crawling), 100) and not pays_to_batch(Wiring.of(crawling), 16)
}
