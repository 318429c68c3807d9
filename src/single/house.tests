test "a spent scene resets only once it's out of sight" {
  var scenes = Scenes.all_ready()
  scenes.book(0b11)
  scenes.play(0b11)
  expect scenes.begin_resets(0) == 0
  scenes.finish(0b11)
  expect scenes.begin_resets(0b01) == 0b10
  scenes.finish(0b10)
  expect scenes.unready() == 0b01 and scenes.out() == 0b01
}

test "a door can be seen through from when it starts to open until it has shut" {
  var doors = Doors.new(0)
  doors.begin_opening(1)
  expect (doors.ajar(), doors.open, doors.begin_closing(0)) == (1, 0, 0)
  doors.finish(1)
  expect doors.begin_closing(1) == 0 and doors.open == 1
  expect doors.begin_closing(0) == 1 and (doors.ajar(), doors.open) == (1, 0)
  doors.finish(1)
  expect doors.ajar() == 0
}

test "each obstacle is named" {
  post = Post { view: 0, gap: 1, needs: 0b1, calls: 0b1, holds: 0b10, lingers: 0b100 }
  (ready, open) = (Scenes.all_ready(), Doors.new(1))
  expect obstacle(ready, open, post, post, true, 0b1, 0b111) is none
  expect obstacle(ready, open, post, post, true, 0b101, 0) == :leap(0b100)
  expect obstacle(Scenes { booked: 0b11 }, open, post, post, true, 0, 0) == :scene(0b10)
  expect obstacle(Scenes { resetting: 0b1 }, open, post, post, true, 0, 0b1) == :scene(0b1)
  expect obstacle(ready, Doors { opening: 1 }, post, post, true, 0, 0) == :door
}

test "riders wait for a door that shows a leap until it has begun to open, and empty cars don't" {
  (post, ready) = (Post { view: 0, gap: 1, needs: 0, calls: 1, awaits: 1 }, Scenes.all_ready())
  (opened, unopened) =
    (each(Doors { opening: 1 }, Doors.new(1)), each(Doors { closing: 1 }, Doors {}))
  expect obstacle(ready, opened, post, post, true, 0, 0) is none
  expect obstacle(ready, unopened, post, post, true, 0, 0) == :door
  expect obstacle(ready, unopened, post, post, false, 0, 0) is none
}
