test "a scene shows when every door on one of its sightlines is ajar" {
  lines = [
    Sightline { scene: 0, doors: 0, bearing: 0 },
    Sightline { scene: 1, doors: 0b011, bearing: 0 },
    Sightline { scene: 1, doors: 0b100, bearing: 0 },
    Sightline { scene: 63, doors: 0b100, bearing: 0 },
  ]

  view = View.facing(lines, 0, 900)
  expect view.scenes(0) == 0b01 and view.scenes(0b001) == 0b01
  expect view.scenes(0b011) == 0b11
  expect view.scenes(0b100) == 0b11 | bit(63)
}

test "the field of view includes its edges, on both sides of north" {
  lines = [3249, 3250, 550, 551].map(bearing => [Sightline { scene: 0, doors: 0, bearing }])
  expect lines.map(line => View.facing(line, 100, 900).clear) == [0, 1, 1, 0]
  expect View.facing(lines[0], 1449, 3600).clear == 1
}
