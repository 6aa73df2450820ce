const meadow: Cell = 30 * 128 + 50

fn run(edit land: Land, seconds: Size) {
  for tick in 0..seconds * clock.ticks_per_second { land.step(tick) }
}

fn with_meadow_burned() -> Land {
  var land = Land()
  land.grass.burn(meadow, 100)
  land.soil[meadow].ash = 1
  land
}

test "a burn lies black for a while, and then shoots come up" {
  var land = with_meadow_burned()
  run(edit land, 12)
  expect land.grass.heights[meadow] == 0
  run(edit land, 23)
  expect 6 < land.grass.heights[meadow] < 12
}

test "rain brings the shoots up sooner" {
  var land = with_meadow_burned()
  land.soil[meadow].wet = 1
  run(edit land, 12)
  expect land.grass.heights[meadow] > 6
}

test "nothing grows in the waterhole" {
  var land = Land()
  run(edit land, 10)
  expect land.grass.heights[57 * 128 + 27] == 0
}
