const meadow: Cell = 30 * 128 + 50

fn run(edit land: Land, seconds: Size) {
  for tick in 0..seconds * clock.ticks_per_second { land.step(tick) }
}

fn with_meadow_burned() -> Land {
  var land = Land()
  land.grass.burn(meadow, 100)
  land.soil[meadow].ash = 1
  land
}

test "a burn lies black for a while, and then shoots come up" {
  var land = with_meadow_burned()
  run(edit land, 12)
  expect land.grass.heights[meadow] == 0
  run(edit land, 23)
  expect 6 < land.grass.heights[meadow] < 12
}

test "rain brings the shoots up sooner" {
  var land = with_meadow_burned()
  land.soil[meadow].wet = 1
  run(edit land, 12)
  expect land.grass.heights[meadow] > 6
}

test "a burn's shoots are sweeter than a lawn for as long as an animal remembers it" {
  var land = with_meadow_burned()
  (lawn, straw) = (meadow + 1, meadow + 2)
  _ = land.graze(lawn, land.grass.heights[lawn] - 14)
  expect land.sweetness(meadow) == 0 and land.sweetness(lawn) == 55 and land.sweetness(straw) < 40
  run(edit land, 32)
  expect land.sweetness(meadow) == 100
  run(edit land, 53)
  expect 55 < land.sweetness(meadow) < 80

  // The ash is spent after 110 seconds, and then what's kept short there is ordinary lawn.
  run(edit land, 26)
  _ = land.graze(meadow, land.grass.heights[meadow] - 14)
  expect land.sweetness(meadow) == 55
}

test "nothing grows in the waterhole" {
  var land = Land()
  run(edit land, 10)
  expect land.grass.heights[57 * 128 + 27] == 0
}
