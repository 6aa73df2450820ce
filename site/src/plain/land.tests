const meadow: Cell = 30 * 128 + 50

fn run(edit land: Land, seconds: Size) {
  for tick in 0..seconds * clock.ticks_per_second { land.step(tick) }
}

fn with_meadow_burned() -> Land {
  var land = Land()
  land.grass.burn(meadow, 100)
  land.soil[meadow].ash = 1
  land
}

test "a burn lies black for a while, and then shoots come up" {
  var land = with_meadow_burned()
  run(edit land, 12)
  expect land.grass.heights[meadow] == 0
  run(edit land, 23)
  expect 6 < land.grass.heights[meadow] < 12
}

test "rain brings the shoots up sooner" {
  var land = with_meadow_burned()
  land.soil[meadow].wet = 1
  run(edit land, 12)
  expect land.grass.heights[meadow] > 6
}

test "a burn's shoots are sweeter than a lawn for as long as an animal remembers it" {
  var land = with_meadow_burned()
  (lawn, straw) = (meadow + 1, meadow + 2)
  _ = land.graze(lawn, land.grass.heights[lawn] - 14)
  expect land.sweetness(meadow) == 0 and land.sweetness(lawn) == 55 and land.sweetness(straw) < 40
  run(edit land, 32)
  expect land.sweetness(meadow) == 100
  run(edit land, 53)
  expect 55 < land.sweetness(meadow) < 80

  // The ash is spent after 110 seconds, and then what's kept short there is ordinary lawn.
  run(edit land, 26)
  _ = land.graze(meadow, land.grass.heights[meadow] - 14)
  expect land.sweetness(meadow) == 55
}

// Old lawn that stands at 14 units, and has just been bitten.
fn with_meadow_old() -> Land {
  var land = Land()
  _ = land.graze(meadow, land.grass.heights[meadow] - 14)
  land.grass.found_old_lawn(meadow)
  land
}

fn run_in_rain(edit land: Land, seconds: Size) {
  for tick in 0..seconds * clock.ticks_per_second {
    land.soil[meadow].wet = 1
    land.step(tick)
  }
}

test "old lawn stops at 24 even in rain, lapses after 180 seconds, and then grows tall" {
  var land = with_meadow_old()
  run_in_rain(edit land, 179)
  expect land.grass.is_old_lawn(meadow) and land.grass.heights[meadow] == 24
  run_in_rain(edit land, 2)
  expect not land.grass.is_old_lawn(meadow) and land.grass.heights[meadow] <= 25
  run_in_rain(edit land, 20)
  expect land.grass.heights[meadow] >= 32
}

test "a bite at 179 seconds keeps old lawn until 359" {
  var land = with_meadow_old()
  run_in_rain(edit land, 179)
  expect land.graze(meadow, 2)
  run_in_rain(edit land, 179)
  for tick in 0..clock.ticks_per_second {
    expect land.grass.is_old_lawn(meadow)
    land.step(tick)
  }

  expect not land.grass.is_old_lawn(meadow)
}

test "nothing grows in the waterhole" {
  var land = Land()
  run(edit land, 10)
  expect land.grass.heights[57 * 128 + 27] == 0
}

// A spark only goes to the next cell, so this finds everywhere that a fire in the meadow could get.
test "no line of fuel crosses the river, even where the grass is as tall as it gets" {
  land = Land()
  var reached = Set<Cell>(), to_try: List<Cell> = [meadow]
  while to_try.pop() is some(cell) {
    if land.grass.heights[cell] < 32 or not reached.add(cell) { continue }
    for (across, down) in [(1, 0), (-1, 0), (0, 1), (0, -1)] {
      to_try.push(grid.cell_at(grid.column(cell) + across, grid.row(cell) + down) else continue)
    }
  }

  for y in 0..grid.height {
    expect reached.has(y * 128) and not reached.has(y * 128 + 127)
  }
}
