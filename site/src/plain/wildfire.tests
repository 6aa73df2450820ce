const meadow: Vec2 = vec2(50.5, 30.5)

// Lights the meadow while the wind is from the west, and lets it burn for 45 seconds.
fn burn_meadow(edit land: Land, seed: u8) {
  var wildfire = Wildfire(), rng = random.new(seed)
  expect wildfire.kindle(land, meadow, 0) == :caught
  for tick in 1..45 * clock.ticks_per_second { wildfire.step(edit land, tick, edit rng) }
  expect wildfire.alight.is_empty() and wildfire.burns.is_empty()
}

fn burned_places(land: Land) -> List<Vec2> {
  List
    .filled_by(cell_count, cell => terrain.center_of(cell))
    .filter(at => land.soil[terrain.cell_under(at)].ash > 0)
}

test "a fire runs downwind, stays small and goes out by itself" {
  var land = Land()
  burn_meadow(edit land, each(1, 2, 3))
  burned = burned_places(land)
  expect 150 < burned.size < cell_count / 10
  expect burned.count(at => at.x > meadow.x) > burned.size * 2 / 3
}

test "a strip of lawn turns a fire that would have crossed" {
  var land = Land(), unbroken = Land()
  for y in 0..grid.height { _ = land.grass.graze(y * grid.width + 55, 100) }
  burn_meadow(edit land, 1)
  burn_meadow(edit unbroken, 1)
  expect burned_places(land).all(at => at.x < 55)
  expect burned_places(unbroken).any(at => at.x > 60)
}

test "water and wet grass won't light" {
  var land = Land(), wildfire = Wildfire()
  land.soil[terrain.cell_under(meadow)].wet = 1
  expect wildfire.kindle(land, meadow, 0) == :too_wet
  expect wildfire.kindle(land, vec2(27, 57), 0) == :too_short
  expect wildfire.alight.is_empty()
}

test "one stroke of the torch is one burn, and a fire far from it is another" {
  land = Land()
  var wildfire = Wildfire()
  for x in [50, 53, 56, 10] { _ = wildfire.kindle(land, vec2(F32(x), 30), 0) }
  expect wildfire.burns.size == 2
}

test "a match lights its own cell and the four beside it, and doesn't reach over a strip of lawn" {
  var land = Land(), wildfire = Wildfire()
  middle = terrain.cell_under(meadow)
  expect wildfire.kindle(land, meadow, 0) == :caught
  expect wildfire.alight.sorted() == [middle - 128, middle - 1, middle, middle + 1, middle + 128]

  wildfire = Wildfire()
  for y in 0..grid.height { _ = land.grass.graze(y * grid.width + 51, 100) }
  expect wildfire.kindle(land, meadow + vec2(1, 0), 0) == :too_short
  expect wildfire.kindle(land, meadow + vec2(0.49, 0), 0) == :caught
  expect wildfire.alight.sorted() == [middle - 128, middle - 1, middle, middle + 128]
}

test "a match at one edge of the plain lights nothing at the other" {
  var wildfire = Wildfire()
  expect wildfire.kindle(Land(), vec2(127.5, 10.5), 0) == :caught
  expect wildfire.alight.map(grid.column).sorted() == [126, 127, 127, 127]
}

test "a later fire is another burn, and a flame belongs to the burn that it spread from" {
  var land = Land(), wildfire = Wildfire(), rng = random.new(1)
  expect wildfire.kindle(land, meadow, 0) == :caught
  expect wildfire.kindle(land, meadow + vec2(0, 10), 3 * clock.ticks_per_second) == :caught
  expect wildfire.burns.keys() == [0, 1]
  for tick in 60..60 * clock.ticks_per_second { wildfire.step(edit land, tick, edit rng) }
  expect wildfire.burns.is_empty()

  // If a number were used again, an animal that remembered the old burn wouldn't see the new one.
  tick = 60 * clock.ticks_per_second
  for y in [10, 70] {
    expect wildfire.kindle(land, vec2(10, F32(y)), tick) == :caught
  }

  for later in tick..tick + 100 { wildfire.step(edit land, later, edit rng) }
  expect wildfire.alight.size > 20
  for cell in wildfire.alight {
    expect wildfire.fire.flames[cell] == if grid.row(cell) < 40 { 2 } else { 3 }
  }
}
