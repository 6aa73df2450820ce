import ./grid

// Tall grass, but for one line of cells that slants from the top edge down to the left edge.
fn plain_with_slanting_strip(strip_height: Height) -> Grass {
  var grass = Grass.bare()
  for cell in 0..cell_count {
    grass.grow(cell, if distance_from_corner(cell) == 6 { strip_height } else { 100 })
  }

  grass
}

fn distance_from_corner(cell: Cell) -> Int { grid.column(cell) + grid.row(cell) }

// Lights the corner, and throws sparks from every cell near it to every other, however far.
fn burn_corner(edit grass: Grass) {
  corner =
    List.filled_by(cell_count, cell => Cell(cell)).filter(cell => distance_from_corner(cell) <= 8)
  sparks = corner.flat_map(from => corner.map(to => Spark { from, to }))
  var fire = Fire.unlit()
  expect fire.light(grass, 0, 1)
  for _ in 0..40 { fire.advance(edit grass, sparks) }
  expect fire.flames.all(flame => flame is none)
}

test "a strip of short grass one cell wide stops a fire, even on a slant" {
  var grass = plain_with_slanting_strip(31)
  burn_corner(edit grass)
  expect grass.burned == 21 * 100
}

test "one more unit of fuel carries the fire across" {
  var grass = plain_with_slanting_strip(32)
  burn_corner(edit grass)
  expect grass.burned == 21 * 100 + 7 * 32 + 17 * 100
}

test "a match doesn't light a lawn" {
  var fire = Fire.unlit()
  expect not fire.light(plain_with_slanting_strip(31), 6, 1)
}

fn cell_at(x: Int, y: Int) -> Cell { grid.cell_at(x, y) else panic("that's off the plain") }

test "no ember carries a fire over a strip of short grass, from either side" {
  height = each(31, 32)
  grass = plain_with_slanting_strip(height)
  corner = List.filled_by(81, k => cell_at(k % 9, k / 9))
  for near in corner.filter(cell => distance_from_corner(cell) < 6) {
    for far in corner.filter(cell => distance_from_corner(cell) > 6) {
      var fire = Fire.unlit()
      expect fire.light_spot(grass, near, far, 1) == (height == 32)
      expect fire.light_spot(grass, far, near, 1) == (height == 32)
    }
  }
}

test "an ember is stopped by a short cell under its flight, and not by one beside it" {
  (across, down) = (each(-5..=5), each(-5..=5))
  (from, to) = (cell_at(20, 20), cell_at(20 + across, 20 + down))
  var meadow = plain_with_slanting_strip(100)
  for short in List.filled_by(121, k => cell_at(15 + k % 11, 15 + k / 11)) {
    // How near the line comes to the cell's middle, in the farther of the two directions. The
    // cell's edge is at 500, where the line only touches a corner.
    (x, y) = (grid.column(short) - 20, grid.row(short) - 20)
    gap = List
        .filled_by(1001, k => max((across * k - x * 1000).abs(), (down * k - y * 1000).abs()))
        .min()
      else 0
    _ = meadow.graze(short, 69)
    has_way = Fire.unlit().has_way(meadow, from, to)
    if short == from or gap > 505 { expect has_way } else if gap < 500 { expect not has_way }
    meadow.grow(short, 69)
  }
}

test "an ember flies over flames that have little fuel left, but not over ground that has burned out" {
  var grass = plain_with_slanting_strip(100), fire = Fire.unlit()
  expect fire.light(grass, 2, 1)
  for _ in 0..24 { fire.advance(edit grass, []) }
  expect grass.heights[2] == 4 and fire.light_spot(grass, 0, 4, 7)
  expect fire.flames[4] == 7 and fire.flames.count(flame => flame is not none) == 2

  fire.advance(edit grass, [])
  expect not fire.light_spot(grass, 0, 5, 7)
}
