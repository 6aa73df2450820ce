import ./grid

// Tall grass, but for one line of cells that slants from the top edge down to the left edge.
fn plain_with_slanting_strip(strip_height: Height) -> Grass {
  var grass = Grass.bare()
  for cell in 0..cell_count {
    grass.grow(cell, if distance_from_corner(cell) == 6 { strip_height } else { 100 })
  }

  grass
}

fn distance_from_corner(cell: Cell) -> Int { grid.column(cell) + grid.row(cell) }

// Lights the corner, and throws sparks from every cell near it to every other, however far.
fn burn_corner(edit grass: Grass) {
  corner =
    List.filled_by(cell_count, cell => Cell(cell)).filter(cell => distance_from_corner(cell) <= 8)
  sparks = corner.flat_map(from => corner.map(to => Spark { from, to }))
  var fire = Fire.unlit()
  expect fire.light(grass, 0, 1)
  for _ in 0..40 { fire.advance(edit grass, sparks) }
  expect fire.flames.all(flame => flame is none)
}

test "a strip of short grass one cell wide stops a fire, even on a slant" {
  var grass = plain_with_slanting_strip(31)
  burn_corner(edit grass)
  expect grass.burned == 21 * 100
}

test "one more unit of fuel carries the fire across" {
  var grass = plain_with_slanting_strip(32)
  burn_corner(edit grass)
  expect grass.burned == 21 * 100 + 7 * 32 + 17 * 100
}

test "a match doesn't light a lawn" {
  var fire = Fire.unlit()
  expect not fire.light(plain_with_slanting_strip(31), 6, 1)
}
