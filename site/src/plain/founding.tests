import shading { vec2 }
import ./clock
import ./world { World }
import ../rules/grass { Grass }

fn grass_under_herd(home: Vec2) -> Grass {
  World(1, [Founders { species: :impala, count: 20, home }]).land.grass
}

test "a herd begins on an old lawn of its own, and no other grass has been eaten" {
  home = vec2(50, 30)
  (grass, wild) = (grass_under_herd(home), Land().grass)
  expect grass.eaten == wild.standing() - grass.standing() and grass.burned == 0
  for cell in 0..cell_count {
    distance = (terrain.center_of(cell) - home).length()
    if distance < 5 { expect grass.heights[cell] == 14 }
    if distance > 13 { expect grass.heights[cell] == wild.heights[cell] }
    expect grass.is_old_lawn(cell) == (grass.heights[cell] == 14)
    if grass.is_old_lawn(cell) {
      expect grass.ticks_left(cell) == 180 * clock.ticks_per_second
    }
  }
}

test "the water in a first lawn isn't old lawn" {
  grass = grass_under_herd(vec2(27, 57))
  expect not grass.is_old_lawn(terrain.cell_under(vec2(27, 57)))
  expect grass.is_old_lawn(terrain.cell_under(vec2(27, 61.5)))
}
