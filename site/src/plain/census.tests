import shading { vec2 }
import ./clock { ticks_per_second }
import ./herds { Founders }
import ./terrain

// The test of the lasting patchwork relies on these counts.
test "wild grass counts as gold, a lawn as green, and a burn as black until its shoots hide it" {
  dry_land = List
    .filled_by(cell_count, cell => terrain.center_of(cell))
    .count(at => not terrain.is_barren(at))
  var world = World(1, [])
  world.has_lightning = false
  expect cover_of(world) == Cover { gold: dry_land }

  grazed = World(1, [Founders { species: :impala, count: 20, home: vec2(50, 30) }])
  lawn = grazed.land.grass.heights.count(height => height == 14)
  expect lawn > 100 and cover_of(grazed) == Cover { green: lawn, gold: dry_land - lawn }

  expect world.set_fire(vec2(50, 30)) == :caught
  for _ in 0..35 * ticks_per_second { world.step() }
  burn = world.land.soil.count(soil => soil.ash > 0)
  expect burn > 100 and cover_of(world) == Cover { black: burn, gold: dry_land - burn }

  for _ in 0..50 * ticks_per_second { world.step() }
  expect cover_of(world).black == 0 and cover_of(world).green > burn / 2
}
