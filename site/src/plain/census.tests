import shading { vec2 }
import ./founding { Founders }
import ./opening
import ./running { run }
import ./terrain

// The test of the lasting patchwork relies on these counts.
test "wild grass counts as gold, a lawn as old or green, and a burn as black until shoots hide it" {
  dry_land = List
    .filled_by(cell_count, cell => terrain.center_of(cell))
    .count(at => not terrain.is_barren(at))
  var world = World(1, [])
  world.has_lightning = false
  expect cover_of(world) == Cover { gold: dry_land }

  grazed = World(1, [Founders { species: :impala, count: 20, home: vec2(50, 30) }])
  lawn = grazed.land.grass.heights.count(height => height == 14)
  expect lawn > 100 and cover_of(grazed) == Cover { old_lawn: lawn, gold: dry_land - lawn }

  expect world.set_fire(vec2(50, 30)) == :caught
  run(edit world, 35)
  burn = world.land.soil.count(soil => soil.ash > 0)
  expect burn > 100 and cover_of(world) == Cover { black: burn, gold: dry_land - burn }

  run(edit world, 50)
  expect cover_of(world).black == 0 and cover_of(world).green > burn / 2
}

test "old lawn is part of the whole that the percentages are of" {
  cover = Cover { black: 1, green: 2, old_lawn: 3, gold: 4 }
  expect cover.percent(cover.old_lawn) == 30
}

test "an animal that's going home isn't traveling, and may be remembering smoke" {
  var plain = opening.world(1)
  while not plain.herds.minds.all.any(
    mind => mind.errand == :going_home and mind.sightings.size > 0
  ) {
    plain.step()
  }

  var expected = Errands { remembering: 0, leading: 0, following: 0, going_home: 0 }
  for mind in plain.herds.minds.all {
    match mind.errand {
      :leading(_) => expected.leading += 1
      :following(_) => expected.following += 1
      :going_home | :grazing => if mind.sightings.size > 0 { expected.remembering += 1 }
    }

    if mind.errand == :going_home { expected.going_home += 1 }
  }

  expect errands_of(plain) == expected
}
