import ./clock { ticks_per_second }
import ./running { run, run_ticks }
import ./world { World }

const meadow: Vec2 = vec2(30, 30)

test "rain puts a fire out" {
  var wet = World(1, [])
  expect wet.set_fire(meadow) == :caught
  run(edit wet, 3)
  var dry = copy wet
  wet.bring_rain(meadow)
  run(edit wet, 4)
  run(edit dry, 4)
  expect wet.wildfire.alight.is_empty() and dry.wildfire.alight.size > 10
}

test "wet grass won't burn until it has dried" {
  var world = World(1, [])
  world.has_lightning = false
  world.bring_rain(meadow)
  run(edit world, 5)
  expect world.set_fire(meadow) == :too_wet
  run(edit world, 30)
  expect world.set_fire(meadow) == :caught
}

test "lightning starts a fire if nobody else does, unless it's turned off" {
  var stormy = World(1, []), calm = World(1, [])
  calm.has_lightning = false
  run(edit stormy, 25)
  run(edit calm, 25)
  expect stormy.land.grass.burned > 0 and calm.land.grass.burned == 0
}

test "turning lightning off calls off a storm that has gathered, and no bolt is seen" {
  var world = World(1, [])
  while world.weather.clouds.is_empty() { world.step() }
  run_ticks(edit world, each(0, 40, 88))
  world.has_lightning = false
  for _ in 0..5 * ticks_per_second {
    world.step()
    expect world.wildfire.alight.is_empty()
    expect world.weather.clouds.all(cloud => cloud.age < strike_age)
  }

  expect world.weather.clouds.is_empty()
}

test "a bolt lights the ground beneath its cloud, and a shower lights nothing" {
  var world = World(each(1, 2, 3), [])
  world.bring_rain(vec2(2, 2))
  while world.wildfire.alight.is_empty() and world.tick < 20 * ticks_per_second { world.step() }
  [storm] = world.weather.clouds else panic("there should be one cloud")
  expect storm.is_storm and 4.5 <= storm.age < 4.6 and world.wildfire.alight.size >= 5
  expect world.wildfire.alight.all(cell => (terrain.center_of(cell) - storm.at).length() < 3)
}

test "however much rain is called for, only five showers last" {
  var world = World(1, [])
  for k in 0..12 { world.bring_rain(vec2(F32(k) * 10, 40)) }
  run(edit world, 3)
  expect world.weather.clouds.size == 5
}
