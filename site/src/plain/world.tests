import shading { vec2 }
import ./clock { ticks_per_second }

const meadow: Vec2 = vec2(30, 30)

fn run(edit world: World, seconds: Size) {
  for _ in 0..seconds * ticks_per_second { world.step() }
}

test "rain puts a fire out" {
  var wet = World(1, [])
  expect wet.set_fire(meadow) == :caught
  run(edit wet, 3)
  var dry = copy wet
  wet.bring_rain(meadow)
  run(edit wet, 4)
  run(edit dry, 4)
  expect wet.wildfire.alight.is_empty() and dry.wildfire.alight.size > 10
}

test "wet grass won't burn until it has dried" {
  var world = World(1, [])
  world.has_lightning = false
  world.bring_rain(meadow)
  run(edit world, 5)
  expect world.set_fire(meadow) == :too_wet
  run(edit world, 30)
  expect world.set_fire(meadow) == :caught
}

test "lightning starts a fire if nobody else does, unless it's turned off" {
  var stormy = World(1, []), calm = World(1, [])
  calm.has_lightning = false
  run(edit stormy, 25)
  run(edit calm, 25)
  expect stormy.land.grass.burned > 0 and calm.land.grass.burned == 0
}

test "turning lightning off calls off a storm that has gathered, and no bolt is seen" {
  var world = World(1, [])
  while world.weather.clouds.is_empty() { world.step() }
  for _ in 0..each(0, 40, 88) { world.step() }
  world.has_lightning = false
  for _ in 0..5 * ticks_per_second {
    world.step()
    expect world.wildfire.alight.is_empty()
    expect world.weather.clouds.all(cloud => cloud.age < weather.strike_age)
  }

  expect world.weather.clouds.is_empty()
}

test "a bolt lights the ground beneath its cloud, and a shower lights nothing" {
  var world = World(each(1, 2, 3), [])
  world.bring_rain(vec2(2, 2))
  while world.wildfire.alight.is_empty() and world.tick < 20 * ticks_per_second { world.step() }
  [storm] = world.weather.clouds else panic("there should be one cloud")
  expect storm.is_storm and 4.5 <= storm.age < 4.6 and world.wildfire.alight.size >= 5
  expect world.wildfire.alight.all(cell => (terrain.center_of(cell) - storm.at).length() < 3)
}

// The second at which the first animal leaves for a burn, which may have had a shower.
fn first_departure(is_watered: Bool) -> Int? {
  var world = World(1, [Founders { species: :wildebeest, count: 24, home: meadow + vec2(0, 26) }])
  expect world.set_fire(meadow) == :caught
  for second in 0..60 {
    if is_watered and second == 12 { world.bring_rain(meadow + vec2(4, 0)) }
    run(edit world, 1)
    if world.herds.minds.all.any(mind => mind.errand != :grazing) { return second }
  }

  none
}

test "rain on a burn brings the herd sooner" {
  expect first_departure(true) is some(16..=31)
  expect first_departure(false) is some(32..=59)
}

test "however much rain is called for, only five showers last" {
  var world = World(1, [])
  for k in 0..12 { world.bring_rain(vec2(F32(k) * 10, 40)) }
  run(edit world, 3)
  expect world.weather.clouds.size == 5
}

// A straight drag, which the browser reports in so many moves. It may go a little way off the
// plain.
data Stroke { from: (u8, u8), to: (u8, u8), moves: Moves }
type Moves = Int where 1 <= it <= 40

// The place that's `share` of the way along it.
fn Stroke.at(self, share: F32) -> Vec2 {
  (from, to) = (vec2(F32(@from.0), F32(@from.1)), vec2(F32(@to.0), F32(@to.1)))
  from.mix(to, share) / 255 * (terrain.size + 12) - 6
}

fn Stroke.after(self, moves: Int) -> Vec2 { @at(F32(moves) / F32(@moves)) }

test "however fast the torch is dragged, it lights the fuel along its line and no other" (
  stroke: Stroke,
) {
  var world = World(1, [Founders { species: :impala, count: 30, home: meadow }])
  for k in 0..stroke.moves { world.drag_torch(stroke.after(k), stroke.after(k + 1)) }

  line = List.filled_by(601, k => stroke.at(F32(k) / 600))
  for at in line {
    // A line may clip a cell's corner at the edge of a lawn, and not light it.
    is_deep_in_fuel = [vec2(0, 0), vec2(1, 0), vec2(-1, 0), vec2(0, 1), vec2(0, -1)].all(
      offset => world.land.grass.heights[terrain.cell_under(at + offset)] >= 32
    )
    is_on_plain = 0.5 < at.x < 127.5 and 0.5 < at.y < 79.5
    if is_on_plain and is_deep_in_fuel {
      expect world.wildfire.fire.is_alight(terrain.cell_under(at))
    }
  }

  for cell in world.wildfire.alight {
    expect line.any(at => (terrain.center_of(cell) - at).length() < 2)
  }
}

test "however fast a shower is dragged, it's still one shower and it keeps up" (stroke: Stroke) {
  var world = World(1, [])
  for k in 0..stroke.moves { world.drag_shower(stroke.after(k), stroke.after(k + 1)) }
  expect world.weather.clouds.size == 1
  expect (world.weather.clouds[0].at - stroke.at(1)).length() < 2.5
}
