import random
import ./clock { ticks_per_second }
import ./founding { Founders }
import ./land { Land }
import ./opening
import ./running { run }
import ./terrain
import ./wildfire { Wildfire }
import ./world { World }
import ../rules/fire { Fire }
import ../rules/grid { cell_count, share_a_side }

const meadow: Vec2 = vec2(30, 30)

// A new plain with lightning off, which has just been touched.
fn touched(seed: Int, at: Vec2, founders: [Founders] = []) -> World {
  var world = World(seed, founders)
  world.has_lightning = false
  expect world.touch_torch(at) == :tried(:caught)
  world
}

// Takes a step, and returns the new flames that aren't beside an old one.
fn step_for_spots(edit world: World) -> List<Cell> {
  before = copy world.wildfire
  world.step()
  world.wildfire.alight.filter(cell => {
    not before.fire.is_alight(cell) and not before.alight.any(other => share_a_side(other, cell))
  })
}

fn is_out(wildfire: Wildfire) -> Bool { wildfire.alight.is_empty() and wildfire.embers.is_empty() }

fn end_of(ember: Ember) -> Vec2 { terrain.center_of(ember.from) + ember.flight() }

test "a fire in open grass makes about ten spot fires, stays small and is out within 35 seconds" {
  set_time_limit(2m)
  var spots = 0, burned = 0
  for seed in 1..=20 {
    var world = touched(seed, meadow)
    for _ in 0..35 * ticks_per_second { spots += step_for_spots(edit world).size }
    expect is_out(world.wildfire)
    burned += world.land.soil.count(soil => soil.ash > 0)
  }

  expect 5 * 20 <= spots <= 15 * 20 and burned <= 850 * 20
}

test "a young fire's flames throw embers downwind, and a spot fire appears just as one lands" {
  set_time_limit(2m)
  var world = touched(each(1..=20), meadow), thrown = List<Ember>()
  while not is_out(world.wildfire) {
    before = copy world.wildfire.fire
    spots = step_for_spots(edit world)
    wind = clock.wind(world.time())
    for ember in world.wildfire.embers.filter(ember => ember.thrown_at == world.tick) {
      expect world.tick < 20 * ticks_per_second and before.is_alight(ember.from)
      ahead = ember.flight().dot(wind) / wind.length()
      aside = (ember.flight() - wind * (ahead / wind.length())).length()
      expect 2.999 < ahead < 5.001 and aside < 1.001
      thrown.push(ember)
    }

    expect world.wildfire.embers == thrown.filter(ember => world.tick - ember.thrown_at < 21)
    landed = thrown.filter(ember => world.tick - ember.thrown_at == 21)
    for cell in spots {
      expect landed.any(ember => end_of(ember) == terrain.center_of(cell))
      expect world.wildfire.fire.flames[cell] == 0 and world.wildfire.burns[0].lit_at == 0
    }

    expect world.matchbox.count() == if world.tick < 20 * ticks_per_second { 2 } else { 3 }
  }

  expect thrown.size > 10 and world.wildfire.burns.is_empty()
  burned = world.land.grass.burned
  run(edit world, 60)
  expect world.land.grass.burned == burned and world.matchbox.count() == 3
}

test "whichever way the wind blows, a fire throws embers until it's 20 seconds old, and no longer" {
  var rng = random.new(1)
  age = each(399, 400)
  for second in 0..600 {
    tries = List.filled_by(4000, _ => throw(0, 0, age, second * ticks_per_second, edit rng))
    expect tries.any(ember => ember is not none) == (age == 399)
  }
}

test "lightning's fires and the opening fires throw embers too" {
  var world = if each(false, true) { opening.world(7) } else { World(7, []) }, spots = 0
  while world.wildfire.alight.is_empty() { world.step() }

  // A bolt's own flames aren't counted, since the next storm is more than ten seconds off.
  for _ in 0..10 * ticks_per_second { spots += step_for_spots(edit world).size }
  expect spots > 0 and world.matchbox.count() == 3
}

test "an animal that sees a fire and its spot fires remembers one smoke" {
  set_time_limit(2m)
  herd = Founders { species: :impala, count: 20, home: meadow + vec2(10, -20) }
  var world = touched(each(1..=20), meadow, [herd]), spots = 0
  while not is_out(world.wildfire) {
    spots += step_for_spots(edit world).size
    expect world.herds.minds.all.all(mind => mind.sightings.size <= 1)
  }

  expect spots > 0 and world.herds.minds.all.any(mind => mind.sightings.size == 1)
}

// Lights a line down one column at the start, when the wind blows east, and lets it burn out. The
// land isn't tended, so it stays as wet and as short as it is. Returns the embers that were thrown.
fn burn_column(edit land: Land, x: F32, seed: Int) -> List<Ember> {
  var wildfire = Wildfire(), rng = random.new(seed), thrown = List<Ember>()
  for y in 5..50 { expect wildfire.kindle(land, vec2(x, F32(y)), 0) == :caught }
  for tick in 1..35 * ticks_per_second {
    wildfire.step(edit land, tick, edit rng)
    thrown.append(wildfire.embers.filter(ember => ember.thrown_at == tick))
  }

  expect is_out(wildfire)
  thrown
}

fn has_burned(land: Land, is_there: fn(Int) -> Bool) -> Bool {
  untouched = Land().grass
  List
    .filled_by(cell_count, cell => cell)
    .any(cell => is_there(grid.column(cell)) and land.grass.heights[cell] < untouched.heights[cell])
}

test "embers light nothing on ground that's too wet for a match" {
  var land = Land()
  wet: F32 = each(0.5, 0.51, 1)
  for cell in 0..cell_count {
    if grid.column(cell) >= 32 { land.soil[cell].wet = wet }
  }

  expect burn_column(edit land, 30, each(1, 2, 3)).count(ember => end_of(ember).x > 32) > 3
  expect has_burned(land, x => x >= 32) == (wet == 0.5)
}

test "embers carry a fire over a strip of wet grass, but not over a strip of lawn" {
  var land = Land()
  is_lawn = each(false, true)
  for cell in 32..cell_count by grid.width {
    if is_lawn {
      _ = land.grass.graze(cell, land.grass.heights[cell] - 31)
    } else {
      land.soil[cell].wet = 1
    }
  }

  expect burn_column(edit land, 30, each(1, 2, 3)).count(ember => end_of(ember).x > 33) > 3
  expect has_burned(land, x => x > 32) == not is_lawn
}

// For each row, the first column from 70 on where nothing grows. That's the river's western bank.
fn western_bank(land: Land) -> List<Int> {
  List.filled_by(grid.height, y => {
    row = land.soil[y * grid.width + 70..(y + 1) * grid.width]
    70 + (row.find_where(soil => soil.ceiling == 0) else panic("the river has run dry"))
  })
}

test "an ember can reach the far bank of the river, but lights nothing there" {
  var land = Land(), fire = Fire.unlit(), crossings = 0
  bank = western_bank(land)
  for from in 0..cell_count {
    if land.grass.heights[from] < 32 or grid.column(from) > bank[grid.row(from)] { continue }
    for k in 0..5 * 7 {
      to = grid.cell_at(grid.column(from) + k % 5, grid.row(from) + k / 5 - 3) else continue
      if land.grass.heights[to] < 32 or grid.column(to) < bank[grid.row(to)] { continue }
      expect not fire.light_spot(land.grass, from, to, 0)
      crossings += 1
    }
  }

  expect crossings > 10
}

test "embers that leave the plain are lost" {
  set_time_limit(2m)
  var lost = 0
  for seed in 1..=20 {
    var world = touched(seed, vec2(126, 40))
    while not is_out(world.wildfire) {
      leaving = world.wildfire.embers.filter(ember => not terrain.is_on_plain(end_of(ember)))
      staying = world.wildfire.embers.filter(ember => terrain.is_on_plain(end_of(ember)))
      for cell in step_for_spots(edit world) {
        expect staying.any(ember => end_of(ember) == terrain.center_of(cell))
      }

      lost += leaving.count(ember => not world.wildfire.embers.has(ember))
      expect world.wildfire.alight.all(cell => grid.column(cell) > 100)
    }
  }

  expect lost > 20
}

test "an ember that outlasts its flames lights one cell, of the same burn and as old" {
  var land = Land(), wildfire = Wildfire(), rng = random.new(1), tick = 0
  expect wildfire.kindle(land, meadow, 0) == :caught
  while wildfire.embers.is_empty() {
    tick += 1
    wildfire.step(edit land, tick, edit rng)
  }

  // The flames are put out, and the grass that they stood in is made good.
  ember = copy wildfire.embers[0]
  land = Land()
  for cell in wildfire.alight { land.soil[cell].wet = 1 }
  for later in tick + 1..tick + 21 { wildfire.step(edit land, later, edit rng) }
  expect wildfire.alight.is_empty()

  wildfire.step(edit land, tick + 21, edit rng)
  expect wildfire.alight == [terrain.cell_under(end_of(ember))]
  expect wildfire.fire.flames[wildfire.alight[0]] == 0 and wildfire.burns[0].lit_at == 0
  for later in tick + 22..35 * ticks_per_second { wildfire.step(edit land, later, edit rng) }
  expect is_out(wildfire) and wildfire.burns.is_empty()
}
