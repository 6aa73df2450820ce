import shading { Vec2, vec2 }
import ./land { Land }

// The middle of a cell of tall grass, where smoke rises.
const meadow: Vec2 = vec2(50.5, 30.5)
const burn = 7

fn ticks(seconds: Size) -> Size { seconds * ticks_per_second }

// Has an animal stand beside a flame at `at`, and see it.
fn show_smoke(edit minds: Minds, who: Size, id: BurnId, at: Vec2, tick: Size) {
  cell = terrain.cell_under(at)
  var flames = Fire.unlit()
  expect flames.light(Land().grass, cell, id)
  minds.look(who, cell, cell, flames, tick)
}

// One impala, which saw smoke over the meadow at tick 0.
fn witness() -> Minds {
  var minds = Minds([:impala])
  show_smoke(edit minds, 0, burn, meadow, 0)
  minds
}

fn animal_at(cells_east: F32, lawn: F32 = 50) -> Animal {
  Animal { ..Animal(meadow + vec2(cells_east, 0), 0.5), lawn }
}

// The animal and the cloud are each so many cells east of the meadow.
fn notices_rain(animal: F32, cloud: F32, is_storm: Bool, seconds_left: F32) -> Bool {
  var minds = witness()
  at = meadow + vec2(cloud, 0)
  watch_rain(edit minds, 0, animal_at(animal), Cloud { at, seed: 0, is_storm, seconds_left })
  minds.all[0].sightings.values()[0].was_rained_on
}

test notices_rain {
  44, 0, false, 9   => true
  44.5, 0, false, 9 => false
  20, 8.5, false, 9 => true
  20, 9.5, false, 9 => false
  20, 0, true, 8    => false
  20, 0, false, 1   => false
}

test "rain on one burn says nothing of another" {
  var minds = witness()
  show_smoke(edit minds, 0, burn + 1, meadow + vec2(12, 0), 0)
  shower = Cloud { at: meadow, seed: 0, is_storm: false, seconds_left: 9 }
  watch_rain(edit minds, 0, animal_at(20), shower)
  expect minds.all[0].sightings.values().map(seen => seen.was_rained_on) == [true, false]
}

fn still_remembers(cells_away: F32, tick: Size) -> Bool {
  var minds = witness()
  tidy_memory(edit minds, 0, animal_at(cells_away), tick)
  minds.all[0].sightings.has(burn)
}

test still_remembers {
  20, ticks(85)      => true
  20, ticks(85) + 1  => false
  5.5, ticks(32) - 1 => true
  5.5, ticks(32)     => false
  6.5, ticks(32)     => true
}
