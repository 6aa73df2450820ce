import shading { Vec2, vec2 }
import ./land { Land }
import ../rules/minds { Errand }

// The middle of a cell of tall grass, where smoke rises.
const meadow: Vec2 = vec2(50.5, 30.5)
const burn = 7

fn ticks(seconds: Size) -> Size { seconds * ticks_per_second }

// Has an animal stand beside a flame at `at`, and see it.
fn show_smoke(edit minds: Minds, who: Size, id: BurnId, at: Vec2, tick: Size) {
  cell = terrain.cell_under(at)
  var flames = Fire.unlit()
  expect flames.light(Land().grass, cell, id)
  minds.look(who, cell, cell, flames, tick)
}

// One impala, which saw smoke over the meadow at tick 0.
fn witness() -> Minds {
  var minds = Minds([:impala])
  show_smoke(edit minds, 0, burn, meadow, 0)
  minds
}

fn animal_at(cells_east: F32, lawn: F32 = 50) -> Animal {
  Animal { ..Animal(meadow + vec2(cells_east, 0), 0.5), lawn }
}

// The animal and the cloud are each so many cells east of the meadow.
fn notices_rain(animal: F32, cloud: F32, is_storm: Bool, seconds_left: F32) -> Bool {
  var minds = witness()
  at = meadow + vec2(cloud, 0)
  watch_rain(
    edit minds,
    0,
    animal_at(animal),
    Cloud { at, seed: 0, is_storm, seconds_left },
    Fire.unlit(),
  )
  minds.all[0].sightings.values()[0].was_rained_on
}

test notices_rain {
  44, 0, false, 9   => true
  44.5, 0, false, 9 => false
  20, 8.5, false, 9 => true
  20, 9.5, false, 9 => false
  20, 0, true, 8    => false
  20, 0, false, 1   => false
}

test "rain on one burn says nothing of another" {
  var minds = witness()
  show_smoke(edit minds, 0, burn + 1, meadow + vec2(12, 0), 0)
  shower = Cloud { at: meadow, seed: 0, is_storm: false, seconds_left: 9 }
  watch_rain(edit minds, 0, animal_at(20), shower, Fire.unlit())
  expect minds.all[0].sightings.values().map(seen => seen.was_rained_on) == [true, false]
}

// It's 20 cells east of the meadow, so it's far from the flame that the witness noticed.
const far_side: Vec2 = meadow + vec2(20, 0)

// Each of these fires in turn burns the cell at `far_side` bare, and its grass grows back.
fn fire_after(burns: [BurnId]) -> Fire {
  var fire = Fire.unlit()
  for id in burns {
    var grass = Land().grass
    expect fire.light(grass, terrain.cell_under(far_side), id)
    for _ in 0..25 { fire.advance(edit grass, []) }
  }

  fire
}

fn is_hurried_by(cloud: Cloud, fire: Fire, cells_east: F32 = 0) -> Bool {
  var minds = witness()
  watch_rain(edit minds, 0, animal_at(cells_east), cloud, fire)
  expect minds.all[0].sightings.keys() == [burn]
  minds.all[0].sightings[burn].was_rained_on
}

fn shower_at(at: Vec2) -> Cloud { Cloud { at, seed: 0, is_storm: false, seconds_left: 9 } }

fn notices_rain_beside_ash(across: F32, down: F32) -> Bool {
  is_hurried_by(shower_at(far_side + vec2(across, down)), fire_after([burn]))
}

test notices_rain_beside_ash {
  0, 0      => true
  2, 0      => true
  2.1, 0    => false
  0, -2     => true
  0, -2.1   => false
  -1.4, 1.4 => true
  -1.5, 1.5 => false
}

test "rain on a burn's ash has to be in sight, and not a dry storm or a shower that's clearing" {
  (shower, ash) = (shower_at(far_side), fire_after([burn]))
  expect is_hurried_by(shower, ash, cells_east: -24)
  expect not is_hurried_by(shower, ash, cells_east: -24.5)
  expect not is_hurried_by(Cloud { ..shower, is_storm: true }, ash)
  expect not is_hurried_by(Cloud { ..shower, seconds_left: 1 }, ash)
}

test "ground belongs to the fire that's burning it, or else to the last one that did" {
  shower = shower_at(far_side)
  expect is_hurried_by(shower, fire_after([burn + 1, burn]))
  expect not is_hurried_by(shower, fire_after([burn, burn + 1]))
  for (earlier, later) in [(burn, burn + 1), (burn + 1, burn)] {
    var fire = fire_after([earlier])
    expect fire.light(Land().grass, terrain.cell_under(far_side), later)
    expect is_hurried_by(shower, fire) == (later == burn)
  }
}

fn still_remembers(cells_away: F32, tick: Size) -> Bool {
  var minds = witness()
  tidy_memory(edit minds, 0, animal_at(cells_away), tick)
  minds.all[0].sightings.has(burn)
}

test still_remembers {
  20, ticks(85)      => true
  20, ticks(85) + 1  => false
  5.5, ticks(32) - 1 => true
  5.5, ticks(32)     => false
  6.5, ticks(32)     => true
}

// The distance is 30 cells, and the lawns are either side of where each kind changes its mind.
fn verdict_at(seconds: Size, was_rained_on: Bool, species: Species, lawn: F32) -> Verdict {
  sighting = Sighting { place: terrain.cell_under(meadow), tick: 100, was_rained_on }
  verdict_on(sighting, animal_at(30, lawn), species, 100 + ticks(seconds))
}

test verdict_at {
  31, false, :impala, 0      => :too_soon
  32, false, :impala, 59     => :go
  32, false, :impala, 60     => :not_worth_it
  52, false, :impala, 49     => :go
  52, false, :impala, 50     => :not_worth_it
  15, true, :impala, 0       => :too_soon
  16, true, :impala, 69      => :go
  16, true, :impala, 70      => :not_worth_it
  32, false, :wildebeest, 68 => :go
  32, false, :wildebeest, 69 => :not_worth_it
  32, false, :gazelle, 50    => :go
  32, false, :gazelle, 51    => :not_worth_it
}

// What the first animal is doing after many chances to leave.
fn errand_after_thinking(edit minds: Minds, animals: [Animal], tick: Size) -> Errand {
  var rng = random.new(1)
  for _ in 0..400 {
    if minds.all[0].errand == :grazing { consider_leaving(edit minds, 0, animals, tick, edit rng) }
  }

  minds.all[0].errand
}

fn leads(seconds: Size, lawn: F32) -> Bool {
  var minds = witness()
  errand_after_thinking(edit minds, [animal_at(30, lawn)], ticks(seconds)) == :leading(burn)
}

test leads {
  31, 10 => false
  32, 59 => true
  32, 60 => false
}

// An impala is 30 cells from the meadow, with a leader `gap` cells off. `staying` counts it and
// those that are grazing beside it. It may have seen the smoke itself, so many seconds ago.
fn follows(gap: F32, lawn: F32, staying: Size, seen_ago: Size?) -> Bool {
  var minds = Minds(List.filled(staying + 1, Species.impala))
  var animals = List.filled(staying + 1, animal_at(30, lawn))
  animals[1] = animal_at(30 + gap)
  show_smoke(edit minds, 1, burn, meadow, 0)
  expect minds.lead(1, burn)
  if seen_ago is some(seconds) { show_smoke(edit minds, 0, burn, meadow, ticks(40 - seconds)) }
  errand_after_thinking(edit minds, animals, ticks(40)) == :following(1)
}

test follows {
  13.9, 10, 7, none => true
  14.1, 10, 7, none => false
  5, 59, 7, none    => true
  5, 60, 7, none    => false
  5, 100, 6, none   => true
  5, 55, 7, 40      => true
  5, 56, 7, 40      => false
  5, 59, 7, 10      => true
}

test "only its own kind, grazing within 14 cells, keep an animal from being deserted" {
  var minds = Minds(List.filled(7, Species.impala) + [Species.gazelle])
  var animals = List.filled(8, animal_at(0))
  animals[6] = animal_at(13.9)
  expect not is_deserted(minds, 0, animals)
  animals[6] = animal_at(14.1)
  expect is_deserted(minds, 0, animals)

  animals[6] = animal_at(0)
  show_smoke(edit minds, 6, burn, meadow, 0)
  expect minds.lead(6, burn) and is_deserted(minds, 0, animals)
}

test "of two burns, the foremost is the one that tempts, or else the one that's due first" {
  var minds = witness()
  near = meadow + vec2(20, 0)
  show_smoke(edit minds, 0, burn + 1, near, ticks(10))
  expect foremost_sighting(minds.all[0], animal_at(30), ticks(20))?.tick == 0
  expect foremost_sighting(minds.all[0], animal_at(30, 70), ticks(35))?.tick == 0
  expect foremost_sighting(minds.all[0], animal_at(30, 70), ticks(42))?.tick == ticks(10)
  minds.notice_rain(0, burn + 1)
  expect foremost_sighting(minds.all[0], animal_at(30), ticks(20))?.tick == ticks(10)
}
