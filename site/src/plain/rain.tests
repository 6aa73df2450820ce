import shading { vec2 }
import ./clock { ticks_per_second }
import ./founding { Founders }
import ./land { Land }
import ./opening
import ./running { run, run_ticks }
import ./witnesses { animal_at, burn, meadow, show_smoke, ticks, witness }
import ./world { World }

fn shower_at(at: Vec2) -> Cloud { Cloud { at, seed: 0, is_storm: false, seconds_left: 9 } }

// The animal and the cloud are each so many cells east of the meadow.
fn notices_rain(animal: F32, cloud: F32, is_storm: Bool, seconds_left: F32) -> Bool {
  var minds = witness()
  at = meadow + vec2(cloud, 0)
  notice_cloud(
    edit minds,
    0,
    animal_at(animal),
    Cloud { at, seed: 0, is_storm, seconds_left },
    Fire.unlit(),
  )
  minds.all[0].sightings.values()[0].was_rained_on
}

test notices_rain {
  44, 0, false, 9   => true
  44.5, 0, false, 9 => false
  20, 8.5, false, 9 => true
  20, 9.5, false, 9 => false
  20, 0, true, 8    => false
  20, 0, false, 1   => false
}

test "rain on one burn says nothing of another" {
  var minds = witness()
  show_smoke(edit minds, 0, burn + 1, meadow + vec2(12, 0), 0)
  notice_cloud(edit minds, 0, animal_at(20), shower_at(meadow), Fire.unlit())
  expect minds.all[0].sightings.values().map(seen => seen.was_rained_on) == [true, false]
}

// It's 20 cells east of the meadow, so it's far from the flame that the witness noticed.
const far_side: Vec2 = meadow + vec2(20, 0)

// Each of these fires in turn burns the cell at `far_side` bare, and its grass grows back.
fn fire_after(burns: [BurnId]) -> Fire {
  var fire = Fire.unlit()
  for id in burns {
    var grass = Land().grass
    expect fire.light(grass, terrain.cell_under(far_side), id)
    for _ in 0..25 { fire.advance(edit grass, []) }
  }

  fire
}

fn is_hurried_by(cloud: Cloud, fire: Fire, cells_east: F32 = 0) -> Bool {
  var minds = witness()
  notice_cloud(edit minds, 0, animal_at(cells_east), cloud, fire)
  expect minds.all[0].sightings.keys() == [burn]
  minds.all[0].sightings[burn].was_rained_on
}

fn notices_rain_beside_ash(across: F32, down: F32) -> Bool {
  is_hurried_by(shower_at(far_side + vec2(across, down)), fire_after([burn]))
}

test notices_rain_beside_ash {
  0, 0      => true
  2, 0      => true
  2.1, 0    => false
  0, -2     => true
  0, -2.1   => false
  -1.4, 1.4 => true
  -1.5, 1.5 => false
}

test "rain on a burn's ash has to be in sight, and not a dry storm or a shower that's clearing" {
  (shower, ash) = (shower_at(far_side), fire_after([burn]))
  expect is_hurried_by(shower, ash, cells_east: -24)
  expect not is_hurried_by(shower, ash, cells_east: -24.5)
  expect not is_hurried_by(Cloud { ..shower, is_storm: true }, ash)
  expect not is_hurried_by(Cloud { ..shower, seconds_left: 1 }, ash)
}

test "ground belongs to the fire that's burning it, or else to the last one that did" {
  shower = shower_at(far_side)
  expect is_hurried_by(shower, fire_after([burn + 1, burn]))
  expect not is_hurried_by(shower, fire_after([burn, burn + 1]))
  for (earlier, later) in [(burn, burn + 1), (burn + 1, burn)] {
    var fire = fire_after([earlier])
    expect fire.light(Land().grass, terrain.cell_under(far_side), later)
    expect is_hurried_by(shower, fire) == (later == burn)
  }
}

// The plain of seed 7, a few ticks after a shower is brought to it.
fn after_rain(at: Vec2, ticks: Size = 1) -> World {
  var plain = opening.world(7)
  plain.bring_rain(at)
  run_ticks(edit plain, ticks)
  plain
}

// Those that remember a burn, and have or haven't seen rain on it.
fn remembering(plain: World, id: Size, was_rained_on: Bool) -> List<Size> {
  List
    .filled_by(plain.herds.animals.size, who => Size(who))
    .filter(who => plain.herds.minds.all[who].sightings.get(id)?.was_rained_on == was_rained_on)
}

test "rain on the first burn's ash hurries all who remember that burn, and nobody else" {
  (dry, plain) = (opening.world(7), after_rain(vec2(52, 34)))
  expect remembering(dry, 0, false).size == 14
  expect remembering(plain, 0, true) == remembering(dry, 0, false)
  expect remembering(plain, 0, false).is_empty()
  expect remembering(plain, 1, false).size == 2 and remembering(plain, 1, true).is_empty()
}

test "rain on the first burn doesn't hurry the two gazelles that are too far off to see it" {
  plain = after_rain(vec2(46, 24))
  expect remembering(plain, 0, true).size == 12 and remembering(plain, 0, false).size == 2
  for who in remembering(plain, 0, false) {
    expect plain.herds.minds.all[who].species == :gazelle
    expect plain.herds.animals[who].distance_to(vec2(46, 24)) > 44
  }
}

test "rain on unburned ground hurries nobody, though they see it" {
  (dry, shower) = (opening.world(7), vec2(100, 40))
  expect remembering(dry, 0, false).count(who => dry.herds.animals[who].distance_to(shower) <= 44)
    == 11
  plain = after_rain(shower, ticks: 7 * ticks_per_second)
  expect plain.herds.minds.all.all(mind => mind.sightings.all((_, seen) => not seen.was_rained_on))
}

// The second at which the first animal leaves for a burn, which may have had a shower. A herd may
// notice the smoke late, so the bounds below only hold on 34 of the first 40 seeds. Seed 2 is the
// first of those.
fn first_departure(is_watered: Bool) -> Int? {
  start = vec2(30, 30)
  var world = World(2, [Founders { species: :wildebeest, count: 24, home: start + vec2(0, 26) }])
  expect world.set_fire(start) == :caught
  for second in 0..60 {
    if is_watered and second == 12 { world.bring_rain(start + vec2(4, 0)) }
    run(edit world, 1)
    if world.herds.minds.all.any(mind => mind.errand.is_traveling()) { return second }
  }

  none
}

test "rain on a burn brings the herd sooner" {
  expect first_departure(true) is some(16..=31)
  expect first_departure(false) is some(32..=59)
}
