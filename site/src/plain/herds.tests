import shading { Vec2, vec2 }
import ./terrain
import ../rules/fire { least_fuel }

const home: Vec2 = vec2(50, 30)

// A plain with some herds on it, and no weather.
data Pasture { land: Land, wildfire: Wildfire, herds: Herds, rng: Rng, tick: Size = 0 }

fn Pasture.new(founders: [Founders], seed: u8 = 1) -> Pasture {
  var land = Land(), rng = random.new(seed)
  herds = Herds(founders, edit land, edit rng)
  Pasture { land, wildfire: Wildfire(), herds, rng }
}

fn Pasture.step(edit self) {
  @tick += 1
  @land.step(@tick)
  @wildfire.step(edit @land, @tick, edit @rng)
  @herds.step(edit @land, @wildfire, @tick, edit @rng)
}

fn Pasture.run(edit self, seconds: Size) {
  for _ in 0..seconds * clock.ticks_per_second { @step() }
}

// How many of the hundred cells around `home` are too short to burn.
fn Pasture.lawn_size(self) -> Int {
  List
    .filled_by(100, k => terrain.cell_under(home + vec2(F32(k % 10 - 5), F32(k / 10 - 5))))
    .count(cell => @land.grass.heights[cell] < least_fuel)
}

fn one_herd() -> Pasture { Pasture([Founders { species: :impala, count: 20, home }]) }

test "a herd stays together and keeps its lawn too short to burn" {
  var pasture = one_herd()
  pasture.run(180)
  expect pasture.lawn_size() > 90
  expect pasture.herds.animals.all(animal => animal.distance_to(home) < 18)
}

test "a lawn that nobody keeps lapses, and grows tall enough to burn" {
  var pasture = one_herd()
  pasture.herds = Pasture([]).herds
  pasture.run(180)
  expect pasture.lawn_size() > 90
  pasture.run(90)
  expect pasture.lawn_size() == 0
}

test "an animal runs from flames" {
  var pasture = one_herd()
  flames = vec2(20, 20)
  pasture.herds.animals[0] = Animal(flames + vec2(-2, 0), 0.5)
  expect pasture.wildfire.kindle(pasture.land, flames, 0) == :caught
  pasture.run(2)
  expect pasture.herds.animals[0].at.x < flames.x - 6
}

fn Pasture.set_fire(edit self, at: Vec2) { expect @wildfire.kindle(@land, at, @tick) == :caught }

fn Pasture.is_anyone_traveling(self) -> Bool {
  @herds.minds.all.any(mind => mind.errand.is_traveling())
}

fn Pasture.count_on_ash(self) -> Int {
  @herds.animals.count(animal => @land.soil[animal.cell()].ash > 0)
}

test "a herd waits for the shoots, and then walks to the burn behind those that saw the smoke" {
  var pasture = Pasture([Founders { species: :wildebeest, count: 24, home }], each(1, 2, 3))
  pasture.set_fire(home - vec2(34, 0))
  var went_on_trust = Set<Size>()
  for tick in 0..80 * clock.ticks_per_second {
    pasture.step()
    expect tick >= 32 * clock.ticks_per_second or not pasture.is_anyone_traveling()
    for who, mind in pasture.herds.minds.all {
      if mind.errand is :following(_) and mind.sightings.is_empty() { went_on_trust.add(who) }
    }
  }

  expect went_on_trust.size > 0
  expect pasture.count_on_ash() >= 16 and not pasture.is_anyone_traveling()
}

test "a herd that's too far off to see the smoke never goes" {
  far_home = vec2(112, 60)
  var pasture = Pasture([Founders { species: :wildebeest, count: 24, home: far_home }])
  pasture.set_fire(vec2(16, 20))
  for _ in 0..90 {
    pasture.run(1)
    expect pasture.herds.minds.all.all(mind => mind.sightings.is_empty())
  }

  expect pasture.herds.animals.all(animal => animal.distance_to(far_home) < 18)
}

// Of ten herds, how many animals see a fire that's 20 cells off. The other fires are out of sight.
fn count_witnesses(other_fires: [Vec2]) -> Int {
  var witnesses = 0
  for seed in 0..10 {
    var pasture = Pasture([Founders { species: :impala, count: 20, home: vec2(12, 20) }], u8(seed))
    pasture.set_fire(vec2(30, 30))
    for at in other_fires { pasture.set_fire(at) }
    pasture.run(31)
    witnesses += pasture.herds.minds.all.count(mind => mind.sightings.has(0))
  }

  witnesses
}

test "a herd notices the fire beside it, even while others burn across the plain" {
  far_off = [vec2(75, 8), vec2(110, 8), vec2(75, 28), vec2(110, 28)]
  expect count_witnesses(far_off) > count_witnesses([]) * 2 / 3 > 10
}

// Each is a place at the far east of the plain.
type FarFires = List<(u8, u8)> where it.size <= 6

// The herds have their own dice, and the flames stand still while they look, so that nothing but
// the animals' senses could carry news from the east.
test "fires and burns that a herd can't see change nothing that it does" (
  seed: u8,
  far_fires: FarFires,
) {
  set_time_limit(2m)
  var calm = Pasture([Founders { species: :wildebeest, count: 12, home: vec2(12, 20) }], seed)
  var fiery = copy calm, sparks = random.new(seed)
  for (x, y) in far_fires {
    _ = fiery.wildfire.kindle(fiery.land, vec2(F32(108 + x % 20), F32(y % 80)), 0)
  }

  for tick in 0..200 { fiery.wildfire.step(edit fiery.land, tick, edit sparks) }
  calm.live_by_line_of_fire()
  fiery.live_by_line_of_fire()
  expect fiery.herds.animals == calm.herds.animals
}

// It burns nearby for 20 seconds, and then there's time for the herd to go there.
fn Pasture.live_by_line_of_fire(edit self) {
  @tick = 200
  for y in 20..36 { @set_fire(vec2(26, F32(y))) }
  for tick in 200..1200 {
    if tick == 600 { @wildfire = Wildfire() }
    @land.step(tick)
    @herds.step(edit @land, @wildfire, tick, edit @rng)
  }
}

// Of ten herds, how many animals set off for a line of fire that's 30 cells away.
fn count_leaving(is_lawn_old: Bool) -> Int {
  var leaving = 0
  for seed in 0..10 {
    var pasture = Pasture([Founders { species: :impala, count: 20, home }], u8(seed))
    pasture.land = Land()
    for cell in 0..cell_count {
      if (terrain.center_of(cell) - home).length() > 20 { continue }
      _ = pasture.land.graze(cell, pasture.land.grass.heights[cell] - 14)
      if is_lawn_old { pasture.land.grass.found_old_lawn(cell) }
    }

    for down in -5..5 { pasture.set_fire(home + vec2(30, F32(down))) }
    var travelers = Set<Size>()
    for _ in 0..50 {
      pasture.run(1)
      for who, mind in pasture.herds.minds.all {
        if mind.errand.is_traveling() { travelers.add(who) }
      }
    }

    leaving += travelers.size
  }

  leaving
}

test "old lawn holds a herd better than an ordinary lawn does" {
  set_time_limit(2m)
  expect count_leaving(true) < count_leaving(false) * 3 / 4
}

test "a herd's recent sweetness follows what it has been eating" {
  var pasture = one_herd()
  pasture.land = Land()
  for cell in 0..cell_count {
    _ = pasture.land.graze(cell, max(pasture.land.grass.heights[cell] - 14, 0))
  }

  pasture.run(30)
  expect pasture.herds.animals.all(animal => 54 < animal.recent_sweetness <= 55)

  for cell in 0..cell_count { pasture.land.grass.found_old_lawn(cell) }
  pasture.run(20)
  expect pasture.herds.animals.all(animal => 61 < animal.recent_sweetness <= 62)

  for edit soil in pasture.land.soil { soil.ash = 0.8 }
  pasture.run(20)
  expect pasture.herds.animals.all(animal => animal.recent_sweetness > 66)

  pasture.land = Land()
  pasture.run(6)
  expect pasture.herds.animals.count(animal => animal.recent_sweetness < 66) > 10
}

test "an animal's home is the last cell that it ate from while that was old lawn" {
  var pasture = Pasture([Founders { species: :impala, count: 1, home }])
  var expected: Int? = none, homes = Set<Int>(), other_bites = 0
  for tick in 1..60 * clock.ticks_per_second {
    pasture.land.step(tick)
    before = copy pasture.land.grass
    pasture.herds.step(edit pasture.land, pasture.wildfire, tick, edit pasture.rng)
    for cell in 0..cell_count {
      if pasture.land.grass.heights[cell] == before.heights[cell] { continue }
      if before.is_old_lawn(cell) {
        expected = cell
        homes.add(cell)
      } else {
        other_bites += 1
      }
    }

    expect pasture.herds.minds.all[0].home == expected
  }

  expect homes.size > 3 and other_bites > 3
}

fn Pasture.count_near(self, place: Vec2) -> Int {
  @herds.animals.count(animal => animal.distance_to(place) <= 14)
}

test "wildebeest stay at a burn for at least 30 seconds, and are home within three minutes" {
  set_time_limit(2m)
  var pasture = Pasture([Founders { species: :wildebeest, count: 24, home }], each(1, 2, 3))
  pasture.set_fire(home + each(vec2(25, 0), vec2(-25, 0), vec2(0, 25), vec2(0, -25)))
  var last_traveled = Map<Size, Size>(), arrival: Size? = none, went_home = Set<Size>()
  while pasture.tick < (arrival else 2000) + 180 * clock.ticks_per_second {
    pasture.step()
    for who, mind in pasture.herds.minds.all {
      if mind.errand.is_traveling() { last_traveled[who] = pasture.tick }
      if mind.errand == :going_home and last_traveled.get(who) is some(tick) {
        expect pasture.tick - tick > 30 * clock.ticks_per_second
        went_home.add(who)
      }
    }

    if arrival is none and not last_traveled.is_empty() and not pasture.is_anyone_traveling() {
      arrival = pasture.tick
    }
  }

  are_back = last_traveled.count((who, _) => pasture.herds.animals[who].distance_to(home) <= 14)
  expect went_home.size > 0 and are_back * 2 > last_traveled.size and pasture.count_near(home) > 12
}

// One impala that has grazed its lawn, and has then been put down 30 cells away on tall grass.
fn stray() -> Pasture {
  var pasture = Pasture([Founders { species: :impala, count: 1, home }])
  pasture.run(3)
  pasture.herds.animals[0] = Animal(home + vec2(30, 0), 0.5)
  pasture
}

fn Pasture.errand(self) -> minds.Errand { @herds.minds.all[0].errand }

// Returns whether the first animal came to have that errand within a minute.
fn Pasture.run_until(edit self, errand: minds.Errand) -> Bool {
  for _ in 0..60 * clock.ticks_per_second {
    if @errand() == errand { return true }
    @step()
  }

  false
}

test "an animal that has never eaten old lawn never goes home" {
  var pasture = Pasture([Founders { species: :impala, count: 1, home }])
  pasture.herds.animals[0] = Animal(home + vec2(30, 0), 0.5)
  expect not pasture.run_until(:going_home)
}

test "an animal walks back to a home that has lapsed or burned, and only forgets it there" {
  var pasture = stray()
  place = terrain.center_of(pasture.herds.minds.all[0].home else panic("it ate no old lawn"))
  pasture.land = Land()
  if each(false, true) {
    for edit soil in pasture.land.soil[..] { soil.ash = 0.1 }
    pasture.land.grass.burn(terrain.cell_under(place), 100)
  }

  expect pasture.run_until(:going_home) and pasture.run_until(:grazing)
  expect 4.5 < pasture.herds.animals[0].distance_to(place) <= 6
  expect pasture.herds.minds.all[0].home is none and pasture.herds.minds.all[0].arrived_at is none

  eaten = pasture.land.grass.eaten
  expect not pasture.run_until(:going_home) and pasture.land.grass.eaten > eaten
}

test "on its way home an animal runs from flames, and then goes on" {
  var pasture = stray()
  expect pasture.run_until(:going_home)
  pasture.set_fire(pasture.herds.animals[0].at - vec2(3, 0))
  pasture.run(1)
  expect pasture.errand() == :going_home and pasture.herds.animals[0].velocity.x > 2
  pasture.wildfire = Wildfire()
  expect pasture.run_until(:grazing) and pasture.herds.animals[0].distance_to(home) < 6
}

test "on its way home an animal notices smoke, and may lead the way to the burn" {
  var pasture = stray()
  expect pasture.run_until(:going_home)
  for x in 55..80 { pasture.set_fire(vec2(F32(x), 40)) }

  // It's held where it is, so that it's still on its way when the shoots are due.
  body = copy pasture.herds.animals[0]
  for tick in 2000..4000 {
    if pasture.errand() != :going_home { break }
    pasture.herds.animals[0] = Animal { ..body, head: 1 }
    pasture.herds.step(edit pasture.land, pasture.wildfire, tick, edit pasture.rng)
  }

  expect pasture.errand() is :leading(_)
}
