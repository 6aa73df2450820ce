// A warden checks the world from outside, a tick at a time. It goes by the figures in README.md,
// and not by the code's constants. Its runs are at the end of this file.
import random
import shading { Vec2, vec2 }
import ./clock { ticks_per_second }
import ./opening
import ./terrain
import ./world { World }
import ../rules/fire { BurnId }
import ../rules/grid { Cell, cell_count }

// It keeps its own list of who has been within sight of which fire, of the tick at which each was
// last traveling, and of the fire that last burned each cell. It counts finished journeys, walks
// home, and the times that an animal has seen rain on a burn.
type Warden {
  witnesses: Set<(Size, BurnId)> = Set(),
  arrivals: Size = 0,
  homecomings: Size = 0,
  hurryings: Size = 0,
  last_traveled: Map<Size, Size> = Map(),
  last_burned_by: Map<Cell, BurnId> = Map(),
  checks_ground: Bool,
}

// Looking at every cell on every tick is slow, so a test has to ask for it.
fn Warden.new(checks_ground: Bool = false) -> Warden { Warden { checks_ground } }

fn Warden.check_step(edit self, edit plain: World) {
  before = copy plain
  plain.step()
  for cell in plain.wildfire.alight {
    // A cell may gain one unit in the same tick that it catches.
    expect before.wildfire.fire.is_alight(cell) or before.land.grass.heights[cell] + 1 >= 32
    burn = plain.wildfire.fire.flames[cell] else panic("a listed flame isn't alight")
    for who, animal in before.herds.animals {
      if animal.distance_to(terrain.center_of(cell)) < 45 { @witnesses.add((who, burn)) }
    }
  }

  minds = plain.herds.minds.all
  for who, mind in minds {
    check_legs(before, plain, who)
    check_memory(plain, who)
    check_forgetting(before, plain, who)
    check_home(before, plain, who)
    @check_walk_home(before, plain, who)
    if before.herds.minds.all[who].errand is :leading(burn) and mind.errand != :leading(burn) {
      check_arrival(before, plain, who, burn)
      @arrivals += 1
    }

    guide = if mind.errand is :following(leader) { leader } else { who }
    if mind.errand is :grazing | :going_home { continue }
    expect minds[guide].errand is :leading(burn) and @witnesses.has((guide, burn))
  }

  @note_burning(before, plain)
  @check_rain(before, plain)
  if @checks_ground { check_ground(before, plain) }
}

fn Warden.note_burning(edit self, before: World, after: World) {
  for plain in [before, after] {
    for cell in plain.wildfire.alight {
      if after.land.grass.heights[cell] < before.land.grass.heights[cell] {
        @last_burned_by[cell] = plain.wildfire.fire.flames[cell] else panic("it isn't alight")
      }
    }
  }
}

// The fires that are burning the ground within two cells of a place, or were the last to.
fn Warden.burns_around(self, plain: World, at: Vec2) -> List<BurnId> {
  (plain.wildfire.alight + @last_burned_by.keys())
    .filter(cell => (terrain.center_of(cell) - at).length() <= 2)
    .filter_map(cell => plain.wildfire.fire.flames[cell] else @last_burned_by.get(cell))
}

// An animal knows of rain on a burn just when it has seen a shower on that burn's ground, or by the
// flame that it noticed. A tick's rain falls where the shower was when the tick began.
fn Warden.check_rain(edit self, before: World, after: World) {
  showers = before.weather.clouds
    .filter(cloud => not cloud.is_storm and cloud.seconds_left > 2)
    .map(cloud => (cloud.at, @burns_around(after, cloud.at)))
  for who, mind in after.herds.minds.all {
    for burn, seen in mind.sightings {
      earlier = before.herds.minds.all[who].sightings.get(burn)
      knew = earlier is some(known) and known.tick == seen.tick and known.was_rained_on
      sees = showers.any(((at, burns)) => {
        after.herds.animals[who].distance_to(at) <= 44
          and (burns.has(burn) or (terrain.center_of(seen.place) - at).length() < 9)
      })

      expect seen.was_rained_on == (knew or sees)
      if sees and not knew { @hurryings += 1 }
    }
  }
}

fn check_legs(before: World, after: World, who: Size) {
  (was, now) = (before.herds.animals[who], after.herds.animals[who])

  // Nothing outruns a gallop, which is 5.5 cells a second.
  expect was.distance_to(now.at) < 0.28

  // The rest is about where it has just decided to go. One that's changing errands, or is running
  // from flames, may go any way.
  errand = after.herds.minds.all[who].errand
  if now.goal == was.goal or errand != before.herds.minds.all[who].errand { return }
  is_afraid = after.wildfire.alight.any(cell => was.distance_to(terrain.center_of(cell)) < 4.5)
  if is_afraid or errand == :grazing {
    expect was.distance_to(now.goal) < 6.01
  } else if errand is :leading(burn) {
    // It can't tell where the burn's middle is until it's within 14 cells. A place at the very
    // edge of the plain is a few steps farther than it can go.
    smoke = terrain.center_of(after.herds.minds.all[who].sightings[burn].place)
    expect (now.goal - smoke).length() < if was.distance_to(smoke) < 14 { 13 } else { 3 }
  } else if has_room(before, was.at, who) and has_room(after, was.at, who) {
    target = if errand is :following(leader) {
      before.herds.animals[leader].at
    } else {
      terrain.center_of(before.herds.minds.all[who].home else panic("it has no home to go to"))
    }

    expect (target - now.goal).length() < was.distance_to(target) - 1.5
  }
}

// A new home is old lawn that's in reach and has just been bitten. One is only forgotten when it
// has lapsed, and is within six cells.
fn check_home(before: World, after: World, who: Size) {
  (known, home) = (before.herds.minds.all[who].home, after.herds.minds.all[who].home)
  if home == known { return }
  if home is some(cell) {
    expect after.land.grass.is_old_lawn(cell) and after.land.grass.ticks_left(cell) == 180 * 20
    expect after.herds.animals[who].distance_to(terrain.center_of(cell)) < 2.7
  } else if known is some(cell) {
    expect not after.land.grass.is_old_lawn(cell)
    expect before.herds.animals[who].distance_to(terrain.center_of(cell)) <= 6
  }
}

// A walk home only begins far from it, off the shoots and well after any journey. It only ends
// there, unless the animal leaves for a burn.
fn Warden.check_walk_home(edit self, before: World, after: World, who: Size) {
  (was, now) = (before.herds.minds.all[who], after.herds.minds.all[who])
  if was.errand is :leading(_) | :following(_) { @last_traveled[who] = after.tick }
  if (was.errand == :going_home) == (now.errand == :going_home) { return }

  body = before.herds.animals[who]
  distance = body.distance_to(terrain.center_of(was.home else panic("it had no home")))
  if now.errand == :going_home {
    expect was.errand == :grazing and distance > 14 and body.recent_sweetness < 66
    if @last_traveled.get(who) is some(tick) { expect after.tick - tick >= 30 * ticks_per_second }
  } else if now.errand == :grazing and now.arrived_at != after.tick {
    expect distance <= 6
    @homecomings += 1
  }
}

// In a crowd, an animal that's on its way steps aside from the others and from where they're going.
fn has_room(plain: World, at: Vec2, who: Size) -> Bool {
  for other, animal in plain.herds.animals {
    if other != who and min(animal.distance_to(at), (animal.goal - at).length()) < 2.5 {
      return false
    }
  }

  true
}

// An animal only thinks every eighth tick, so it may be that much late in forgetting.
fn check_memory(plain: World, who: Size) {
  mind = plain.herds.minds.all[who]
  for burn, seen in mind.sightings {
    expect plain.tick - seen.tick <= 85 * ticks_per_second + 8 or mind.errand == :leading(burn)
  }
}

// A burn is only forgotten once it's old, or the animal has tasted it or ended a journey there.
fn check_forgetting(before: World, after: World, who: Size) {
  (was, now) = (before.herds.animals[who], after.herds.animals[who])
  for burn, seen in before.herds.minds.all[who].sightings {
    if after.herds.minds.all[who].sightings.has(burn) { continue }
    (age, distance) = (after.tick - seen.tick, was.distance_to(terrain.center_of(seen.place)))
    has_waited = age >= (if seen.was_rained_on { 16 } else { 32 }) * ticks_per_second

    // One that's already in the middle of the burn sets off and arrives within a tick.
    is_there = distance < 6 or (distance < 14 and was.distance_to(now.goal) <= 2)
    expect age > 85 * ticks_per_second
      or (has_waited and is_there)
      or has_arrived_near(before, after, burn, was.at)
  }
}

fn has_arrived_near(before: World, after: World, burn: BurnId, at: Vec2) -> Bool {
  for leader, animal in before.herds.animals {
    has_arrived = before.herds.minds.all[leader].errand == :leading(burn)
      and after.herds.minds.all[leader].errand == :grazing
    if has_arrived and animal.distance_to(at) < 12 { return true }
  }

  false
}

// A leader only stops at the burn, with its followers around it, and then they all put it out of
// their minds.
fn check_arrival(before: World, after: World, leader: Size, burn: BurnId) {
  body = before.herds.animals[leader]
  expect body.distance_to(terrain.center_of(before.herds.minds.all[leader].sightings[burn].place))
    < 14
  expect not after.herds.minds.all[leader].sightings.has(burn)
  for who in before.herds.minds.followers_of(leader) {
    expect body.distance_to(before.herds.animals[who].at) < 12
  }
}

// Ash only comes from flames and wet from showers, and the list of flames is the true one.
fn check_ground(before: World, plain: World) {
  var flames = 0
  for cell in 0..cell_count {
    (was, now) = (before.land.soil[cell], plain.land.soil[cell])
    is_alight = plain.wildfire.fire.is_alight(cell)
    if is_alight { flames += 1 }
    if now.ash > was.ash { expect is_alight or before.wildfire.fire.is_alight(cell) }
    if now.wet > was.wet {
      at = terrain.center_of(cell)
      expect before.weather.clouds.any(
        cloud => not cloud.is_storm and (cloud.at - at).length() < 10
      )
    }

    // Ground that has just burned bare is covered in ash.
    if plain.land.grass.heights[cell] == 0 and before.land.grass.heights[cell] > 0 {
      expect now.ash == 1
    }
  }

  expect plain.wildfire.alight.size == flames and Set.of(plain.wildfire.alight).size == flames
}

// A place on the plain or a little way off it, and how many seconds pass after the touch.
data Touch { is_rain: Bool, x: u8, y: u8, seconds: u8 }
type Touches = List<Touch> where it.size <= 12

test "whatever the viewer does, fire needs fuel and only witnesses lead" (
  seed: u8,
  touches: Touches,
) {
  set_time_limit(6m)
  var plain = World(seed, opening.founders), warden = Warden()
  for touch in touches {
    at = vec2(F32(Int(touch.x) * 37 % 140 - 6), F32(Int(touch.y) * 37 % 90 - 5))
    if touch.is_rain { plain.bring_rain(at) } else { _ = plain.set_fire(at) }
    for _ in 0..Int(touch.seconds % 10) * ticks_per_second { warden.check_step(edit plain) }
  }

  for _ in 0..45 * ticks_per_second { warden.check_step(edit plain) }
  expect plain.wildfire.alight.size == plain.wildfire.fire.flames.count(flame => flame is not none)
}

test "for five minutes of fires and showers, legs obey errands and ash follows flames" {
  set_time_limit(2m)
  seed = each(1, 2, 3)
  var plain = World(seed, opening.founders)
  var warden = Warden(checks_ground: true)
  var viewer = random.new(seed)
  for tick in 0..300 * ticks_per_second {
    if tick % 300 == 0 {
      (x, y) = viewer.float32_pair()
      at = vec2(x, y) * terrain.size
      if tick % 600 == 0 { _ = plain.set_fire(at) } else { plain.bring_rain(at) }
    }

    warden.check_step(edit plain)
  }

  expect warden.arrivals > 10 and warden.homecomings > 10
}

test "wherever rain falls on or near burns, it hurries just those that see it on one that they know" {
  set_time_limit(2m)
  seed = each(1, 2, 3, 4)
  var plain = World(seed, opening.founders), warden = Warden(), viewer = random.new(seed)
  for tick in 0..240 * ticks_per_second {
    (x, y) = viewer.float32_pair()
    if tick % 200 == 0 {
      _ = plain.set_fire(vec2(x, y) * terrain.size)
    } else if tick % 90 == 0 {
      ash = List.filled_by(cell_count, cell => cell).filter(cell => plain.land.soil[cell].ash > 0.5)
      near = viewer.choice(ash) else continue
      plain.bring_rain(terrain.center_of(near) + (vec2(x, y) - 0.5) * 12)
    }

    warden.check_step(edit plain)
  }

  expect warden.hurryings > 30
}
