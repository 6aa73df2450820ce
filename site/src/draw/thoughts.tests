import random
import ../plain/animal { gallop }
import ../plain/founding { Founders }
import ../plain/opening
import ../plain/running { run, run_ticks }
import ../plain/story { Story, promised_wait }

test "a grazing animal's bubble is as full as its card says" {
  set_time_limit(2m)
  var plain = opening.world(7), with_two_burns = 0
  for _ in 0..300 {
    run(edit plain, 1)
    for who, mind in plain.herds.minds.all {
      if mind.errand != :grazing { continue }
      (plan, symbols) = (Story.of(plain, who).plan, symbols_of(plain, who, 0))
      if mind.sightings.size > 1 { with_two_burns += 1 }
      if plan == "It knows of no burn." {
        expect symbols.is_empty()
      } else if promised_wait(plan) is some(seconds) {
        whole: F32 = if plan.contains("then rain") { 16 } else { 32 }
        left = F32(seconds)
        expect symbols.size == 1 and left - 1 < (1 - symbols[0].ripeness) * whole <= left + 0.001
      } else {
        expect symbols.size == 1 and symbols[0].ripeness == 1
      }
    }
  }

  expect with_two_burns > 100
}

test "a follower's thread runs to its leader, and only a leader has a trail" {
  var plain = opening.world(1)
  run(edit plain, 8)
  expect plain.herds.minds.all.any(mind => mind.errand is :following(_))
  for who, mind in plain.herds.minds.all {
    (animal, symbols) = (plain.herds.animals[who], symbols_of(plain, who, 0))
    expect symbols.any(symbol => symbol.kind == :trail) == (mind.errand is :leading(_))
    if mind.errand is :following(leader) {
      expect symbols
        == [Symbol { kind: :thread, from: animal.at, to: plain.herds.animals[leader].at }]
    } else {
      expect not symbols.any(symbol => symbol.kind == :thread)
    }
  }
}

// How far the circle at the end of a leader's trail is from where it saw the smoke.
fn circle_from_smoke(plain: World, leader: Size) -> F32 {
  trail =
    symbols_of(plain, leader, 0).first_where(symbol => symbol.kind == :trail) else panic("no trail")
  smoke = plain.herds.minds.destination(leader) else panic("it isn't traveling")
  (trail.to - terrain.center_of(smoke)).length()
}

test "a leader that runs from flames still has its circle on the burn" {
  var plain = World(1, [Founders { species: :wildebeest, count: 24, home: vec2(26, 30) }])
  plain.has_lightning = false

  // It's downwind, which leaves fuel along the way.
  expect plain.set_fire(vec2(54, 30)) == :caught
  while plain.herds.minds.all.all(mind => mind.errand == :grazing) and plain.tick < 2000 {
    plain.step()
  }

  leader =
    plain.herds.minds.all.find_where(mind => mind.errand is :leading(_)) else panic("nobody left")
  while plain.set_fire(plain.herds.animals[leader].at) != :caught and plain.tick < 2000 {
    plain.step()
  }

  run_ticks(edit plain, 8)
  expect plain.herds.animals[leader].speed == gallop
  expect circle_from_smoke(plain, leader) < 13
}

// A leader can't tell where the burn's middle is until it's within 14 cells of the smoke. A place
// at the very edge of the plain is a few steps farther than it can go.
test "however many fires are in the way, each leader's circle is on its burn" {
  set_time_limit(2m)
  seed = each(1, 2, 3)
  var plain = opening.world(seed), viewer = random.new(seed), frights = 0
  for tick in 0..200 * clock.ticks_per_second {
    (x, y) = viewer.float32_pair()
    if tick % 60 == 0 { _ = plain.set_fire(vec2(x, y) * terrain.size) }
    plain.step()
    for who, animal in plain.herds.animals {
      :leading(burn) = plain.herds.minds.all[who].errand else continue
      smoke = terrain.center_of(plain.herds.minds.all[who].sightings[burn].place)
      expect circle_from_smoke(plain, who) < if animal.distance_to(smoke) < 14 { 13 } else { 3 }
      if animal.speed == gallop { frights += 1 }
    }
  }

  expect frights > 0
}

test "just those that are going home have a house, which is clear of any bubble" {
  var plain = opening.world(7), with_bubble = 0, without = 0
  for _ in 0..120 {
    run(edit plain, 1)
    for who, mind in plain.herds.minds.all {
      symbols = symbols_of(plain, who, 0)
      expect symbols.any(symbol => symbol.kind == :house) == (mind.errand == :going_home)
      if mind.errand != :going_home { continue }
      if mind.sightings.is_empty() {
        expect symbols.size == 1
        without += 1
      } else {
        [bubble, house] = symbols else panic("there should be two symbols")
        expect bubble.kind == :bubble and house.from.y < bubble.from.y - 1.2
        with_bubble += 1
      }
    }
  }

  expect with_bubble > 0 and without > 0
}
