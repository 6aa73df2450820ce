import ./census { Census }
import ./running { run, run_ticks }
import ./terrain
import ../rules/grid { cell_count }

test "the viewer arrives to a fire, a burn and some lawns" {
  plain = world(each(1, 2, 3, 4))
  cover = Census.of(plain).cover
  expect plain.wildfire.alight.size > 20 and cover.black > 200 and cover.old_lawn > 1000
}

// Only change these figures on purpose, since people may have kept a seed that they liked.
test "left alone, a seed gives the plain that it always has" {
  (seed, figures) = each(
    (1, [882_379, 214_625, 155_707, 652_138]),
    (7, [879_944, 217_190, 150_576, 660_667]),
    (42, [880_297, 212_143, 163_675, 779_997]),
  )
  var plain = world(seed)
  run(edit plain, 120)
  (grass, places) = (plain.land.grass, plain.herds.animals.sum(animal => Int(animal.cell())))
  expect [grass.grown, grass.eaten, grass.burned, places] == figures
}

test "left alone for twenty minutes, it stays a patchwork and the herds keep moving" {
  set_time_limit(2m)
  var plain = world(each(1, 2, 3)), checks_with_travelers = 0
  for _ in 0..40 {
    run(edit plain, 30)
    Census { cover, errands, .. } = Census.of(plain)
    expect cover.black > 50
      and cover.percent(cover.green + cover.old_lawn) >= 15
      and cover.percent(cover.gold) >= 45
    if errands.following > 0 { checks_with_travelers += 1 }
  }

  expect checks_with_travelers > 20
}

test "left alone for twenty minutes, the lawns last, new ones grow old and the fires go on" {
  set_time_limit(2m)
  var plain = world(each(1, 3, 7)), looks_short = List.filled(cell_count, 0), departures = 0
  opening_grass = copy plain.land.grass
  for look in 1..=240 {
    for _ in 0..5 * ticks_per_second {
      before = plain.herds.minds.all.map(mind => mind.errand)
      plain.step()
      for who, mind in plain.herds.minds.all {
        if mind.errand is :leading(_) and before[who] is not :leading(_) { departures += 1 }
      }
    }

    cover = Census.of(plain).cover
    expect cover.percent(cover.gold) >= 40
    if look % 6 == 0 { expect cover.black > 0 and cover.green > 0 }
    for cell in 0..cell_count {
      is_short = plain.land.soil[cell].ceiling > 0 and plain.land.grass.heights[cell] < 32
      if look > 60 and is_short { looks_short[cell] += 1 }
    }
  }

  expect looks_short.count(looks => looks >= 180 * 9 / 10) >= 1000 and departures >= 80
  expect old_lawn_of(plain).count(cell => not opening_grass.is_old_lawn(cell)) >= 400
}

fn old_lawn_of(plain: World) -> List<Int> {
  List.filled_by(cell_count, cell => cell).filter(cell => plain.land.grass.is_old_lawn(cell))
}

// How much of the first burn is old lawn, five minutes after two minutes that may have had showers.
// A viewer takes a few ticks to begin.
fn old_lawn_on_burn(is_watered: Bool, delay: Size = 0) -> Int {
  var plain = world(7)
  plain.has_lightning = false
  run_ticks(edit plain, delay)
  for second in 0..112 + 300 {
    if is_watered and second % 8 == 0 and second < 120 { plain.bring_rain(vec2(46, 24)) }
    run(edit plain, 1)
  }

  old_lawn_of(plain).count(cell => (terrain.center_of(cell) - vec2(46, 24)).length() <= 9)
}

test "watering a burn draws a herd, and makes an old lawn that stays" {
  set_time_limit(2m)
  expect old_lawn_on_burn(true, delay: each(0, 15, 40)) >= 40
}

test "the same burn makes no old lawn to speak of without the showers" {
  set_time_limit(2m)
  expect old_lawn_on_burn(false) <= 20
}

test "herds travel and arrive with room between them" {
  set_time_limit(2m)
  var plain = world(each(1, 3, 7)), heaps = 0
  for _ in 0..600 {
    run(edit plain, 1)
    animals = plain.herds.animals
    if animals.any(one => animals.count(other => one.distance_to(other.at) <= 3) > 12) {
      heaps += 1
    }
  }

  expect heaps <= 15
}

test "every journey ends within a minute" {
  set_time_limit(2m)
  var plain = world(each(1, 2)), seconds_away = List.filled(plain.herds.animals.size, 0)
  for _ in 0..900 {
    run(edit plain, 1)
    for who, mind in plain.herds.minds.all {
      seconds_away[who] = if mind.errand == :grazing { 0 } else { seconds_away[who] + 1 }
    }

    expect seconds_away.all(seconds => seconds < 60)
  }
}

test "the plain recovers after all of it is set alight" {
  var plain = world(1)
  for cell in 0..cell_count by 3 { _ = plain.set_fire(terrain.center_of(cell)) }
  run(edit plain, 300)
  cover = Census.of(plain).cover
  expect cover.percent(cover.gold) > 40
}
