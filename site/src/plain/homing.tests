import shading { Vec2, vec2 }
import ../rules/minds { Species }

// The middle of the cell that's home.
const lawn: Vec2 = vec2(50.5, 30.5)

fn animal_at(cells_east: F32) -> Animal { Animal(lawn + vec2(cells_east, 0), 0.5) }

fn keeps_home(cells_away: F32, has_lapsed: Bool) -> Bool {
  var minds = Minds([:impala]), grass = Grass.bare()
  minds.make_home(0, terrain.cell_under(lawn))
  if not has_lapsed { grass.found_old_lawn(terrain.cell_under(lawn)) }
  check_home(edit minds, 0, animal_at(cells_away), grass)
  minds.all[0].home is not none
}

test keeps_home {
  0, false  => true
  6, true   => false
  6.1, true => true
}

// Its last journey ended at tick 100.
fn is_homesick_after(ticks: Size, cells_away: F32, sweetness: F32) -> Bool {
  var minds = Minds([:impala])
  minds.make_home(0, terrain.cell_under(lawn))
  minds.settle(0, 100)
  is_homesick(
    minds.all[0],
    Animal { ..animal_at(cells_away), recent_sweetness: sweetness },
    100 + ticks,
  )
}

test is_homesick_after {
  600, 14.1, 65.9 => true
  599, 14.1, 65.9 => false
  600, 14, 65.9   => false
  600, 14.1, 66   => false
}

// Of a hundred homesick impala, how many set off at the first chance when another animal is going
// home so many cells away.
fn count_prompt(other: Species, gap: F32, has_home: Bool = true) -> Int {
  var rng = random.new(1), going = 0
  for _ in 0..100 {
    var minds = Minds([:impala, other])
    if has_home { minds.make_home(0, terrain.cell_under(lawn)) }
    minds.make_home(1, 0)
    expect minds.go_home(1)
    consider_going(edit minds, 0, [animal_at(30), animal_at(30 + gap)], 0, edit rng)
    if minds.all[0].errand == :going_home { going += 1 }
  }

  going
}

test "a companion that's going home hurries an animal, but only if it has a home of its own" {
  expect count_prompt(:impala, 13) > 35
  expect 0 < count_prompt(:impala, 15) < 12 and 0 < count_prompt(:gazelle, 5) < 12
  expect count_prompt(:impala, 5, has_home: false) == 0
}
