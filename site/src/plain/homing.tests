import shading { Vec2, vec2 }

// The middle of the cell that's home.
const lawn: Vec2 = vec2(50.5, 30.5)

fn animal_at(cells_east: F32) -> Animal { Animal(lawn + vec2(cells_east, 0), 0.5) }

fn keeps_home(cells_away: F32, has_lapsed: Bool) -> Bool {
  var minds = Minds([:impala]), grass = Grass.bare()
  minds.make_home(0, terrain.cell_under(lawn))
  if not has_lapsed { grass.found_old_lawn(terrain.cell_under(lawn)) }
  check_home(edit minds, 0, animal_at(cells_away), grass)
  minds.all[0].home is not none
}

test keeps_home {
  0, false  => true
  6, true   => false
  6.1, true => true
}
