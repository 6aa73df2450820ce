import ./witnesses { animal_at, burn, ticks, witness }

fn still_remembers(cells_away: F32, tick: Size) -> Bool {
  var minds = witness()
  tidy(edit minds, 0, animal_at(cells_away), tick)
  minds.all[0].sightings.has(burn)
}

test still_remembers {
  20, ticks(85)      => true
  20, ticks(85) + 1  => false
  5.5, ticks(32) - 1 => true
  5.5, ticks(32)     => false
  6.5, ticks(32)     => true
}
