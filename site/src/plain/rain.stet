// When a shower counts as rain on a burn. An animal that sees it knows that the shoots will be
// early, so it waits half as long. `sees_rain_on` is the whole rule.
import shading { Vec2 }
import ./animal { Animal }
import ./terrain { cell_under, center_of }
import ./weather { Cloud }
import ../rules/fire { BurnId, Fire }
import ../rules/grid { Cell, cell_count, column, row }
import ../rules/minds {
  Mind, Minds, Sighting, keeps_errands, keeps_homes, keeps_memories, learns_nothing, smoke_sight,
}

// The cloud is a shower that hasn't begun to clear, and is in sight. It's over the burn's ground,
// or over the place where the animal saw its smoke.
pub spec fn sees_rain_on(
  burn: BurnId,
  place: Cell,
  animal: Animal,
  cloud: Cloud,
  fire: Fire,
) -> Bool {
  not cloud.is_storm
    and cloud.seconds_left > 2
    and (is_by_burn(cloud.at, burn, fire) or (center_of(place) - cloud.at).length() < 9)
    and (cloud.at - animal.at).length() <= 44
}

// The place is within two cells of the middle of a cell that belongs to this burn.
spec fn is_by_burn(at: Vec2, burn: BurnId, fire: Fire) -> Bool {
  any cell in 0..cell_count {
    fire.burn_at(cell) == some(burn) and (center_of(cell) - at).length() <= 2
  }
}

// The only change is that it knows of rain on each burn where it sees one of these clouds raining.
spec fn has_noticed(
  after: Mind,
  before: Mind,
  animal: Animal,
  clouds: [Cloud],
  fire: Fire,
) -> Bool {
  every burn, seen in before.sightings {
    was_rained_on = seen.was_rained_on
      or any cloud in clouds { sees_rain_on(burn, seen.place, animal, cloud, fire) }
    after.sightings.get(burn) == Sighting { ..seen, was_rained_on }
  }
}

// Every animal looks at every cloud.
pub fn notice(edit minds: Minds, animals: [Animal], clouds: [Cloud], fire: Fire) {
  require animals.size == minds.all.size
  claim keeps_errands(minds, old minds, none) and learns_nothing(minds, old minds)
  claim keeps_homes(minds, old minds, none)
  claim every who in 0..animals.size {
    has_noticed(minds.all[who], (old minds).all[who], animals[who], clouds, fire)
  }

  for at, cloud in clouds {
    for who, animal in animals {
      invariant every other in 0..animals.size {
        seen = if other < who { clouds[..at + 1] } else { clouds[..at] }
        has_noticed(minds.all[other], (old minds).all[other], animals[other], seen, fire)
      }

      notice_cloud(edit minds, who, animal, cloud, fire)
    }
  }
}

fn notice_cloud(edit minds: Minds, who: Size, animal: Animal, cloud: Cloud, fire: Fire) {
  require who < minds.all.size
  claim keeps_errands(minds, old minds, none) and keeps_memories(minds, old minds, who)
  claim keeps_homes(minds, old minds, none)
  claim learns_nothing(minds, old minds)
  claim every burn, before in (old minds).all[who].sightings {
    was_rained_on = before.was_rained_on or sees_rain_on(burn, before.place, animal, cloud, fire)
    minds.all[who].sightings.get(burn) == Sighting { ..before, was_rained_on }
  }

  is_in_sight = animal.distance_to(cloud.at) <= F32(smoke_sight)
  if not is_in_sight { return }
  watered = minds.all[who].burns_where((burn, seen) => {
    is_raining_on_burn(cloud, burn, fire) or cloud.is_raining_on(center_of(seen.place))
  })

  for at, burn in watered {
    invariant every other, before in (old minds).all[who].sightings {
      was_rained_on = before.was_rained_on or watered[..at].has(other)
      minds.all[who].sightings.get(other) == Sighting { ..before, was_rained_on }
    }

    minds.notice_rain(who, burn)
  }
}

fn is_raining_on_burn(cloud: Cloud, burn: BurnId, fire: Fire) -> Bool {
  claim result
    == (not cloud.is_storm and cloud.seconds_left > 2 and is_by_burn(cloud.at, burn, fire))

  cloud.is_raining() and cells_near(cloud.at).any(cell => fire.burn_at(cell) == some(burn))
}

// The cells whose middles are within two cells of a place, which may be off the plain.
fn cells_near(at: Vec2) -> List<Cell> {
  claim every cell in 0..cell_count { result.has(cell) == ((center_of(cell) - at).length() <= 2) }

  // The square has all of them, even with rounding.
  prove every cell in 0..cell_count {
    if (center_of(cell) - at).length() <= 2 {
      (column(cell) - column(cell_under(at))).abs() <= 2
        and (row(cell) - row(cell_under(at))).abs() <= 2
    }
  } by {
    short_line_has_short_sides(center_of(cell) - at)
    is_two_cells_off(column(cell), at.x, grid.width - 1)
    is_two_cells_off(row(cell), at.y, grid.height - 1)
  }

  square_around(cell_under(at)).filter(cell => (center_of(cell) - at).length() <= 2)
}

// The cells that are within two of this one, across and down.
fn square_around(middle: Cell) -> List<Cell> {
  claim every cell in 0..cell_count {
    result.has(cell)
      == ((column(cell) - column(middle)).abs() <= 2 and (row(cell) - row(middle)).abs() <= 2)
  }

  var cells = List<Cell>()
  for y in row(middle) - 2..=row(middle) + 2 {
    for x in column(middle) - 2..=column(middle) + 2 {
      invariant every cell in 0..cell_count {
        cells.has(cell)
          == ((column(cell) - column(middle)).abs() <= 2
            and row(cell) >= row(middle) - 2
            and (row(cell) < y or (row(cell) == y and column(cell) < x)))
      }

      if grid.cell_at(x, y) is some(cell) { cells.push(cell) }
    }
  }

  cells
}

proof fn short_line_has_short_sides(line: Vec2) {
  claim if line.length() <= 2 { line.x.abs() < 2.25 and line.y.abs() < 2.25 }
}

// This is about one direction, so `index` is a column or a row.
proof fn is_two_cells_off(index: Int, place: F32, last: Int) {
  require 0 <= index <= last < 128
  claim if (F32(index) + 0.5 - place).abs() < 2.25 {
    (index - place.to_int_clamped(0, last)).abs() <= 2
  }
}
