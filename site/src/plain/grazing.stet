// How an animal feeds. It only ever looks a few steps around it, so a herd works over the same
// ground again and again, and that is what makes a lawn.
import math { tau }
import random { Rng }
import shading { Vec2, direction, mix, saturate, smoothstep, sqrt, vec2 }
import ./animal { Animal, amble }
import ./companions { Company, intrusion }
import ./land { Land }
import ./terrain
import ../rules/grass { Grass, follows_bites, stubble }
import ../rules/grid { Cell, cell_count }

const bite_units = 2
const search_radius: F32 = 6
const places_tried = 9

// Takes a mouthful from somewhere within reach. Returns the cell, if what it ate was old lawn.
pub fn bite(edit animal: Animal, edit land: Land, edit rng: Rng) -> Cell? {
  claim every cell in 0..cell_count {
    loss = (old land).grass.heights[cell] - land.grass.heights[cell]
    loss == 0 or (loss > 0 and can_reach(animal, cell))
  }

  claim land.grass.grown == old land.grass.grown and land.grass.burned == old land.grass.burned
  claim every cell in 0..cell_count { follows_bites(land.grass, old land.grass, cell) }
  claim identical(animal, Animal {
    ..old animal,
    recent_sweetness: animal.recent_sweetness,
    old_lawn_share: animal.old_lawn_share,
  })

  claim every cell in 0..cell_count {
    (result == some(cell)) == has_eaten_old_lawn(land.grass, old land.grass, cell)
  }

  // Its recent sweetness moves toward the grass that it has just bitten, and only if it got some.
  claim every cell in 0..cell_count {
    if land.grass.heights[cell] < (old land).grass.heights[cell] {
      identical(
        animal.recent_sweetness,
        mix(old animal.recent_sweetness, F32((old land).sweetness(cell)), 0.04),
      )
    }
  }

  claim if land.grass.eaten == old land.grass.eaten {
    identical(animal.recent_sweetness, old animal.recent_sweetness)
  }

  cell = cell_in_reach(animal, edit rng)
  (sweetness, is_old_lawn) = (land.sweetness(cell), land.grass.is_old_lawn(cell))
  if not land.graze(cell, bite_units) { return none }
  animal.recent_sweetness = mix(animal.recent_sweetness, F32(sweetness), 0.04)
  animal.old_lawn_share = mix(animal.old_lawn_share, if is_old_lawn { 1 } else { 0 }, 0.04)
  if is_old_lawn { cell } else { none }
}

pub spec fn has_eaten_old_lawn(after: Grass, before: Grass, cell: Cell) -> Bool {
  before.is_old_lawn(cell) and after.heights[cell] < before.heights[cell]
}

// A mouth reaches no more than two cells across or down from the one that the animal stands in.
pub spec fn can_reach(animal: Animal, cell: Cell) -> Bool {
  (grid.column(cell) - grid.column(animal.cell())).abs() <= 2
    and (grid.row(cell) - grid.row(animal.cell())).abs() <= 2
}

fn cell_in_reach(animal: Animal, edit rng: Rng) -> Cell {
  claim can_reach(animal, result)

  (x, y) = rng.float32_pair()
  proof stays_close(animal.at.x, x, grid.width - 1)
  proof stays_close(animal.at.y, y, grid.height - 1)
  terrain.cell_under(animal.at + (vec2(x, y) - 0.5) * 2.8)
}

// This holds of any float, so it doesn't rely on the animal being on the plain.
proof fn stays_close(at: F32, share: F32, last: u8) {
  require 0 <= share <= 1

  spec moved = at + (share - 0.5) * 2.8
  claim (moved.to_int_clamped(0, last) - at.to_int_clamped(0, last)).abs() <= 2 by {
    prove -1.5 <= (share - 0.5) * 2.8 <= 1.5
    if at < -2 { prove moved <= 0 }
    if at > 300 { prove moved >= 298 }
    if -2 <= at <= 300 {
      prove (moved.to_int_clamped(0, last) - at.to_int_clamped(0, last)).abs() <= 2
    }

    if at.is_nan() { prove moved.is_nan() }
  }
}

// Stays put, or ambles to a place nearby if that's clearly better.
pub fn browse(edit animal: Animal, company: Company, land: Land, edit rng: Rng) {
  var best = animal.at, best_appeal = appeal(animal.at, company, land) + 7
  for _ in 0..places_tried {
    (turn, reach) = rng.float32_pair()
    place = animal.at + direction(turn * tau) * (1 + reach * (search_radius - 1))
    place_appeal = appeal(place, company, land) - reach * 4
    if place_appeal > best_appeal { (best, best_appeal) = (place, place_appeal) }
  }

  animal.head_for(best, amble)
}

// A good place has sweet grass, is close to companions, and leaves some elbow room.
fn appeal(place: Vec2, company: Company, land: Land) -> F32 {
  cell = terrain.cell_under(place)
  food = F32(land.sweetness(cell)) * saturate(F32(land.grass.heights[cell] - stubble) / 7)
  closeness = company.companions.sum(other => smoothstep(14, 2, (other - place).length()))
  safety = sqrt(closeness) * 19
  crowding = company.crowd.sum(other => intrusion(place, other) * 22)
  food + safety - crowding - (if terrain.is_inland(place) { 0 } else { 60 })
}
