// How an animal feeds. It only ever looks a few steps around it, so a herd works over the same
// ground again and again, and that is what makes a lawn.
import math { tau }
import random { Rng }
import shading { Vec2, direction, mix, saturate, smoothstep, sqrt, vec2 }
import ./animal { Animal, amble }
import ./land { Land }
import ./terrain
import ../rules/grass { stubble }

const bite_units = 2
const search_radius: F32 = 6
const elbow_room: F32 = 2.4
const places_tried = 9

// What an animal sees of the others. `companions` has the places of those of its own kind that are
// in sight, and `crowd` those that the nearest animals of any kind are taking up.
pub data Company { companions: List<Vec2> = [], crowd: List<Vec2> = [] }

// This is zero if nobody is too close, and longer the closer they are.
pub fn Company.way_out_of_crowd(self, at: Vec2) -> Vec2 {
  var away = Vec2.zero()
  for other in @crowd {
    away += (at - other).normalize_or_zero() * intrusion(at, other)
  }

  away
}

fn intrusion(at: Vec2, other: Vec2) -> F32 { max(elbow_room - (other - at).length(), 0) }

// Takes a mouthful from somewhere within reach.
pub fn bite(edit animal: Animal, edit land: Land, edit rng: Rng) {
  (x, y) = rng.float32_pair()
  cell = terrain.cell_under(animal.at + (vec2(x, y) - 0.5) * 2.8)
  sweetness = land.sweetness(cell)
  if land.graze(cell, bite_units) { animal.lawn = mix(animal.lawn, F32(sweetness), 0.04) }
}

// Stays put, or ambles to a place nearby if that's clearly better.
pub fn browse(edit animal: Animal, company: Company, land: Land, edit rng: Rng) {
  var best = animal.at, best_appeal = appeal(animal.at, company, land) + 7
  for _ in 0..places_tried {
    (turn, reach) = rng.float32_pair()
    place = animal.at + direction(turn * tau) * (1 + reach * (search_radius - 1))
    place_appeal = appeal(place, company, land) - reach * 4
    if place_appeal > best_appeal { (best, best_appeal) = (place, place_appeal) }
  }

  animal.head_for(best, amble)
}

// A good place has sweet grass, is close to companions, and leaves some elbow room.
fn appeal(place: Vec2, company: Company, land: Land) -> F32 {
  cell = terrain.cell_under(place)
  food = F32(land.sweetness(cell)) * saturate(F32(land.grass.heights[cell] - stubble) / 7)
  closeness = company.companions.sum(other => smoothstep(14, 2, (other - place).length()))
  safety = sqrt(closeness) * 19
  crowding = company.crowd.sum(other => intrusion(place, other) * 22)
  food + safety - crowding - (if terrain.is_inland(place) { 0 } else { 60 })
}
