// How an animal feeds. It only ever looks a few steps around it, so a herd works over the same
// ground again and again, and that is what makes a lawn.
import math { tau }
import random { Rng }
import shading { Vec2, direction, mix, saturate, sqrt, vec2 }
import ./animal { Animal, amble }
import ./land { Land }
import ./terrain
import ../rules/grass { stubble }

const bite_units = 2
const search_radius: F32 = 4
const elbow_room: F32 = 2.4
const places_tried = 7

// What an animal sees of the others. `companions` counts those of its own kind that are near,
// itself included, and `middle` is where they are on average. `crowd` has the places that the
// nearest animals of any kind are taking up.
pub data Company { companions: Size, middle: Vec2, crowd: List<Vec2> }

// This is zero if nobody is too close, and longer the closer they are.
pub fn Company.way_out_of_crowd(self, at: Vec2) -> Vec2 {
  var away = Vec2.zero()
  for other in @crowd {
    away += (at - other).normalize_or_zero() * intrusion(at, other)
  }

  away
}

fn intrusion(at: Vec2, other: Vec2) -> F32 { max(elbow_room - (other - at).length(), 0) }

// Takes a mouthful from somewhere within reach.
pub fn bite(edit animal: Animal, edit land: Land, edit rng: Rng) {
  (x, y) = rng.float32_pair()
  cell = terrain.cell_under(animal.at + (vec2(x, y) - 0.5) * 2.8)
  sweetness = land.sweetness(cell)
  if land.grass.graze(cell, bite_units) > 0 { animal.lawn = mix(animal.lawn, F32(sweetness), 0.04) }
}

// Stays put, or ambles to a place nearby if that's clearly better.
pub fn browse(edit animal: Animal, company: Company, land: Land, edit rng: Rng) {
  var best = animal.at, best_appeal = appeal(animal.at, company, land) + 7
  for _ in 0..places_tried {
    (turn, reach) = rng.float32_pair()
    place = animal.at + direction(turn * tau) * (1 + reach * (search_radius - 1))
    place_appeal = appeal(place, company, land) - reach * 4
    if place_appeal > best_appeal { (best, best_appeal) = (place, place_appeal) }
  }

  animal.head_for(best, amble)
}

// A good place has sweet grass, is within the herd, and leaves some elbow room.
fn appeal(place: Vec2, company: Company, land: Land) -> F32 {
  cell = terrain.cell_under(place)
  food = F32(land.sweetness(cell)) * saturate(F32(land.grass.heights[cell] - stubble) / 9)
  herd_radius = sqrt(F32(company.companions)) * 2.1
  loneliness = max((place - company.middle).length() - herd_radius, 0) * 5
  crowding = company.crowd.sum(other => intrusion(place, other) * 22)
  food - loneliness - crowding - (if terrain.is_inland(place) { 0 } else { 60 })
}
