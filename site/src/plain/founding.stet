// How a herd begins, on an old lawn that it has just cropped.
import math { tau }
import random { Rng }
import shading { Vec2, direction, noise, sqrt }
import ./animal { Animal }
import ./land { Land }
import ./terrain
import ../rules/grid { cell_count }
import ../rules/minds { Species }

pub data Founders { species: Species, count: Size, home: Vec2 }

// Makes the lawn, and returns the animals that are scattered over it.
pub fn put_on_lawn(herd: Founders, edit land: Land, edit rng: Rng) -> List<Animal> {
  radius = sqrt(F32(herd.count)) * 2
  crop_lawn(edit land, herd.home, radius)
  var animals = List<Animal>()
  for _ in 0..herd.count {
    (turn, reach) = rng.float32_pair()
    animals.push(
      Animal(herd.home + direction(turn * tau) * (sqrt(reach) * radius), F32(rng.float()))
    )
  }

  animals
}

fn crop_lawn(edit land: Land, middle: Vec2, radius: F32) {
  for cell in 0..cell_count {
    at = terrain.center_of(cell)
    is_inside = (at - middle).length() < radius * (0.6 + noise(at * 0.17) * 0.8)
    if is_inside and land.soil[cell].ceiling > 0 {
      _ = land.grass.graze(cell, max(land.grass.heights[cell] - 14, 0))
      land.grass.found_old_lawn(cell)
    }
  }
}
