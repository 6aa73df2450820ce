// How the plain is when the viewer arrives.
import shading { vec2 }
import ./clock { ticks_per_second }
import ./founding { Founders }
import ./world { World }

pub const founders = [
  Founders { species: :wildebeest, count: 30, home: vec2(14, 34) },
  Founders { species: :wildebeest, count: 22, home: vec2(108, 54) },
  Founders { species: :gazelle, count: 22, home: vec2(72, 56) },
  Founders { species: :gazelle, count: 16, home: vec2(112, 24) },
  Founders { species: :impala, count: 20, home: vec2(74, 20) },
  Founders { species: :impala, count: 16, home: vec2(16, 66) },
]

// It has already been lived in for a while. One burn is just coming into leaf, and a newer fire is
// running at a lawn.
pub fn world(seed: Int) -> World {
  var plain = World(seed, founders)
  _ = plain.set_fire(vec2(40, 22))
  for _ in 0..29 * ticks_per_second { plain.step() }
  _ = plain.set_fire(vec2(50, 50))
  for _ in 0..9 * ticks_per_second { plain.step() }
  plain
}
