// The puffs that make up a plume of smoke.
import random { Rng }
import shading { Vec2, vec2 }
import ./clock { tick_seconds }
import ./terrain
import ../rules/grid { Cell }

const puff_seconds: F32 = 7

// A bigger fire makes no more puffs than one with this many flames, so there's a limit to them.
const smokiest_flames = 110

// `life` runs from 0 to 1, and `seed` is a random number that gives the puff its own shape.
pub data Puff { at: Vec2, velocity: Vec2 = Vec2.zero(), life: F32 = 0, seed: F32 }

pub fn step(edit puffs: List<Puff>, alight: [Cell], wind: Vec2, edit rng: Rng) {
  for edit puff in puffs {
    rise = vec2(puff.seed - 0.5, -3.2 + puff.life * 1.8)
    puff.velocity = rise + wind * vec2(3.6, 1.2) * (0.3 + puff.life)
    puff.at += puff.velocity * tick_seconds
    puff.life += tick_seconds / puff_seconds
  }

  puffs.retain(puff => puff.life < 1)
  for _ in 0..(min(alight.size, smokiest_flames) + rng.below(24)) / 24 {
    source = rng.choice(alight) else return
    puffs.push(Puff { at: terrain.center_of(source) - vec2(0, 1), seed: F32(rng.float()) })
  }
}

test "smoke rises and drifts downwind, and clears once the fire is out" {
  var puffs = List<Puff>(), rng = random.new(1)
  source = terrain.cell_under(vec2(50, 40))
  for _ in 0..100 {
    step(edit puffs, List.filled(30, source), vec2(1, 0), edit rng)
  }

  expect puffs[0].at.x > 55 and puffs[0].at.y < 32
  for _ in 0..150 { step(edit puffs, [], vec2(1, 0), edit rng) }
  expect puffs.is_empty()
}
