// Black kites, which follow the smoke too, to hunt whatever runs from the flames.
import math { tau }
import shading { Vec2, direction, random, vec2 }
import ./clock { tick_seconds }
import ./terrain
import ../rules/grid { Cell }

const flock_size = 9
const glide_speed: F32 = 5

// It wheels around `hub`, which is a place on the ground, and has turned through `angle` so far.
pub data Kite { hub: Vec2, radius: F32, angle: F32 }

pub fn flock() -> List<Kite> {
  List.filled_by(flock_size, k => Kite {
    hub: vec2(random(k), random(k + 50)) * terrain.size,
    radius: 4 + random(k + 100) * 5,
    angle: random(k + 150) * tau,
  })
}

// It makes for the nearest flame. With none to go to, it drifts.
pub fn Kite.step(edit self, alight: [Cell]) {
  @angle = @angle_after(tick_seconds)
  flame = alight.min_by(cell => (terrain.center_of(cell) - @hub).length_squared())
  roaming = terrain.size * (direction(@angle * 0.07 + @radius * 9) * 0.4 + 0.5)
  offset = (flame.map(terrain.center_of) else roaming) - @hub
  speed = min(offset.length() * 0.3, if flame is none { glide_speed / 3 } else { glide_speed })
  @hub += offset.normalize_or_zero() * (speed * tick_seconds)
}

pub fn Kite.angle_after(self, seconds: F32) -> F32 { @angle + seconds * 6 / @radius }

// The place on the ground that's beneath it.
pub fn Kite.place_after(self, seconds: F32) -> Vec2 {
  @hub + direction(@angle_after(seconds)) * vec2(1, 0.7) * @radius
}

test "the kites gather over a fire" {
  var kites = flock()
  for _ in 0..30 * clock.ticks_per_second {
    for edit kite in kites { kite.step([terrain.cell_under(vec2(100, 20))]) }
  }

  expect kites.all(kite => (kite.place_after(0) - vec2(100, 20)).length() < 12)
}
