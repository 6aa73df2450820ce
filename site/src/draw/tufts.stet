// Tufts of grass, which stand as tall as the grass in their cell and bend in the wind.
import gpu
import graphics { Fragment }
import shading {
  Quad, Rgb, Rgba, Vec2, abs, black, cos, fract, random, saturate, sin, smoothstep, srgb,
  transparent, vec2,
}
import ./ground { Ground, grass_color }
import ./patchwork { Patch }
import ./sky { Sky }
import ../plain/terrain

const columns = 176
const rows = 150
const lily = srgb(0xff4f6d)
const daisy = srgb(0xfdfbf0)
const seed_heads = srgb(0xfbe7a6)

// `seed` is a random number that gives the tuft its own shape. The other fields follow the ground.
// A few tufts `bloom` as fire lilies where rain falls on ash, or as daisies on old lawn, and have
// `petals` to suit.
pub data Tuft {
  root: Vec2,
  seed: F32,
  patch: Patch = Patch {},
  color: Rgb = black,
  length: F32 = 0,
  lean: F32 = 0,
  bloom: F32 = 0,
  petals: Rgb = black,
}

// They come in rows from the back of the plain, so nearer ones are drawn over farther ones.
pub fn scatter() -> gpu.Buffer<Tuft> {
  gpu.Buffer.of(List.filled_by(columns * rows, k => {
    slot = vec2(F32(k % columns) + random(k * 3), F32(k / columns) + random(k * 3 + 1))
    root = slot / vec2(F32(columns), F32(rows)) * (terrain.size + vec2(0, 1))
    Tuft { root, seed: random(k * 3 + 2) }
  }))
}

pub fn refresh(edit tufts: gpu.Buffer<Tuft>, ground: Ground, sky: Sky) {
  tufts.each((_, edit tuft) => {
    (patch, gust) = (ground.patch_at(tuft.root), sky.gust(tuft.root))
    tallness = smoothstep(20, 95, patch.height)

    // Shoots come up one by one, and not all at once.
    sprouted = smoothstep(tuft.seed * 8, tuft.seed * 8 + 4, patch.height - 0.5)
    inland = smoothstep(0.7, 1.1, terrain.distance_to_water(tuft.root))
    flutter = sin(sky.time * 2.6 + tuft.seed * 40) * 0.06
    color =
      grass_color(patch, tuft.root).mix(seed_heads, tallness * (gust * 0.36 + tuft.seed * 0.2))
    tuft.patch = patch
    as_lily = smoothstep(0, 0.2, patch.wet * patch.ash * (1 - tallness) - fract(tuft.seed * 53) * 6)

    // The daisies go one by one as the lawn fades, and the moon picks them out.
    as_daisy = smoothstep(0, 0.1, patch.old_lawn - 0.1 - tallness * 4 - fract(tuft.seed * 71) * 7)
    tuft.bloom = max(as_lily, as_daisy) * sprouted
    tuft.petals = if as_daisy > as_lily { daisy * (1 + sky.night * 0.6) } else { lily }
    tuft.length = (0.48 + tallness * 1.15) * (0.7 + fract(tuft.seed * 31) * 0.5) * sprouted * inland
    tuft.lean = (sky.wind.x * (0.12 + gust * 0.5) + flutter) * tallness
    tuft.color =
      sky.shade(color * (0.86 + fract(tuft.seed * 7) * 0.26 - patch.wet * 0.2), patch.glow)
  })
}

fn Tuft.half_width(self) -> F32 { 0.15 + @length * 0.6 }

pub fn Tuft.quad(self) -> Quad {
  up = vec2(0, @length / 2)
  Quad { center: @root - up, across: vec2(@half_width(), 0), down: up }
}

// Five blades fan out from the root, and are paler toward their tips.
pub fn Tuft.color_at(self, pixel: Fragment, sky: Sky) -> Rgba? {
  (x, y) = ((pixel.uv.x * 2 - 1) * @half_width(), 1 - pixel.uv.y)
  var coverage: F32 = 0
  for blade in 0..5 {
    chance = fract(@seed * (F32(blade) * 17 + 23))
    along = y / (0.55 + chance * 0.45)
    spread = (F32(blade) - 2.5 + chance) * (0.06 + along * along * 0.13) * @half_width()
    width = (0.028 + @length * 0.017) * saturate(1 - along * along)
    off_center = abs(x - spread - @lean * @half_width() * y * y)
    coverage += min(sky.coverage(off_center - width), 2 * width / sky.pixel)
  }

  flower = @flower_at(vec2(x, (y - 0.62) * @length), sky)
  if flower.a > 0.3 { return flower }
  if coverage < 0.01 { return none }
  (@color * (0.58 + y * 0.85)).with_alpha(saturate(coverage) * smoothstep(0, 0.2, y))
}

fn Tuft.flower_at(self, offset: Vec2, sky: Sky) -> Rgba {
  if @bloom == 0 { return transparent }
  reach = @length * (0.29 + cos(offset.y.atan2(offset.x + 0.0001) * 5 + @seed * 30) * 0.08)
  color = seed_heads.mix(@petals, smoothstep(0.03, 0.06, offset.length()))
  sky.shade(color, 0).with_alpha(sky.coverage(offset.length() - reach) * @bloom)
}
