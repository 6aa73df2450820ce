// A kite from above, with its crooked wings and its forked tail.
import graphics { Fragment }
import math { tau }
import shading { Quad, Rgba, Vec2, abs, black, mix, sin, smoothstep, srgb, vec2 }
import ./shapes { limb }
import ./sky { Sky }
import ../plain/kites { Kite }

pub const altitude: F32 = 7
const half_span: F32 = 1.35
const plumage = srgb(0x7a5236)
const wingtips = srgb(0x1f1612)

// Each kite is drawn twice, once in the air and once as a shadow.
pub data Bird { at: Vec2, heading: F32, beat: F32, is_shadow: Bool }

pub fn of(flock: [Kite], ahead: F32, sky: Sky) -> List<Bird> {
  shadows = flock.map(kite => Bird {
    at: kite.place_after(ahead) + sky.shadow * altitude,
    heading: kite.angle_after(ahead) + tau / 4,
    beat: sin(sky.time * 9) * smoothstep(0.5, 0.9, sin(sky.time * 0.7 + kite.radius * 20)),
    is_shadow: true,
  })

  shadows + shadows.map(bird => Bird {
    ..bird,
    at: bird.at - (sky.shadow + vec2(0, 1)) * altitude,
    is_shadow: false,
  })
}

pub fn Bird.quad(self) -> Quad { Quad.rectangle(@at, vec2(2, 2) * half_span, @heading) }

// It flies toward larger x, and one wing mirrors the other.
pub fn Bird.color_at(self, pixel: Fragment, sky: Sky) -> Rgba {
  at = vec2(pixel.uv.x * 2 - 1, abs(pixel.uv.y * 2 - 1))
  reach = mix(1, 0.75, abs(@beat))
  (wrist, tip) = (vec2(0.16, 0.42 * reach), vec2(-0.1 + @beat * 0.12, 0.92 * reach))
  wing = min(limb(at, vec2(0.05, 0), wrist, 0.13, 0.12), limb(at, wrist, tip, 0.12, 0.03))
  body = limb(at, vec2(0.32, 0), vec2(-0.2, 0), 0.07, 0.06)
  tail = limb(at, vec2(-0.2, 0), vec2(-0.56, 0.13), 0.06, 0.02)
  outside = min(wing, min(body, tail)) * half_span
  if @is_shadow {
    return black.with_alpha(smoothstep(0.15, -0.1, outside) * 0.25)
  }

  sky.shade(plumage.mix(wingtips, smoothstep(0.2, 0.7, at.y)), 0).with_alpha(sky.coverage(outside))
}
