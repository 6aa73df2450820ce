// Flames and motes of light, which rise from the tufts that are burning, and the smoke above them.
import graphics { Fragment }
import shading { Quad, Rgba, Vec2, abs, fract, noise, rgb, sin, smoothstep, sqrt, srgb, vec2 }
import ./ground { Ground }
import ./sky { Sky }
import ./tufts { Tuft }
import ../plain/smoke { Puff }

const flame_edge = rgb(0.85, 0.07, 0.005)
const flame_body = rgb(1, 0.36, 0.015)
const flame_heart = rgb(1, 0.82, 0.22)
const soot = srgb(0x5d5450)
const haze = srgb(0xeae6e2)

const nothing = Quad.square(Vec2.zero(), 0)

// A flame is tallest while its cell has plenty of fuel, and leans with the wind.
pub fn tongue_quad(tuft: Tuft, sky: Sky) -> Quad {
  if tuft.patch.flame < 0.1 { return nothing }
  flicker = noise(vec2(tuft.seed * 90, sky.time * 4.5))
  height = tuft.patch.flame * (0.5 + tuft.patch.height / 32) * (0.3 + flicker * 1.1)
  up = vec2(sky.wind.x * 0.4, -1) * (height / 2)
  Quad { center: tuft.root + up, across: vec2(sqrt(height) * 0.36, 0), down: up * -1 }
}

pub fn tongue_color(tuft: Tuft, pixel: Fragment, sky: Sky) -> Rgba {
  y = 1 - pixel.uv.y
  lick = (noise(vec2(tuft.seed * 70, y * 2.5 - sky.time * 6)) - 0.5) * y * 1.9
  width = sqrt(max(y, 0)) * (1 - y) * 2.3
  depth = width - abs(pixel.uv.x * 2 - 1 + lick)
  heat = (depth * 0.6 + 0.45) * (1 - y) * (0.4 + tuft.patch.height / 100)
  color = flame_edge.mix(flame_body, smoothstep(0.05, 0.4, heat))
  color.mix(flame_heart, smoothstep(0.38, 0.8, heat))
    .with_alpha(smoothstep(0, 0.45, depth) * smoothstep(0, 0.3, y) * 0.9)
}

// One tuft in four sends up a mote, again and again. Unlike an ember, it's only decoration.
pub fn mote_quad(tuft: Tuft, sky: Sky) -> Quad {
  if tuft.patch.flame < 0.3 or tuft.seed > 0.25 { return nothing }
  flight = fract(sky.time * 0.55 + tuft.seed * 97)
  drift = sky.wind * (flight * 4) + vec2(sin(flight * 7 + tuft.seed * 200) * 0.6, -6)
  Quad.square(
    tuft.root + drift * flight,
    (0.05 + sky.pixel) * (1 - flight) * tuft.patch.flame * 1.4,
  )
}

pub fn mote_color(pixel: Fragment) -> Rgba {
  (flame_body * 2.5).with_alpha(smoothstep(0.5, 0.1, (pixel.uv - 0.5).length()))
}

pub fn puff_quad(puff: Puff, ahead: F32) -> Quad {
  Quad.square(puff.at + puff.velocity * ahead, 1.3 + puff.life * (4 + puff.seed * 2.5))
}

// Smoke starts dark and pales as it spreads. Its top catches the sky, and its underside the fire.
pub fn puff_color(puff: Puff, pixel: Fragment, ground: Ground, sky: Sky) -> Rgba? {
  offset = pixel.uv * 2 - 1
  if offset.length_squared() > 1 { return none }
  swirl = offset + vec2(puff.seed * 60, puff.life * 2)
  billow = noise(swirl * 2) * 0.65 + noise(swirl * 4.7) * 0.35
  density = smoothstep(1, 0.35, offset.length() + (1 - billow) * 0.45)
  fade = smoothstep(0, 0.22, puff.life) * smoothstep(1, 0.1, puff.life) * (1 - puff.life * 0.7)
  color = soot.mix(haze, smoothstep(-0.15, 0.55, puff.life - offset.y * 0.2 + (billow - 0.5) * 0.3))
  glow = ground.glow_at(pixel.position_2d() + vec2(0, 3)) * 0.6
  sky.shade(color, glow).with_alpha(density * fade * 0.36)
}
