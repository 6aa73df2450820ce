// Clouds, with their shadows, their rain and their lightning.
import graphics { Fragment }
import shading { Quad, Rgba, Vec2, abs, exp, floor, fract, noise, rgb, sin, smoothstep, srgb, vec2 }
import ./sky { Sky }
import ../plain/weather { Cloud, rain_radius, strike_age }

// A cloud is drawn this many cells above the ground that it's over.
pub const altitude: F32 = 14

const sunlit = srgb(0xfdfbf6)
const rain_laden = srgb(0x7c8fa8)
const thundery = srgb(0x3d3a52)
const raindrop = srgb(0xb4dcff)
const electric = rgb(0.85, 0.85, 1.3)

pub fn shadow_quad(cloud: Cloud) -> Quad { Quad.square(cloud.at, rain_radius * 1.5) }

pub fn shadow_color(cloud: Cloud, pixel: Fragment) -> Rgba {
  offset = pixel.uv * 2 - 1
  depth = smoothstep(1, 0.45, offset.length() + noise(offset * 3 + cloud.seed * 40) * 0.2)
  rgb(0.01, 0.025, 0.06).with_alpha(depth * cloud.strength() * 0.42)
}

// This reaches from the cloud to the near side of the ground beneath it.
pub fn fall_quad(cloud: Cloud) -> Quad {
  size = vec2(rain_radius * 2.4, altitude + rain_radius)
  Quad.rectangle(cloud.at + vec2(0, (rain_radius - altitude) / 2), size, 0)
}

pub fn fall_color(cloud: Cloud, pixel: Fragment, sky: Sky) -> Rgba {
  at = pixel.position_2d() - cloud.at
  if cloud.is_storm { bolt_color(cloud, at, sky) } else { rain_color(cloud, at, sky) }
}

// Drops fall in slanting lanes, each of which has its own timing.
fn rain_color(cloud: Cloud, at: Vec2, sky: Sky) -> Rgba {
  across = (at.x - at.y * sky.wind.x * 0.16) * 2.6
  timing = fract(sin(floor(across) * 12.99) * 437.5)
  streak = smoothstep(0.6, 1, fract(at.y * 0.17 - sky.time * (2.6 + timing) + timing * 9))
  thread = sky.coverage(abs(fract(across) - 0.5) / 2.6 - 0.025)
  inside = smoothstep(rain_radius, rain_radius * 0.6, vec2(at.x, max(at.y, 0)).length())
  sky.shade(raindrop, 0).with_alpha((0.13 + streak * thread * 0.8) * inside * cloud.strength())
}

fn bolt_color(cloud: Cloud, at: Vec2, sky: Sky) -> Rgba {
  zigzag = noise(vec2(at.y * 0.45, cloud.seed * 90)) * 4 + noise(vec2(at.y * 1.9, 3)) * 1.2 - 2.6
  distance = vec2(at.x - zigzag * smoothstep(0, -3, at.y), max(at.y, 0)).length()
  brightness = sky.coverage(distance - 0.1) + exp(-distance * 1.1) * 0.6
  electric.with_alpha(min(brightness, 1) * flash(cloud))
}

// One stroke that dies away, with no strobing.
fn flash(cloud: Cloud) -> F32 {
  if cloud.is_storm and cloud.age >= strike_age {
    smoothstep(0.7, 0.15, cloud.age - strike_age)
  } else {
    0
  }
}

pub fn body_quad(cloud: Cloud) -> Quad {
  Quad.rectangle(cloud.at - vec2(0, altitude + 1), vec2(30, 15) * (0.7 + cloud.strength() * 0.3), 0)
}

// A heap of billows on a flat base. Each billow is lit from above.
pub fn body_color(cloud: Cloud, pixel: Fragment, sky: Sky) -> Rgba {
  at = (pixel.uv * 2 - 1) * vec2(2, 1)
  drift = at + vec2(cloud.seed * 70 - sky.time * 0.05, sky.time * 0.04)
  (here, above) = (billows(drift), billows(drift - vec2(0.03, 0.09)))
  from_middle = vec2(at.x * 0.52, max(0.3 - at.y, (at.y - 0.3) * 1.8) * 0.8).length()
  density = smoothstep(0.62, 0.5, from_middle - (here - 0.3) * 0.55)
  lit = smoothstep(0.75, -0.5, at.y - (here - above) * 3.2)
  color = if cloud.is_storm {
    thundery.mix(sunlit, lit * lit * 0.5)
  } else {
    rain_laden.mix(sunlit, lit)
  }

  (sky.shade(color, 0) + electric * (flash(cloud) * (1 - lit) * 0.25)).with_alpha(
    density * cloud.strength() * 0.93
  )
}

fn billows(at: Vec2) -> F32 {
  noise(at * 1.9) * 0.58 + noise(at.rotate(vec2(3.6, 2.4))) * 0.3 + noise(at * 10) * 0.12
}
