// The light and the wind at one moment. Everything is colored by the same sky, which makes the
// parts look like one place.
import shading { Rgb, Vec2, cos, noise, rgb, sin, smoothstep, vec2, white }
import ../plain/clock

const noon = rgb(1.04, 1, 0.94)
const sunset = rgb(1.12, 0.74, 0.52)

// This is only a little blue, so that the grass still shows by its color where fire can go.
const moonlight = rgb(0.15, 0.185, 0.28)
const cloud_shade = rgb(0.68, 0.7, 0.8)
const firelight = rgb(2.2, 0.7, 0.14)

// `shadow` is where the shadow of a point falls for each unit that it's above the ground, and
// `pixel` is the width of one of the screen's pixels, in cells.
pub data Sky { time: F32, light: Rgb, night: F32, shadow: Vec2, wind: Vec2, pixel: F32 }

pub fn Sky.new(time: F32, pixel: F32) -> Sky {
  (sun, night) = (clock.sun_angle(time), clock.darkness(time))
  Sky {
    time,
    light: noon.mix(sunset, smoothstep(0.35, -0.55, cos(sun))).mix(moonlight, night),
    night,
    shadow: vec2(sin(sun) * 0.75, 0.52),
    wind: clock.wind(time),
    pixel,
  }
}

// How a surface looks by the light of the sky, and by `glow` of a fire's.
pub fn Sky.shade(self, color: Rgb, glow: F32) -> Rgb {
  color * @light + color * firelight * (glow * (0.2 + @night * 0.55))
}

// How hard the wind is pressing on the grass here, from 0 to 1. Gusts run across the plain.
pub fn Sky.gust(self, at: Vec2) -> F32 {
  swell = noise(at * vec2(0.11, 0.07) - vec2(@time * 0.42, 0))
  smoothstep(0.3, 0.9, swell * 0.7 + noise(at * 0.3 - vec2(@time * 0.9, @time * 0.1)) * 0.3)
}

// A tint for the whole picture, from the shadows of high clouds that drift across it.
pub fn Sky.dapple(self, at: Vec2) -> Rgb {
  drift = at * vec2(0.028, 0.04) - vec2(@time * 0.022, @time * 0.006)
  cloudiness = smoothstep(0.52, 0.75, noise(drift) * 0.7 + noise(drift * 2.7) * 0.3)
  white.mix(cloud_shade, cloudiness)
}

// How much of a pixel a shape covers, given the distance to its outline, which is negative inside.
pub fn Sky.coverage(self, distance: F32) -> F32 {
  smoothstep(@pixel * 0.7, @pixel * -0.7, distance)
}
