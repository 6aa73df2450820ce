// Showers, which the viewer brings, and the dry storms that start a fire when nobody else does.
import random { Rng }
import shading { Vec2, saturate, smoothstep, vec2 }
import ./clock { tick_seconds }
import ./land { Land }
import ./terrain
import ../rules/fire { least_fuel }
import ../rules/grid

pub const rain_radius: F32 = 9
pub const strike_age: F32 = 4.5

const shower_seconds: F32 = 9
const storm_seconds: F32 = 8
const most_showers = 5

// A storm gathers once there have been no more than this many flames for this long.
const smoldering_flames = 30
const seconds_of_peace: F32 = 11

// `at` is the place on the ground beneath it, and `seed` is a random number that gives it a shape.
pub data Cloud { at: Vec2, seed: F32, is_storm: Bool, age: F32 = 0, seconds_left: F32 }

// From 0 to 1, as it gathers and as it clears. It shows a little at once, to answer the touch.
pub fn Cloud.strength(self) -> F32 { smoothstep(-0.5, 1, @age) * smoothstep(0, 2, @seconds_left) }

pub fn Cloud.after(self, seconds: F32, wind: Vec2) -> Cloud {
  Cloud {
    ..self,
    at: @at + wind * (0.6 * seconds),
    age: @age + seconds,
    seconds_left: @seconds_left - seconds,
  }
}

pub type Weather { pub readonly clouds: List<Cloud> = [], quiet_seconds: F32 = 0 }

pub fn Weather.new() -> Weather { Weather {} }

// A shower that's already there is drawn along and kept going. If there are too many, the oldest
// one clears.
pub fn Weather.bring_rain(edit self, at: Vec2, edit rng: Rng) {
  if @clouds.find_where(cloud => cloud.is_raining_on(at)) is some(near) {
    @clouds[near].at = @clouds[near].at.mix(at, 0.2)
    @clouds[near].seconds_left = shower_seconds
    return
  }

  @clouds.push(Cloud { at, seed: F32(rng.float()), is_storm: false, seconds_left: shower_seconds })
  var newer_showers = 0
  for k in reverse 0..@clouds.size {
    if @clouds[k].is_storm { continue }
    if newer_showers >= most_showers { @clouds[k].seconds_left = min(@clouds[k].seconds_left, 2) }
    newer_showers += 1
  }
}

// It's a shower that hasn't begun to clear.
pub fn Cloud.is_raining(self) -> Bool { not @is_storm and @seconds_left > 2 }

pub fn Cloud.is_raining_on(self, place: Vec2) -> Bool {
  @is_raining() and (place - @at).length() < rain_radius
}

pub fn Cloud.is_about_to_strike(self) -> Bool {
  @is_storm and @age < strike_age <= @age + tick_seconds
}

// Returns the place where lightning has just struck, if it has.
pub fn Weather.step(edit self, edit land: Land, wind: Vec2) -> Vec2? {
  claim identical(land.grass, old land.grass)
  claim if result is some(place) {
    any cloud in old @clouds { cloud.is_about_to_strike() and identical(cloud.at, place) }
  }

  var strike: Vec2? = none
  for edit cloud in @clouds {
    if cloud.is_about_to_strike() { strike = cloud.at }
    if not cloud.is_storm { soak(edit land, cloud) }
    cloud = cloud.after(tick_seconds, wind)
  }

  @clouds.retain(cloud => cloud.seconds_left > 0)
  strike
}

fn soak(edit land: Land, cloud: Cloud) {
  (left, top) = (cloud.at.x.to_int_clamped(-99, 999) - 10, cloud.at.y.to_int_clamped(-99, 999) - 10)
  for y in top..=top + 20 {
    for x in left..=left + 20 {
      cell = grid.cell_at(x, y) else continue
      nearness =
        smoothstep(rain_radius + 1, rain_radius - 2, (terrain.center_of(cell) - cloud.at).length())
      land.soil[cell].wet =
        saturate(land.soil[cell].wet + nearness * cloud.strength() * 1.5 * tick_seconds)
    }
  }
}

// Call this on each tick that lightning is allowed. A storm gathers over the best fuel that it
// finds.
pub fn Weather.brew(edit self, land: Land, flames: Size, edit rng: Rng) {
  claim every cloud in @clouds {
    not cloud.is_about_to_strike() or any known in old @clouds { identical(known, cloud) }
  }

  @quiet_seconds = if flames > smoldering_flames { 0 } else { @quiet_seconds + tick_seconds }
  if @quiet_seconds < seconds_of_peace { return }

  @quiet_seconds = 0
  var places = List<Vec2>()
  for _ in 0..12 {
    (x, y) = rng.float32_pair()
    places.push(vec2(0.04 + x * 0.84, 0.14 + y * 0.76) * terrain.size)
  }

  at = places.max_by(place => fuel_around(land, place)) else return
  @clouds.push(Cloud { at, seed: F32(rng.float()), is_storm: true, seconds_left: storm_seconds })
}

// Call this on each tick that lightning isn't allowed. A storm that hasn't struck yet clears, and
// is made too young to strike before it has gone.
pub fn Weather.call_off_storms(edit self) {
  claim every cloud in @clouds { not cloud.is_about_to_strike() }

  for edit cloud in @clouds {
    if cloud.is_storm and cloud.age < strike_age {
      (cloud.age, cloud.seconds_left) = (min(cloud.age, 1), min(cloud.seconds_left, 2))
    }
  }
}

fn fuel_around(land: Land, place: Vec2) -> Int {
  List
    .filled_by(25, k => terrain.cell_under(place + vec2(F32(k % 5 - 1), F32(k / 5 - 2)) * 4))
    .count(cell => land.grass.heights[cell] >= least_fuel)
}
