// Time on the plain, which passes in ticks of equal length.
import math { tau }
import shading { Vec2, cos, direction, sin, smoothstep }

pub const ticks_per_second = 20
pub const tick_seconds: F32 = 0.05
pub const day_seconds: F32 = 180

pub fn seconds(ticks: Int) -> F32 { F32(ticks) * tick_seconds }

// This goes once around in a day. It's zero at noon.
pub fn sun_angle(time: F32) -> F32 { (time / day_seconds - 0.4) * tau }

// From 0 by day to 1 in the dead of night. Nights are short, since there's more to see by day.
pub fn darkness(time: F32) -> F32 { smoothstep(-0.5, -0.9, cos(sun_angle(time))) }

// The wind blows mostly toward the east, and slowly veers and freshens. A stiff one is 1 long.
pub fn wind(time: F32) -> Vec2 {
  direction(sin(time * 0.021) * 1.1 + sin(time * 0.053) * 0.4) * (0.72 + sin(time * 0.07) * 0.25)
}
