// The lie of the land, which never changes. Places are measured in cells, with y running down.
import shading { Vec2, abs, cos, noise, sin, smoothstep, sqrt, vec2 }
import ../rules/grid { Cell }

pub const size: Vec2 = vec2(F32(grid.width), F32(grid.height))

pub fn center_of(cell: Cell) -> Vec2 {
  vec2(F32(grid.column(cell)) + 0.5, F32(grid.row(cell)) + 0.5)
}

// A place that's off the plain gives the nearest cell on it.
pub fn cell_under(at: Vec2) -> Cell {
  claim grid.column(result) == at.x.to_int_clamped(0, grid.width - 1)
  claim grid.row(result) == at.y.to_int_clamped(0, grid.height - 1)

  at.y.to_int_clamped(0, grid.height - 1) * grid.width + at.x.to_int_clamped(0, grid.width - 1)
}

pub fn is_on_plain(at: Vec2) -> Bool { 0 <= at.x < size.x and 0 <= at.y < size.y }

// Both ends of a straight line, and a place at least every half cell between them.
pub fn places_along(from: Vec2, to: Vec2) -> List<Vec2> {
  steps = ((to - from).length() * 2).to_int() else panic("a line's ends aren't finite")
  List.filled_by(steps + 2, k => from.mix(to, F32(k) / F32(steps + 1)))
}

// The distance to the nearest shore, which is negative in the water.
pub fn distance_to_water(at: Vec2) -> F32 { min(distance_to_river(at), distance_to_waterhole(at)) }

fn distance_to_river(at: Vec2) -> F32 {
  (wide, narrow) = (at.y * 0.075 + 1.9, at.y * 0.2 + 0.4)
  middle = 93 + sin(wide) * 11 + sin(narrow) * 4.5
  slope = cos(wide) * 0.825 + cos(narrow) * 0.9
  abs(at.x - middle) / sqrt(1 + slope * slope) - 0.7 - noise(at * 0.16) * 1.3
}

fn distance_to_waterhole(at: Vec2) -> F32 {
  ((at - vec2(27, 57)) * vec2(0.7, 1.1)).length() - 1.6 - noise(at * 0.25) * 2
}

// From 0 on the poorest soil to 1 on the richest, which is near water.
pub fn richness(at: Vec2) -> F32 {
  noise(at * 0.06) * 0.55 + noise(at * 0.19) * 0.25 + smoothstep(9, 0, distance_to_water(at)) * 0.2
}

// Whether a place is on dry land, and not at the very edge of the plain.
pub fn is_inland(at: Vec2) -> Bool {
  2 < at.x < size.x - 2 and 3 < at.y < size.y - 1 and not is_barren(at)
}

// Nothing grows in the water, or on the sand beside it.
pub fn is_barren(at: Vec2) -> Bool { distance_to_water(at) < 0.7 }
