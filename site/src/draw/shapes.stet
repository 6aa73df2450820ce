// Distances to simple shapes, which are negative inside them. Figures are built from these.
import shading { Vec2, mix, saturate }

// A line from `start` to `end`, whose radius changes evenly along it.
pub fn limb(at: Vec2, start: Vec2, end: Vec2, start_radius: F32, end_radius: F32) -> F32 {
  along = saturate((at - start).dot(end - start) / max((end - start).length_squared(), 0.000001))
  (at - start.mix(end, along)).length() - mix(start_radius, end_radius, along)
}

// This is only exact near the top and the bottom of a flat oval, which is enough to smooth an edge.
pub fn oval(at: Vec2, center: Vec2, radii: Vec2) -> F32 {
  (((at - center) / radii).length() - 1) * min(radii.x, radii.y)
}
