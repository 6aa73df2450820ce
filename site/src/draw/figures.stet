// Whatever stands on the plain is drawn from the side, like a cut-out, and casts its outline on
// the ground as a shadow.
import graphics { Fragment }
import shading { Quad, Rgba, Vec2, rgb, vec2 }
import ./ground { Ground }
import ./sky { Sky }
import ./trees { Tree }

// A figure fits in this much room on each side of its foot, and above it, in units of its size.
const reach: F32 = 0.9
const headroom: F32 = 1.2
const footroom: F32 = 0.06

const shadow_color = rgb(0.02, 0.015, 0.03)

pub data Figure { foot: Vec2, size: F32, seed: F32 }

// They're sorted from the back of the plain to the front.
pub fn line_up(grove: [Tree]) -> List<Figure> {
  grove
    .map(tree => Figure { foot: tree.root, size: tree.size, seed: tree.seed })
    .sorted_by(figure => figure.foot.y)
}

pub fn Figure.quad(self) -> Quad { @quad_toward(vec2(0, -1)) }

pub fn Figure.shadow_quad(self, sky: Sky) -> Quad { @quad_toward(sky.shadow) }

fn Figure.quad_toward(self, up: Vec2) -> Quad {
  Quad {
    center: @foot + up * (@size * (headroom - footroom) / 2),
    across: vec2(@size * reach, 0),
    down: up * (@size * (headroom + footroom) / -2),
  }
}

pub fn Figure.color_at(self, pixel: Fragment, ground: Ground, sky: Sky) -> Rgba? {
  color = @unlit_color(pixel, sky)
  if color.a == 0 { return none }
  sky.shade(color.rgb(), ground.glow_at(@foot)).with_alpha(color.a)
}

pub fn Figure.shadow_at(self, pixel: Fragment, sky: Sky) -> Rgba {
  blurred = Sky { ..sky, pixel: sky.pixel + 0.12 }
  shadow_color.with_alpha(@unlit_color(pixel, blurred).a * (0.5 - sky.night * 0.2))
}

fn Figure.unlit_color(self, pixel: Fragment, sky: Sky) -> Rgba {
  at = vec2((pixel.uv.x * 2 - 1) * reach, headroom - pixel.uv.y * (headroom + footroom))
  trees.color_at(at, @seed, @size, sky)
}
