// Whatever stands on the plain is drawn from the side, like a cut-out, and casts its outline on
// the ground as a shadow.
import graphics { Fragment }
import shading { Quad, Rgba, Vec2, fract, noise, rgb, saturate, smoothstep, vec2 }
import ./antelope { Breed, Pose }
import ./ground { Ground }
import ./sky { Sky }
import ./trees { Tree }
import ../plain/animal { Animal, trek }
import ../plain/terrain
import ../plain/world { World }

// A figure fits in this much room on each side of its foot, and above it, in units of its size.
const reach: F32 = 0.9
const headroom: F32 = 1.25
const footroom: F32 = 0.06

const shadow_color = rgb(0.006, 0.005, 0.008)

// `facing` is -1 to mirror it, and `sunk` is how much of it is hidden by grass or water, in cells.
// A tree has no use for `breed` and `pose`.
pub data Figure {
  foot: Vec2,
  size: F32,
  seed: F32,
  is_tree: Bool = false,
  facing: F32 = 1,
  sunk: F32 = 0,
  breed: Breed = Breed {},
  pose: Pose = Pose {},
}

// They're sorted from the back of the plain to the front.
pub fn line_up(grove: [Tree], world: World, ahead: F32) -> List<Figure> {
  var figures =
    grove.map(tree => Figure { foot: tree.root, size: tree.size, seed: tree.seed, is_tree: true })
  for who, animal in world.herds.animals {
    breed = antelope.breed_of(world.herds.minds.all[who].species)
    figures.push(Figure.of(animal, breed, world, ahead))
  }

  figures.sort_by(figure => figure.foot.y)
  figures
}

fn Figure.of(animal: Animal, breed: Breed, world: World, ahead: F32) -> Figure {
  (foot, speed) = (animal.place_after(ahead), animal.velocity.length())
  is_calf = fract(animal.seed * 13) < 0.14
  size = breed.size * (if is_calf { 0.66 } else { 0.92 + fract(animal.seed * 29) * 0.16 })
  grass = F32(world.land.grass.heights[terrain.cell_under(foot)])
  sunk = max(smoothstep(20, 100, grass) * 0.6, smoothstep(0, -0.9, terrain.distance_to_water(foot)))
  pose = Pose {
    head: animal.head,
    pace: saturate(speed / trek).sqrt(),
    step: (animal.stride + speed * ahead) * 8.5 / size,
    fidget: world.time() + ahead + animal.seed * 100,
    has_horns: not is_calf,
  }

  Figure { foot, size, seed: animal.seed, facing: animal.facing, sunk, breed, pose }
}

pub fn Figure.quad(self) -> Quad { @quad_toward(vec2(0, -1)) }

// A shadow lies on top of the grass, so it starts from where the legs come out of it.
pub fn Figure.shadow_quad(self, sky: Sky) -> Quad {
  Figure { ..self, foot: @foot - (sky.shadow + vec2(0, 1)) * (@sunk * 0.8) }.quad_toward(sky.shadow)
}

fn Figure.quad_toward(self, up: Vec2) -> Quad {
  Quad {
    center: @foot + up * (@size * (headroom - footroom) / 2),
    across: vec2(@size * reach * @facing, 0),
    down: up * (@size * (headroom + footroom) / -2),
  }
}

pub fn Figure.color_at(self, pixel: Fragment, ground: Ground, sky: Sky) -> Rgba? {
  color = @unlit_color(pixel, sky)
  if color.a == 0 { return none }

  // Its feet are lost behind a ragged edge of grass.
  at = pixel.position_2d()
  showing = smoothstep(-0.12, 0.08, @foot.y - at.y - @sunk * (0.6 + noise(vec2(at.x * 7, 0)) * 0.6))

  // The moon picks out the animals, or they'd be lost against the dark ground.
  moonlit = color.rgb() * (1 + sky.night * (if @is_tree { 0.3 } else { 1.8 }))
  sky.shade(moonlit, ground.glow_at(@foot)).with_alpha(color.a * showing)
}

pub fn Figure.shadow_at(self, pixel: Fragment, sky: Sky) -> Rgba {
  blurred = Sky { ..sky, pixel: sky.pixel + 0.12 }
  shadow_color.with_alpha(@unlit_color(pixel, blurred).a * (0.5 - sky.night * 0.2))
}

fn Figure.unlit_color(self, pixel: Fragment, sky: Sky) -> Rgba {
  at = vec2((pixel.uv.x * 2 - 1) * reach, headroom - pixel.uv.y * (headroom + footroom))
  if @is_tree { return trees.color_at(at, @seed, @size, sky) }
  antelope.color_at(at, @breed, @pose, @size, sky)
}
