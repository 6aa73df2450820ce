// The ground, with its patchwork of black, green and gold, and the water that runs through it.
import gpu
import graphics { Grid }
import shading { Rgb, Vec2, noise, smoothstep, srgb, vec2 }
import ./sky { Sky }
import ../plain/terrain
import ../plain/world { World }
import ../rules/fire { least_fuel }
import ../rules/grid { cell_count }

const earth = srgb(0x8a5a36)
const sand = srgb(0xe0c08c)
const charcoal = srgb(0x171516)
const pale_ash = srgb(0x4b4644)
const lawn = srgb(0x5f9a38)
const shoots = srgb(0x7cc940)
const straw = srgb(0xe3b756)
const rust = srgb(0xc98a38)
const shallows = srgb(0x6fb4b0)
const deeps = srgb(0x2f7690)

// What shaders know of a cell. `height` is in units of grass, and the rest run from 0 to 1.
pub data Patch { height: F32 = 0, ash: F32 = 0, wet: F32 = 0, glow: F32 = 0 }
pub Patch is vector

// The plain changes in ticks, and this copy of it on the GPU eases after it.
pub type Ground { patches: Grid<Patch> }

pub fn Ground.new(world: World) -> Ground {
  var ground = Ground { patches: Grid.filled(grid.width, grid.height, Patch {}) }
  ground.follow(world, 1)
  ground
}

// Closes `share` of the gap between what's shown and the world.
pub fn Ground.follow(edit self, world: World, share: F32) {
  var latest = Grid.filled(grid.width, grid.height, Patch {})
  latest.cells = gpu.Buffer.of(patches_of(world))
  @patches.update((x, y, edit patch) => { patch += (latest.at(x, y) - patch) * share })
}

fn patches_of(world: World) -> List<Patch> {
  List.filled_by(cell_count, cell => {
    soil = world.land.soil[cell]
    Patch { height: F32(world.land.grass.heights[cell]), ash: soil.ash, wet: soil.wet }
  })
}

// The place is nudged by noise, which hides the squareness of the cells.
pub fn Ground.patch_at(self, at: Vec2) -> Patch {
  nudge = vec2(noise(at * 0.9), noise(at * 0.9 + 40)) - 0.5
  @patches.sample((at + nudge * 1.1) / terrain.size, (a, b, t) => a + (b - a) * t)
}

// Grass turns from green to gold as it gets tall enough to burn, so its color shows where fire
// can go.
pub fn Patch.grass_color(self, at: Vec2) -> Rgb {
  green = lawn.mix(shoots, @ash * 0.9 + noise(at * 0.23) * 0.35)
  gold = straw.mix(rust, smoothstep(60, 110, @height) * noise(at * vec2(0.1, 0.17) + 9) * 1.3)
  green.mix(gold, smoothstep(F32(least_fuel - 10), F32(least_fuel + 16), @height))
}

pub fn Ground.color_at(self, at: Vec2, sky: Sky) -> Rgb {
  patch = @patch_at(at)
  shore = terrain.distance_to_water(at)
  grain = noise(at * vec2(2.3, 3.7)) * 0.6 + noise(at * vec2(6.1, 9.3)) * 0.4
  beach = smoothstep(1.3, 0.8, shore + (grain - 0.5) * 0.7)
  bank = sand * (0.6 + smoothstep(0, 0.6, shore) * 0.3 + grain * 0.15)
  land = patch.turf_color(at, grain).mix(bank, beach) * (1 - patch.wet * 0.3)
  sky.shade(land.mix(water_color(at, shore, sky), sky.coverage(shore)), patch.glow)
}

fn Patch.turf_color(self, at: Vec2, grain: F32) -> Rgb {
  cinders = charcoal.mix(pale_ash, smoothstep(0.5, 0.9, grain * (0.4 + noise(at * 0.4))) * @ash)
  bare = earth.mix(cinders, smoothstep(0.05, 0.45, @ash))

  // Black shows between the shoots for as long as there's ash.
  cover = smoothstep(1 + @ash * 7, 6 + @ash * 42, @height + (grain - 0.5) * 5)
  bare.mix(@grass_color(at) * (0.72 + grain * 0.22), cover)
}

fn water_color(at: Vec2, shore: F32, sky: Sky) -> Rgb {
  flow = at * vec2(0.9, 2.4) - vec2(0, sky.time * 0.8)
  ripple = noise(flow) * noise(flow * 1.7 + vec2(sky.time * 0.5, 7))
  glint = smoothstep(0.5, 0.7, ripple) * (0.25 + sky.night) + smoothstep(-0.22, -0.04, shore) * 0.14
  shallows.mix(deeps, smoothstep(0, -1.4, shore)) + glint
}
