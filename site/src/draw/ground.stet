// The ground, with its patchwork of black, green and gold, and the water that runs through it.
import gpu
import graphics { Grid }
import shading { Rgb, Vec2, floor, fract, noise, smoothstep, srgb, vec2 }
import ./patchwork { Patch }
import ./sky { Sky }
import ../plain/terrain
import ../plain/world { World }
import ../rules/grid

const earth = srgb(0x8a5a36)
const sand = srgb(0xe0c08c)
const charcoal = srgb(0x171516)
const pale_ash = srgb(0x4b4644)
const coals = srgb(0xff5a14)
const lawn = srgb(0x5a8f3a)
const sward = srgb(0x9aae45)
const moss = srgb(0x278550)
const clover = srgb(0x58bb76)
const shoots = srgb(0x86c848)
const straw = srgb(0xe3b756)
const rust = srgb(0xc98a38)
const shallows = srgb(0x6fb4b0)
const deeps = srgb(0x2f7690)

// The plain changes in ticks, and this copy of it on the GPU eases after it.
pub type Ground { patches: Grid<Patch>, latest: Grid<Patch>, version: (Size, Size) }

// This changes whenever the ground does. A fire can be lit between ticks, as it is during a pause.
fn version_of(world: World) -> (Size, Size) { (world.tick, world.wildfire.alight.size) }

pub fn Ground.new(world: World) -> Ground {
  var patches = Grid.filled(grid.width, grid.height, Patch {})
  patches.cells = gpu.Buffer.of(patchwork.patches_of(world))
  Ground { patches, latest: patches, version: version_of(world) }
}

// Closes `share` of the gap between what's shown and the world.
pub fn Ground.follow(edit self, world: World, share: F32) {
  if version_of(world) != @version { @latest.cells = gpu.Buffer.of(patchwork.patches_of(world)) }
  @version = version_of(world)
  @patches.update((x, y, edit patch) => { patch += (@latest.at(x, y) - patch) * share })
}

// The place is nudged by noise, which hides the squareness of the cells.
pub fn Ground.patch_at(self, at: Vec2) -> Patch {
  nudge = vec2(noise(at * 0.9), noise(at * 0.9 + 40)) - 0.5
  @patches.sample((at + nudge * 1.1) / terrain.size, (a, b, t) => a + (b - a) * t)
}

pub fn Ground.glow_at(self, at: Vec2) -> F32 {
  @patches.sample(at / terrain.size, (a, b, t) => a + (b - a) * t).glow
}

pub fn grass_color(patch: Patch, at: Vec2) -> Rgb {
  mottle = noise(at * vec2(0.3, 0.5)) * 0.6 + noise(at * 0.09) * 0.4
  green = lawn.mix(sward, smoothstep(8, 44, patch.height + mottle * 26 - 10)).mix(shoots, patch.ash)
  gold = straw.mix(rust, smoothstep(60, 110, patch.height) * noise(at * vec2(0.1, 0.17) + 9) * 1.3)
  dryness = patch.gold / max(patch.green + patch.gold, 0.001)
  turf = if patch.old_lawn > 0 { green.mix(old_lawn_color(at), patch.old_lawn) } else { green }
  turf.mix(gold, dryness).mix(charcoal, smoothstep(0.2, 0.8, patch.flame))
}

// Old lawn is a deeper, cooler green, and has grown into cushions of clover that are lit from
// above.
fn old_lawn_color(at: Vec2) -> Rgb {
  spot =
    at.rotate(vec2(0.7, 0.38)) * vec2(1, 1.25) + vec2(noise(at * 0.6), noise(at * 0.6 + 17)) * 0.9
  across_cushion = (spot + vec2(floor(spot.y) * 0.5, 0)).map(fract) - 0.5
  moss.mix(clover, smoothstep(0.56, 0.12, across_cushion.length()) * (0.7 - across_cushion.y * 0.8))
}

pub fn Ground.color_at(self, at: Vec2, sky: Sky) -> Rgb {
  patch = @patch_at(at)
  shore = terrain.distance_to_water(at)
  grain = noise(at.rotate(vec2(2.3, 1.4))) * 0.55 + noise(at.rotate(vec2(5.1, -4.3))) * 0.45
  beach = smoothstep(1.3, 0.8, shore + (grain - 0.5) * 0.7)
  bank = sand * (0.6 + smoothstep(0, 0.6, shore) * 0.3 + grain * 0.15)
  land = turf_color(patch, at, grain).mix(bank, beach) * (1 - patch.wet * 0.3)
  surface = land.mix(water_color(at, shore, sky), sky.coverage(shore))
  sky.shade(surface, patch.glow) + coals * smolder(patch, at, grain, sky)
}

// Coals go on winking for a few seconds after the flames have passed.
fn smolder(patch: Patch, at: Vec2, grain: F32, sky: Sky) -> F32 {
  warmth = smoothstep(0.9, 1, patch.ash) * smoothstep(0.3, 0, patch.wet)
  smoothstep(0.66, 0.9, grain * (0.6 + warmth * 0.45)) * warmth * noise(at * 1.3 + sky.time * 1.5)
}

fn turf_color(patch: Patch, at: Vec2, grain: F32) -> Rgb {
  cinders = charcoal.mix(pale_ash, smoothstep(0.3, 1, grain * (0.4 + noise(at * 0.4))) * patch.ash)
  bare = earth.mix(cinders, smoothstep(0.05, 0.45, patch.ash))
  cover = smoothstep(0.2, 0.85, patch.green + patch.gold * patch.gold + (grain - 0.5) * 0.6)
  bare.mix(grass_color(patch, at) * (0.7 - patch.gold * 0.1 + grain * 0.26), cover)
}

fn water_color(at: Vec2, shore: F32, sky: Sky) -> Rgb {
  flow = at * vec2(0.9, 2.4) - vec2(0, sky.time * 0.8)
  ripple = noise(flow) * noise(flow * 1.7 + vec2(sky.time * 0.5, 7))
  glint = smoothstep(0.5, 0.7, ripple) * (0.25 + sky.night) + smoothstep(-0.22, -0.04, shore) * 0.14
  shallows.mix(deeps, smoothstep(0, -1.4, shore)) + glint
}
