// What the shaders know of each cell.
import shading { saturate, smoothstep }
import ../plain/clock
import ../plain/world { World }
import ../rules/fire { least_fuel }
import ../rules/grass { Grass }
import ../rules/grid { Cell, cell_count }

// Old lawn loses its look over this many seconds before it lapses.
const fading_seconds: F32 = 60

// `height` is in units of grass, and the rest run from 0 to 1. `green` and `gold` are how much of
// the ground each kind of grass hides, `old_lawn` is how much of that look it has left, and `glow`
// is the light of the flames nearby.
pub data Patch {
  height: F32 = 0,
  green: F32 = 0,
  gold: F32 = 0,
  old_lawn: F32 = 0,
  ash: F32 = 0,
  wet: F32 = 0,
  flame: F32 = 0,
  glow: F32 = 0,
}

pub Patch is vector

pub fn patches_of(world: World) -> List<Patch> {
  var patches = List.filled_by(cell_count, cell => Patch.of(world, cell))
  for cell in world.wildfire.alight { light_up(edit patches, cell) }
  patches
}

// Grass turns from green to gold as it gets tall enough to burn, so its color shows where fire
// can go. Black shows between the shoots for as long as there's ash.
fn Patch.of(world: World, cell: Cell) -> Patch {
  (height, soil) = (F32(world.land.grass.heights[cell]), world.land.soil[cell])
  cover = smoothstep(0, 5 + soil.ash * 30, height)
  old_lawn = freshness(world.land.grass, cell)
  dryness = smoothstep(F32(least_fuel - 10), F32(least_fuel + 10), height) * (1 - old_lawn)
  Patch {
    height,
    green: cover * (1 - dryness),
    gold: cover * dryness,
    old_lawn,
    ash: soil.ash,
    wet: soil.wet,
  }
}

fn freshness(grass: Grass, cell: Cell) -> F32 {
  if not grass.is_old_lawn(cell) { return 0 }
  saturate(clock.seconds(grass.ticks_left(cell)) / fading_seconds)
}

fn light_up(edit patches: List<Patch>, source: Cell) {
  patches[source].flame = 1
  for down in -5..=5 {
    for across in -5..=5 {
      cell = grid.cell_at(grid.column(source) + across, grid.row(source) + down) else continue
      nearness = max(1 - F32(across * across + down * down) / 34, 0)
      patches[cell].glow += (1 - patches[cell].glow) * nearness.powi(3) * 0.09
    }
  }
}
