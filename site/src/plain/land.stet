// The grass, and the soil that decides how fast it grows.
import shading { Vec2 }
import ./clock
import ./terrain
import ../rules/diet { Sweetness }
import ../rules/fire { least_fuel }
import ../rules/grass { Grass, Height, has_aged, stubble }
import ../rules/grid { Cell, cell_count }

// Each cell is tended once in this many ticks, and they take turns.
const ticks_between_turns = 8

const units_per_second: F32 = 0.3
const ash_seconds: F32 = 110
const turf_seconds: F32 = 240
const wet_seconds: F32 = 30

// `ceiling` is how tall the grass can get here, and `sprout` is the part of its next unit that
// has grown. The rest run from 0 to 1. `ash`, `wet` and `turf` fade after a fire, after rain and
// after grazing.
pub data Soil {
  ceiling: Height,
  richness: F32,
  sprout: F32 = 0,
  ash: F32 = 0,
  wet: F32 = 0,
  turf: F32 = 0,
}

pub type Land { pub grass: Grass, pub soil: List<Soil> } where soil.size == cell_count

// The plain at the end of a long dry season, with the grass as tall as it gets.
pub fn Land.new() -> Land {
  soil = List.filled_by(cell_count, cell => Soil.at(cell))
  var grass = Grass.bare()
  for cell in 0..cell_count { grass.grow(cell, soil[cell].ceiling) }
  Land { grass, soil }
}

fn Soil.at(cell: Cell) -> Soil {
  at = terrain.center_of(cell)
  richness = terrain.richness(at)
  ceiling = if terrain.is_barren(at) { 0 } else { (58 + richness * 55).to_int_clamped(0, 100) }
  Soil { ceiling, richness }
}

pub fn Land.sweetness(self, cell: Cell) -> Sweetness {
  // Shoots beat a lawn until their ash is all but gone, and a lawn beats any grass that can burn.
  spec height = @grass.heights[cell]
  spec lawn = diet.sweetness(least_fuel - 1, 0)
  claim (result == 0) == (height <= stubble)
  claim if stubble < height < least_fuel and 0.03 <= @soil[cell].ash <= 1 { result > lawn }
  claim if height >= least_fuel { result < lawn }

  // Old lawn is sweeter than other lawn, but not than shoots with a quarter of their ash.
  spec old_lawn = diet.sweetness(least_fuel - 1, 0, is_old_lawn: true)
  claim if stubble < height < least_fuel and @soil[cell].ash == 0 {
    result == if @grass.is_old_lawn(cell) { old_lawn } else { lawn }
  }

  claim if stubble < height and @grass.is_old_lawn(cell) { result >= old_lawn > lawn }
  claim if stubble < height < least_fuel and 0.25 <= @soil[cell].ash <= 1 { result > old_lawn }

  ash = (@soil[cell].ash * 150).to_int_clamped(0, 100)
  diet.sweetness(@grass.heights[cell], ash, is_old_lawn: @grass.is_old_lawn(cell))
}

// Returns whether there was anything to eat.
pub fn Land.graze(edit self, cell: Cell, units: Height) -> Bool {
  claim result == (@grass.heights[cell] < old @grass.heights[cell])

  @soil[cell].turf = min(@soil[cell].turf + 0.1, 1)
  @grass.graze(cell, units) > 0
}

// The middle of the ash that's around a cell, or that cell's own middle if there's none.
pub fn Land.heart_of_burn(self, near: Cell) -> Vec2 {
  var sum = terrain.center_of(near), weight: F32 = 1
  for down in -9..=9 {
    for across in -9..=9 {
      cell = grid.cell_at(grid.column(near) + across, grid.row(near) + down) else continue
      sum += terrain.center_of(cell) * @soil[cell].ash
      weight += @soil[cell].ash
    }
  }

  sum / weight
}

pub fn Land.step(edit self, tick: Size) {
  // Left to itself, grass only grows, and by no more than a unit at a time.
  claim @grass.eaten == old @grass.eaten and @grass.burned == old @grass.burned
  claim every cell in 0..cell_count { 0 <= @grass.heights[cell] - (old @grass).heights[cell] <= 1 }

  // Old lawn ages by a tick, and doesn't grow past 24.
  claim every cell in 0..cell_count { has_aged(@grass, old @grass, cell) }
  claim every cell in 0..cell_count {
    if @grass.is_old_lawn(cell) { @grass.heights[cell] <= max((old @grass).heights[cell], 24) }
  }

  @grass.pass_tick()
  seconds = clock.seconds(ticks_between_turns)
  for cell in tick % ticks_between_turns..cell_count by ticks_between_turns {
    invariant every other in 0..cell_count {
      growth = @grass.heights[other] - (old @grass).heights[other]
      growth == 0 or (growth == 1 and other < cell)
    }

    edit soil = @soil[cell]
    soil.weather(seconds)
    if @grass.heights[cell] >= soil.ceiling or @grass.heights[cell] >= @grass.limit(cell) {
      continue
    }

    soil.sprout += soil.growth_rate(@grass.heights[cell]) * seconds
    if soil.sprout >= 1 {
      soil.sprout -= 1
      @grass.grow(cell, 1)
    }
  }
}

pub fn Soil.scorch(edit self) { (@ash, @turf) = (1, 0) }

fn Soil.weather(edit self, seconds: F32) {
  @ash = max(@ash - seconds / ash_seconds, 0)
  @wet = max(@wet - seconds / wet_seconds, 0)
  @turf = max(@turf - seconds / turf_seconds, 0)
}

// In units a second. Scorched roots rest for a while, unless rain wakes them, and then send up a
// flush of shoots. Turf is slow to grow tall, so a lawn outlasts the herd that made it.
fn Soil.growth_rate(self, height: Height) -> F32 {
  if @ash > 0.88 and @wet == 0 { return 0 }
  habit = if height < 10 { 1 + @ash * 0.5 } else if height < 18 { 1 } else { 1 - @turf * 0.6 }
  units_per_second * habit * (0.7 + @richness * 0.6) * (1 + @wet * 2)
}
