// The grass, counted in whole units. Other modules can only change it through these methods, so
// the books balance whatever they do, and old lawn only comes and goes by its rules.
import ./fire { least_fuel }
import ./grid { Cell, cell_count }

pub const tallest = 100

// Teeth can't reach the last few units, so grazing makes a lawn and never bare earth.
pub const stubble = 6

// How many units stand in one cell.
pub type Height = Int where 0 <= it <= tallest

// Short grass becomes old lawn once this many units have been eaten from it.
pub const units_for_old_lawn = 40

// Old lawn grows no taller than this.
pub const old_lawn_height = 24

// A cell's count, and so any old lawn, lasts for this many ticks after a bite. That's 180 seconds.
pub const ticks_to_lapse = 3600

type Count = Int where 0 <= it <= units_for_old_lawn

// The units that have been eaten from a cell while it was short. They only count until `lapses_at`,
// so time can pass without a visit to each cell.
data Cropping { units: Count = 0, lapses_at: Size = 0 }

pub type Grass {
  pub readonly heights: List<Height>,
  pub readonly grown: Size = 0,
  pub readonly eaten: Size = 0,
  pub readonly burned: Size = 0,
  croppings: List<Cropping>,
  tick: Size = 0,
} where heights.size == cell_count and croppings.size == cell_count
  // Each unit that has ever grown is standing, eaten or burned.
  claim @grown == @heights.sum() + @eaten + @burned
  // Only short grass has a count, so old lawn never has enough fuel to burn.
  claim every cell in 0..cell_count { @croppings[cell].units == 0 or @heights[cell] < least_fuel }

pub fn Grass.bare() -> Grass {
  claim result.grown == 0 and result.eaten == 0 and result.burned == 0

  Grass { heights: List.filled(cell_count, 0), croppings: List.filled(cell_count, Cropping {}) }
}

pub fn Grass.standing(self) -> Int {
  claim result + @eaten + @burned == @grown

  @heights.sum()
}

// How long a cell's count will last without another bite.
pub fn Grass.ticks_left(self, cell: Cell) -> Int { max(@croppings[cell].lapses_at - @tick, 0) }

// How many units count toward making a cell old lawn.
pub fn Grass.count(self, cell: Cell) -> Int {
  if @ticks_left(cell) > 0 { @croppings[cell].units } else { 0 }
}

pub fn Grass.is_old_lawn(self, cell: Cell) -> Bool {
  claim result == (@count(cell) == 40)
  claim if result { @heights[cell] < least_fuel }

  @count(cell) == units_for_old_lawn
}

pub fn Grass.pass_tick(edit self) {
  claim every cell in 0..cell_count {
    @ticks_left(cell) == max((old self).ticks_left(cell) - 1, 0)
      and @count(cell) == if @ticks_left(cell) > 0 { (old self).count(cell) } else { 0 }
  }

  claim identical(self, Grass { ..old self, tick: @tick })

  @tick += 1
}

// The height at which a cell's grass stops growing.
pub fn Grass.limit(self, cell: Cell) -> Height {
  if @is_old_lawn(cell) { old_lawn_height } else { tallest }
}

pub fn Grass.grow(edit self, cell: Cell, units: Height) {
  spec before = old @heights[cell]
  claim @heights[cell]
    == min(before + units, if (old self).is_old_lawn(cell) { max(before, 24) } else { tallest })
  claim @count(cell) == if @heights[cell] < 32 { (old self).count(cell) } else { 0 }
  claim @ticks_left(cell) == (old self).ticks_left(cell)
  claim is_same_elsewhere(self, old self, cell)
  claim @eaten == old @eaten and @burned == old @burned

  added = (@limit(cell) - @heights[cell]).clamp(0, units)
  @heights[cell] += added
  @grown += added
  if @heights[cell] >= least_fuel { @croppings[cell].units = 0 }
}

// Takes a bite of up to `units`, and returns how large it was.
pub fn Grass.graze(edit self, cell: Cell, units: Height) -> Int {
  claim result == min(units, max(old @heights[cell] - stubble, 0))
  claim @heights[cell] == old @heights[cell] - result
  claim @heights[cell] >= min(old @heights[cell], stubble)
  claim is_same_elsewhere(self, old self, cell)
  claim @eaten == old @eaten + result and @burned == old @burned

  // A bite only counts if it gets something from grass that stood under 32.
  claim if result > 0 and old @heights[cell] < 32 {
    @count(cell) == min((old self).count(cell) + result, 40) and @ticks_left(cell) == 180 * 20
  } else {
    @count(cell) == (old self).count(cell) and @ticks_left(cell) == (old self).ticks_left(cell)
  }

  bite = (@heights[cell] - stubble).clamp(0, units)
  if bite > 0 and @heights[cell] < least_fuel {
    counted = min(@count(cell) + bite, units_for_old_lawn)
    @croppings[cell] = Cropping { units: counted, lapses_at: @tick + ticks_to_lapse }
  }

  @heights[cell] -= bite
  @eaten += bite
  bite
}

// Makes short grass into old lawn that has just been grazed. This is only for the first lawns.
pub fn Grass.found_old_lawn(edit self, cell: Cell) {
  require @heights[cell] < least_fuel
  claim @is_old_lawn(cell) and @ticks_left(cell) == 180 * 20
  claim identical(self, Grass { ..old self, croppings: @croppings })

  @croppings[cell] = Cropping { units: units_for_old_lawn, lapses_at: @tick + ticks_to_lapse }
}

// Unlike grazing, this goes right down to the ground.
pub fn Grass.burn(edit self, cell: Cell, units: Height) {
  claim @heights[cell] == max(old @heights[cell] - units, 0)
  claim is_same_elsewhere(self, old self, cell)
  claim @grown == old @grown and @eaten == old @eaten
  claim keeps_lawns(self, old self)

  lost = min(units, @heights[cell])
  @heights[cell] -= lost
  @burned += lost
}

spec fn is_same_elsewhere(after: Grass, before: Grass, cell: Cell) -> Bool {
  after.tick == before.tick and every other in 0..cell_count {
    other == cell
      or (after.heights[other] == before.heights[other]
        and after.croppings[other] == before.croppings[other])
  }
}

// Each cell has the count that it had, and as long before that lapses.
pub spec fn keeps_lawns(after: Grass, before: Grass) -> Bool {
  after.tick == before.tick and identical(after.croppings, before.croppings)
}

// A cell is a tick nearer to lapsing, and is old lawn just if it was and has time left.
pub spec fn has_aged(after: Grass, before: Grass, cell: Cell) -> Bool {
  after.ticks_left(cell) == max(before.ticks_left(cell) - 1, 0)
    and after.is_old_lawn(cell) == (before.is_old_lawn(cell) and before.ticks_left(cell) > 1)
}

// Old lawn stays old, and has its full time again if it has lost grass. A cell that has lost none
// is as it was.
pub spec fn follows_bites(after: Grass, before: Grass, cell: Cell) -> Bool {
  if after.heights[cell] < before.heights[cell] {
    (if before.is_old_lawn(cell) { after.is_old_lawn(cell) })
      and (if after.is_old_lawn(cell) { after.ticks_left(cell) == 180 * 20 })
  } else {
    after.is_old_lawn(cell) == before.is_old_lawn(cell)
      and after.ticks_left(cell) == before.ticks_left(cell)
  }
}

test "a unit leaves the standing grass only by being eaten or burned" {
  var grass = Grass.bare()
  grass.grow(7, 80)
  grass.grow(7, 80)
  grass.grow(8, 10)
  expect grass.graze(7, 30) == 30
  expect grass.graze(8, 30) == 4
  grass.burn(7, 100)
  expect (grass.grown, grass.standing(), grass.eaten, grass.burned) == (110, 6, 34, 70)
}
