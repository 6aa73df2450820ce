// The grass, counted in whole units. Other modules can only change it through these methods, so
// the books balance whatever they do.
import ./grid { Cell, cell_count }

pub const tallest = 100

// Teeth can't reach the last few units, so grazing makes a lawn and never bare earth.
pub const stubble = 6

// How many units stand in one cell.
pub type Height = Int where 0 <= it <= tallest

// Each unit that has ever grown is standing, eaten or burned.
pub type Grass {
  pub readonly heights: List<Height>,
  pub readonly grown: Size = 0,
  pub readonly eaten: Size = 0,
  pub readonly burned: Size = 0,
} where heights.size == cell_count
  claim @grown == @heights.sum() + @eaten + @burned

pub fn Grass.bare() -> Grass {
  claim result.grown == 0 and result.eaten == 0 and result.burned == 0

  Grass { heights: List.filled(cell_count, 0) }
}

pub fn Grass.standing(self) -> Int {
  claim result + @eaten + @burned == @grown

  @heights.sum()
}

pub fn Grass.grow(edit self, cell: Cell, units: Height) {
  claim @heights[cell] == min(old @heights[cell] + units, tallest)
  claim is_same_elsewhere(self, old self, cell)
  claim @eaten == old @eaten and @burned == old @burned

  added = min(units, tallest - @heights[cell])
  @heights[cell] += added
  @grown += added
}

// Takes a bite of up to `units`, and returns how large it was.
pub fn Grass.graze(edit self, cell: Cell, units: Height) -> Int {
  claim result == min(units, max(old @heights[cell] - stubble, 0))
  claim @heights[cell] == old @heights[cell] - result
  claim @heights[cell] >= min(old @heights[cell], stubble)
  claim is_same_elsewhere(self, old self, cell)
  claim @eaten == old @eaten + result and @burned == old @burned

  bite = (@heights[cell] - stubble).clamp(0, units)
  @heights[cell] -= bite
  @eaten += bite
  bite
}

// Unlike grazing, this goes right down to the ground.
pub fn Grass.burn(edit self, cell: Cell, units: Height) {
  claim @heights[cell] == max(old @heights[cell] - units, 0)
  claim is_same_elsewhere(self, old self, cell)
  claim @grown == old @grown and @eaten == old @eaten

  lost = min(units, @heights[cell])
  @heights[cell] -= lost
  @burned += lost
}

spec fn is_same_elsewhere(after: Grass, before: Grass, cell: Cell) -> Bool {
  every other in 0..cell_count {
    other == cell or after.heights[other] == before.heights[other]
  }
}

test "a unit leaves the standing grass only by being eaten or burned" {
  var grass = Grass.bare()
  grass.grow(7, 80)
  grass.grow(7, 80)
  grass.grow(8, 10)
  expect grass.graze(7, 30) == 30
  expect grass.graze(8, 30) == 4
  grass.burn(7, 100)
  expect (grass.grown, grass.standing(), grass.eaten, grass.burned) == (110, 6, 34, 70)
}
