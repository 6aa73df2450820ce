// Where fire may go. Wind, damp and luck are somebody else's business: they propose sparks, and
// this module decides which ones catch.
import ./firebreak { is_confined, is_ringed }
import ./grass { Grass, Height, keeps_lawns }
import ./grid { Cell, cell_count, is_between, share_a_side }

// Grass that's shorter than this can't catch fire.
pub const least_fuel = 32

// How many units a flame takes from its cell in one round.
const appetite: Height = 4

pub type BurnId = Size

// For each cell, the burn that's alight there and the last one that took grass from it, if any.
pub type Fire { pub readonly flames: List<BurnId?>, pub readonly scars: List<BurnId?> }
  where flames.size == cell_count and scars.size == cell_count

pub data Spark { from: Cell, to: Cell }

pub fn Fire.unlit() -> Fire {
  claim every cell in 0..cell_count { not result.is_alight(cell) and result.scars[cell] is none }

  Fire { flames: List.filled(cell_count, none), scars: List.filled(cell_count, none) }
}

pub fn Fire.is_alight(self, cell: Cell) -> Bool { @flames[cell] is not none }

// The burn that a cell's ground belongs to.
pub fn Fire.burn_at(self, cell: Cell) -> BurnId? {
  claim result == if @is_alight(cell) { @flames[cell] } else { @scars[cell] }

  @flames[cell] else @scars[cell]
}

// Starts a burn, as a match or a lightning bolt does. Returns whether it caught.
pub fn Fire.light(edit self, grass: Grass, cell: Cell, burn: BurnId) -> Bool {
  claim result == (grass.heights[cell] >= least_fuel and not (old self).is_alight(cell))
  claim @flames[cell] == if result { some(burn) } else { (old @flames)[cell] }
  claim every other in 0..cell_count { other == cell or @flames[other] == (old @flames)[other] }

  if grass.heights[cell] < least_fuel or @is_alight(cell) { return false }
  @flames[cell] = burn
  true
}

// Whether each cell on the straight line after `from`, as far as `to`, has fuel or is in flames.
pub fn Fire.has_way(self, grass: Grass, from: Cell, to: Cell) -> Bool {
  // There's no way out of a ring of short grass, and there's always one through open grass.
  claim every inside: List<Bool> {
    if result and is_ringed(grass, inside) and is_confined(self, inside) and inside[from] {
      inside[to]
    }
  }

  claim result or any cell in 0..cell_count {
    cell != from
      and is_between(cell, from, to)
      and grass.heights[cell] < least_fuel
      and not @is_alight(cell)
  }

  claim terminates

  var at = from
  while at != to {
    decreases (grid.column(to) - grid.column(at)).abs() + (grid.row(to) - grid.row(at)).abs()
    invariant is_between(at, from, to)
    invariant every inside: List<Bool> {
      if is_ringed(grass, inside) and is_confined(self, inside) and inside[from] { inside[at] }
    }

    at = grid.next_on_line(at, from, to)
    if grass.heights[at] < least_fuel and not @is_alight(at) { return false }
  }

  true
}

// Starts a spot fire where an ember has come down, unless it has flown over a firebreak. Returns
// whether it caught.
pub fn Fire.light_spot(edit self, grass: Grass, from: Cell, to: Cell, burn: BurnId) -> Bool {
  claim result
    == ((old self).has_way(grass, from, to)
      and grass.heights[to] >= least_fuel
      and not (old self).is_alight(to))
  claim @flames[to] == if result { some(burn) } else { (old @flames)[to] }
  claim every other in 0..cell_count { other == to or @flames[other] == (old @flames)[other] }

  @has_way(grass, from, to) and @light(grass, to, burn)
}

pub fn Fire.douse(edit self, cell: Cell) {
  claim not @is_alight(cell)
  claim every other in 0..cell_count { other == cell or @flames[other] == (old @flames)[other] }

  @flames[cell] = none
}

// A spark catches if it goes from a flame to the next cell, and finds enough fuel there.
spec fn catches(spark: Spark, fire: Fire, grass: Grass) -> Bool {
  fire.is_alight(spark.from)
    and share_a_side(spark.from, spark.to)
    and grass.heights[spark.to] >= least_fuel
}

fn Fire.spread(edit self, grass: Grass, sparks: [Spark]) {
  claim every cell in 0..cell_count {
    @is_alight(cell)
      == ((old self).is_alight(cell)
        or any spark in sparks { spark.to == cell and catches(spark, old self, grass) })
  }

  claim every cell in 0..cell_count {
    not (old self).is_alight(cell) or @flames[cell] == (old @flames)[cell]
  }

  // These are chosen first, so a cell that has only just caught can't pass the fire on at once.
  flying = sparks.filter(spark => @is_alight(spark.from) and share_a_side(spark.from, spark.to))
  for at, spark in flying {
    invariant every cell in 0..cell_count {
      @is_alight(cell)
        == ((old self).is_alight(cell)
          or any done in flying[..at] { done.to == cell and catches(done, old self, grass) })
    }

    if @flames[spark.from] is some(burn) { _ = @light(grass, spark.to, burn) }
  }
}

// Ground that has lost grass belongs to the burn that took it, and other ground keeps its scar.
pub spec fn follows_flames(after: Fire, before: Fire, cell: Cell, has_lost_grass: Bool) -> Bool {
  flame = if after.is_alight(cell) { after.flames[cell] } else { before.flames[cell] }
  after.scars[cell] == if has_lost_grass { flame } else { before.scars[cell] }
}

// Each flame eats some of its grass, and goes out when there's none left.
fn Fire.consume(edit self, edit grass: Grass) {
  claim every cell in 0..cell_count {
    if (old self).is_alight(cell) {
      grass.heights[cell] == max((old grass).heights[cell] - appetite, 0)
        and @is_alight(cell) == (grass.heights[cell] > 0)
    } else {
      grass.heights[cell] == (old grass).heights[cell] and not @is_alight(cell)
    }
  }

  claim every cell in 0..cell_count {
    follows_flames(self, old self, cell, grass.heights[cell] < (old grass).heights[cell])
  }

  claim grass.grown == old grass.grown and grass.eaten == old grass.eaten
  claim keeps_lawns(grass, old grass)

  for cell in 0..cell_count {
    if not @is_alight(cell) { continue }
    if grass.heights[cell] > 0 { @scars[cell] = @flames[cell] }
    grass.burn(cell, appetite)
    if grass.heights[cell] == 0 { @douse(cell) }
  }
}

// One round of a fire, whatever sparks fly.
pub fn Fire.advance(edit self, edit grass: Grass, sparks: [Spark]) {
  // A cell with too little fuel neither catches nor loses any grass.
  claim every cell in 0..cell_count {
    if (old grass).heights[cell] < least_fuel and not (old self).is_alight(cell) {
      not @is_alight(cell) and grass.heights[cell] == (old grass).heights[cell]
    }
  }

  // Grass burns just where there was a flame or a spark has caught, and none of it counts as eaten.
  claim every cell in 0..cell_count {
    before = (old grass).heights[cell]
    is_burning = (old self).is_alight(cell)
      or any spark in sparks { spark.to == cell and catches(spark, old self, old grass) }
    grass.heights[cell] == (if is_burning { max(before - appetite, 0) } else { before })
      and @is_alight(cell) == (is_burning and before > appetite)
  }

  claim every cell in 0..cell_count {
    follows_flames(self, old self, cell, grass.heights[cell] < (old grass).heights[cell])
  }

  claim grass.grown == old grass.grown and grass.eaten == old grass.eaten
  claim keeps_lawns(grass, old grass)

  @spread(grass, sparks)
  @consume(edit grass)
}
