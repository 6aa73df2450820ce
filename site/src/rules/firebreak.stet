// The harm that the rules of fire are there to prevent: that it gets across a firebreak.
import ./fire { Fire, Spark, least_fuel }
import ./grass { Grass }
import ./grid { cell_count, share_a_side }

// `inside` marks any part of the plain. It's ringed if each cell just outside it is short of fuel.
pub spec fn is_ringed(grass: Grass, inside: [Bool]) -> Bool { stays_ringed(grass, inside, 0) }

// The same, even if the grass grows by `growth` units.
pub spec fn stays_ringed(grass: Grass, inside: [Bool], growth: Int) -> Bool {
  inside.size == cell_count and every from in 0..cell_count {
    every to in 0..cell_count {
      if inside[from] and not inside[to] and share_a_side(from, to) {
        grass.heights[to] + growth < least_fuel
      }
    }
  }
}

pub spec fn is_confined(fire: Fire, inside: [Bool]) -> Bool {
  inside.size == cell_count
    and every cell in 0..cell_count { inside[cell] or not fire.is_alight(cell) }
}

spec fn after_round(fire: Fire, grass: Grass, sparks: [Spark]) -> (Fire, Grass) {
  var (flames, fuel) = (fire, grass)
  flames.advance(edit fuel, sparks)
  (flames, fuel)
}

// A fire that's inside a ring of short grass is still inside after any round, the ring still
// stands, and no grass outside it has burned. So the same goes for the round after that.
pub proof fn firebreaks_hold(fire: Fire, grass: Grass, inside: [Bool], sparks: [Spark]) {
  require is_ringed(grass, inside) and is_confined(fire, inside)

  spec after = after_round(fire, grass, sparks)
  claim is_confined(after.0, inside) and is_ringed(after.1, inside)
  claim every cell in 0..cell_count { inside[cell] or after.1.heights[cell] == grass.heights[cell] }
}
