// What the ground is like in one place, in words.
import shading { Vec2 }
import ./clock { ticks_per_second }
import ./terrain
import ./world { World }
import ../rules/fire { least_fuel }
import ../rules/grass { units_for_old_lawn }
import ../rules/grid { Cell }

type Finding = burning | barren | fuel | old_lawn(seconds_left: Int) | short(units_to_go: Int)

fn finding_at(world: World, cell: Cell) -> Finding {
  // The figures are the cell's own, and the seconds are rounded up.
  spec standing = world.land.grass
  claim (result == :burning) == world.wildfire.fire.is_alight(cell)
  claim if result is :old_lawn(seconds) {
    standing.is_old_lawn(cell)
      and 0 <= (seconds - 1) * 20 < standing.ticks_left(cell) <= seconds * 20
  }

  claim if result is :short(units) {
    standing.heights[cell] < 32 and units > 0 and standing.count(cell) + units == 40
  }

  claim if result == :fuel { standing.heights[cell] >= 32 }

  grass = world.land.grass
  if world.wildfire.fire.is_alight(cell) { return :burning }
  if grass.is_old_lawn(cell) {
    return :old_lawn(grass.ticks_left(cell).ceil_div(ticks_per_second))
  }

  if grass.heights[cell] >= least_fuel { return :fuel }
  if world.land.soil[cell].ceiling == 0 { return :barren }
  :short(units_for_old_lawn - grass.count(cell))
}

// Returns none for a place that's off the plain.
pub fn report(world: World, at: Vec2) -> Text? {
  if not terrain.is_on_plain(at) { return none }
  match finding_at(world, terrain.cell_under(at)) {
    :burning => "Burning."
    :barren => "Nothing grows here."
    :fuel => "Fuel."
    :old_lawn(seconds) => "Old lawn. It lasts another {seconds} s ungrazed."
    :short(units) => "Short grass. {units.with_noun("more unit")} grazed will make it old lawn."
  }
}
