// For tests of what an animal makes of smoke that it has seen.
import shading { Vec2, vec2 }
import ./animal { Animal }
import ./clock { ticks_per_second }
import ./land { Land }
import ./terrain
import ../rules/fire { BurnId, Fire }
import ../rules/minds { Minds }

// The middle of a cell of tall grass, where smoke rises.
pub const meadow: Vec2 = vec2(50.5, 30.5)
pub const burn = 7

pub fn ticks(seconds: Size) -> Size { seconds * ticks_per_second }

// Has an animal stand beside a flame at `at`, and see it.
pub fn show_smoke(edit minds: Minds, who: Size, id: BurnId, at: Vec2, tick: Size) {
  cell = terrain.cell_under(at)
  var flames = Fire.unlit()
  expect flames.light(Land().grass, cell, id)
  minds.look(who, cell, cell, flames, tick)
}

// One impala, which saw smoke over the meadow at tick 0.
pub fn witness() -> Minds {
  var minds = Minds([:impala])
  show_smoke(edit minds, 0, burn, meadow, 0)
  minds
}

pub fn animal_at(cells_east: F32, sweetness: F32 = 50) -> Animal {
  Animal { ..Animal(meadow + vec2(cells_east, 0), 0.5), recent_sweetness: sweetness }
}
