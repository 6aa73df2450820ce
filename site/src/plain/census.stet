// A count of what's on the plain, for the page to show.
import ./world { World }
import ../rules/fire { least_fuel }
import ../rules/grass { stubble }
import ../rules/grid { cell_count }

// These count cells. Black is a burn whose shoots don't hide it yet, green is too short to burn,
// and gold is fuel. Old lawn is counted apart from them all, and water and sand are left out.
pub data Cover { black: Size = 0, green: Size = 0, old_lawn: Size = 0, gold: Size = 0 }

// These count units of grass.
pub data Ledger { standing: Int, eaten: Int, burned: Int, grown: Int }

// These count animals. `remembering` are those that know of a burn and aren't traveling to one.
pub data Errands { remembering: Size, leading: Size, following: Size, going_home: Size }

pub data Census { cover: Cover, ledger: Ledger, errands: Errands }

pub fn Census.of(world: World) -> Census {
  Census { cover: cover_of(world), ledger: ledger_of(world), errands: errands_of(world) }
}

fn cover_of(world: World) -> Cover {
  var cover = Cover {}
  for cell in 0..cell_count {
    (height, soil) = (world.land.grass.heights[cell], world.land.soil[cell])
    if soil.ceiling == 0 { continue }
    if height >= least_fuel {
      cover.gold += 1
    } else if world.land.grass.is_old_lawn(cell) {
      cover.old_lawn += 1
    } else if height <= stubble * 2 and soil.ash > 0.4 {
      cover.black += 1
    } else {
      cover.green += 1
    }
  }

  cover
}

pub fn Cover.percent(self, cells: Size) -> Int {
  total = max(@black + @green + @old_lawn + @gold, 1)
  (cells * 100 + total / 2) / total
}

fn ledger_of(world: World) -> Ledger {
  claim result.standing + result.eaten + result.burned == result.grown
  claim result.eaten == world.land.grass.eaten and result.burned == world.land.grass.burned

  grass = world.land.grass
  Ledger {
    standing: grass.standing(),
    eaten: grass.eaten,
    burned: grass.burned,
    grown: grass.grown,
  }
}

fn errands_of(world: World) -> Errands {
  minds = world.herds.minds.all
  Errands {
    remembering: minds.count(
      mind => not mind.errand.is_traveling() and not mind.sightings.is_empty()
    ),
    leading: minds.count(mind => mind.errand is :leading(_)),
    following: minds.count(mind => mind.errand is :following(_)),
    going_home: minds.count(mind => mind.errand == :going_home),
  }
}
