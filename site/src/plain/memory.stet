// How an animal learns of a burn, and how it forgets one. rules/minds.stet has the last word on
// both.
import random { Rng }
import shading { saturate }
import ./animal { Animal }
import ./clock { ticks_per_second }
import ./journeys { shoots_due, verdict_on }
import ./terrain
import ./wildfire { Wildfire }
import ../rules/diet
import ../rules/fire { Fire }
import ../rules/grid { are_within }
import ../rules/minds {
  Mind, Minds, Sighting, keeps_errands, keeps_homes, keeps_memories, learns_nothing, smoke_sight,
}

// An animal that's this near to where it saw smoke can taste the grass for itself.
const near_enough: F32 = 6

// Whatever is new in a mind is a flame that's burning now, within 44 cells of the animal's body.
pub spec fn learns_by_sight(
  after: Mind,
  before: Mind,
  animal: Animal,
  fire: Fire,
  tick: Size,
) -> Bool {
  every burn, sighting in after.sightings {
    before.sightings.get(burn) == sighting
      or (sighting == Sighting { place: sighting.place, tick }
        and fire.flames[sighting.place] == burn
        and are_within(animal.cell(), sighting.place, 44))
  }
}

// Smoke is easier to notice if it's near, and if the fire is large. Only flames in sight count.
pub fn look_for_smoke(
  edit minds: Minds,
  who: Size,
  edit animal: Animal,
  wildfire: Wildfire,
  tick: Size,
  edit rng: Rng,
) {
  require who < minds.all.size
  claim keeps_errands(minds, old minds, none) and keeps_memories(minds, old minds, who)
  claim keeps_homes(minds, old minds, none)
  claim learns_by_sight(minds.all[who], (old minds).all[who], animal, wildfire.fire, tick)
  claim identical(animal, Animal { ..old animal, facing: animal.facing })

  in_sight = wildfire.alight.filter(cell => are_within(animal.cell(), cell, smoke_sight))
  flame = rng.choice(in_sight) else return
  nearness = saturate(1 - animal.distance_to(terrain.center_of(flame)) / F32(smoke_sight))
  thickness = saturate(F32(in_sight.size) / 80)
  if not rng.chance(F64(thickness * (0.03 + nearness * nearness * 0.25))) { return }

  minds.look(who, animal.cell(), flame, wildfire.fire, tick)
  animal.turn_toward(terrain.center_of(flame))
}

// A burn is forgotten once its shoots must be past their best, or once the animal is among them.
pub fn tidy(edit minds: Minds, who: Size, animal: Animal, tick: Size) {
  require who < minds.all.size
  claim keeps_errands(minds, old minds, none) and keeps_memories(minds, old minds, who)
  claim keeps_homes(minds, old minds, none)
  claim learns_nothing(minds, old minds)
  claim every burn, before in (old minds).all[who].sightings {
    is_stale = tick - before.tick > 85 * ticks_per_second
    has_tasted =
      animal.distance_to(terrain.center_of(before.place)) < 6 and tick >= shoots_due(before)
    is_forgotten = (is_stale or has_tasted) and minds.all[who].errand != :leading(burn)
    minds.all[who].sightings.get(burn) == if is_forgotten { none } else { some(before) }
  }

  mind = minds.all[who]
  finished = mind.burns_where((_, sighting) => {
    is_there = animal.distance_to(terrain.center_of(sighting.place)) < near_enough
    tick - sighting.tick > diet.seconds_remembered * ticks_per_second
      or (is_there and verdict_on(sighting, animal, mind.species, tick) != :too_soon)
  })

  for at, burn in finished {
    invariant every other, before in (old minds).all[who].sightings {
      is_forgotten = finished[..at].has(other) and minds.all[who].errand != :leading(other)
      minds.all[who].sightings.get(other) == if is_forgotten { none } else { some(before) }
    }

    minds.forget(who, burn)
  }
}
