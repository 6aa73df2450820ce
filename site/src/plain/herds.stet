// All the animals, and the order in which each thinks, moves and eats in a tick. Nothing says which
// herd one is in: a herd is just whoever keeps together.
import random { Rng }
import ./animal { Animal }
import ./clock
import ./founding { Founders }
import ./grazing { can_reach, has_eaten_old_lawn }
import ./homing
import ./journeys { leads_by_choice }
import ./land { Land }
import ./memory { learns_by_sight }
import ./rain
import ./steering
import ./weather { Cloud }
import ./wildfire { Wildfire }
import ../rules/fire { Fire }
import ../rules/grass { Grass, follows_bites }
import ../rules/grid { are_within, cell_count }
import ../rules/minds { Minds, Species, keeps_homes, only_lets_go }

// Each animal does these once in so many ticks, and they take turns.
const ticks_between_bites = 4
const ticks_between_thoughts = 8

// An animal has the same number in both lists.
pub type Herds { pub readonly animals: List<Animal>, pub readonly minds: Minds }
  where animals.size == minds.all.size

pub fn Herds.new(herds: [Founders], edit land: Land, edit rng: Rng) -> Herds {
  var animals = List<Animal>(), species = List<Species>()
  for herd in herds {
    animals.append(founding.put_on_lawn(herd, edit land, edit rng))
    species.grow_by(herd.count, herd.species)
  }

  Herds { animals, minds: Minds(species) }
}

// In one tick, an animal learns only of flames that its body is within sight of, sets off only for
// a burn that's worth it, and only joins a leader that's within 14 cells before or after its step.
pub spec fn acts_on_own_senses(
  after: Herds,
  before: Herds,
  who: Size,
  fire: Fire,
  tick: Size,
) -> Bool {
  (mind, old_mind, body) = (after.minds.all[who], before.minds.all[who], before.animals[who])
  learns_by_sight(mind, old_mind, body, fire, tick)
    and leads_by_choice(mind, old_mind, body, tick)
    and if mind.errand is :following(leader) and old_mind.errand != mind.errand {
      are_within(body.cell(), before.animals[leader].cell(), 14)
        or (leader < who and are_within(body.cell(), after.animals[leader].cell(), 14))
    }
}

// A new home is old lawn that has just been bitten, and is within this animal's reach.
pub spec fn homes_where_it_ate(after: Herds, before: Herds, who: Size, grass: Grass) -> Bool {
  if after.minds.all[who].home is some(cell) and before.minds.all[who].home != some(cell) {
    can_reach(after.animals[who], cell)
      and grass.is_old_lawn(cell)
      and grass.ticks_left(cell) == 180 * 20
  }
}

pub fn Herds.step(edit self, edit land: Land, wildfire: Wildfire, tick: Size, edit rng: Rng) {
  // Grass is only eaten where an animal is standing, and none of that counts as burned.
  claim every cell in 0..cell_count {
    loss = (old land).grass.heights[cell] - land.grass.heights[cell]
    loss == 0 or (loss > 0 and any animal in @animals { can_reach(animal, cell) })
  }

  claim land.grass.grown == old land.grass.grown and land.grass.burned == old land.grass.burned

  claim every cell in 0..cell_count { follows_bites(land.grass, old land.grass, cell) }

  claim @animals.size == old @animals.size
  claim every who in 0..@animals.size {
    acts_on_own_senses(self, old self, who, wildfire.fire, tick)
  }

  claim every who in 0..@animals.size { homes_where_it_ate(self, old self, who, land.grass) }

  for who in 0..@animals.size {
    invariant every cell in 0..cell_count {
      loss = (old land).grass.heights[cell] - land.grass.heights[cell]
      loss == 0 or (loss > 0 and any done in 0..who { can_reach(@animals[done], cell) })
    }

    invariant every done in 0..who {
      acts_on_own_senses(self, old self, done, wildfire.fire, tick)
    }

    invariant every cell in 0..cell_count { follows_bites(land.grass, old land.grass, cell) }
    invariant every done in 0..who { homes_where_it_ate(self, old self, done, land.grass) }
    invariant every later in who..@animals.size {
      identical(@animals[later], (old @animals)[later])
        and only_lets_go(@minds.all[later], (old @minds).all[later])
    }

    if (tick + who) % ticks_between_thoughts == 0 { @think(who, land, wildfire, tick, edit rng) }

    @animals[who].move()
    if @animals[who].is_eating() and (tick + who) % ticks_between_bites == 0 {
      @feed(who, edit land, edit rng)
    }
  }
}

fn Herds.feed(edit self, who: Size, edit land: Land, edit rng: Rng) {
  require who < @animals.size

  // Its home becomes the cell that it eats from if that was old lawn, and doesn't change otherwise.
  claim every cell in 0..cell_count {
    if has_eaten_old_lawn(land.grass, old land.grass, cell) { @minds.all[who].home == some(cell) }
  }

  claim @minds.all[who].home == (old @minds).all[who].home
    or (@minds.all[who].home is some(cell) and has_eaten_old_lawn(land.grass, old land.grass, cell))
  claim keeps_homes(@minds, old @minds, who)

  if grazing.bite(edit @animals[who], edit land, edit rng) is some(cell) {
    @minds.make_home(who, cell)
  }
}

pub fn Herds.look_for_rain(edit self, clouds: [Cloud], fire: Fire) {
  claim identical(@animals, old @animals)

  rain.notice(edit @minds, @animals, clouds, fire)
}

fn Herds.think(edit self, who: Size, land: Land, wildfire: Wildfire, tick: Size, edit rng: Rng) {
  claim @animals.size == old @animals.size
  claim every other in 0..@animals.size {
    other == who or identical(@animals[other], (old @animals)[other])
  }

  claim identical(@animals[who].at, (old @animals)[who].at)
  claim identical(@animals[who].recent_sweetness, (old @animals)[who].recent_sweetness)
  claim every other in 0..@animals.size {
    other == who or only_lets_go(@minds.all[other], (old @minds).all[other])
  }

  claim acts_on_own_senses(self, old self, who, wildfire.fire, tick)
  claim @minds.all[who].home is none or @minds.all[who].home == (old @minds).all[who].home

  // It thinks of no burn for longer than 85 seconds, unless it was on its way there.
  claim every burn, sighting in @minds.all[who].sightings {
    tick - sighting.tick <= 85 * clock.ticks_per_second
      or (old @minds).all[who].errand == :leading(burn)
  }

  if not @animals[who].is_eating() {
    memory.look_for_smoke(edit @minds, who, edit @animals[who], wildfire, tick, edit rng)
  }

  memory.tidy(edit @minds, who, @animals[who], tick)
  homing.check_home(edit @minds, who, @animals[who], land.grass)
  if not @minds.all[who].errand.is_traveling() {
    journeys.consider_leaving(edit @minds, who, @animals, tick, edit rng)
    homing.consider_going(edit @minds, who, @animals, tick, edit rng)
  }

  steering.steer(edit @minds, who, edit @animals, land, wildfire, tick, edit rng)
}
