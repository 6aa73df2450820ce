// How fires behave. This throws the sparks and embers, and rules/fire.stet decides which catch.
import random { Rng }
import shading { Vec2, exp, noise, smoothstep, vec2 }
import ./clock
import ./embers { Ember }
import ./land { Land }
import ./terrain
import ../rules/fire { BurnId, Fire, Spark, follows_flames }
import ../rules/firebreak { is_confined, is_ringed }
import ../rules/grass { keeps_lawns }
import ../rules/grid { Cell, cell_count, is_between, share_a_side }

const ticks_per_round = 3
const sides = [(1, 0), (-1, 0), (0, 1), (0, -1)]

// A fire loses its heat between these ages, in seconds, which is what keeps it small.
const prime_seconds: F32 = 12
const spent_seconds: F32 = 30

// Ground that's wetter than this puts flames out.
const soaked: F32 = 0.5

pub data Burn { origin: Vec2, lit_at: Size }

// `burns` has those that are still going, `alight` lists the cells that are in flames, and `embers`
// has those that are in the air.
pub type Wildfire {
  pub readonly fire: Fire = Fire.unlit(),
  pub readonly burns: Map<BurnId, Burn> = Map(),
  pub readonly alight: List<Cell> = [],
  pub readonly embers: List<Ember> = [],
  next_id: BurnId = 0,
}

pub fn Wildfire.new() -> Wildfire { Wildfire {} }

// Its flames are all inside a part of the plain, and its embers were all thrown from there.
pub spec fn is_within(wildfire: Wildfire, inside: [Bool]) -> Bool {
  is_confined(wildfire.fire, inside) and every ember in wildfire.embers { inside[ember.from] }
}

// One of the embers that were in the air has come down in this cell, which is now part of its burn.
pub spec fn is_spot_fire(cell: Cell, fire: Fire, in_air: [Ember], tick: Size) -> Bool {
  any ember in in_air {
    ember.has_landed(tick)
      and ember.landing() == some(cell)
      and fire.flames[cell] == some(ember.burn)
  }
}

// It has just been thrown by a flame, and belongs to that flame's burn, which is under 20 seconds
// old.
spec fn is_thrown(ember: Ember, by: Wildfire, tick: Size) -> Bool {
  ember.thrown_at == tick
    and by.fire.flames[ember.from] == some(ember.burn)
    and by.burns.get(ember.burn) is some(burn)
    and tick - burn.lit_at < 20 * 20
}

pub type Kindling = caught | too_short | too_wet

// Sets light to the cell at a place and to those beside it, so that it doesn't just fizzle out.
pub fn Wildfire.kindle(edit self, land: Land, at: Vec2, tick: Size) -> Kindling {
  spec touched = terrain.cell_under(at)
  claim (result == :too_short) == (land.grass.heights[touched] < fire.least_fuel)
  claim if result != :too_short { (result == :too_wet) == (land.soil[touched].wet > soaked) }

  // It lights just the fuel in that cell and the four beside it, and only if that cell catches.
  claim every cell in 0..cell_count {
    is_lit = result == :caught
      and (cell == touched or share_a_side(touched, cell))
      and land.grass.heights[cell] >= fire.least_fuel
    @fire.is_alight(cell) == ((old @fire).is_alight(cell) or is_lit)
  }

  // The list of flames grows just when a new cell is lit.
  claim (@alight.size > old @alight.size)
    == any cell in 0..cell_count { @fire.is_alight(cell) and not (old @fire).is_alight(cell) }

  // So a match that's dropped inside a ring of short grass lights nothing outside.
  claim every inside: List<Bool> {
    if is_ringed(land.grass, inside) and is_confined(old @fire, inside) and inside[touched] {
      is_confined(@fire, inside)
    }
  }

  claim identical(@embers, old @embers) and identical(@fire.scars, old @fire.scars)

  middle = terrain.cell_under(at)
  if land.grass.heights[middle] < fire.least_fuel { return :too_short }
  if land.soil[middle].wet > soaked { return :too_wet }

  burn = @burn_for(at, tick)
  if @fire.light(land.grass, middle, burn) { @alight.push(middle) }
  for side in sides {
    cell = beside(middle, side) else continue
    if @fire.light(land.grass, cell, burn) { @alight.push(cell) }
  }

  :caught
}

// Flames that are lit close together, as by one stroke of a torch, make one burn with one smoke.
fn Wildfire.burn_for(edit self, at: Vec2, tick: Size) -> BurnId {
  for id, burn in @burns {
    if clock.seconds(tick - burn.lit_at) < 3 and (burn.origin - at).length() < 14 { return id }
  }

  @burns[@next_id] = Burn { origin: at, lit_at: tick }
  @next_id += 1
  @next_id - 1
}

pub fn Wildfire.step(edit self, edit land: Land, tick: Size, edit rng: Rng) {
  // Grass is only lost to a flame, which is still there unless it has taken the last few units.
  claim every cell in 0..cell_count {
    loss = (old land).grass.heights[cell] - land.grass.heights[cell]
    has_burned_out = (old @fire).is_alight(cell) and land.grass.heights[cell] == 0
    loss == 0 or (0 < loss <= 4 and (@fire.is_alight(cell) or has_burned_out))
  }

  claim every cell in 0..cell_count {
    has_lost_grass = land.grass.heights[cell] < (old land).grass.heights[cell]
    follows_flames(@fire, old @fire, cell, has_lost_grass)
  }

  // A new flame has fuel. It's beside one that was already there, or an ember has come down there
  // on ground that isn't soaked.
  claim every cell in 0..cell_count {
    if @fire.is_alight(cell) and not (old @fire).is_alight(cell) {
      (old land).grass.heights[cell] >= fire.least_fuel
        and ((any from in 0..cell_count {
          (old @fire).is_alight(from) and share_a_side(from, cell)
        }) or (is_spot_fire(cell, @fire, old @embers, tick) and land.soil[cell].wet <= 0.5))
    }
  }

  // Embers only come from flames, and stay in the air until they land.
  claim every ember in @embers { (old @embers).has(ember) or is_thrown(ember, old self, tick) }
  claim every ember in old @embers { ember.has_landed(tick) or @embers.has(ember) }

  // No burn is begun here, or made any younger.
  claim every id, burn in @burns { identical((old @burns).get(id), some(burn)) }

  // Neither a spark nor an ember gets out of a ring of short grass.
  claim every inside: List<Bool> {
    if is_ringed(old land.grass, inside) and is_within(old self, inside) { is_within(self, inside) }
  }

  claim land.grass.grown == old land.grass.grown and land.grass.eaten == old land.grass.eaten
  claim keeps_lawns(land.grass, old land.grass)

  if tick % ticks_per_round != 0 or @burns.is_empty() { return }
  var sparks = List<Spark>()
  for cell in @alight {
    invariant every other in 0..cell_count {
      @fire.flames[other] is none or @fire.flames[other] == (old @fire).flames[other]
    }

    invariant every ember in @embers {
      (old @embers).has(ember) or is_thrown(ember, old self, tick)
    }

    if land.soil[cell].wet > soaked {
      @fire.douse(cell)
    } else {
      land.soil[cell].scorch()
      sparks.append(@sparks_from(cell, land, tick, edit rng))
      if @ember_from(cell, tick, edit rng) is some(ember) { @embers.push(ember) }
    }
  }

  @fire.advance(edit land.grass, sparks)
  @land_embers(land, tick)
  @take_stock()
}

fn Wildfire.ember_from(self, from: Cell, tick: Size, edit rng: Rng) -> Ember? {
  id = try @fire.flames[from]
  burn = @burns.get(id) else panic("a flame has no burn")
  embers.throw(from, id, tick - burn.lit_at, tick, edit rng)
}

fn Wildfire.land_embers(edit self, land: Land, tick: Size) {
  claim every cell in 0..cell_count {
    @fire.flames[cell] == (old @fire).flames[cell]
      or (not (old @fire).is_alight(cell)
        and land.grass.heights[cell] >= fire.least_fuel
        and land.soil[cell].wet <= 0.5
        and is_spot_fire(cell, @fire, old @embers, tick))
  }

  claim every inside: List<Bool> {
    if is_ringed(land.grass, inside) and is_within(old self, inside) { is_within(self, inside) }
  }

  // One that comes down on dry fuel does light it, if there's nothing short on the way.
  claim every ember in old @embers {
    if ember.has_landed(tick)
        and ember.landing() is some(cell)
        and land.soil[cell].wet <= 0.5
        and land.grass.heights[cell] >= fire.least_fuel
        and every under in 0..cell_count {
          if is_between(under, ember.from, cell) {
            land.grass.heights[under] >= fire.least_fuel or under == ember.from
          }
        } {
      @fire.is_alight(cell)
    }
  }

  claim @embers == (old @embers).filter(ember => not ember.has_landed(tick))

  for ember in @embers {
    if ember.has_landed(tick) and ember.landing() is some(cell) and land.soil[cell].wet <= soaked {
      _ = @fire.light_spot(land.grass, ember.from, cell, ember.burn)
    }
  }

  @embers.retain(ember => not ember.has_landed(tick))
}

// Sparks fly mostly downwind, and less often once the fire is old or the grass ahead is damp.
fn Wildfire.sparks_from(self, from: Cell, land: Land, tick: Size, edit rng: Rng) -> List<Spark> {
  var sparks = List<Spark>()
  burn = @burns.get(@fire.flames[from] else return sparks) else panic("a flame has no burn")
  heat = smoothstep(spent_seconds, prime_seconds, clock.seconds(tick - burn.lit_at))
  tinder = 0.55 + noise(terrain.center_of(from) * 0.22) * 0.9
  wind = clock.wind(clock.seconds(tick))
  for side in sides {
    to = beside(from, side) else continue
    fanning = exp(wind.dot(vec2(F32(side.0), F32(side.1))) * 0.9)
    dryness = smoothstep(soaked, 0, land.soil[to].wet)
    if rng.chance(F64(0.05 * heat * tinder * fanning * dryness)) { sparks.push(Spark { from, to }) }
  }

  sparks
}

// The direction that leads away from the flames within `distance` of a place, if there are any.
pub fn Wildfire.way_out(self, at: Vec2, distance: F32) -> Vec2? {
  var away = Vec2.zero()
  for cell in @alight {
    offset = at - terrain.center_of(cell)
    if offset.length() < distance { away += offset / (offset.length_squared() + 0.1) }
  }

  away.normalize()
}

fn Wildfire.take_stock(edit self) {
  var going = Set<BurnId>()
  @alight.clear()
  for cell in 0..cell_count {
    going.add(@fire.flames[cell] else continue)
    @alight.push(cell)
  }

  // An ember may outlast the flames that threw it, and bring its burn back to life.
  for ember in @embers { going.add(ember.burn) }
  @burns.retain((id, _) => going.has(id))
}

fn beside(cell: Cell, side: (Int, Int)) -> Cell? {
  grid.cell_at(grid.column(cell) + side.0, grid.row(cell) + side.1)
}
