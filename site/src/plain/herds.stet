// All the animals. Nothing says which herd one is in: a herd is just whoever keeps together.
import math { tau }
import random { Rng }
import shading { Vec2, clamp, direction, noise, sqrt, vec2 }
import ./animal { Animal, amble, gallop, trek, within_bounds }
import ./clock
import ./companions { Company }
import ./grazing { can_reach, has_eaten_old_lawn }
import ./homing
import ./journeys { leads_by_choice }
import ./land { Land }
import ./memory { learns_by_sight }
import ./rain
import ./terrain
import ./weather { Cloud }
import ./wildfire { Wildfire }
import ../rules/fire { BurnId, Fire }
import ../rules/grass { Grass, follows_bites }
import ../rules/grid { are_within, cell_count }
import ../rules/minds {
  Mind, Minds, Sighting, Species, companion_sight, keeps_errands, keeps_homes, learns_nothing,
  only_lets_go,
}

// Each animal does these once in so many ticks, and they take turns.
const ticks_between_bites = 4
const ticks_between_thoughts = 8

const fear_distance: F32 = 4.5

// No follower ends a journey farther than this from its leader.
const widest_arrival: F32 = 11.5

// An animal has the same number in both lists.
pub type Herds { pub readonly animals: List<Animal>, pub readonly minds: Minds }
  where animals.size == minds.all.size

pub data Founders { species: Species, count: Size, home: Vec2 }

// Each herd begins on an old lawn that it has just cropped.
pub fn Herds.new(herds: [Founders], edit land: Land, edit rng: Rng) -> Herds {
  var animals = List<Animal>(), species = List<Species>()
  for herd in herds {
    radius = sqrt(F32(herd.count)) * 2
    crop_lawn(edit land, herd.home, radius)
    for _ in 0..herd.count {
      (turn, reach) = rng.float32_pair()
      animals.push(
        Animal(herd.home + direction(turn * tau) * (sqrt(reach) * radius), F32(rng.float()))
      )
      species.push(herd.species)
    }
  }

  Herds { animals, minds: Minds(species) }
}

fn crop_lawn(edit land: Land, middle: Vec2, radius: F32) {
  for cell in 0..cell_count {
    at = terrain.center_of(cell)
    is_inside = (at - middle).length() < radius * (0.6 + noise(at * 0.17) * 0.8)
    if is_inside and land.soil[cell].ceiling > 0 {
      _ = land.grass.graze(cell, max(land.grass.heights[cell] - 14, 0))
      land.grass.found_old_lawn(cell)
    }
  }
}

// In one tick, an animal learns only of flames that its body is within sight of, sets off only for
// a burn that's worth it, and only joins a leader that's within 14 cells before or after its step.
pub spec fn acts_on_own_senses(
  after: Herds,
  before: Herds,
  who: Size,
  fire: Fire,
  tick: Size,
) -> Bool {
  (mind, old_mind, body) = (after.minds.all[who], before.minds.all[who], before.animals[who])
  learns_by_sight(mind, old_mind, body, fire, tick)
    and leads_by_choice(mind, old_mind, body, tick)
    and if mind.errand is :following(leader) and old_mind.errand != mind.errand {
      are_within(body.cell(), before.animals[leader].cell(), 14)
        or (leader < who and are_within(body.cell(), after.animals[leader].cell(), 14))
    }
}

// A new home is old lawn that has just been bitten, and is within this animal's reach.
pub spec fn homes_where_it_ate(after: Herds, before: Herds, who: Size, grass: Grass) -> Bool {
  if after.minds.all[who].home is some(cell) and before.minds.all[who].home != some(cell) {
    can_reach(after.animals[who], cell)
      and grass.is_old_lawn(cell)
      and grass.ticks_left(cell) == 180 * 20
  }
}

pub fn Herds.step(edit self, edit land: Land, wildfire: Wildfire, tick: Size, edit rng: Rng) {
  // Grass is only eaten where an animal is standing, and none of that counts as burned.
  claim every cell in 0..cell_count {
    loss = (old land).grass.heights[cell] - land.grass.heights[cell]
    loss == 0 or (loss > 0 and any animal in @animals { can_reach(animal, cell) })
  }

  claim land.grass.grown == old land.grass.grown and land.grass.burned == old land.grass.burned

  claim every cell in 0..cell_count { follows_bites(land.grass, old land.grass, cell) }

  claim @animals.size == old @animals.size
  claim every who in 0..@animals.size {
    acts_on_own_senses(self, old self, who, wildfire.fire, tick)
  }

  claim every who in 0..@animals.size { homes_where_it_ate(self, old self, who, land.grass) }

  for who in 0..@animals.size {
    invariant every cell in 0..cell_count {
      loss = (old land).grass.heights[cell] - land.grass.heights[cell]
      loss == 0 or (loss > 0 and any done in 0..who { can_reach(@animals[done], cell) })
    }

    invariant every done in 0..who {
      acts_on_own_senses(self, old self, done, wildfire.fire, tick)
    }

    invariant every cell in 0..cell_count { follows_bites(land.grass, old land.grass, cell) }
    invariant every done in 0..who { homes_where_it_ate(self, old self, done, land.grass) }
    invariant every later in who..@animals.size {
      identical(@animals[later], (old @animals)[later])
        and only_lets_go(@minds.all[later], (old @minds).all[later])
    }

    if (tick + who) % ticks_between_thoughts == 0 { @think(who, land, wildfire, tick, edit rng) }

    @animals[who].move()
    if @animals[who].is_eating() and (tick + who) % ticks_between_bites == 0 {
      @feed(who, edit land, edit rng)
    }
  }
}

fn Herds.feed(edit self, who: Size, edit land: Land, edit rng: Rng) {
  require who < @animals.size

  // Its home becomes the cell that it eats from if that was old lawn, and doesn't change otherwise.
  claim every cell in 0..cell_count {
    if has_eaten_old_lawn(land.grass, old land.grass, cell) { @minds.all[who].home == some(cell) }
  }

  claim @minds.all[who].home == (old @minds).all[who].home
    or (@minds.all[who].home is some(cell) and has_eaten_old_lawn(land.grass, old land.grass, cell))
  claim keeps_homes(@minds, old @minds, who)

  if grazing.bite(edit @animals[who], edit land, edit rng) is some(cell) {
    @minds.make_home(who, cell)
  }
}

pub fn Herds.look_for_rain(edit self, clouds: [Cloud], fire: Fire) {
  claim identical(@animals, old @animals)

  rain.notice(edit @minds, @animals, clouds, fire)
}

fn Herds.think(edit self, who: Size, land: Land, wildfire: Wildfire, tick: Size, edit rng: Rng) {
  claim @animals.size == old @animals.size
  claim every other in 0..@animals.size {
    other == who or identical(@animals[other], (old @animals)[other])
  }

  claim identical(@animals[who].at, (old @animals)[who].at)
  claim identical(@animals[who].lawn, (old @animals)[who].lawn)
  claim every other in 0..@animals.size {
    other == who or only_lets_go(@minds.all[other], (old @minds).all[other])
  }

  claim acts_on_own_senses(self, old self, who, wildfire.fire, tick)
  claim @minds.all[who].home is none or @minds.all[who].home == (old @minds).all[who].home

  // It thinks of no burn for longer than 85 seconds, unless it was on its way there.
  claim every burn, sighting in @minds.all[who].sightings {
    tick - sighting.tick <= 85 * clock.ticks_per_second
      or (old @minds).all[who].errand == :leading(burn)
  }

  if not @animals[who].is_eating() {
    memory.look_for_smoke(edit @minds, who, edit @animals[who], wildfire, tick, edit rng)
  }

  memory.tidy(edit @minds, who, @animals[who], tick)
  homing.check_home(edit @minds, who, @animals[who], land.grass)
  if not @minds.all[who].errand.is_traveling() {
    journeys.consider_leaving(edit @minds, who, @animals, tick, edit rng)
    homing.consider_going(edit @minds, who, @animals, tick, edit rng)
  }

  if wildfire.way_out(@animals[who].at, fear_distance) is some(away) {
    @animals[who].head_for(@animals[who].at + away * 6, gallop)
    return
  }

  match @minds.all[who].errand {
    :grazing => @graze(who, land, edit rng)
    :leading(burn) => @lead(who, burn, land, tick)
    :following(leader) => @follow(who, leader, land)
    :going_home => @walk_home(who)
  }
}

// A leader makes for the place that it remembers, until it can see the burn for itself.
pub fn Herds.end_of_journey(self, leader: Size, land: Land) -> Vec2 {
  place = @minds.destination(leader) else panic("a leader has nowhere to go")
  is_near = @animals[leader].distance_to(terrain.center_of(place)) < 14
  within_bounds(if is_near { land.heart_of_burn(place) } else { terrain.center_of(place) })
}

// At the burn, a leader waits for its followers to catch up, and then they all start to graze.
fn Herds.lead(edit self, who: Size, burn: BurnId, land: Land, tick: Size) {
  claim @animals.size == old @animals.size
  claim every other in 0..@animals.size { only_lets_go(@minds.all[other], (old @minds).all[other]) }

  @animals[who].head_for(@end_of_journey(who, land), trek)
  if not @animals[who].has_arrived() { return }

  followers = @followers_of(who)
  if not followers.all(other => @has_caught_up(other, who, land)) { return }
  @minds.settle(who, tick)
  for other in followers + [who] { @minds.forget(other, burn) }
}

// A follower that's already on the burn needn't come as close as one that's still short of it.
fn Herds.has_caught_up(self, who: Size, leader: Size, land: Land) -> Bool {
  distance = @animals[who].distance_to(@animals[leader].at)
  is_on_burn = land.soil[@animals[who].cell()].ash > 0
  distance <= widest_arrival
    and (is_on_burn or distance <= 5 + sqrt(F32(@followers_of(leader).size)))
}

// A follower doesn't know the way, and only watches its leader. Each hangs back by its own amount,
// which strings the herd out into a column. At the burn it slows down, and doesn't press on those
// in front while they wait for the rest.
fn Herds.follow(edit self, who: Size, leader: Size, land: Land) {
  ahead = @animals[leader].at
  pace = clamp(@animals[who].distance_to(ahead) / (2.5 + @animals[who].seed * 11), 0.6, 1.4)
  is_there = @animals[leader].has_arrived() and @has_caught_up(who, leader, land)
  @walk_toward(who, ahead, if is_there { amble } else { trek * pace })
}

fn Herds.walk_home(edit self, who: Size) {
  home = @minds.all[who].home else panic("an animal has no home to go to")
  @walk_toward(who, terrain.center_of(home), trek)
}

// It takes a few steps that way, and steps aside from any others that are too close.
fn Herds.walk_toward(edit self, who: Size, place: Vec2, speed: F32) {
  elbow_room = Company.of(@minds, who, @animals).way_out_of_crowd(@animals[who].at)
  edit animal = @animals[who]
  forward = (place - animal.at).normalize_or_zero()

  // It goes around those that are in its way, or a row of grazers could hold it up for good.
  (left, hindrance) = (vec2(forward.y, -forward.x), max(-elbow_room.dot(forward), 0))
  detour = left * (if elbow_room.dot(left) < 0 { -hindrance } else { hindrance })
  heading = forward + elbow_room * 2 + detour
  animal.head_for(animal.at + heading / max(heading.length(), 1) * 2, speed)
}

pub fn Herds.followers_of(self, leader: Size) -> List<Size> {
  var followers = List<Size>()
  for who, mind in @minds.all {
    if mind.errand == :following(leader) { followers.push(who) }
  }

  followers
}

// Between mouthfuls an animal lifts its head now and then, and looks about.
fn Herds.graze(edit self, who: Size, land: Land, edit rng: Rng) {
  if @animals[who].distance_to(@animals[who].goal) > 0.4 { return }
  @animals[who].speed = amble
  @animals[who].is_alert = rng.chance(if @animals[who].is_alert { 0.7 } else { 0.07 })
  if not @animals[who].is_alert and rng.chance(0.3) {
    company = Company.of(@minds, who, @animals)
    grazing.browse(edit @animals[who], company, land, edit rng)
  }
}
