// What each animal knows and where it's going. Other modules can't write a Mind, so they can't
// tell an animal about a fire that it hasn't seen, or send it to one.
import ./fire { BurnId, Fire }
import ./grid { Cell, are_within }

// How far off an animal can see smoke, and a companion that's leaving, in cells.
pub const smoke_sight: u8 = 44
pub const companion_sight: u8 = 14

pub type Species = wildebeest | gazelle | impala

// `place` is where the smoke rose, and `tick` is when the animal first saw it.
pub data Sighting { place: Cell, tick: Size, was_rained_on: Bool = false }

pub type Errand = grazing | leading(burn: BurnId) | following(leader: Size) | going_home

// Whether it's a journey to a burn, which going home never is.
pub fn Errand.is_traveling(self) -> Bool { self is :leading(_) | :following(_) }

// `home` is the last cell of old lawn that it ate from, and `arrived_at` is the tick at which its
// last journey to a burn ended.
pub data Mind {
  species: Species,
  sightings: Map<BurnId, Sighting>,
  errand: Errand,
  home: Cell? = none,
  arrived_at: Size? = none,
}

pub fn Mind.burns_where(self, is_wanted: fn(BurnId, Sighting) -> Bool) -> List<BurnId> {
  claim every burn in result { @sightings.has(burn) }
  claim every burn, sighting in @sightings { result.has(burn) == is_wanted(burn, sighting) }

  var burns = List<BurnId>()
  for burn, sighting in @sightings {
    if is_wanted(burn, sighting) { burns.push(burn) }
  }

  burns
}

// An animal travels to a burn only if it saw the smoke, or is following a companion who did. It
// only goes home if it has one.
pub type Minds { pub readonly all: List<Mind> }
  claim every animal in 0..@all.size { has_reason(@all[animal], @all) }

spec fn has_reason(mind: Mind, all: [Mind]) -> Bool {
  match mind.errand {
    :grazing => true
    :going_home => mind.home is not none
    :leading(burn) => mind.sightings.has(burn)
    :following(leader) => leader < all.size
      and all[leader].species == mind.species
      and all[leader].errand is :leading(_)
  }
}

pub fn Minds.new(species: [Species]) -> Minds {
  claim every mind in result.all { mind.sightings.is_empty() and mind.errand == :grazing }
  claim every mind in result.all { mind.home is none }

  Minds { all: species.map(kind => Mind { species: kind, sightings: Map(), errand: :grazing }) }
}

// An animal that's standing in `from` looks toward `place`. This is the only way to learn of a
// burn.
pub fn Minds.look(edit self, animal: Size, from: Cell, place: Cell, fire: Fire, tick: Size) {
  require animal < @all.size
  claim keeps_homes(self, old self, none)
  spec known = (old @all)[animal].sightings
  spec is_in_sight = are_within(from, place, smoke_sight)
  claim every burn, sighting in @all[animal].sightings {
    known.get(burn) == sighting
      or (is_in_sight and fire.flames[place] == burn and sighting == Sighting { place, tick })
  }

  claim every burn, sighting in known { @all[animal].sightings.get(burn) == sighting }
  claim keeps_errands(self, old self, none)

  claim if is_in_sight and fire.flames[place] is some(burn) { @all[animal].sightings.has(burn) }
  claim keeps_memories(self, old self, animal)

  burn = fire.flames[place] else return
  if @all[animal].sightings.has(burn) or not are_within(from, place, smoke_sight) { return }
  @all[animal].sightings[burn] = Sighting { place, tick }
}

pub fn Minds.notice_rain(edit self, animal: Size, burn: BurnId) {
  require animal < @all.size
  claim keeps_homes(self, old self, none)
  claim learns_nothing(self, old self)
  claim keeps_errands(self, old self, none)
  claim keeps_memories(self, old self, animal)
  claim every other, before in (old @all)[animal].sightings {
    @all[animal].sightings.get(other)
      == Sighting { ..before, was_rained_on: before.was_rained_on or other == burn }
  }

  sighting = @all[animal].sightings.get(burn) else return
  @all[animal].sightings[burn] = Sighting { ..sighting, was_rained_on: true }
}

// An animal doesn't forget the burn that it's on its way to.
pub fn Minds.forget(edit self, animal: Size, burn: BurnId) {
  require animal < @all.size
  claim keeps_homes(self, old self, none)
  claim learns_nothing(self, old self)
  claim keeps_errands(self, old self, none)
  claim keeps_memories(self, old self, animal)
  claim every other, before in (old @all)[animal].sightings {
    is_forgotten = other == burn and @all[animal].errand != :leading(burn)
    @all[animal].sightings.get(other) == if is_forgotten { none } else { some(before) }
  }

  if @all[animal].errand != :leading(burn) { _ = @all[animal].sightings.swap_remove(burn) }
}

// Returns whether the animal set off.
pub fn Minds.lead(edit self, animal: Size, burn: BurnId) -> Bool {
  require animal < @all.size
  claim keeps_homes(self, old self, none)
  claim result == (old @all)[animal].sightings.has(burn)
  claim if result { @all[animal].errand == :leading(burn) } else { identical(self, old self) }
  claim keeps_memories(self, old self, none)
  claim keeps_errands(self, old self, animal)

  if not @all[animal].sightings.has(burn) { return false }
  @all[animal].errand = :leading(burn)
  true
}

// An animal in `from` that isn't traveling goes after a leader in `to`, if that's one of its own
// kind and near.
pub fn Minds.follow(edit self, animal: Size, from: Cell, leader: Size, to: Cell) -> Bool {
  require animal < @all.size and leader < @all.size
  claim keeps_homes(self, old self, none)
  claim result
    == old (not @all[animal].errand.is_traveling()
      and @all[leader].errand is :leading(_)
      and @all[leader].species == @all[animal].species
      and are_within(from, to, companion_sight))
  claim if result { @all[animal].errand == :following(leader) } else { identical(self, old self) }
  claim keeps_memories(self, old self, none)
  claim keeps_errands(self, old self, animal)

  if @all[animal].errand.is_traveling() or @all[leader].errand is not :leading(_) { return false }
  if @all[leader].species != @all[animal].species { return false }
  if not are_within(from, to, companion_sight) { return false }
  @all[animal].errand = :following(leader)
  true
}

// The animal goes back to grazing. So do its followers, who have no way to go on without it.
pub fn Minds.settle(edit self, animal: Size, tick: Size) {
  require animal < @all.size
  claim keeps_homes(self, old self, none)
  claim every other in 0..@all.size {
    before = (old @all)[other]
    if other == animal or before.errand == :following(animal) {
      @all[other].errand == :grazing and @all[other].arrived_at == some(tick)
    } else {
      @all[other].errand == before.errand and @all[other].arrived_at == before.arrived_at
    }
  }

  claim keeps_memories(self, old self, none)

  for other, edit mind in @all {
    if other == animal or mind.errand == :following(animal) {
      (mind.errand, mind.arrived_at) = (:grazing, tick)
    }
  }
}

// This is the only way to get a home. Call it when the animal has eaten old lawn from that cell.
pub fn Minds.make_home(edit self, animal: Size, cell: Cell) {
  require animal < @all.size
  claim @all[animal].home == some(cell) and keeps_homes(self, old self, animal)
  claim keeps_memories(self, old self, none) and keeps_errands(self, old self, none)

  @all[animal].home = cell
}

pub fn Minds.forget_home(edit self, animal: Size) {
  require animal < @all.size and @all[animal].errand != :going_home
  claim @all[animal].home is none and keeps_homes(self, old self, animal)
  claim keeps_memories(self, old self, none) and keeps_errands(self, old self, none)

  @all[animal].home = none
}

// Returns whether the animal set off, which it only does if it's grazing and has a home.
pub fn Minds.go_home(edit self, animal: Size) -> Bool {
  require animal < @all.size
  claim keeps_homes(self, old self, none)
  claim result == old (@all[animal].errand == :grazing and @all[animal].home is not none)
  claim if result { @all[animal].errand == :going_home } else { identical(self, old self) }
  claim keeps_memories(self, old self, none) and keeps_errands(self, old self, animal)

  if @all[animal].errand != :grazing or @all[animal].home is none { return false }
  @all[animal].errand = :going_home
  true
}

// An animal that was going home grazes again.
pub fn Minds.reach_home(edit self, animal: Size) {
  require animal < @all.size
  claim keeps_homes(self, old self, none)
  spec before = (old @all)[animal].errand
  claim @all[animal].errand == if before == :going_home { :grazing } else { before }
  claim keeps_memories(self, old self, none) and keeps_errands(self, old self, animal)

  if @all[animal].errand == :going_home { @all[animal].errand = :grazing }
}

// Where an animal's journey will end, or none if it isn't traveling. That's always a place where it
// or its leader saw smoke.
pub fn Minds.destination(self, animal: Size) -> Cell? {
  require animal < @all.size
  spec guide = @all[if @all[animal].errand is :following(leader) { leader } else { animal }]
  claim (result is none) == (@all[animal].errand is :grazing | :going_home)
  claim if result is some(place) {
    guide.species == @all[animal].species
      and guide.errand is :leading(burn)
      and guide.sightings.get(burn)?.place == some(place)
  }

  mind = @all[if @all[animal].errand is :following(leader) { leader } else { animal }]
  :leading(burn) = mind.errand else return none
  mind.sightings.get(burn)?.place
}

pub fn Minds.followers_of(self, leader: Size) -> List<Size> {
  var followers = List<Size>()
  for who, mind in @all {
    if mind.errand == :following(leader) { followers.push(who) }
  }

  followers
}

// No animal knows of a burn, or a place, that it didn't know of before.
pub spec fn learns_nothing(after: Minds, before: Minds) -> Bool {
  after.all.size == before.all.size and every animal in 0..after.all.size {
    every burn, sighting in after.all[animal].sightings {
      before.all[animal].sightings.get(burn)?.place == some(sighting.place)
    }
  }
}

// An animal may have forgotten burns or gone back to grazing, but has taken up nothing new.
pub spec fn only_lets_go(after: Mind, before: Mind) -> Bool {
  after.species == before.species
    and after.home == before.home
    and (after.errand == before.errand or after.errand == :grazing)
    and every burn, sighting in after.sightings { before.sightings.get(burn) == sighting }
}

// No animal has changed its kind, and all but `except` remember exactly what they did.
pub spec fn keeps_memories(after: Minds, before: Minds, except: Size?) -> Bool {
  after.all.size == before.all.size and every animal in 0..before.all.size {
    after.all[animal].species == before.all[animal].species
      and (except == some(animal)
        or identical(after.all[animal].sightings, before.all[animal].sightings))
  }
}

// Every animal but `except` is still doing what it was.
pub spec fn keeps_errands(after: Minds, before: Minds, except: Size?) -> Bool {
  every animal in 0..before.all.size {
    except == some(animal) or after.all[animal].errand == before.all[animal].errand
  }
}

// Every animal but `except` has the home that it had.
pub spec fn keeps_homes(after: Minds, before: Minds, except: Size?) -> Bool {
  every animal in 0..before.all.size {
    except == some(animal) or after.all[animal].home == before.all[animal].home
  }
}
