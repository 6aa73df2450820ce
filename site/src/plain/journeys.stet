// Noticing smoke, and deciding to go there. rules/minds.stet has the last word on both.
import random { Rng }
import shading { saturate }
import ./animal { Animal }
import ./clock { ticks_per_second }
import ./terrain
import ./weather { Cloud }
import ./wildfire { Wildfire }
import ../rules/diet { Prospect, Verdict }
import ../rules/fire { BurnId }
import ../rules/minds { Mind, Minds, Sighting, Species, companion_sight, smoke_sight }

// An animal that's this near to where it saw smoke can taste the grass for itself.
const near_enough: F32 = 6

const smallest_herd = 7

// How much sweetness it would give up to be spared ten cells of walking.
table effort_of(species: Species) -> u8 {
  :wildebeest => 7
  :impala     => 10
  :gazelle    => 13
}

// Smoke is easier to notice if it's near, and if the fire is large.
pub fn watch(
  edit minds: Minds,
  who: Size,
  edit animal: Animal,
  wildfire: Wildfire,
  tick: Size,
  edit rng: Rng,
) {
  flame = rng.choice(wildfire.alight) else return
  nearness = saturate(1 - animal.distance_to(terrain.center_of(flame)) / F32(smoke_sight))
  thickness = saturate(F32(wildfire.alight.size) / 80)
  if not rng.chance(F64(thickness * (0.03 + nearness * nearness * 0.25))) { return }

  minds.look(who, animal.cell(), flame, wildfire.fire, tick)
  if nearness > 0 { animal.turn_toward(terrain.center_of(flame)) }
}

// Rain that falls where there was smoke means that the shoots will be early.
pub fn watch_rain(edit minds: Minds, who: Size, animal: Animal, cloud: Cloud) {
  if animal.distance_to(cloud.at) > F32(smoke_sight) { return }
  for burn in burns_where(
    minds.all[who],
    seen => cloud.is_raining_on(terrain.center_of(seen.place)),
  ) {
    minds.notice_rain(who, burn)
  }
}

fn burns_where(mind: Mind, is_wanted: fn(Sighting) -> Bool) -> List<BurnId> {
  var burns = List<BurnId>()
  for burn, sighting in mind.sightings {
    if is_wanted(sighting) { burns.push(burn) }
  }

  burns
}

pub fn verdict_on(sighting: Sighting, animal: Animal, species: Species, tick: Size) -> Verdict {
  prospect = Prospect {
    seconds_since_smoke: (tick - sighting.tick) / ticks_per_second,
    was_rained_on: sighting.was_rained_on,
    distance: u8(animal.distance_to(terrain.center_of(sighting.place)).to_int_clamped(0, 255)),
    effort: effort_of(species),
  }

  diet.weigh(prospect, animal.lawn.to_int_clamped(0, 100))
}

// A burn is forgotten once its shoots must be past their best, or once the animal is among them.
pub fn tidy_memory(edit minds: Minds, who: Size, animal: Animal, tick: Size) {
  mind = minds.all[who]
  finished = burns_where(mind, sighting => {
    is_there = animal.distance_to(terrain.center_of(sighting.place)) < near_enough
    tick - sighting.tick > diet.seconds_remembered * ticks_per_second
      or (is_there and verdict_on(sighting, animal, mind.species, tick) != :too_soon)
  })

  for burn in finished { minds.forget(who, burn) }
}

// A grazing animal goes with a companion that's leaving, or else works up the nerve to go first.
pub fn consider_leaving(
  edit minds: Minds,
  who: Size,
  animals: [Animal],
  tick: Size,
  edit rng: Rng,
) {
  animal = animals[who]
  if nearest_leader(minds, who, animals) is some(leader) {
    is_willing = wants_to_follow(minds.all[who], animal, minds.all[leader], tick)
      or is_deserted(minds, who, animals)
    if is_willing and rng.chance(0.35) {
      _ = minds.follow(who, animal.cell(), leader, animals[leader].cell())
    }
  } else if rng.chance(0.05) and tempting_burn(minds.all[who], animal, tick) is some(burn) {
    _ = minds.lead(who, burn)
  }
}

fn tempting_burn(mind: Mind, animal: Animal, tick: Size) -> BurnId? {
  burns_where(mind, sighting => verdict_on(sighting, animal, mind.species, tick) == :go).last()
}

// Of the burns that an animal remembers, the one that it would leave for, or else the one whose
// shoots are due first. Its card and its bubble both speak of this one.
pub fn foremost_sighting(mind: Mind, animal: Animal, tick: Size) -> Sighting? {
  if tempting_burn(mind, animal, tick) is some(burn) { return mind.sightings.get(burn) }
  mind.sightings.values().min_by(shoots_due)
}

// The tick at which an animal stops waiting for a burn's shoots.
fn shoots_due(sighting: Sighting) -> Int {
  sighting.tick + diet.seconds_to_wait(sighting.was_rained_on) * ticks_per_second
}

fn nearest_leader(minds: Minds, who: Size, animals: [Animal]) -> Size? {
  var nearest: Size? = none, least_distance = F32(companion_sight)
  for other, mind in minds.all {
    if mind.errand is not :leading(_) or mind.species != minds.all[who].species { continue }
    distance = animals[who].distance_to(animals[other].at)
    if distance < least_distance { (nearest, least_distance) = (other, distance) }
  }

  nearest
}

// One that saw the same smoke has its own opinion. The others go on trust, unless their lawn is
// too sweet to leave, and some are harder to please than others.
fn wants_to_follow(mind: Mind, animal: Animal, leader: Mind, tick: Size) -> Bool {
  if leader.errand is :leading(burn) and mind.sightings.get(burn) is some(sighting) {
    verdict = verdict_on(sighting, animal, mind.species, tick)
    if verdict != :too_soon { return verdict == :go }
  }

  animal.lawn < 42 + animal.seed * 36
}

// An animal would sooner go than be left with only a few others.
fn is_deserted(minds: Minds, who: Size, animals: [Animal]) -> Bool {
  var staying = 0
  for other, mind in minds.all {
    is_near = animals[who].distance_to(animals[other].at) < F32(companion_sight)
    if is_near and mind.errand == :grazing and mind.species == minds.all[who].species {
      staying += 1
    }
  }

  staying < smallest_herd
}
