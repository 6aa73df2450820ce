// Whether a remembered burn is worth the walk, and deciding to lead or follow there.
// rules/minds.stet has the last word on who may go.
import random { Rng }
import ./animal { Animal }
import ./clock { ticks_per_second }
import ./companions
import ./terrain
import ../rules/diet { Prospect, Verdict }
import ../rules/fire { BurnId }
import ../rules/grid { are_within }
import ../rules/minds { Mind, Minds, Sighting, Species, keeps_errands, keeps_homes, keeps_memories }

const smallest_herd = 7

// How much sweetness it would give up to be spared ten cells of walking.
table effort_of(species: Species) -> u8 {
  :wildebeest => 7
  :impala     => 10
  :gazelle    => 13
}

pub fn verdict_on(sighting: Sighting, animal: Animal, species: Species, tick: Size) -> Verdict {
  claim (result == :too_soon) == (tick < shoots_due(sighting))

  // What's weighed is this animal's own recent food, and its own walk.
  spec walk = (terrain.center_of(sighting.place) - animal.at).length().to_int_clamped(0, 255)
  spec price = animal.recent_sweetness.to_int_clamped(0, 100) + walk * effort_of(species) / 10
  claim if result == :go { price < 100 }
  claim if result == :not_worth_it and tick - sighting.tick <= 85 * ticks_per_second { price >= 60 }

  prospect = Prospect {
    seconds_since_smoke: (tick - sighting.tick) / ticks_per_second,
    was_rained_on: sighting.was_rained_on,
    distance: u8(animal.distance_to(terrain.center_of(sighting.place)).to_int_clamped(0, 255)),
    effort: effort_of(species),
  }

  diet.weigh(prospect, animal.recent_sweetness.to_int_clamped(0, 100))
}

// An animal that has just set off remembered that burn, and found it ripe and worth the walk.
pub spec fn leads_by_choice(after: Mind, before: Mind, animal: Animal, tick: Size) -> Bool {
  if after.errand is :leading(burn) and before.errand != after.errand {
    before.sightings.get(burn) is some(sighting)
      and verdict_on(sighting, animal, before.species, tick) == :go
  }
}

// An animal that's grazing or going home goes with a companion that's leaving for a burn, or else
// works up the nerve to go first.
pub fn consider_leaving(
  edit minds: Minds,
  who: Size,
  animals: [Animal],
  tick: Size,
  edit rng: Rng,
) {
  require who < minds.all.size and animals.size == minds.all.size
  claim keeps_errands(minds, old minds, who) and keeps_memories(minds, old minds, none)
  claim keeps_homes(minds, old minds, none)
  claim leads_by_choice(minds.all[who], (old minds).all[who], animals[who], tick)

  // It only joins a leader whose body is within 14 cells of its own, and only if it's willing.
  claim if minds.all[who].errand is :following(leader)
      and (old minds).all[who].errand != :following(leader) {
    are_within(animals[who].cell(), animals[leader].cell(), 14)
      and (wants_to_follow((old minds).all[who], animals[who], (old minds).all[leader], tick)
        or is_deserted(old minds, who, animals))
  }

  animal = animals[who]
  if nearest_leader(minds, who, animals) is some(leader) {
    is_willing = wants_to_follow(minds.all[who], animal, minds.all[leader], tick)
      or is_deserted(minds, who, animals)
    if is_willing and rng.chance(0.35) {
      _ = minds.follow(who, animal.cell(), leader, animals[leader].cell())
    }
  } else if rng.chance(0.05) and tempting_burn(minds.all[who], animal, tick) is some(burn) {
    _ = minds.lead(who, burn)
  }
}

fn tempting_burn(mind: Mind, animal: Animal, tick: Size) -> BurnId? {
  claim if result is some(burn) {
    mind.sightings.get(burn) is some(sighting)
      and verdict_on(sighting, animal, mind.species, tick) == :go
  } else {
    every _, sighting in mind.sightings { verdict_on(sighting, animal, mind.species, tick) != :go }
  }

  mind.burns_where((_, seen) => verdict_on(seen, animal, mind.species, tick) == :go).last()
}

// Of the burns that an animal remembers, the one that it would leave for, or else the one whose
// shoots are due first. Its card and its bubble both speak of this one.
pub fn foremost_sighting(mind: Mind, animal: Animal, tick: Size) -> Sighting? {
  claim (result is none) == mind.sightings.is_empty()
  claim if result is some(foremost) {
    any _, sighting in mind.sightings { sighting == foremost }
  }

  // If this one doesn't tempt it, none does. If it's waiting for this one, none is due sooner.
  claim if result is some(foremost) and verdict_on(foremost, animal, mind.species, tick) != :go {
    every _, other in mind.sightings {
      verdict_on(other, animal, mind.species, tick) != :go
        and shoots_due(foremost) <= shoots_due(other)
    }
  }

  if tempting_burn(mind, animal, tick) is some(burn) { return mind.sightings.get(burn) }
  mind.sightings.values().min_by(shoots_due)
}

// The tick at which an animal stops waiting for a burn's shoots.
pub fn shoots_due(sighting: Sighting) -> Int {
  claim result == sighting.tick + (if sighting.was_rained_on { 16 } else { 32 }) * ticks_per_second

  sighting.tick + diet.seconds_to_wait(sighting.was_rained_on) * ticks_per_second
}

fn nearest_leader(minds: Minds, who: Size, animals: [Animal]) -> Size? {
  companions
    .with_errand(minds, who, animals, errand => errand is :leading(_))
    .min_by(leader => animals[who].distance_to(animals[leader].at))
}

// One that saw the same smoke has its own opinion. The others go on trust, unless their grass is
// too sweet to leave, and some are harder to please than others.
fn wants_to_follow(mind: Mind, animal: Animal, leader: Mind, tick: Size) -> Bool {
  spec opinion = if leader.errand is :leading(burn) and mind.sightings.get(burn) is some(seen) {
    verdict_on(seen, animal, mind.species, tick)
  } else {
    Verdict.too_soon
  }

  claim if opinion != :too_soon { result == (opinion == :go) }
  claim if opinion == :too_soon and 0 <= animal.seed <= 1 {
    (if animal.recent_sweetness < 42 { result })
      and (if animal.recent_sweetness >= 79 { not result })
  }

  if leader.errand is :leading(burn) and mind.sightings.get(burn) is some(sighting) {
    verdict = verdict_on(sighting, animal, mind.species, tick)
    if verdict != :too_soon { return verdict == :go }
  }

  animal.recent_sweetness < 42 + animal.seed * 36
}

// An animal would sooner go than be left with only a few others.
fn is_deserted(minds: Minds, who: Size, animals: [Animal]) -> Bool {
  require who < minds.all.size and animals.size == minds.all.size
  spec company = range_list(0, animals.size).count(other => {
    minds.all[other].species == minds.all[who].species
      and minds.all[other].errand is :grazing | :going_home
      and (animals[other].at - animals[who].at).length() < 14
  })

  claim result == (company < 7)

  companions.with_errand(minds, who, animals, errand => not errand.is_traveling()).size
    < smallest_herd
}
