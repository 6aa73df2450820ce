import shading { vec2 }
import ./witnesses { animal_at, burn, meadow, show_smoke, ticks, witness }
import ../rules/minds { Errand }

// The distance is 30 cells, and the sweetnesses are either side of where each kind changes its
// mind.
fn verdict_at(seconds: Size, was_rained_on: Bool, species: Species, sweetness: F32) -> Verdict {
  sighting = Sighting { place: terrain.cell_under(meadow), tick: 100, was_rained_on }
  verdict_on(sighting, animal_at(30, sweetness), species, 100 + ticks(seconds))
}

test verdict_at {
  31, false, :impala, 0      => :too_soon
  32, false, :impala, 59     => :go
  32, false, :impala, 60     => :not_worth_it
  52, false, :impala, 49     => :go
  52, false, :impala, 50     => :not_worth_it
  15, true, :impala, 0       => :too_soon
  16, true, :impala, 69      => :go
  16, true, :impala, 70      => :not_worth_it
  32, false, :wildebeest, 68 => :go
  32, false, :wildebeest, 69 => :not_worth_it
  32, false, :gazelle, 50    => :go
  32, false, :gazelle, 51    => :not_worth_it
}

test "an animal on a sweet lawn stays for it, where a hungry one would walk" {
  sighting = Sighting { place: terrain.cell_under(meadow - vec2(38, 0)), tick: 0 }
  fed = Animal { ..Animal(vec2(50, 30), 0), recent_sweetness: 55 }
  expect verdict_on(sighting, fed, :gazelle, ticks(32)) == :not_worth_it
  expect verdict_on(sighting, Animal { ..fed, recent_sweetness: 20 }, :gazelle, ticks(32)) == :go
  expect verdict_on(sighting, fed, :wildebeest, ticks(32)) == :go
}

// What the first animal is doing after many chances to leave.
fn errand_after_thinking(edit minds: Minds, animals: [Animal], tick: Size) -> Errand {
  var rng = random.new(1)
  for _ in 0..400 {
    if minds.all[0].errand == :grazing { consider_leaving(edit minds, 0, animals, tick, edit rng) }
  }

  minds.all[0].errand
}

fn leads(seconds: Size, sweetness: F32) -> Bool {
  var minds = witness()
  errand_after_thinking(edit minds, [animal_at(30, sweetness)], ticks(seconds)) == :leading(burn)
}

test leads {
  31, 10 => false
  32, 59 => true
  32, 60 => false
}

// An impala is 30 cells from the meadow, with a leader `gap` cells off. `staying` counts it and
// those that are grazing beside it. It may have seen the smoke itself, so many seconds ago.
fn follows(gap: F32, sweetness: F32, staying: Size, seen_ago: Size?) -> Bool {
  var minds = Minds(List.filled(staying + 1, Species.impala))
  var animals = List.filled(staying + 1, animal_at(30, sweetness))
  animals[1] = animal_at(30 + gap)
  show_smoke(edit minds, 1, burn, meadow, 0)
  expect minds.lead(1, burn)
  if seen_ago is some(seconds) { show_smoke(edit minds, 0, burn, meadow, ticks(40 - seconds)) }
  errand_after_thinking(edit minds, animals, ticks(40)) == :following(1)
}

test follows {
  13.9, 10, 7, none => true
  14.1, 10, 7, none => false
  5, 59, 7, none    => true
  5, 60, 7, none    => false
  5, 100, 6, none   => true
  5, 55, 7, 40      => true
  5, 56, 7, 40      => false
  5, 59, 7, 10      => true
}

test "only its own kind, grazing within 14 cells, keep an animal from being deserted" {
  var minds = Minds(List.filled(7, Species.impala) + [Species.gazelle])
  var animals = List.filled(8, animal_at(0))
  animals[6] = animal_at(13.9)
  expect not is_deserted(minds, 0, animals)
  animals[6] = animal_at(14.1)
  expect is_deserted(minds, 0, animals)

  animals[6] = animal_at(0)
  show_smoke(edit minds, 6, burn, meadow, 0)
  expect minds.lead(6, burn) and is_deserted(minds, 0, animals)
}

test "of two burns, the foremost is the one that tempts, or else the one that's due first" {
  var minds = witness()
  near = meadow + vec2(20, 0)
  show_smoke(edit minds, 0, burn + 1, near, ticks(10))
  expect foremost_sighting(minds.all[0], animal_at(30), ticks(20))?.tick == 0
  expect foremost_sighting(minds.all[0], animal_at(30, 70), ticks(35))?.tick == 0
  expect foremost_sighting(minds.all[0], animal_at(30, 70), ticks(42))?.tick == ticks(10)
  minds.notice_rain(0, burn + 1)
  expect foremost_sighting(minds.all[0], animal_at(30), ticks(20))?.tick == ticks(10)
}
