// What one animal knows and means to do, in words.
import ./animal { Animal }
import ./clock { ticks_per_second }
import ./journeys
import ./world { World }
import ../rules/diet
import ../rules/minds { Sighting, Species }

pub data Story { name: Text, plan: Text, food: Text }

pub fn Story.of(world: World, who: Size) -> Story {
  Story {
    name: name_of(world.herds.minds.all[who].species),
    plan: plan_of(world, who),
    food: food_of(world.herds.animals[who]),
  }
}

table name_of(species: Species) -> Str {
  :wildebeest => "Wildebeest"
  :gazelle    => "Gazelle"
  :impala     => "Impala"
}

fn food_of(animal: Animal) -> Str {
  if animal.has_been_eating_old_lawn() { return "It has been eating old lawn." }
  if animal.has_been_eating_shoots() { return "It has been eating fresh shoots." }
  if animal.recent_sweetness >= 45 { return "It has been eating sweet lawn." }
  "It has been making do with dry grass."
}

fn plan_of(world: World, who: Size) -> Text {
  mind = world.herds.minds.all[who]
  match mind.errand {
    :leading(_) => {
      followers = world.herds.minds.followers_of(who).size
      company = if followers == 0 { "alone" } else { "with {followers} following" }
      "It saw the smoke, and is walking to the burn {company}."
    }
    :following(leader) => {
      has_seen = world.herds.minds.all[leader].errand is :leading(burn) and mind.sightings.has(burn)
      if has_seen {
        "It saw the smoke too, and is following a companion there."
      } else {
        "It has no memory of this smoke, but is following a companion who saw it."
      }
    }
    :going_home => "It's going back to the lawn that it remembers."
    :grazing => {
      foremost = journeys.foremost_sighting(mind, world.herds.animals[who], world.tick)
      opinion_of(foremost else return "It knows of no burn.", world, who)
    }
  }
}

fn opinion_of(sighting: Sighting, world: World, who: Size) -> Text {
  seconds = (world.tick - sighting.tick) / ticks_per_second
  seen = if sighting.was_rained_on {
    "It saw smoke {seconds} s ago, and then rain."
  } else {
    "It saw smoke {seconds} s ago."
  }

  match journeys.verdict_on(
    sighting,
    world.herds.animals[who],
    world.herds.minds.all[who].species,
    world.tick,
  ) {
    :too_soon => "{seen} It won't lead the way for another {diet.seconds_to_wait(sighting.was_rained_on) - seconds} s."
    :not_worth_it => "{seen} The walk isn't worth leaving what it has."
    :go => "{seen} The shoots should be up, and it's tempted."
  }
}
