import ./opening
import ./running { run }

test "each animal's story fits its errand, and every kind of story gets told" {
  var plain = opening.world(1), told = ""
  for _ in 0..120 {
    run(edit plain, 1)
    for who, mind in plain.herds.minds.all {
      plan = Story.of(plain, who).plan
      expect plan.contains("walking to the burn") == (mind.errand is :leading(_))
      expect plan.contains("following a companion") == (mind.errand is :following(_))
      expect (plan == "It's going back to the lawn that it remembers.")
        == (mind.errand == :going_home)
      expect not (mind.sightings.is_empty() and plan.starts_with("It saw"))
      if not told.contains(plan) { told.add(plan) }
    }
  }

  for words in [
    "knows of no burn",
    "no memory of this smoke",
    "smoke too",
    "isn't worth",
    "tempted",
    "going back",
    "2 s ago. It won't lead the way for another 30 s.",
  ] {
    expect told.contains(words)
  }
}

// The seconds that a card says it won't lead for, or none if it isn't waiting.
pub fn promised_wait(plan: Str) -> Int? {
  rest = try plan.cut_text("It won't lead the way for another ").1
  rest.cut(' ').0.to_int() else panic("the card doesn't say how long")
}

// An animal with two burns in mind is the likeliest to break its word.
test "no animal leads the way before the wait on its card is over" {
  set_time_limit(2m)
  var plain = opening.world(each(7, 1)), departures = 0
  var waits_until = List.filled(plain.herds.animals.size, 0)
  for _ in 0..300 * ticks_per_second {
    before = plain.herds.minds.all.map(mind => mind.errand)
    plain.step()
    for who, mind in plain.herds.minds.all {
      if mind.errand is :leading(_) and not before[who].is_traveling() {
        expect plain.tick >= waits_until[who]
        departures += 1
      }

      // The card rounds its seconds up.
      wait = promised_wait(Story.of(plain, who).plan) else 0
      waits_until[who] = plain.tick + (wait - 1) * ticks_per_second
    }
  }

  expect departures > 20
}

// A follower may forget a burn before it gets there, and its card once said that it never saw it.
test "a follower's card tells what it remembers, and a leader's counts its followers" {
  set_time_limit(2m)
  var plain = opening.world(1), seen = Set<(Size, Size)>(), have_forgotten = 0
  for _ in 0..300 {
    run(edit plain, 1)
    minds = plain.herds.minds.all
    for who, mind in minds {
      for burn, _ in mind.sightings { seen.add((who, burn)) }
      plan = Story.of(plain, who).plan
      if mind.errand is :leading(_) {
        followers = minds.count(other => other.errand == :following(who))
        expect plan.ends_with(if followers == 0 { " alone." } else { " {followers} following." })
      } else if mind.errand is :following(leader) and minds[leader].errand is :leading(burn) {
        remembers = mind.sightings.has(burn)
        expect plan.starts_with(if remembers { "It saw the smoke too" } else { "It has no memory" })
        if seen.has((who, burn)) and not remembers { have_forgotten += 1 }
      }
    }
  }

  expect have_forgotten > 0
}

test "the card tells an animal's kind, and what it has been eating" {
  plain = opening.world(1)
  var foods = Set<Text>()
  for who, animal in plain.herds.animals {
    story = Story.of(plain, who)
    other = if animal.recent_sweetness >= 66 {
      "shoots"
    } else if animal.recent_sweetness >= 45 {
      "sweet lawn"
    } else {
      "dry"
    }

    food = if animal.old_lawn_share > 0.5 { "It has been eating old lawn." } else { other }
    expect story.food.contains(food)
    expect story.name.lower_ascii() == plain.herds.minds.all[who].species.name
    foods.add(food)
  }

  expect foods.size > 1 and foods.has("It has been eating old lawn.")
}
