import ./opening

test "each animal's story fits its errand, and every kind of story gets told" {
  var plain = opening.world(1), told = ""
  for _ in 0..120 {
    for _ in 0..ticks_per_second { plain.step() }
    for who, mind in plain.herds.minds.all {
      plan = Story.of(plain, who).plan
      expect plan.contains("walking to the burn") == (mind.errand is :leading(_))
      expect plan.contains("following a companion") == (mind.errand is :following(_))
      expect not (mind.sightings.is_empty() and plan.starts_with("It saw"))
      if not told.contains(plan) { told.add(plan) }
    }
  }

  for words in [
    "knows of no burn",
    "never saw",
    "smoke too",
    "isn't worth",
    "tempted",
    "2 s ago. It will give the shoots 30 s more",
  ] {
    expect told.contains(words)
  }
}
