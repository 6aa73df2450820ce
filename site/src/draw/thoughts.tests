import ../plain/opening
import ../plain/story { Story }

test "a grazing animal's bubble is as full as its card says" {
  set_time_limit(2m)
  var plain = opening.world(7), with_two_burns = 0
  for _ in 0..300 {
    for _ in 0..clock.ticks_per_second { plain.step() }
    for who, mind in plain.herds.minds.all {
      if mind.errand != :grazing { continue }
      (plan, marks) = (Story.of(plain, who).plan, marks_of(plain, who, 0))
      if mind.sightings.size > 1 { with_two_burns += 1 }
      if plan == "It knows of no burn." {
        expect marks.is_empty()
      } else if plan.cut_text("It will give the shoots ").1 is some(rest) {
        whole: F32 = if plan.contains("then rain") { 16 } else { 32 }
        left = F32(rest.cut(' ').0.to_int() else panic("the card doesn't say how long"))
        expect marks.size == 1 and left - 1 < (1 - marks[0].ripeness) * whole <= left + 0.001
      } else {
        expect marks.size == 1 and marks[0].ripeness == 1
      }
    }
  }

  expect with_two_burns > 100
}

test "a follower's thread runs to its leader, and only a leader has a trail" {
  var plain = opening.world(1)
  for _ in 0..8 * clock.ticks_per_second { plain.step() }
  expect plain.herds.minds.all.any(mind => mind.errand is :following(_))
  for who, mind in plain.herds.minds.all {
    (animal, marks) = (plain.herds.animals[who], marks_of(plain, who, 0))
    expect marks.any(mark => mark.kind == :trail) == (mind.errand is :leading(_))
    if mind.errand is :following(leader) {
      expect marks == [Mark { kind: :thread, from: animal.at, to: plain.herds.animals[leader].at }]
    } else {
      expect not marks.any(mark => mark.kind == :thread)
    }
  }
}
