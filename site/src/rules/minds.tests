import ./grass { Grass }

const scout = 0
const friend = 1
const cousin = 2
const stranger = 3
const burn = 9
const smoke = 50

fn one_flame() -> Fire {
  var grass = Grass.bare(), fire = Fire.unlit()
  grass.grow(smoke, 100)
  expect fire.light(grass, smoke, burn)
  fire
}

// Three impala and a gazelle. Only the scout has seen the smoke, and it has set off.
fn with_scout_leading() -> Minds {
  var minds = Minds([:impala, :impala, :impala, :gazelle])
  minds.look(scout, 10, smoke, one_flame(), 5)
  expect minds.lead(scout, burn)
  minds
}

test "smoke is seen from 44 cells away, and no farther" {
  var minds = Minds([:impala, :impala])
  minds.look(0, smoke + 44, smoke, one_flame(), 5)
  minds.look(1, smoke + 45, smoke, one_flame(), 5)
  expect minds.lead(0, burn) and not minds.lead(1, burn)
}

test "an animal that looks the wrong way learns nothing" {
  var minds = Minds([:impala])
  minds.look(0, 10, smoke + 1, one_flame(), 5)
  expect not minds.lead(0, burn)
}

test "a follower shares its leader's destination, and stops when its leader does" {
  var minds = with_scout_leading()
  expect minds.follow(friend, 12, scout, 10)
  expect minds.destination(friend) == smoke and minds.all[friend].sightings.is_empty()
  minds.settle(scout, 9)
  expect minds.destination(friend) is none
}

test "nobody follows another species, a distant leader or a mere follower" {
  var minds = with_scout_leading()
  expect minds.follow(friend, 24, scout, 10)
  expect not minds.follow(stranger, 11, scout, 10)
  expect not minds.follow(cousin, 25, scout, 10)
  expect not minds.follow(cousin, 25, friend, 24)
}

test "a burn can be forgotten only once the journey there is over" {
  var minds = with_scout_leading()
  minds.forget(scout, burn)
  expect minds.destination(scout) == smoke
  minds.settle(scout, 9)
  minds.forget(scout, burn)
  expect not minds.lead(scout, burn)
}

test "only a grazing animal with a home can go there, and nobody can follow it" {
  var minds = with_scout_leading()
  for animal in [scout, friend] { minds.make_home(animal, 3) }
  expect not minds.go_home(scout) and not minds.go_home(cousin) and minds.go_home(friend)
  expect minds.destination(friend) is none and not minds.follow(cousin, 11, friend, 10)
}

test "an animal that's going home can still follow a leader, and keeps its home" {
  var minds = with_scout_leading()
  minds.make_home(friend, 3)
  expect minds.go_home(friend) and minds.follow(friend, 12, scout, 10)
  minds.settle(scout, 9)
  expect minds.all[friend].home == 3 and minds.all[friend].arrived_at == 9
}
