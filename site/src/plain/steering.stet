// Where an animal heads next, and how fast, for each errand.
import random { Rng }
import shading { Vec2, clamp, sqrt, vec2 }
import ./animal { Animal, amble, gallop, trek, within_bounds }
import ./companions { Company }
import ./grazing
import ./land { Land }
import ./terrain
import ./wildfire { Wildfire }
import ../rules/fire { BurnId }
import ../rules/minds { Minds, only_lets_go }

const fear_distance: F32 = 4.5

// No follower ends a journey farther than this from its leader.
const widest_arrival: F32 = 11.5

// Running from flames comes before any errand. Minds only change here when a journey ends.
pub fn steer(
  edit minds: Minds,
  who: Size,
  edit animals: [Animal],
  land: Land,
  wildfire: Wildfire,
  tick: Size,
  edit rng: Rng,
) {
  if wildfire.way_out(animals[who].at, fear_distance) is some(away) {
    animals[who].head_for(animals[who].at + away * 6, gallop)
    return
  }

  match minds.all[who].errand {
    :grazing => graze(minds, who, edit animals, land, edit rng)
    :leading(burn) => lead(edit minds, who, edit animals, burn, land, tick)
    :following(leader) => follow(minds, who, edit animals, leader, land)
    :going_home => walk_home(minds, who, edit animals)
  }
}

// Between mouthfuls an animal lifts its head now and then, and looks about.
fn graze(minds: Minds, who: Size, edit animals: [Animal], land: Land, edit rng: Rng) {
  if animals[who].distance_to(animals[who].goal) > 0.4 { return }
  animals[who].speed = amble
  animals[who].is_alert = rng.chance(if animals[who].is_alert { 0.7 } else { 0.07 })
  if not animals[who].is_alert and rng.chance(0.3) {
    company = Company.of(minds, who, animals)
    grazing.browse(edit animals[who], company, land, edit rng)
  }
}

// At the burn, a leader waits for its followers to catch up, and then they all start to graze.
fn lead(
  edit minds: Minds,
  who: Size,
  edit animals: [Animal],
  burn: BurnId,
  land: Land,
  tick: Size,
) {
  claim minds.all.size == old minds.all.size
  claim every other in 0..minds.all.size { only_lets_go(minds.all[other], (old minds).all[other]) }

  animals[who].head_for(end_of_journey(minds, who, animals, land), trek)
  if not animals[who].has_arrived() { return }

  followers = minds.followers_of(who)
  if not followers.all(other => has_caught_up(minds, other, animals, who, land)) { return }
  minds.settle(who, tick)
  for other in followers + [who] { minds.forget(other, burn) }
}

// A leader makes for the place that it remembers, until it can see the burn for itself.
pub fn end_of_journey(minds: Minds, leader: Size, animals: [Animal], land: Land) -> Vec2 {
  place = minds.destination(leader) else panic("a leader has nowhere to go")
  is_near = animals[leader].distance_to(terrain.center_of(place)) < 14
  within_bounds(if is_near { land.heart_of_burn(place) } else { terrain.center_of(place) })
}

// A follower that's already on the burn needn't come as close as one that's still short of it.
fn has_caught_up(minds: Minds, who: Size, animals: [Animal], leader: Size, land: Land) -> Bool {
  distance = animals[who].distance_to(animals[leader].at)
  is_on_burn = land.soil[animals[who].cell()].ash > 0
  distance <= widest_arrival
    and (is_on_burn or distance <= 5 + sqrt(F32(minds.followers_of(leader).size)))
}

// A follower doesn't know the way, and only sees its leader. Each hangs back by its own amount,
// which strings the herd out into a column. At the burn it slows down, and doesn't press on those
// in front while they wait for the rest.
fn follow(minds: Minds, who: Size, edit animals: [Animal], leader: Size, land: Land) {
  ahead = animals[leader].at
  pace = clamp(animals[who].distance_to(ahead) / (2.5 + animals[who].seed * 11), 0.6, 1.4)
  is_there = animals[leader].has_arrived() and has_caught_up(minds, who, animals, leader, land)
  walk_toward(minds, who, edit animals, ahead, if is_there { amble } else { trek * pace })
}

fn walk_home(minds: Minds, who: Size, edit animals: [Animal]) {
  home = minds.all[who].home else panic("an animal has no home to go to")
  walk_toward(minds, who, edit animals, terrain.center_of(home), trek)
}

// It takes a few steps that way, and steps aside from any others that are too close.
fn walk_toward(minds: Minds, who: Size, edit animals: [Animal], place: Vec2, speed: F32) {
  elbow_room = Company.of(minds, who, animals).way_out_of_crowd(animals[who].at)
  edit animal = animals[who]
  forward = (place - animal.at).normalize_or_zero()

  // It goes around those that are in its way, or a row of grazers could hold it up for good.
  (left, hindrance) = (vec2(forward.y, -forward.x), max(-elbow_room.dot(forward), 0))
  detour = left * (if elbow_room.dot(left) < 0 { -hindrance } else { hindrance })
  heading = forward + elbow_room * 2 + detour
  animal.head_for(animal.at + heading / max(heading.length(), 1) * 2, speed)
}
