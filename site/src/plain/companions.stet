// Who is around an animal. Its companions are those of its own kind that it can see.
import shading { Vec2 }
import ./animal { Animal, amble }
import ../rules/minds { Errand, Mind, Minds, companion_sight }

const sight = F32(companion_sight)

// Any animal that's this near is part of the crowd, and one within `elbow_room` is in the way.
const crowd_radius: F32 = 6
const elbow_room: F32 = 2.4

// Gives `visit` each wanted animal that's no more than 14 cells from this one, and its distance.
// The animal itself is among them.
fn look_around(
  minds: Minds,
  who: Size,
  animals: [Animal],
  is_wanted: fn(Mind) -> Bool,
  visit: fn(Size, F32),
) {
  require who < minds.all.size and animals.size == minds.all.size

  body = animals[who]
  for other, animal in animals {
    if not is_wanted(minds.all[other]) { continue }
    distance = body.distance_to(animal.at)
    if distance <= sight { visit(other, distance) }
  }
}

// The companions that have such an errand, which may include the animal itself. One that's exactly
// 14 cells off doesn't count here, though it does in `Company.of`.
pub fn with_errand(
  minds: Minds,
  who: Size,
  animals: [Animal],
  is_wanted: fn(Errand) -> Bool,
) -> List<Size> {
  species = minds.all[who].species
  var found = List<Size>()
  look_around(
    minds,
    who,
    animals,
    mind => is_wanted(mind.errand) and mind.species == species,
    (other, distance) => {
      if distance < sight { found.push(other) }
    },
  )

  found
}

// What an animal sees of the others. `companions` has the places of those of its own kind that are
// in sight, and `crowd` those that the nearest animals of any kind are taking up.
pub data Company { companions: List<Vec2> = [], crowd: List<Vec2> = [] }

pub fn Company.of(minds: Minds, who: Size, animals: [Animal]) -> Company {
  species = minds.all[who].species
  var company = Company {}
  look_around(
    minds,
    who,
    animals,
    _ => true,
    (other, distance) => {
      if other == who { return }
      animal = animals[other]
      if distance < crowd_radius {
        company.crowd.push(if animal.speed > amble { animal.at } else { animal.goal })
      }

      if minds.all[other].species == species { company.companions.push(animal.at) }
    },
  )

  company
}

// This is zero if nobody is too close, and longer the closer they are.
pub fn Company.way_out_of_crowd(self, at: Vec2) -> Vec2 {
  var away = Vec2.zero()
  for other in @crowd {
    away += (at - other).normalize_or_zero() * intrusion(at, other)
  }

  away
}

// How far one place is inside the room that an animal at the other would like.
pub fn intrusion(at: Vec2, other: Vec2) -> F32 { max(elbow_room - (other - at).length(), 0) }
