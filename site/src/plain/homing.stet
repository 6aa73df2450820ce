// Remembering an old lawn, and deciding to go back to it.
import random { Rng }
import ./animal { Animal }
import ./clock { ticks_per_second }
import ./companions
import ./terrain
import ../rules/grass { Grass }
import ../rules/minds { Mind, Minds, keeps_errands, keeps_homes, keeps_memories }

// An animal that's this near to its home can see whether that's still old lawn.
const in_view: F32 = 6

// It sets off for home from farther than `far_off`, and stops once it's as near as `home_ground`.
const far_off: F32 = 14
const home_ground: F32 = 3

// It stays for at least this long at the end of a journey to a burn.
const seconds_at_burn = 30

// A walk home ends there, or as soon as the animal can see that its home has lapsed.
pub fn check_home(edit minds: Minds, who: Size, animal: Animal, grass: Grass) {
  require who < minds.all.size
  claim keeps_memories(minds, old minds, none) and keeps_errands(minds, old minds, who)
  claim keeps_homes(minds, old minds, who)
  spec errand = (old minds).all[who].errand
  claim minds.all[who].errand == errand
    or (errand == :going_home and minds.all[who].errand == :grazing)

  // It forgets its home just when that has lapsed, and is within six cells.
  spec known = (old minds).all[who].home
  spec sees_lapse = known is some(cell)
    and (terrain.center_of(cell) - animal.at).length() <= 6
    and not grass.is_old_lawn(cell)
  claim minds.all[who].home == if sees_lapse { none } else { known }

  home = minds.all[who].home else return
  distance = animal.distance_to(terrain.center_of(home))
  has_lapsed = distance <= in_view and not grass.is_old_lawn(home)
  if has_lapsed or distance <= home_ground { minds.reach_home(who) }
  if has_lapsed { minds.forget_home(who) }
}

// Whether its home is still old lawn doesn't come into this, since it can't know.
pub fn is_homesick(mind: Mind, animal: Animal, tick: Size) -> Bool {
  claim result
    == (mind.home is some(cell)
      and (terrain.center_of(cell) - animal.at).length() > 14
      and not (animal.recent_sweetness >= 66)
      and (if mind.arrived_at is some(then) { tick - then >= 30 * 20 }))

  home = mind.home else return false
  if mind.arrived_at is some(then) and tick - then < seconds_at_burn * ticks_per_second {
    return false
  }

  animal.distance_to(terrain.center_of(home)) > far_off and not animal.has_been_eating_shoots()
}

// A grazing animal that's homesick soon sets off, and sooner if it sees a companion going.
pub fn consider_going(edit minds: Minds, who: Size, animals: [Animal], tick: Size, edit rng: Rng) {
  require who < minds.all.size and animals.size == minds.all.size
  claim keeps_memories(minds, old minds, none) and keeps_errands(minds, old minds, who)
  claim keeps_homes(minds, old minds, none)
  spec before = (old minds).all[who]
  claim minds.all[who].errand == before.errand
    or (before.errand == :grazing
      and minds.all[who].errand == :going_home
      and is_homesick(before, animals[who], tick))

  if minds.all[who].errand != :grazing or not is_homesick(minds.all[who], animals[who], tick) {
    return
  }

  already_going = companions.with_errand(minds, who, animals, errand => errand == :going_home)
  if rng.chance(if already_going.is_empty() { 0.05 } else { 0.5 }) { _ = minds.go_home(who) }
}
