// What an animal makes of the old lawn that it remembers.
import ./animal { Animal }
import ./terrain
import ../rules/grass { Grass }
import ../rules/minds { Minds, keeps_errands, keeps_homes, keeps_memories }

// An animal that's this near to its home can see whether that's still old lawn.
const in_view: F32 = 6

pub fn check_home(edit minds: Minds, who: Size, animal: Animal, grass: Grass) {
  require who < minds.all.size
  claim keeps_memories(minds, old minds, none) and keeps_errands(minds, old minds, none)
  claim keeps_homes(minds, old minds, who)

  // It forgets its home just when that has lapsed, and is within six cells.
  spec known = (old minds).all[who].home
  spec sees_lapse = known is some(cell)
    and (terrain.center_of(cell) - animal.at).length() <= 6
    and not grass.is_old_lawn(cell)
  claim minds.all[who].home == if sees_lapse { none } else { known }

  home = minds.all[who].home else return
  if animal.distance_to(terrain.center_of(home)) <= in_view and not grass.is_old_lawn(home) {
    minds.forget_home(who)
  }
}
