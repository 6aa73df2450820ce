// Which animal a touch picks.
import shading { Vec2, vec2 }
import ./animal { Animal }
import ./herds { Herds }
import ../rules/minds { Species }

// A finger can't point more finely than this many pixels, however small the animals are drawn.
const finger_pixels: F32 = 20

// But no animal is picked from this many cells away.
const too_far: F32 = 4

// In cells, from the middle of its body.
table body_reach(species: Species) -> F32 {
  :wildebeest         => 2
  :gazelle or :impala => 1.5
}

// For a touch, the middle of any animal's body is this many cells above its feet.
const body_lift: F32 = 1.2

fn cells_from_body(animal: Animal, at: Vec2) -> F32 { animal.distance_to(at + vec2(0, body_lift)) }

spec fn is_in_reach(herds: Herds, who: Size, at: Vec2, cell_pixels: F32) -> Bool {
  cells = cells_from_body(herds.animals[who], at)
  cells < 4
    and (cells <= 1.5
      or (cells <= 2 and herds.minds.all[who].species == :wildebeest)
      or cells * cell_pixels <= 20)
}

// `cell_pixels` is how wide a cell is drawn.
pub fn pick(herds: Herds, at: Vec2, cell_pixels: F32) -> Size? {
  // It's the nearest of those that are in reach, and is none only if none is.
  claim if result is some(who) {
    who < herds.animals.size and is_in_reach(herds, who, at, cell_pixels)
  }

  claim every other in 0..herds.animals.size {
    if is_in_reach(herds, other, at, cell_pixels) {
      result is some(who)
        and cells_from_body(herds.animals[who], at) <= cells_from_body(herds.animals[other], at)
    }
  }

  var nearest: Size? = none, least = too_far
  for who, animal in herds.animals {
    invariant if nearest is some(best) {
      best < who
        and is_in_reach(herds, best, at, cell_pixels)
        and least == cells_from_body(herds.animals[best], at)
    } else {
      least == too_far
    }

    invariant every done in 0..who {
      if is_in_reach(herds, done, at, cell_pixels) {
        least <= cells_from_body(herds.animals[done], at)
      }
    }

    cells = cells_from_body(animal, at)
    is_touched =
      cells <= body_reach(herds.minds.all[who].species) or cells * cell_pixels <= finger_pixels
    if is_touched and cells < least { (nearest, least) = (who, cells) }
  }

  nearest
}
