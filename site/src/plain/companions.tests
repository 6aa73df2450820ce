import shading { vec2 }
import ../rules/minds { Species }

// Whether an impala counts another animal that's so many cells off: as a companion when it decides
// whether to leave, as one when it chooses where to graze, and as part of the crowd.
fn counts(other: Species, gap: F32) -> (Bool, Bool, Bool) {
  (minds, animals) =
    (Minds([:impala, other]), [Animal(vec2(50, 30), 0), Animal(vec2(50 + gap, 30), 0)])
  around = Company.of(minds, 0, animals)
  (
    with_errand(minds, 0, animals, _ => true).has(1),
    around.companions.size == 1,
    around.crowd.size == 1,
  )
}

test counts {
  :impala, 5.9  => (true, true, true)
  :impala, 6    => (true, true, false)
  :impala, 13.9 => (true, true, false)
  :impala, 14   => (false, true, false)
  :impala, 14.1 => (false, false, false)
  :gazelle, 5.9 => (false, false, true)
}
