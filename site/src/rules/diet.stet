// How good grass is to eat, and whether a remembered burn is worth the walk.
import ./fire { least_fuel }
import ./grass { Height, stubble, tallest }

pub type Sweetness = Int where 0 <= it <= 100

// How much of a burn's ash is still feeding the grass, as a percentage.
pub type Ash = Int where 0 <= it <= 100

const straw_sweetness = 10
const lawn_sweetness = 55

// Much sweeter than this, and too few leave it for a burn to start another.
const old_lawn_sweetness = 62

// Short grass is tender, and the more so if it's old lawn or is growing out of ash. Tall grass
// turns to straw.
pub fn sweetness(height: Height, ash: Ash, is_old_lawn: Bool = false) -> Sweetness {
  claim (result == 0) == (height <= stubble)

  if height <= stubble { return 0 }
  if height >= least_fuel {
    return straw_sweetness + (tallest - height) * 30 / (tallest - least_fuel)
  }

  shoots = lawn_sweetness + ash * 45 / 100
  if is_old_lawn { max(shoots, old_lawn_sweetness) } else { shoots }
}

// Shoots on burned ground beat an ordinary lawn, and that beats any grass that can burn.
pub proof fn shoots_are_best(shoots: Height, ash: Ash, lawn: Height, dry: Height, old_ash: Ash) {
  require stubble < shoots < least_fuel and ash >= 3
  require stubble < lawn < least_fuel <= dry
  claim sweetness(shoots, ash) > sweetness(lawn, 0) > sweetness(dry, old_ash)
}

// Old lawn beats an ordinary lawn, and shoots with a quarter of their ash beat old lawn.
pub proof fn old_lawn_is_between(shoots: Height, ash: Ash, aged: Height, lawn: Height) {
  require stubble < shoots < least_fuel and ash >= 25
  require stubble < aged < least_fuel and stubble < lawn < least_fuel
  claim sweetness(shoots, ash) > sweetness(aged, 0, is_old_lawn: true) > sweetness(lawn, 0)
}

// What an animal can work out about a burn that it can't see. `effort` is how much sweetness it
// would give up to be spared ten cells of walking.
pub data Prospect { seconds_since_smoke: Size, was_rained_on: Bool, distance: u8, effort: u8 }

// How long an animal gives the shoots to come up.
pub fn seconds_to_wait(was_rained_on: Bool) -> Int {
  if was_rained_on { 16 } else { 32 }
}

// After this long the shoots have turned to ordinary grass, and the burn is forgotten.
pub const seconds_remembered = 85

pub type Verdict = too_soon | not_worth_it | go

// `recent_sweetness` is that of what the animal has been eating lately.
pub fn weigh(prospect: Prospect, recent_sweetness: Sweetness) -> Verdict {
  claim if result == :go {
    prospect.seconds_since_smoke >= if prospect.was_rained_on { 16 } else { 32 }
  }

  claim (result == :too_soon)
    == (prospect.seconds_since_smoke < seconds_to_wait(prospect.was_rained_on))

  // Nothing is sweeter than 100, so nobody gives up more than that in food and walk together. Nor
  // does anybody turn down a remembered burn that would cost it little.
  spec price = recent_sweetness + prospect.distance * prospect.effort / 10
  claim if result == :go { price < 100 }
  claim if result == :not_worth_it and prospect.seconds_since_smoke <= seconds_remembered {
    price >= 60
  }

  overdue = prospect.seconds_since_smoke - seconds_to_wait(prospect.was_rained_on)
  if overdue < 0 { return :too_soon }
  promise = (if prospect.was_rained_on { 100 } else { 90 }) - overdue / 2
  walk = Int(prospect.distance) * prospect.effort / 10
  if promise - walk > recent_sweetness { :go } else { :not_worth_it }
}

// An animal that would go would also go from nearer, from poorer food, or after rain.
pub proof fn choices_make_sense(
  prospect: Prospect,
  recent_sweetness: Sweetness,
  nearer: u8,
  poorer: Sweetness,
) {
  require weigh(prospect, recent_sweetness) == :go
    and nearer <= prospect.distance
    and poorer <= recent_sweetness
  claim weigh(Prospect { ..prospect, distance: nearer }, recent_sweetness) == :go
  claim weigh(prospect, poorer) == :go
  claim weigh(Prospect { ..prospect, was_rained_on: true }, recent_sweetness) == :go
}

test sweetness {
  6, 100, false  => 0
  7, 100, false  => 100
  31, 0, false   => 55
  32, 100, false => 40
  100, 0, false  => 10
  6, 0, true     => 0
  24, 0, true    => 62
  24, 100, true  => 100
}

test "a sweet lawn keeps an animal from a distant burn, unless rain has fallen on the burn" {
  far = Prospect { seconds_since_smoke: 32, was_rained_on: false, distance: 36, effort: 10 }
  expect weigh(far, 55) == :not_worth_it
  expect weigh(far, 20) == :go
  expect weigh(Prospect { ..far, distance: 20 }, 55) == :go
  expect weigh(Prospect { ..far, was_rained_on: true }, 55) == :go
  expect weigh(Prospect { ..far, seconds_since_smoke: 31 }, 0) == :too_soon
}
