// An animal's body: where it is, how it moves and what it's been eating.
import shading { Vec2, clamp, mix, sign, vec2 }
import ./clock { tick_seconds }
import ./terrain
import ../rules/grid { Cell }

// Speeds, in cells a second.
pub const amble: F32 = 1.2
pub const trek: F32 = 2.9
pub const gallop: F32 = 5.5

// Animals keep this far inside the plain, and farther at the top to leave room for their heads.
const nearest_corner = vec2(1.5, 3)
const farthest_corner = terrain.size - vec2(1.5, 1)

// It walks toward `goal` at `speed`. `recent_sweetness` is that of its recent bites,
// `old_lawn_share` is how much of them was old lawn, and `seed` is a random number that sets it
// apart from the others. `facing` goes from -1 for left to 1 for right, `head` from 0 in the grass
// to 1 held high, and `stride` is how far it has ever walked.
pub data Animal {
  at: Vec2,
  seed: F32,
  goal: Vec2,
  speed: F32 = amble,
  velocity: Vec2 = Vec2.zero(),
  recent_sweetness: F32 = 50,
  old_lawn_share: F32 = 0,
  is_alert: Bool = false,
  facing: F32 = 1,
  head: F32 = 0,
  stride: F32 = 0,
}

pub fn Animal.new(at: Vec2, seed: F32) -> Animal {
  Animal { at, seed, goal: at, facing: if seed < 0.5 { -1 } else { 1 } }
}

pub fn Animal.head_for(edit self, goal: Vec2, speed: F32) {
  (@goal, @speed) = (within_bounds(goal), speed)
}

pub fn within_bounds(place: Vec2) -> Vec2 { place.max(nearest_corner).min(farthest_corner) }

pub fn Animal.cell(self) -> Cell { terrain.cell_under(@at) }

pub fn Animal.distance_to(self, place: Vec2) -> F32 { (place - @at).length() }

pub fn Animal.has_arrived(self) -> Bool { @distance_to(@goal) <= 2 }

// Where it will be in a moment. Drawing it there makes it move smoothly between ticks.
pub fn Animal.place_after(self, seconds: F32) -> Vec2 { @at + @velocity * seconds }

// `move` finishes the turn.
pub fn Animal.turn_toward(edit self, place: Vec2) {
  if (place.x - @at.x) * @facing < 0 { @facing = sign(@facing) * -0.2 }
}

pub fn Animal.is_eating(self) -> Bool { @head < 0.3 }

pub fn Animal.has_been_eating_shoots(self) -> Bool { @recent_sweetness >= 66 }

pub fn Animal.has_been_eating_old_lawn(self) -> Bool { @old_lawn_share > 0.5 }

pub fn Animal.move(edit self) {
  wanted = (@goal - @at).normalize_or_zero() * min(@speed, @distance_to(@goal) * 2.5)
  @velocity = @velocity.mix(wanted, 0.2)
  @at = within_bounds(@at + @velocity * tick_seconds)
  @stride += @velocity.length() * tick_seconds

  side = if @velocity.x.abs() > 0.3 { sign(@velocity.x) } else if @facing < 0 { -1 } else { 1 }
  @facing += clamp(side - @facing, -0.4, 0.4)
  @head = mix(@head, if @is_alert { 1 } else if @speed > amble { 0.7 } else { 0 }, 0.2)
}

test "an animal walks to its goal and faces that way, but never leaves the plain" {
  var animal = Animal(vec2(10, 10), 0.9)
  animal.head_for(vec2(-50, 10), trek)
  for _ in 0..120 { animal.move() }
  expect animal.distance_to(vec2(1.5, 10)) < 0.1 and animal.facing == -1
}
