// An antelope from the side. It faces right, y runs up from its hooves, and it's about 1 high.
import shading {
  Rgb, Rgba, Vec2, abs, black, cos, direction, mix, sin, smoothstep, srgb, transparent, vec2,
}
import ./shapes { limb }
import ./sky { Sky }
import ../rules/minds { Species }

const horn_color = srgb(0x241b18)

// `bulk` runs from 0 for the slightest build to 1 for the heaviest. A horn goes from the top of the
// head through `horn_bend` to `horn_tip`. `stripe` and `mane` say how strongly those are marked.
pub data Breed {
  size: F32 = 1,
  coat: Rgb = black,
  belly: Rgb = black,
  bulk: F32 = 0,
  stripe: F32 = 0,
  mane: F32 = 0,
  horn_bend: Vec2 = Vec2.zero(),
  horn_tip: Vec2 = Vec2.zero(),
}

pub fn breed_of(species: Species) -> Breed {
  match species {
    :wildebeest => wildebeest
    :gazelle => gazelle
    :impala => impala
  }
}

const wildebeest = Breed {
  size: 2.9,
  coat: srgb(0x6d7788),
  belly: srgb(0x444a58),
  bulk: 1,
  mane: 1,
  horn_bend: vec2(-0.04, 0.15),
  horn_tip: vec2(-0.15, 0.2),
}

const gazelle = Breed {
  size: 2.2,
  coat: srgb(0xd9974f),
  belly: srgb(0xfffaf0),
  bulk: 0.1,
  stripe: 1,
  horn_bend: vec2(-0.07, 0.12),
  horn_tip: vec2(-0.1, 0.25),
}

const impala = Breed {
  size: 2.45,
  coat: srgb(0xb54a1c),
  belly: srgb(0xf0cfa4),
  bulk: 0.25,
  horn_bend: vec2(-0.15, 0.1),
  horn_tip: vec2(-0.14, 0.3),
}

// `head` and `pace` run from 0 to 1. `step` is the angle that the legs have reached in their cycle,
// and `fidget` is one that keeps turning while the animal stands still.
pub data Pose {
  head: F32 = 0,
  pace: F32 = 0,
  step: F32 = 0,
  fidget: F32 = 0,
  has_horns: Bool = true,
}

pub fn color_at(place: Vec2, breed: Breed, pose: Pose, size: F32, sky: Sky) -> Rgba {
  at = place - vec2(0, abs(sin(pose.step)) * pose.pace * 0.06)
  withers = vec2(0.19, 0.57 + breed.bulk * 0.05)
  nod = sin(pose.fidget * 5) * 0.05 * (1 - pose.head)
  neck_angle = mix(-0.92, 1.05 - breed.bulk * 0.6, pose.head) + nod
  poll = withers + direction(neck_angle) * mix(0.42, 0.31, pose.head)

  // From here the head is described as if it were level.
  on_head = (at - poll).rotate(direction(mix(1.05, 0.15 + breed.bulk * 0.55, pose.head)))
  neck = limb(at, withers, poll, 0.075 + breed.bulk * 0.06, 0.042 + breed.bulk * 0.025)
  head = distance_to_head(on_head, breed)
  horns = if pose.has_horns { distance_to_horns(on_head, breed) } else { 1 }
  trunk = limb(
    at,
    vec2(-0.23, 0.54),
    vec2(0.15, 0.54 + breed.bulk * 0.03),
    0.125,
    0.125 + breed.bulk * 0.055,
  )
  tail = distance_to_tail(at, breed, pose)
  flesh = min(min(trunk, distance_to_legs(at, breed, pose)), min(neck, head))
  outline = min(flesh, min(horns, tail)) * size - sky.pixel * 0.25
  if outline > sky.pixel { return transparent }

  crest =
    smoothstep(0.02, 0.06, direction(neck_angle).cross(at - withers)) * smoothstep(0.02, 0, neck)
  mane = max(crest, smoothstep(0.01, -0.01, head)) * breed.mane * 0.9
  hide = coat_at(at, breed)
    .mix(horn_color, max(mane, smoothstep(-0.005, 0.005, flesh - min(horns, tail))))

  // A dark edge makes it stand out against grass of its own color.
  edge = smoothstep(-sky.pixel * 1.3 - 0.02, 0, outline)
  (hide * (1 - edge * 0.72)).with_alpha(sky.coverage(outline))
}

fn coat_at(at: Vec2, breed: Breed) -> Rgb {
  on_flank = smoothstep(0.27, 0.2, abs(at.x + 0.03))
  underside = smoothstep(0.52, 0.47, at.y) * smoothstep(0.33, 0.41, at.y) * on_flank
  pale = max(underside, smoothstep(-0.29, -0.33, at.x) * smoothstep(0.4, 0.45, at.y))
  stripe = smoothstep(0.034, 0.018, abs(at.y - 0.52 - at.x * 0.08)) * on_flank * breed.stripe
  brindle =
    smoothstep(0.3, 1, sin(at.x * 75 + at.y * 14)) * smoothstep(-0.15, 0.1, at.x) * breed.mane
  sunlit = 0.8 + smoothstep(0.35, 0.72, at.y) * 0.4
  breed.coat.mix(breed.belly, pale).mix(horn_color, max(stripe, brindle * 0.35)) * sunlit
}

fn distance_to_head(at: Vec2, breed: Breed) -> F32 {
  muzzle = vec2(0.15 + breed.bulk * 0.06, -0.025)
  skull = limb(at, Vec2.zero(), muzzle, 0.058 + breed.bulk * 0.017, 0.026 + breed.bulk * 0.022)
  min(skull, limb(at, vec2(-0.04, 0.03), vec2(-0.13, 0.06), 0.024, 0.008))
}

fn distance_to_horns(at: Vec2, breed: Breed) -> F32 {
  lower = limb(at, vec2(0.02, 0.04), breed.horn_bend, 0.02 + breed.bulk * 0.012, 0.015)
  min(lower, limb(at, breed.horn_bend, breed.horn_tip, 0.015, 0.004))
}

fn distance_to_tail(at: Vec2, breed: Breed, pose: Pose) -> F32 {
  swish = direction(-1.95 - pose.pace * 0.7 - sin(pose.fidget * 3.3) * 0.25)
  root = vec2(-0.35, 0.6)
  limb(at, root, root + swish * (0.13 + breed.bulk * 0.2), 0.012, 0.016 + breed.bulk * 0.012)
}

// The legs swing in diagonal pairs, and each folds as it comes forward.
fn distance_to_legs(at: Vec2, breed: Breed, pose: Pose) -> F32 {
  var nearest: F32 = 1
  for leg in 0..4 {
    (is_hind, side) = (F32(leg / 2), F32(leg % 2))
    phase = pose.step + (side + is_hind * 0.85) * 3.1416
    reach = sin(phase) * pose.pace * 0.2 + (side - 0.5) * 0.09
    lift = max(cos(phase), 0) * pose.pace * 0.1
    hip = vec2(0.18 - is_hind * 0.43, 0.5)
    knee = hip + vec2(reach * 0.6 + lift * (0.6 - is_hind) - is_hind * 0.05, lift * 0.4 - 0.24)
    hoof = vec2(hip.x + reach, lift)
    thigh = limb(at, hip, knee, 0.05 + is_hind * 0.03, 0.018 + breed.bulk * 0.006)
    nearest = min(nearest, min(thigh, limb(at, knee, hoof, 0.017, 0.013)))
  }

  nearest
}
