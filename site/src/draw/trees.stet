// Flat-topped acacias. They're scenery, and too tall for a grass fire to harm.
import shading { Rgba, Vec2, fract, noise, random, sign, sin, smoothstep, srgb, transparent, vec2 }
import ./shapes { limb, oval }
import ./sky { Sky }
import ../plain/terrain

const bark = srgb(0x43301f)
const shaded_leaves = srgb(0x27401f)
const sunlit_leaves = srgb(0x7c9238)

pub data Tree { root: Vec2, size: F32, seed: F32 }

// Most of them grow near water, and a few stand out on the open plain.
pub fn plant() -> List<Tree> {
  var trees = List<Tree>()
  for k in 0..260 {
    root = vec2(random(k * 4 + 700), 0.06 + random(k * 4 + 701) * 0.94) * terrain.size
    shore = terrain.distance_to_water(root)
    odds: F32 = if shore < 1.2 { 0 } else if shore < 5 { 0.6 } else { 0.045 }
    if random(k * 4 + 702) < odds and trees.all(tree => (tree.root - root).length() > 7) {
      seed = random(k * 4 + 703)
      trees.push(Tree { root, size: 4.4 + fract(seed * 9) * 2.4, seed })
    }
  }

  trees
}

// `at` is measured from the root with y running up, and the tree is about 1 high.
pub fn color_at(at: Vec2, seed: F32, size: F32, sky: Sky) -> Rgba {
  tilt = (seed - 0.5) * 0.4
  swayed = at - vec2(sin(sky.time * 1.1 + seed * 30) * 0.012 * at.y, 0)
  leaves = noise(swayed * vec2(13, 26) + seed * 50) * 0.65 + noise(swayed * vec2(34, 55)) * 0.35
  main = oval(swayed, vec2(tilt, 0.9), vec2(0.62, 0.135))
  side = oval(swayed, vec2(tilt - sign(tilt) * 0.36, 0.72), vec2(0.33, 0.085))
  crown = sky.coverage((min(main, side) + (leaves - 0.5) * 0.09) * size)
  wood = sky.coverage(distance_to_wood(swayed, tilt) * size)
  if crown + wood == 0 { return transparent }

  above_middle = swayed.y - (if main < side { 0.9 } else { 0.72 })
  foliage =
    shaded_leaves.mix(sunlit_leaves, smoothstep(-0.09, 0.13, above_middle + (leaves - 0.5) * 0.2))
  bark.mix(foliage, smoothstep(0, 0.3, crown)).with_alpha(max(crown, wood))
}

fn distance_to_wood(at: Vec2, tilt: F32) -> F32 {
  fork = vec2(tilt * 0.4, 0.36)
  var nearest = limb(at, Vec2.zero(), fork, 0.04, 0.027)
  for branch in 0..3 {
    tip = vec2(tilt + (F32(branch) - 1) * 0.33, 0.84)
    nearest = min(nearest, limb(at, fork, tip, 0.023, 0.008))
  }

  nearest
}
