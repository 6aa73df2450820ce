// What the animals have in mind. A thread ties each follower to the one that it's trusting. A
// bubble hangs over any other that remembers smoke, and a trail of dots runs ahead of each leader.
// One that's going home has a little house over it.
import graphics { Fragment }
import math { tau }
import shading { Quad, Rgba, Vec2, abs, fract, modulo, saturate, srgb, step, vec2, white }
import ./antelope
import ./sky { Sky }
import ../plain/clock
import ../plain/journeys
import ../plain/steering
import ../plain/terrain
import ../plain/world { World }
import ../rules/diet
import ../rules/minds { Sighting }

const orange = srgb(0xff6a1f)
const leaf = srgb(0x3fd45a)
const sky_blue = srgb(0x58c8f0)
const ink = srgb(0x20160e)

// The ring around a watched animal, in cells. Its center is `ring_lift` above the feet, which is
// a little lower than the point that picking.stet measures from.
pub const ring_radius: F32 = 2.3
const ring_lift: F32 = 1.1

type Kind = bubble | trail | thread | house | ring

// A bubble is at `from`, and goes from orange to green as `ripeness` goes from 0 to 1.
pub data Symbol { kind: Kind, from: Vec2, to: Vec2, ripeness: F32 = 0 }

pub fn symbols_of(world: World, who: Size, ahead: F32) -> List<Symbol> {
  (mind, at) = (world.herds.minds.all[who], world.herds.animals[who].place_after(ahead))
  var symbols = List<Symbol>()
  if mind.errand is :following(leader) {
    symbols.push(Symbol {
      kind: :thread,
      from: at,
      to: world.herds.animals[leader].place_after(ahead),
    })

    return symbols
  }

  if mind.errand is :leading(_) {
    end = steering.end_of_journey(world.herds.minds, who, world.herds.animals, world.land)
    symbols.push(Symbol { kind: :trail, from: at, to: end })
  }

  var overhead = at - vec2(0, antelope.breed_of(mind.species).size + 0.3)
  if journeys.foremost_sighting(mind, world.herds.animals[who], world.tick) is some(seen) {
    ripeness = ripeness_of(seen, world.tick)
    symbols.push(Symbol { kind: :bubble, from: overhead, to: overhead, ripeness })
    overhead.y -= 1.3
  }

  if mind.errand == :going_home {
    symbols.push(Symbol { kind: :house, from: overhead, to: overhead })
  }

  symbols
}

// A ring around the animal that's being watched, and a trail to each burn that it's thinking of.
pub fn spotlight_on(world: World, who: Size, ahead: F32) -> List<Symbol> {
  (mind, at) = (world.herds.minds.all[who], world.herds.animals[who].place_after(ahead))
  var symbols: List<Symbol> = [Symbol { kind: :ring, from: ring_center(world, who, ahead), to: at }]
  if mind.errand.is_traveling() { return symbols }
  for _, seen in mind.sightings {
    symbols.push(Symbol { kind: :trail, from: at, to: terrain.center_of(seen.place) })
  }

  symbols
}

pub fn ring_center(world: World, who: Size, ahead: F32) -> Vec2 {
  world.herds.animals[who].place_after(ahead) - vec2(0, ring_lift)
}

fn ripeness_of(sighting: Sighting, tick: Size) -> F32 {
  saturate(clock.seconds(tick - sighting.tick) / F32(diet.seconds_to_wait(sighting.was_rained_on)))
}

pub fn Symbol.quad(self, sky: Sky) -> Quad {
  match @kind {
    :bubble => Quad.square(@from, unit(sky) * 1.4)
    :house => Quad.square(@from, unit(sky) * 1.9)
    :ring => Quad.square(@from, ring_radius + unit(sky))
    :trail => Quad.stroke(@from, @to, unit(sky) * 2.4)
    :thread => Quad.stroke(@from, @to, sky.pixel * 2)
  }
}

// Symbols grow more slowly than the plain does as the viewer zooms in.
fn unit(sky: Sky) -> F32 { min(0.24 + sky.pixel * 2.6, 0.6) }

pub fn Symbol.color_at(self, pixel: Fragment, sky: Sky) -> Rgba {
  at = pixel.position_2d()
  match @kind {
    :bubble => @bubble_color(at - @from, sky)
    :house => house_color(at - @from, sky)
    :ring =>
      white.with_alpha(sky.coverage(abs((at - @from).length() - ring_radius) - sky.pixel) * 0.9)
    :trail => @trail_color(at, sky)
    :thread => white.with_alpha(sky.coverage(abs(@along_and_across(at).y) - sky.pixel * 0.4) * 0.2)
  }
}

// It fills like a clock's face.
fn Symbol.bubble_color(self, offset: Vec2, sky: Sky) -> Rgba {
  outside = offset.length() - unit(sky)
  turn = fract(offset.x.atan2(0.00001 - offset.y) / tau)
  face = orange.mix(leaf, step(turn, @ripeness))
  rim = white.mix(ink, 1 - sky.coverage(outside))
  rim.mix(face, sky.coverage(outside + unit(sky) * 0.27))
    .with_alpha(sky.coverage(outside - sky.pixel * 0.6))
}

// A square with a roof on it.
fn house_color(offset: Vec2, sky: Sky) -> Rgba {
  (x, y) = (abs(offset.x) / unit(sky), offset.y / unit(sky))
  walls = max(x - 0.8, abs(y - 0.3) - 0.7)
  roof = max((x - y - 1.25) * 0.7, y - 0.05)
  outside = min(walls, roof) * unit(sky)
  rim = white.mix(ink, 1 - sky.coverage(outside))
  rim.mix(sky_blue, sky.coverage(outside + unit(sky) * 0.2))
    .with_alpha(sky.coverage(outside - sky.pixel * 0.6))
}

// The dots march toward a circle at the journey's end.
fn Symbol.trail_color(self, at: Vec2, sky: Sky) -> Rgba {
  (place, gap) = (@along_and_across(at), unit(sky) * 2.6)
  dot = vec2(modulo(place.x + sky.time * 1.2, gap) - gap / 2, place.y).length() - unit(sky) * 0.36
  circle = abs((at - @to).length() - unit(sky) * 1.6) - unit(sky) * 0.16
  is_on_the_way = unit(sky) * 2 < place.x < (@to - @from).length()
  outside = if is_on_the_way { min(dot, circle) } else { circle }
  ink.mix(white, sky.coverage(outside)).with_alpha(sky.coverage(outside - sky.pixel * 0.8) * 0.9)
}

// A place, measured back along the line from its end, and out to one side.
fn Symbol.along_and_across(self, at: Vec2) -> Vec2 {
  back = (@from - @to).normalize_or_zero()
  vec2((at - @to).dot(back), (at - @to).cross(back))
}
