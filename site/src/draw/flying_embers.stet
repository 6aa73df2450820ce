// An ember in the air, which is drawn as a bright point with a short tail.
import graphics { Fragment }
import shading { Quad, Rgba, Vec2, rgb, smoothstep, vec2 }
import ./shapes { limb }
import ./sky { Sky }
import ../plain/clock
import ../plain/embers { Ember, flight_ticks }
import ../plain/terrain

// An ember's arc rises this many cells above the ground.
const arc_height: F32 = 3

// The tail reaches back over this share of the flight.
const tail_share: F32 = 0.16

const heart = rgb(1, 0.97, 0.75)
const glow = rgb(1, 0.3, 0.01)
const rim = rgb(0.22, 0.015, 0.003)

pub data FlyingEmber { head: Vec2, tail: Vec2 }

// `ahead` is how many seconds have passed since that tick.
pub fn FlyingEmber.of(ember: Ember, tick: Size, ahead: F32) -> FlyingEmber {
  share = (clock.seconds(tick - ember.thrown_at) + ahead) / clock.seconds(flight_ticks)
  FlyingEmber { head: along_arc(ember, share), tail: along_arc(ember, max(share - tail_share, 0)) }
}

fn along_arc(ember: Ember, share: F32) -> Vec2 {
  terrain.center_of(ember.from)
    + ember.flight() * share
    - vec2(0, arc_height * 4 * share * (1 - share))
}

// It's a few pixels wide however far off the view is.
fn radius(sky: Sky) -> F32 { 0.25 + sky.pixel * 2 }

pub fn FlyingEmber.quad(self, sky: Sky) -> Quad {
  Quad.square(@head, (@tail - @head).length() + radius(sky) * 2)
}

// It makes its own light, and has a dark rim so that it shows against gold grass and flames.
pub fn FlyingEmber.color_at(self, pixel: Fragment, sky: Sky) -> Rgba {
  (at, size) = (pixel.position_2d(), radius(sky))
  outside = limb(at, @head, @tail, size, 0)
  color = glow.mix(heart, smoothstep(size * 0.85, size * 0.5, (at - @head).length()))
  rim.mix(color, sky.coverage(outside)).with_alpha(smoothstep(size * 0.7, size * 0.1, outside))
}

test "an ember arcs from its flame to where it lands" {
  from = terrain.cell_under(vec2(30, 30))
  ember = Ember { from, across: 4, down: -1, burn: 0, thrown_at: 100 }
  expect FlyingEmber.of(ember, 100, 0).head == vec2(30.5, 30.5)
  expect (FlyingEmber.of(ember, 110, 0.025).head - vec2(32.5, 27)).length() < 0.01
  expect (FlyingEmber.of(ember, 120, 0.05).head - vec2(34.5, 29.5)).length() < 0.01
}
