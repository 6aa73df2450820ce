// Everything that happens on the plain. It has no GPU and no page in it, so tests can run it.
import random { Rng }
import shading { Vec2 }
import ./clock
import ./land { Land }
import ./smoke { Puff }
import ./wildfire { Kindling, Wildfire }

pub type World {
  pub readonly land: Land,
  pub readonly wildfire: Wildfire,
  pub readonly puffs: List<Puff> = [],
  pub readonly tick: Size = 0,
  rng: Rng,
}

pub fn World.new(seed: Int) -> World {
  World { land: Land(), wildfire: Wildfire(), rng: random.new(seed) }
}

pub fn World.time(self) -> F32 { clock.seconds(@tick) }

pub fn World.set_fire(edit self, at: Vec2) -> Kindling { @wildfire.kindle(@land, at, @tick) }

pub fn World.step(edit self) {
  @tick += 1
  @land.step(@tick)
  @wildfire.step(edit @land, @tick, edit @rng)
  smoke.step(edit @puffs, @wildfire.alight, clock.wind(@time()), edit @rng)
}
