// Everything that happens on the plain. It has no GPU and no page in it, so tests can run it.
import ./clock
import ./land { Land }

pub type World { pub readonly land: Land, pub readonly tick: Size = 0 }

pub fn World.new() -> World { World { land: Land() } }

pub fn World.time(self) -> F32 { clock.seconds(@tick) }

pub fn World.step(edit self) {
  @tick += 1
  @land.step(@tick)
}
