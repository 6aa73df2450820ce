// Everything that happens on the plain. It has no GPU and no page in it, so tests can run it.
import random { Rng }
import shading { Vec2 }
import ./clock
import ./grazing { can_reach }
import ./herds { Founders, Herds }
import ./kites { Kite }
import ./land { Land }
import ./smoke { Puff }
import ./weather { Weather }
import ./wildfire { Kindling, Wildfire }
import ../rules/grid { cell_count }

pub type World {
  pub readonly land: Land,
  pub readonly herds: Herds,
  pub readonly wildfire: Wildfire = Wildfire(),
  pub readonly weather: Weather = Weather(),
  pub readonly puffs: List<Puff> = [],
  pub readonly flock: List<Kite> = kites.flock(),
  pub readonly tick: Size = 0,
  pub has_lightning: Bool = true,
  rng: Rng,
}

pub fn World.new(seed: Int, founders: [Founders]) -> World {
  var land = Land(), rng = random.new(seed)
  herds = Herds(founders, edit land, edit rng)
  World { land, herds, rng }
}

pub fn World.time(self) -> F32 { clock.seconds(@tick) }

pub fn World.set_fire(edit self, at: Vec2) -> Kindling { @wildfire.kindle(@land, at, @tick) }

pub fn World.bring_rain(edit self, at: Vec2) { @weather.bring_rain(at, edit @rng) }

pub fn World.step(edit self) {
  // A cell only loses grass to a flame that's in it, or to an animal that can reach it.
  claim every cell in 0..cell_count {
    if @land.grass.heights[cell] < (old @land).grass.heights[cell] {
      (old @wildfire).fire.is_alight(cell)
        or @wildfire.fire.is_alight(cell)
        or any animal in @herds.animals { can_reach(animal, cell) }
    }
  }

  @tick += 1
  wind = clock.wind(@time())
  if @has_lightning { @weather.brew(@land, @wildfire.alight.size, edit @rng) }

  if @weather.step(edit @land, wind) is some(strike) { _ = @set_fire(strike) }

  @land.step(@tick)
  @wildfire.step(edit @land, @tick, edit @rng)
  @herds.step(edit @land, @wildfire, @tick, edit @rng)
  @herds.watch_rain(@weather.clouds)
  smoke.step(edit @puffs, @wildfire.alight, wind, edit @rng)
  for edit kite in @flock { kite.step(@wildfire.alight) }
}
