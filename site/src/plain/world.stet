// Everything that happens on the plain. It has no GPU and no page in it, so tests can run it.
import random { Rng }
import shading { Vec2 }
import ./clock
import ./founding { Founders }
import ./grazing { can_reach }
import ./herds { Herds, homes_where_it_ate }
import ./kites { Kite }
import ./land { Land }
import ./matches { Matchbox }
import ./rain { sees_rain_on }
import ./smoke { Puff }
import ./stroke { Stroke }
import ./terrain
import ./weather { Weather }
import ./wildfire { Kindling, Wildfire, is_spot_fire, is_within }
import ../rules/firebreak { is_confined, is_ringed, stays_ringed }
import ../rules/grid { are_within, cell_count, share_a_side }

pub type World {
  pub readonly land: Land,
  pub readonly herds: Herds,
  pub readonly wildfire: Wildfire = Wildfire(),
  pub readonly weather: Weather = Weather(),
  pub readonly matchbox: Matchbox = Matchbox(),
  pub readonly puffs: List<Puff> = [],
  pub readonly flock: List<Kite> = kites.flock(),
  pub readonly tick: Size = 0,
  pub has_lightning: Bool = true,
  rng: Rng,
}
  // No smoke is remembered from the future, which the rules for weighing a burn couldn't handle.
  claim every mind in @herds.minds.all {
    every _, seen in mind.sightings { seen.tick <= @tick }
  }

pub fn World.new(seed: Int, founders: [Founders]) -> World {
  var land = Land(), rng = random.new(seed)
  herds = Herds(founders, edit land, edit rng)
  World { land, herds, rng }
}

pub fn World.time(self) -> F32 { clock.seconds(@tick) }

pub fn World.set_fire(edit self, at: Vec2) -> Kindling {
  claim identical(self, World { ..old self, wildfire: @wildfire })
  claim every inside: List<Bool> {
    if is_ringed(@land.grass, inside)
        and is_confined(old @wildfire.fire, inside)
        and inside[terrain.cell_under(at)] {
      is_confined(@wildfire.fire, inside)
    }
  }

  @wildfire.kindle(@land, at, @tick)
}

pub fn World.bring_rain(edit self, at: Vec2) {
  claim identical(self, World { ..old self, weather: @weather, rng: @rng })
  claim terrain.is_on_plain(at) or identical(self, old self)

  if terrain.is_on_plain(at) { @weather.bring_rain(at, edit @rng) }
}

pub type Torching = tried(Kindling) | no_match | out_of_reach

// This is the viewer's only way to start a fire.
pub fn World.apply_torch(edit self, edit stroke: Stroke, at: Vec2) -> Torching {
  claim identical(self, World { ..old self, wildfire: @wildfire, matchbox: @matchbox })

  // A stroke catches when it first lights a cell. That costs one match, and nothing else costs any.
  claim stroke.has_caught()
    == (old stroke.has_caught() or any cell in 0..cell_count {
      @wildfire.fire.is_alight(cell) and not (old @wildfire).fire.is_alight(cell)
    })

  claim @matchbox.saved
    == old @matchbox.saved
      - (if stroke.has_caught() and not old stroke.has_caught() { 400 } else { 0 })

  // It does nothing without a match, off the plain, or once it has gone 20 cells since it caught.
  // Otherwise it lights dry fuel.
  spec has_match = old stroke.has_caught() or old @matchbox.count() > 0
  spec touched = terrain.cell_under(at)
  claim if not has_match or not terrain.is_on_plain(at) or stroke.length >= 20 {
    identical(self, old self)
  } else if @land.grass.heights[touched] >= 32 and @land.soil[touched].wet <= 0.5 {
    @wildfire.fire.is_alight(touched)
  }

  stroke.move_to(at)
  if stroke.is_spent() or not terrain.is_on_plain(at) { return :out_of_reach }
  if stroke.has_caught() { return :tried(@set_fire(at)) }
  if @matchbox.count() == 0 { return :no_match }

  flames = @wildfire.alight.size
  kindling = @set_fire(at)
  if @wildfire.alight.size > flames {
    @matchbox.spend()
    stroke.catch_at(at)
  }

  :tried(kindling)
}

pub fn World.touch_torch(edit self, at: Vec2) -> Torching {
  var stroke = Stroke()
  @apply_torch(edit stroke, at)
}

// Returns whether any of it went unlit for want of a match.
pub fn World.drag_torch(edit self, edit stroke: Stroke, from: Vec2, to: Vec2) -> Bool {
  var wants_match = false
  for at in terrain.places_along(from, to) {
    if @apply_torch(edit stroke, at) == :no_match { wants_match = true }
  }

  wants_match
}

pub fn World.drag_shower(edit self, from: Vec2, to: Vec2) {
  for at in terrain.places_along(from, to) { @bring_rain(at) }
}

pub fn World.step(edit self) {
  // A cell only loses grass to a flame that's in it, or to an animal that can reach it.
  claim every cell in 0..cell_count {
    if @land.grass.heights[cell] < (old @land).grass.heights[cell] {
      (old @wildfire).fire.is_alight(cell)
        or @wildfire.fire.is_alight(cell)
        or any animal in @herds.animals { can_reach(animal, cell) }
    }
  }

  // A fire stays inside any ring of short grass, embers and all, unless a bolt strikes outside. The
  // ring needs a unit to spare, since the grass grows before the sparks fly.
  claim every inside: List<Bool> {
    if stays_ringed(old @land.grass, inside, 1)
        and is_within(old @wildfire, inside)
        and every cloud in old @weather.clouds {
          not cloud.is_about_to_strike() or inside[terrain.cell_under(cloud.at)]
        } {
      is_within(@wildfire, inside)
    }
  }

  // With lightning off, no fire starts by itself: each new flame is beside one that was there, or
  // is where an ember has come down.
  claim every cell in 0..cell_count {
    if not old @has_lightning and @wildfire.fire.is_alight(cell) {
      is_spot_fire(cell, @wildfire.fire, old @wildfire.embers, @tick) or any from in 0..cell_count {
        (old @wildfire).fire.is_alight(from) and (from == cell or share_a_side(from, cell))
      }
    }
  }

  // Each new ember is thrown by a flame that was there, unless a bolt has only just lit it.
  claim every ember in @wildfire.embers {
    (old @wildfire).embers.has(ember)
      or (old @wildfire).fire.flames[ember.from] == some(ember.burn)
      or (old @has_lightning and any cloud in old @weather.clouds { cloud.is_about_to_strike() })
  }

  // An animal only learns of a burn from a flame that's within 44 cells of where it's standing. It
  // learns of rain on it from each shower that it can see there, and in no other way.
  claim every who, mind in @herds.minds.all {
    every burn, seen in mind.sightings {
      known = (old @herds).minds.all[who].sightings.get(burn)
      is_known = known is some(before) and before.place == seen.place and before.tick == seen.tick
      is_new = seen.tick == @tick
        and @wildfire.fire.flames[seen.place] == burn
        and are_within((old @herds).animals[who].cell(), seen.place, 44)
      sees_rain = any cloud in old @weather.clouds {
        sees_rain_on(burn, seen.place, @herds.animals[who], cloud, @wildfire.fire)
      }

      (is_known or is_new)
        and if seen.was_rained_on { sees_rain or known == seen } else { not sees_rain }
    }
  }

  // Only a bite makes old lawn or gives it more time, and it only ends when its time runs out.
  claim every cell in 0..cell_count {
    is_bitten = @land.grass.ticks_left(cell) == 180 * 20
      and any animal in @herds.animals { can_reach(animal, cell) }
    (was_old, had) = ((old @land).grass.is_old_lawn(cell), (old @land).grass.ticks_left(cell))
    if @land.grass.is_old_lawn(cell) {
      is_bitten or (was_old and @land.grass.ticks_left(cell) == had - 1)
    } else {
      not was_old or had == 1
    }
  }

  // Old lawn doesn't catch fire.
  claim every cell in 0..cell_count {
    if (old @land).grass.is_old_lawn(cell) and (old @land).grass.ticks_left(cell) > 1 {
      (old @wildfire).fire.is_alight(cell) or not @wildfire.fire.is_alight(cell)
    }
  }

  claim every who in 0..@herds.animals.size {
    homes_where_it_ate(@herds, old @herds, who, @land.grass)
  }

  // Each tick brings the next match one tick nearer.
  claim @tick == old @tick + 1 and @matchbox.saved == min(old @matchbox.saved + 1, 3 * 400)

  @tick += 1
  @matchbox.step()
  wind = clock.wind(@time())

  // This tick's rain falls where the clouds are now, before they drift.
  clouds = @weather.clouds
  if @has_lightning {
    @weather.brew(@land, @wildfire.alight.size, edit @rng)
  } else {
    @weather.call_off_storms()
  }

  if @weather.step(edit @land, wind) is some(strike) { _ = @set_fire(strike) }

  @land.step(@tick)
  @wildfire.step(edit @land, @tick, edit @rng)
  @herds.step(edit @land, @wildfire, @tick, edit @rng)
  @herds.look_for_rain(clouds, @wildfire.fire)
  smoke.step(edit @puffs, @wildfire.alight, wind, edit @rng)
  for edit kite in @flock { kite.step(@wildfire.alight) }
}
