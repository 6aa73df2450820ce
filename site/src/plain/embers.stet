// The embers that flames throw downwind. rules/fire.stet decides whether one can catch.
import random { Rng }
import shading { Vec2, vec2 }
import ./clock
import ../rules/fire { BurnId }
import ../rules/grid { Cell }

// That's about a second, and a whole number of a fire's rounds.
pub const flight_ticks = 21

const throwing_seconds = 20

// For each flame, in each round.
const throwing_chance = 0.0035

type Offset = Int where -5 <= it <= 5

// It comes down in the middle of the cell that's `across` and `down` from its flame.
pub data Ember { from: Cell, across: Offset, down: Offset, burn: BurnId, thrown_at: Size }

// The ember that a flame throws in one round, if any. `age` is its burn's, in ticks.
pub fn throw(from: Cell, burn: BurnId, age: Int, tick: Size, edit rng: Rng) -> Ember? {
  claim if result is some(ember) {
    age < 20 * 20 and ember.from == from and ember.burn == burn and ember.thrown_at == tick
  }

  spec wind = clock.wind(clock.seconds(tick)).normalize_or_zero()
  claim if result is some(ember) {
    3 <= ember.flight().dot(wind) <= 5 and ember.flight().dot(vec2(wind.y, -wind.x)).abs() <= 1
  }

  if age >= throwing_seconds * clock.ticks_per_second or not rng.chance(throwing_chance) {
    return none
  }

  downwind = clock.wind(clock.seconds(tick)).normalize_or_zero()
  around = List.filled_by(11 * 11, k => Ember {
    from,
    across: k % 11 - 5,
    down: k / 11 - 5,
    burn,
    thrown_at: tick,
  })

  rng.choice(around.filter(ember => {
    flight = ember.flight()
    3 <= flight.dot(downwind) <= 5 and flight.dot(vec2(downwind.y, -downwind.x)).abs() <= 1
  }))
}

// The way over the ground from its flame to where it comes down.
pub fn Ember.flight(self) -> Vec2 { vec2(F32(@across), F32(@down)) }

// Returns none if it comes down off the plain.
pub fn Ember.landing(self) -> Cell? {
  grid.cell_at(grid.column(@from) + @across, grid.row(@from) + @down)
}

pub fn Ember.has_landed(self, tick: Size) -> Bool {
  claim result == (tick >= @thrown_at + 21)

  tick - @thrown_at >= flight_ticks
}
