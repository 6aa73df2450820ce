import ./clock
import ../rules/fire { least_fuel }

const home: Vec2 = vec2(50, 30)

// A plain with some herds on it, and no weather.
data Pasture { land: Land, wildfire: Wildfire, herds: Herds, rng: Rng, tick: Size = 0 }

fn Pasture.new(founders: [Founders]) -> Pasture {
  var land = Land(), rng = random.new(1)
  herds = Herds(founders, edit land, edit rng)
  Pasture { land, wildfire: Wildfire(), herds, rng }
}

fn Pasture.step(edit self) {
  @tick += 1
  @land.step(@tick)
  @wildfire.step(edit @land, @tick, edit @rng)
  @herds.step(edit @land, @wildfire, @tick, edit @rng)
}

fn Pasture.run(edit self, seconds: Size) {
  for _ in 0..seconds * clock.ticks_per_second { @step() }
}

// How many of the hundred cells around `home` are too short to burn.
fn Pasture.lawn_size(self) -> Int {
  List
    .filled_by(100, k => terrain.cell_under(home + vec2(F32(k % 10 - 5), F32(k / 10 - 5))))
    .count(cell => @land.grass.heights[cell] < least_fuel)
}

fn one_herd() -> Pasture { Pasture([Founders { species: :impala, count: 20, home }]) }

test "a herd stays together and keeps its lawn too short to burn" {
  var pasture = one_herd()
  pasture.run(180)
  expect pasture.lawn_size() > 90
  expect pasture.herds.animals.all(animal => animal.distance_to(home) < 18)
}

test "a lawn that nobody keeps grows tall enough to burn" {
  var pasture = one_herd()
  pasture.herds = Pasture([]).herds
  pasture.run(90)
  expect pasture.lawn_size() == 0
}

test "an animal runs from flames" {
  var pasture = one_herd()
  flames = vec2(20, 20)
  pasture.herds.animals[0] = Animal(flames + vec2(-2, 0), 0.5)
  expect pasture.wildfire.kindle(pasture.land, flames, 0) == :caught
  pasture.run(2)
  expect pasture.herds.animals[0].at.x < flames.x - 6
}
