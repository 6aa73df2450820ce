import random
import ./founding { Founders }
import ./land { Land }

// One animal, which is touched so many cells to the right of its body's middle.
fn picks(species: Species, cells: F32, cell_pixels: F32) -> Bool {
  var land = Land(), rng = random.new(1)
  alone = Herds([Founders { species, count: 1, home: vec2(50, 30) }], edit land, edit rng)
  pick(alone, alone.animals[0].at + vec2(cells, -1.2), cell_pixels) == 0
}

test picks {
  :gazelle, 1.49, 50    => true
  :gazelle, 1.51, 50    => false
  :impala, 1.49, 50     => true
  :impala, 1.51, 50     => false
  :wildebeest, 1.99, 50 => true
  :wildebeest, 2.01, 50 => false
  :gazelle, 2.49, 8     => true
  :gazelle, 2.51, 8     => false
  :gazelle, 3.99, 3     => true
  :gazelle, 4.01, 3     => false
}
