const home: Vec2 = vec2(50.5, 30.5)

// The height of the grass, and how much ash it's growing from.
table Food      | height: Int | ash: F32 {
  bare          | 6           | 0
  straw         | 100         | 0
  lawn          | 31          | 0
  old_lawn      | 31          | 0
  fading_shoots | 31          | 0.25
  shoots        | 31          | 1
}

// A plain that has one food in the cells that are east of `border`, and another in the rest.
fn land_of(west: Food, east: Food, border: F32) -> Land {
  var land = Land { ..Land(), grass: grass.Grass.bare() }
  for cell in 0..cell_count {
    food = if terrain.center_of(cell).x > border { east } else { west }
    land.grass.grow(cell, food.height)
    land.soil[cell].ash = food.ash
    if food == :old_lawn { land.grass.found_old_lawn(cell) }
  }

  land
}

// An animal's recent sweetness after 40 bites of one food, having begun at 50.
fn sweetness_after_eating(food: Food) -> Int {
  var land = land_of(food, food, 0), animal = Animal(home, 0.5), rng = random.new(1)
  for _ in 0..40 { _ = bite(edit animal, edit land, edit rng) }
  animal.recent_sweetness.to_int_clamped(0, 100)
}

// Forty bites go four fifths of the way. Straw is 10, and a little sweeter once it's cropped.
test sweetness_after_eating {
  :bare     => 50
  :straw    => 19
  :lawn     => 54
  :old_lawn => 59
  :shoots   => 90
}

test "an animal has been eating old lawn once most of its recent bites were" {
  var animal = Animal(home, 0.5), rng = random.new(1)
  for (food, bites, has_been) in [
    (Food.old_lawn, 10, false), (Food.old_lawn, 30, true), (Food.bare, 40, true),
    (Food.lawn, 5, true), (Food.lawn, 15, false),
  ] {
    var land = land_of(food, food, 0)
    for _ in 0..bites { _ = bite(edit animal, edit land, edit rng) }
    expect animal.has_been_eating_old_lawn() == has_been
  }
}

// How many of a hundred animals at home go east of the border when they browse.
fn count_crossing(west: Food, east: Food, border: F32) -> Int {
  land = land_of(west, east, home.x + border)
  var rng = random.new(1), crossing = 0
  for _ in 0..100 {
    var animal = Animal(home, 0.5)
    browse(edit animal, Company {}, land, edit rng)
    expect animal.distance_to(animal.goal) <= 6.001 and animal.speed == amble
    if animal.goal.x > home.x + border { crossing += 1 }
  }

  crossing
}

test "an animal leaves straw for a lawn and a lawn for shoots, and never the other way" {
  expect count_crossing(:straw, :lawn, 0.5) > 90 and count_crossing(:lawn, :straw, 0.5) == 0
  expect count_crossing(:lawn, :shoots, 0.5) > 90 and count_crossing(:shoots, :lawn, 0.5) == 0
}

test "an animal leaves old lawn for shoots, but never for a lawn or the other way" {
  expect count_crossing(:old_lawn, :lawn, 0.5) == 0
  expect count_crossing(:old_lawn, :shoots, 0.5) > 90
  expect count_crossing(:shoots, :old_lawn, 0.5) == 0
  expect count_crossing(:fading_shoots, :old_lawn, 0.5) == 0
}

test "an animal finds shoots within six cells, and no farther" {
  expect count_crossing(:straw, :shoots, 4.5) > 10
  expect count_crossing(:straw, :shoots, 6.5) == 0
}
