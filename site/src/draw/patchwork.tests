// How much of its look an old lawn has, so many seconds after its last bite.
fn look_after(seconds: Size) -> Int {
  var grass = Grass.bare()
  grass.found_old_lawn(0)
  for _ in 0..seconds * clock.ticks_per_second { grass.pass_tick() }
  (freshness(grass, 0) * 100).round().to_int_clamped(0, 100)
}

test look_after {
  0   => 100
  120 => 100
  150 => 50
  177 => 5
  180 => 0
}

test "short grass that isn't old yet has none of that look" {
  var grass = Grass.bare()
  grass.grow(0, 31)
  expect grass.graze(0, 25) == 25 and freshness(grass, 0) == 0
}
