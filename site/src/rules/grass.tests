const cell = 7

fn wait(edit grass: Grass, ticks: Size) {
  for _ in 0..ticks { grass.pass_tick() }
}

// Short grass that has had this many units eaten from it, one at a time.
fn nibbled(units: Size) -> Grass {
  var grass = Grass.bare()
  grass.grow(cell, 14)
  for _ in 0..units {
    expect grass.graze(cell, 1) == 1
    grass.grow(cell, 1)
  }

  grass
}

test "the 40th unit that's eaten from short grass makes it old lawn" {
  var grass = nibbled(39)
  expect not grass.is_old_lawn(cell) and grass.count(cell) == 39
  _ = grass.graze(cell, 1)
  expect grass.is_old_lawn(cell) and not grass.is_old_lawn(cell + 1)
}

test "grass that reaches 32 needs all 40 again, and a bite from that tall counts for nothing" {
  var grass = nibbled(39)
  grass.grow(cell, 17)
  expect grass.heights[cell] == 31 and grass.count(cell) == 39
  grass.grow(cell, 1)
  expect grass.count(cell) == 0
  grass.grow(cell, 1)
  expect grass.graze(cell, 2) == 2 and grass.heights[cell] == 31 and grass.count(cell) == 0
  expect grass.graze(cell, 2) == 2 and grass.count(cell) == 2
}

test "a cell that becomes old at 28 units stays at 28 until it's bitten" {
  var grass = nibbled(39)
  grass.grow(cell, 15)
  _ = grass.graze(cell, 1)
  grass.grow(cell, 100)
  expect grass.is_old_lawn(cell) and grass.heights[cell] == 28
  _ = grass.graze(cell, 10)
  grass.grow(cell, 100)
  expect grass.heights[cell] == 24
}

test "a count lapses after 180 seconds, and a bite that gets nothing doesn't put that off" {
  var grass = nibbled(each(1, 40))
  _ = grass.graze(cell, 100)
  wait(edit grass, 180 * 20 - 1)
  expect grass.graze(cell, 2) == 0 and grass.count(cell) > 0
  wait(edit grass, 1)
  expect grass.count(cell) == 0
  grass.grow(cell, 10)
  expect grass.graze(cell, 2) == 2 and grass.count(cell) == 2
}

// A season is a spurt of growth and then a bite, so that counts get high enough to matter.
type Happening = season(growth: u8, bite: u8) | rest(seconds: u8) | flame

test "whatever happens to a cell, it agrees with a plain count and a timer" (
  happenings: List<Happening>,
) {
  var grass = nibbled(20), height = 14, count = 20, is_old = false, seconds_unbitten = 0
  for happening in happenings {
    match happening {
      :season(growth, bite) => {
        grass.grow(cell, Int(growth % 28))
        for _ in 0..growth % 28 {
          if height < (if is_old { 24 } else { 100 }) { height += 1 }
          if height == 32 { count = 0 }
        }

        _ = grass.graze(cell, Int(bite % 40))
        eaten = min(Int(bite % 40), max(height - 6, 0))
        if eaten > 0 { seconds_unbitten = 0 }
        if height < 32 { count += eaten }
        if count >= 40 { is_old = true }
        height -= eaten
      }
      :rest(seconds) => {
        wait(edit grass, Int(seconds) * 20)
        seconds_unbitten += seconds
        if seconds_unbitten >= 180 { (count, is_old) = (0, false) }
      }
      :flame => {
        grass.burn(cell, 4)
        height = max(height - 4, 0)
      }
    }

    expect grass.heights[cell] == height and grass.is_old_lawn(cell) == is_old
    expect grass.count(cell) == min(count, 40)
    if is_old {
      expect grass.ticks_left(cell) == (180 - seconds_unbitten) * 20
    }
  }
}
