import shading { vec2 }
import ./opening

fn report_at_opening(x: F32, y: F32) -> Text? { report(opening.world(7), vec2(x, y)) }

test report_at_opening {
  60, 5   => "Fuel."
  27, 57  => "Nothing grows here."
  50, 30  => "Short grass. 40 more units grazed will make it old lawn."
  -0.1, 5 => none
  60, 80  => none
}

test "a flame is burning, however much of its fuel is left" {
  plain = opening.world(7)
  expect plain.wildfire.alight.any(cell => plain.land.grass.heights[cell] < 32)
  expect plain.wildfire.alight.all(cell => report(plain, terrain.center_of(cell)) == "Burning.")
}

test "old lawn gives its seconds rounded up, and short grass the units that it still needs" {
  var plain = opening.world(7), told = Set<Text>()
  for _ in 0..45 * ticks_per_second {
    plain.step()
    for cell in 0..grid.cell_count {
      grass = plain.land.grass
      ticks_unbitten = 180 * 20 - grass.ticks_left(cell)
      is_half_a_minute = grass.is_old_lawn(cell) and 599 <= ticks_unbitten <= 620
      if not is_half_a_minute and grass.count(cell) != 12 { continue }
      words = report(plain, terrain.center_of(cell)) else panic("the cell is on the plain")
      told.add(words)
      if is_half_a_minute {
        seconds = match ticks_unbitten {
          599 => 151
          620 => 149
          else => 150
        }

        expect words == "Old lawn. It lasts another {seconds} s ungrazed."
      } else {
        expect words == "Short grass. 28 more units grazed will make it old lawn."
      }
    }
  }

  expect told.size == 4
}

test "the last unit that short grass needs isn't plural" {
  var plain = opening.world(7)
  loop {
    plain.step()
    cell = List.filled_by(grid.cell_count, k => k).find_where(k => plain.land.grass.count(k) == 39)
      else continue
    expect report(plain, terrain.center_of(cell))
      == "Short grass. 1 more unit grazed will make it old lawn."
    return
  }
}
