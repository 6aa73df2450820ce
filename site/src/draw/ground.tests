import ../plain/clock

type Tall = Int where 42 <= it <= 100
type Short = Int where 5 <= it <= 22

// Grass as it's lit at a place and a time, even under a high cloud.
fn lit(patch: Patch, place: (u8, u8), time: F32) -> Rgb {
  (at, sky) = (vec2(F32(place.0), F32(place.1)) / 255 * terrain.size, Sky(time, 0.1))
  sky.shade(grass_color(patch, at), 0) * sky.dapple(at)
}

test "at any hour, fuel is gold and a lawn is green, and both are dim at night" (
  tall: Tall,
  short: Short,
  place: (u8, u8),
) {
  (fuel, cropped) = (Patch { height: F32(tall), gold: 1 }, Patch { height: F32(short), green: 1 })
  for second in 0..180 {
    time = F32(second)
    (gold, green) = (lit(fuel, place, time), lit(cropped, place, time))
    expect gold.r > gold.g > gold.b * 1.5 and green.g > green.b * 1.5

    // A sunset may redden the yellower lawns.
    if 40 < time < 104 or clock.darkness(time) > 0.5 { expect green.g > green.r }
    if clock.darkness(time) == 1 {
      expect gold.g < lit(fuel, place, 72).g / 3 and green.g < lit(cropped, place, 72).g / 3
    }
  }
}

test "at noon and by moonlight, old lawn is a cooler green than other lawn" (
  short: Short,
  place: (u8, u8),
) {
  cropped = Patch { height: F32(short), green: 1 }
  for time in [F32(72), F32(162)] {
    (young, aged) = (lit(cropped, place, time), lit(Patch { ..cropped, old_lawn: 1 }, place, time))
    expect young.r > young.b and aged.g > aged.b * 1.3 and aged.b > aged.r * 1.5
  }
}

// How much the green changes from place to place, half a cell apart.
fn roughness(old_lawn: F32) -> F32 {
  patch = Patch { height: 14, green: 1, old_lawn }
  greens = List.filled_by(100, k => grass_color(patch, vec2(20 + F32(k) / 2, 30)).g)
  List.filled_by(99, k => (greens[k + 1] - greens[k]).abs()).sum()
}

test "old lawn has a texture that other lawn hasn't, and loses it as it fades" {
  expect roughness(1) > roughness(0.5) * 1.5 and roughness(0.5) > roughness(0) * 3
}
