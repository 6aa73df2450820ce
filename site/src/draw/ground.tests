import ../plain/clock

type Tall = Int where 42 <= it <= 100
type Short = Int where 5 <= it <= 22

// Grass as it's lit at a place and a time, even under a high cloud.
fn lit(patch: Patch, place: (u8, u8), time: F32) -> Rgb {
  (at, sky) = (vec2(F32(place.0), F32(place.1)) / 255 * terrain.size, Sky(time, 0.1))
  sky.shade(grass_color(patch, at), 0) * sky.dapple(at)
}

test "at any hour, fuel is gold and a lawn is green, and both are dim at night" (
  tall: Tall,
  short: Short,
  place: (u8, u8),
) {
  (fuel, cropped) = (Patch { height: F32(tall), gold: 1 }, Patch { height: F32(short), green: 1 })
  for second in 0..180 {
    time = F32(second)
    (gold, green) = (lit(fuel, place, time), lit(cropped, place, time))
    expect gold.r > gold.g > gold.b * 1.5 and green.g > green.b * 1.5

    // A sunset may redden the yellower lawns.
    if 40 < time < 104 or clock.darkness(time) > 0.5 { expect green.g > green.r }
    if clock.darkness(time) == 1 {
      expect gold.g < lit(fuel, place, 72).g / 3 and green.g < lit(cropped, place, 72).g / 3
    }
  }
}
