import shading { Vec2, vec2 }
import test_tabs { BoundingBox, BrowserTab, css, wait }
import ../helpers { draw, open_plain }
import ../plain/opening
import ../plain/terrain

with test_tabs

// The box around the ring on a watched animal, once the view is as nearly centered on it as it can
// be.
fn ring_box(feet: Vec2, window: Vec2, cell_pixels: F32) -> BoundingBox {
  half = (window / 2 / cell_pixels).min(terrain.size / 2)
  middle = feet.max(half).min(terrain.size - half)
  corner = (feet - vec2(2.3, 3.4) - middle) * cell_pixels + window / 2
  size = F64(cell_pixels) * 4.6
  BoundingBox { x: F64(corner.x), y: F64(corner.y), width: size, height: size }
}

fn tap_pixel(tab: BrowserTab, pixel: Vec2) {
  tab.finger_down(css("canvas"), F64(pixel.x), F64(pixel.y))
  tab.finger_up()
}

test "on a phone, the card keeps off a gazelle and an impala near the bottom of the plain" {
  set_time_limit(8m)
  (tab, twin) = (open_plain(seed: 7, size: (390, 800)), opening.world(7))
  tab.click("Watch")

  // The second is at (16, 66), once the view has been dragged to the plain's left edge.
  for (pixel, left_edge, name) in [
    (vec2(260, 590), 44.5, "Gazelle"), (vec2(160, 660), 0.0, "Impala"),
  ] {
    tap_pixel(tab, pixel)
    wait(2s)
    who = twin.herds.animal_near(pixel / 10 + vec2(F32(left_edge), 1.2))
      else panic("nobody's there")
    ring = ring_box(twin.herds.animals[who].at, vec2(390, 800), 10)
    expect tab.texts(css(".story h2")) == [name]
    expect not tab.bounding_box(css(".story")).overlaps(ring)
    draw(tab)
    expect tab.color_at(css("canvas"), ring.x + ring.width / 2.0, ring.y).b > 200

    for _ in 0..2 {
      tab.finger_down(css("canvas"), 20.0, 400.0)
      tab.finger_move(css("canvas"), 380.0, 400.0)
      tab.finger_up()
    }
  }
}
