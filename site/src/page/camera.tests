import random
import test_tabs { BrowserTab, css }
import ../hand { click_pixel, click_place, drag_finger, pinch, press_keys, touch_pixel }
import ../helpers {
  color_at, colors_around, draw, goes_on_like, is_black, is_green, matches_left, open_plain,
}
import ../plain/opening

with test_tabs

test "zooming in magnifies the plain, and a touch still lands on the place that's shown" {
  set_time_limit(8m)
  tab = open_plain()
  tab.click("Zoom in")
  draw(tab)

  // At twice the size, the lawn at (72, 52) is twice as far from the middle, and the
  // waterhole is out of sight.
  lawn = vec2(64, 40) + vec2(8, 12) * 2
  expect colors_around(tab, lawn).count(is_green) > 12
  expect color_at(tab, vec2(25, 56)).b < color_at(tab, vec2(25, 56)).r

  // Without the zoom, this would be gold grass. With it, it's the river.
  click_place(tab, vec2(64, 40) + vec2(22.3, -2) * 2)
  expect tab.has_text(css(".toasts"), "There's too little fuel there.")
}

// Where a place is drawn when all of the plain is in the middle of the window.
fn pixel_in_whole(tab: BrowserTab, place: Vec2) -> (F64, F64) {
  window = tab.bounding_box(css("canvas"))
  cell_pixels = min(window.width / 128.0, window.height / 80.0)
  (
    window.width / 2.0 + F64(place.x - 64) * cell_pixels,
    window.height / 2.0 + F64(place.y - 40) * cell_pixels,
  )
}

fn touch_in_whole(tab: BrowserTab, place: Vec2) {
  (x, y) = pixel_in_whole(tab, place)
  touch_pixel(tab, vec2(F32(x), F32(y)))
}

fn pinch_far_out(tab: BrowserTab) {
  window = tab.bounding_box(css("canvas"))
  still = vec2(F32(window.width * 0.7 - 40.0), F32(window.height * 0.3))
  for _ in 0..2 {
    pinch(tab, [still, still + vec2(100, 0)], [still, still + vec2(10, 0)])
  }
}

test "a wide window and a phone can both show all, and a touch on the margin does nothing" {
  set_time_limit(8m)
  (size, margin) = each(((1440, 640), vec2(131, 40)), ((390, 800), vec2(60, -3)))
  var tab = open_plain(seed: 7, size: size), twin = opening.world(7)
  if size.0 > 700 { tab.click("Show all") } else { pinch_far_out(tab) }
  draw(tab)
  for corner in [vec2(0.7, 0.7), vec2(127.3, 0.7), vec2(0.7, 79.3), vec2(127.3, 79.3)] {
    (x, y) = pixel_in_whole(tab, corner)
    color = tab.color_at(css("canvas"), x, y)
    expect color.r > color.g > color.b + 40
  }

  for tool in ["Rain", "Fire"] {
    tab.click(tool)
    touch_in_whole(tab, margin)
    (x, y) = pixel_in_whole(tab, margin)
    start = vec2(F32(x), F32(y))
    drag_finger(tab, [start, start + vec2(30, -30)])
  }

  expect matches_left(tab) == 3 and tab.count(css(".toast")) == 0
  touch_in_whole(tab, vec2(60.5, 38.5))
  expect matches_left(tab) == 2 and twin.set_fire(vec2(60.5, 38.5)) == :caught
  if size.0 <= 700 { tab.click(css("summary")) }
  expect goes_on_like(tab, twin)
}

// The picture has grass just inside each corner of the centered plain, and none just outside it.
fn expect_whole_plain(tab: BrowserTab) {
  draw(tab)
  window = tab.bounding_box(css("canvas"))
  for (right, below) in [(0, 0), (1, 0), (0, 1), (1, 1)] {
    (x, y) = pixel_in_whole(tab, terrain.size * vec2(F32(right), F32(below)))
    (dx, dy) = (F64(right * 4 - 2), F64(below * 4 - 2))
    expect not is_black(tab.color_at(css("canvas"), x - dx, y - dy))
    for (out_x, out_y) in [(x + dx, y - dy), (x - dx, y + dy)] {
      if 0.0 <= out_x < window.width and 0.0 <= out_y < window.height {
        expect is_black(tab.color_at(css("canvas"), out_x, out_y))
      }
    }
  }
}

fn expect_no_margin(tab: BrowserTab) {
  draw(tab)
  window = tab.bounding_box(css("canvas"))
  for x in [0.0, window.width - 1.0] {
    for y in [0.0, window.height - 1.0] { expect not is_black(tab.color_at(css("canvas"), x, y)) }
  }
}

type WayOut = show_all | zoom_out | zero | minus | wheel | pinch

test "in any window the plain fills it at first, and every way out reaches the whole plain" {
  set_time_limit(15m)
  is_tall = each(false, true)
  var tab = open_plain(seed: 7), rng = random.new(if is_tall { 1 } else { 2 })
  for k, way in WayOut.all {
    // Only a window that's over 700 pixels wide has the buttons.
    width = if k < 2 { 701 + rng.below(100) } else { 320 + rng.below(480) }
    tab.resize(
      width,
      if is_tall { width + rng.below(200) } else { 190 + rng.below(width / 2 - 150) },
    )
    if k == 0 { expect_no_margin(tab) }

    tab.focus(css("canvas"))
    press_keys(tab, "+", 1 + rng.below(5))
    press_keys(tab, ["left", "right", "up", "down"][rng.below(4)], rng.below(12))
    match way {
      :show_all => tab.click("Show all")
      :zoom_out => while tab.is_enabled("Zoom out") { tab.click("Zoom out") }
      :zero => tab.press("0")
      :minus => press_keys(tab, "-", 12)
      :wheel => for _ in 0..12 { tab.scroll_by(css("canvas"), 0.0, 400.0) }
      :pinch => pinch_far_out(tab)
    }

    expect_whole_plain(tab)
    if k < 2 {
      expect tab.is_disabled("Show all") and tab.is_disabled("Zoom out")
    }
  }

  // It's still all there if the phone is turned.
  tab.resize(300, 700)
  expect_whole_plain(tab)
}

// At this size, the sums put the plain's left edge a hair inside the window.
test "a touch on the window's very edge is on the plain, when that fills it" {
  set_time_limit(8m)
  tab = open_plain(seed: 7, size: (1920, 652))
  click_pixel(tab, vec2(0, 500))
  expect matches_left(tab) == 2
}
