import shading { vec2 }
import test_tabs { BrowserTab, css, open_tab }
import ./hand { click_pixel, watch_gazelle }
import ./helpers {
  colors_around, draw, figures, matches_left, open_desktop, open_plain, play, wait_cheaply,
}

with test_tabs

test "hurrying brings the night four times as fast, and a lost GPU loses nothing" {
  set_time_limit(8m)
  tab = open_plain()
  tab.click("Hurry")
  play(tab, 31s)
  ledger = figures(tab, ".ledger")
  tab.lose_gpu(missing_for: 1s)
  wait_cheaply(tab, 5s)
  draw(tab)
  expect figures(tab, ".ledger") == ledger
  expect colors_around(tab, vec2(60, 4), gap: 1.5).count(color => 20 < color.b < color.r < 125) > 12
}

// Whether the page grows while two fingers spread far apart from a point of the target.
fn is_enlarged_by_pinch(tab: BrowserTab, target: Str, x: F64, y: F64) -> Bool {
  (toolbar, corner) = (tab.bounding_box(css(".toolbar")), tab.bounding_box(target))
  tab.finger_down(target, x - 8.0, y)
  tab.finger_down(target, x + 8.0, y, finger: 2)
  tab.finger_move(target, 5.0 - corner.x, 300.0 - corner.y)
  tab.finger_move(target, 700.0 - corner.x, 300.0 - corner.y, finger: 2)
  is_enlarged = tab.bounding_box(css(".toolbar")) != toolbar
  tab.finger_up(2)
  tab.finger_up()
  is_enlarged
}

test "only a pinch inside the help enlarges the page" {
  set_time_limit(8m)
  tab = open_plain(size: (768, 480), has_touch_screen: true)
  watch_gazelle(tab)
  tab.click("Fire")
  for part in [
    ".tally summary",
    ".ledger",
    ".toolbar",
    ".zoom > *",
    ".animal-card button",
    ".animal-card",
  ] {
    box = tab.bounding_box(css(part))
    expect not is_enlarged_by_pinch(tab, css(part), box.width / 2.0, box.height / 2.0)
  }

  expect not is_enlarged_by_pinch(tab, css("canvas"), 380.0, 300.0)
  expect tab.count(css(".animal-card")) == 1 and matches_left(tab) == 3

  // The first of these is on the backdrop beside it.
  tab.press("?")
  expect not is_enlarged_by_pinch(tab, css("dialog"), -40.0, 100.0)
  expect is_enlarged_by_pinch(tab, css("dialog"), 100.0, 100.0)
}

test "a browser with no GPU is told why there's nothing to see" {
  set_time_limit(2m)
  expect open_tab("/").is_visible("This page needs WebGPU.")
}

test "the example in README.md works as shown" {
  set_time_limit(8m)
  tab = open_desktop()
  tab.click("Watch")
  click_pixel(tab, vec2(653, 461))
  expect tab.texts(css(".animal-card h2")) == ["Gazelle"]
  expect tab.texts(css(".animal-card p"))[0]
    == "It saw smoke 26 s ago. It won't lead the way for another 6 s."

  tab.click("Rain")
  click_pixel(tab, vec2(515, 235))
  play(tab, 200ms)
  expect tab.texts(css(".animal-card p"))[0]
    == "It saw smoke 26 s ago, and then rain. The shoots should be up, and it's tempted."
}
