import random
import test_tabs { css }
import ../hand { press_keys, watch_gazelle }
import ../helpers { goes_on_like, middle_of, open_plain }
import ../plain/opening

with test_tabs

test "the keyboard can set a fire in the corner of the plain, and the help says how" {
  set_time_limit(8m)
  var tab = open_plain(), twin = opening.world(1)
  tab.focus(css("canvas"))
  press_keys(tab, "+", 3)
  press_keys(tab, "right", 30)
  press_keys(tab, "up", 30)
  tab.press("enter")
  expect twin.set_fire(vec2(127.5, 0.5)) == :caught
  expect goes_on_like(tab, twin)

  tab.press("?")
  expect tab.has_text(css("dialog"), "arrow keys") and tab.has_text(css("dialog"), "Enter")
}

test "the arrow keys let a watched animal go, as a drag does, and the zoom keys don't" {
  set_time_limit(8m)
  tab = open_plain()
  watch_gazelle(tab)
  tab.focus(css("canvas"))
  tab.press("+")
  expect tab.count(css(".animal-card")) == 1
  tab.press("left")
  expect tab.count(css(".animal-card")) == 0
}

// An arrow moves the mark by a tenth of the view, as far as the middle of the outermost cells.
const arrows: List<(Text, Vec2)> = [
  ("left", vec2(-12.8, 0)),
  ("right", vec2(12.8, 0)),
  ("up", vec2(0, -8)),
  ("down", vec2(0, 8)),
]

// The pixel that a place is drawn at, when the view is centered on it as nearly as it can be.
fn pixel_when_centered(place: Vec2, scale: F32) -> Vec2 {
  half = terrain.size / 2 / scale
  (place - place.max(half).min(terrain.size - half) + half) * scale * 6
}

test "at any zoom, the arrows take a mark all over the plain, and Enter acts where it is" {
  set_time_limit(8m)
  (zooms, scale) = each((0, 1), (1, 2), (2, 4))

  // There are only three matches, so it takes three visits to try all nine stops.
  visit = each(0..3)
  var tab = open_plain(), twin = opening.world(1), rng = random.new(zooms), place = terrain.size / 2
  tab.focus(css("canvas"))
  press_keys(tab, "+", zooms)
  for turn in 0..10 {
    // It first goes into a corner, so that it never stops on the line between two cells.
    (key, step) = arrows[if turn < 2 { turn * 2 + zooms % 2 } else { rng.below(4) }]
    times = if turn < 2 { 5 * scale } else { rng.below(8 * scale) }
    press_keys(tab, key, times)
    place += step * F32(times) / F32(scale)
    place = place.max(vec2(0.5, 0.5)).min(terrain.size - 0.5)
    if turn == 0 { continue }

    box = tab.bounding_box(css(".mark"))
    expect box.width > 10.0
      and (middle_of(box) - pixel_when_centered(place, F32(scale))).length() < 1
    if turn % 3 != visit { continue }
    tab.press("enter")
    _ = twin.set_fire(place)
  }

  expect goes_on_like(tab, twin)
}
