import random { Rng }
import test_tabs { BrowserTab, css, wait }
import ../helpers { goes_on_like, matches_left, open_plain, tap }
import ../plain/opening
import ../plain/terrain

with test_tabs

// The middle of a herd of gazelles.
const herd = vec2(72, 56)

fn is_untouched(tab: BrowserTab) -> Bool { goes_on_like(tab, opening.world(1)) }

// Two fingers spread over gold grass. One lifts, and the other slips a little before it does.
fn pinch(tab: BrowserTab) {
  tab.finger_down(css("canvas"), 300.0, 40.0)
  tab.finger_down(css("canvas"), 340.0, 40.0, finger: 2)
  tab.finger_move(css("canvas"), 380.0, 40.0, finger: 2)
  tab.finger_up(2)
  tab.finger_move(css("canvas"), 298.0, 41.0)
  tab.finger_up()
}

test "a pinch goes closer, and its last finger sets no fire" {
  set_time_limit(8m)
  tab = open_plain()
  pinch(tab)
  expect not tab.is_disabled("Zoom out")
  expect is_untouched(tab)
}

test "a pinch goes on watching the animal" {
  set_time_limit(8m)
  tab = open_plain()
  tab.click("Watch")
  tap(tab, herd)
  pinch(tab)
  expect tab.texts(css(".story h2")) == ["Gazelle"]
}

// The plain's cells are ten pixels wide here at first, and the window's left edge is at 44.5.
fn open_phone() -> BrowserTab { open_plain(seed: 7, size: (390, 800)) }

fn tap_pixel(tab: BrowserTab, x: F64, y: F64) {
  tab.finger_down(css("canvas"), x, y)
  tab.finger_up()
}

test "a pinch whose first finger slides before the second lands only zooms" {
  set_time_limit(8m)
  (tab, tool) = (open_phone(), each("Fire", "Rain", "Watch"))
  tab.click("Watch")
  tap_pixel(tab, 260.0, 590.0)
  tab.click(tool)
  tab.finger_down(css("canvas"), 200.0, 340.0)
  tab.finger_move(css("canvas"), 188.0, 340.0)
  wait(34ms)
  tab.finger_down(css("canvas"), 230.0, 340.0, finger: 2)
  tab.finger_move(css("canvas"), 380.0, 340.0, finger: 2)
  tab.finger_move(css("canvas"), 20.0, 340.0)
  wait(300ms)
  tab.finger_up(2)
  tab.finger_up()
  expect matches_left(tab) == 3 and tab.texts(css(".story h2")) == ["Gazelle"]

  // A phone hides the zoom buttons.
  tab.resize(780, 1600)
  expect tab.is_disabled("Zoom in") and goes_on_like(tab, opening.world(7))
}

// Two fingers come down, and then three come, go and move at random until none is left. They keep
// clear of the panels.
fn fumble(tab: BrowserTab, edit rng: Rng) {
  var down = Set<Int>(), step = 0
  while step < 2 or not down.is_empty() {
    finger = if step < 2 { step + 1 } else { rng.below(3) + 1 }
    (x, y) = (240.0 + rng.float() * 230.0, 20.0 + rng.float() * 360.0)
    if down.add(finger) {
      tab.finger_down(css("canvas"), x, y, finger: finger)
    } else if step < 12 and rng.chance(0.5) {
      tab.finger_move(css("canvas"), x, y, finger: finger)
    } else {
      tab.finger_up(finger)
      _ = down.swap_remove(finger)
    }

    step += 1
    if step == 24 {
      tab.cancel_touch()
      return
    }
  }
}

test "a touch that has had two fingers only moves the view, and the next one uses the tool" {
  set_time_limit(8m)
  (tab, tool) = (open_plain(), each("Fire", "Rain", "Watch"))
  tab.click("Watch")
  tap(tab, herd)
  tab.click(tool)
  var rng = random.new(1)
  for _ in 0..8 { fumble(tab, edit rng) }
  expect tab.texts(css(".story h2")) == ["Gazelle"]
  expect is_untouched(tab)

  tab.focus(css("canvas"))
  tab.press("0")
  tab.finger_down(css("canvas"), 300.0, 20.0)
  tab.finger_move(css("canvas"), 340.0, 20.0)
  tab.finger_up()
  expect if tool == "Watch" { tab.count(css(".story")) == 0 } else { not is_untouched(tab) }
}

fn press_keys(tab: BrowserTab, key: Str, times: Int) {
  for _ in 0..times { tab.press(key) }
}

test "the keyboard can set a fire in the corner of the plain, and the help says how" {
  set_time_limit(8m)
  var tab = open_plain(), twin = opening.world(1)
  tab.focus(css("canvas"))
  press_keys(tab, "+", 3)
  press_keys(tab, "right", 30)
  press_keys(tab, "up", 30)
  tab.press("enter")
  expect twin.set_fire(vec2(127.5, 0.5)) == :caught
  expect goes_on_like(tab, twin)

  tab.press("?")
  expect tab.has_text(css("dialog"), "arrow keys") and tab.has_text(css("dialog"), "Enter")
}

test "the arrow keys let a watched animal go, as a drag does, and the zoom keys don't" {
  set_time_limit(8m)
  tab = open_plain()
  tab.click("Watch")
  tap(tab, herd)
  tab.focus(css("canvas"))
  tab.press("+")
  expect tab.count(css(".story")) == 1
  tab.press("left")
  expect tab.count(css(".story")) == 0
}

// An arrow moves the aim by a tenth of the view, as far as the middle of the outermost cells.
const arrows: List<(Text, Vec2)> = [
  ("left", vec2(-12.8, 0)),
  ("right", vec2(12.8, 0)),
  ("up", vec2(0, -8)),
  ("down", vec2(0, 8)),
]

// The pixel that a place is drawn at, when the view is centered on it as nearly as it can be.
fn pixel_of(place: Vec2, scale: F32) -> Vec2 {
  half = terrain.size / 2 / scale
  (place - place.max(half).min(terrain.size - half) + half) * scale * 6
}

test "at any zoom, the arrows take a mark all over the plain, and Enter acts where it is" {
  set_time_limit(8m)
  (zooms, scale) = each((0, 1), (1, 2), (2, 4))

  // There are only three matches, so it takes three visits to try all nine stops.
  visit = each(0..3)
  var tab = open_plain(), twin = opening.world(1), rng = random.new(zooms), place = terrain.size / 2
  tab.focus(css("canvas"))
  press_keys(tab, "+", zooms)
  for turn in 0..10 {
    // It first goes into a corner, so that it never stops on the line between two cells.
    (key, step) = arrows[if turn < 2 { turn * 2 + zooms % 2 } else { rng.below(4) }]
    times = if turn < 2 { 5 * scale } else { rng.below(8 * scale) }
    press_keys(tab, key, times)
    place += step * F32(times) / F32(scale)
    place = place.max(vec2(0.5, 0.5)).min(terrain.size - 0.5)
    if turn == 0 { continue }

    mark = tab.bounding_box(css(".aim"))
    middle = vec2(F32(mark.x + mark.width / 2.0), F32(mark.y + mark.height / 2.0))
    expect mark.width > 10.0 and (middle - pixel_of(place, F32(scale))).length() < 1
    if turn % 3 != visit { continue }
    tab.press("enter")
    _ = twin.set_fire(place)
  }

  expect goes_on_like(tab, twin)
}
