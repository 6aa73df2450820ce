import random { Rng }
import test_tabs { BrowserTab, css, wait }
import ../hand {
  click_pixel, drag_finger, move_mouse, pinch, pinch_and_slip, touch_pixel, watch_gazelle,
}
import ../helpers {
  draw, goes_on_like, is_black, is_untouched, matches_left, middle_of, open_desktop, open_phone,
  open_plain, pixel_of,
}
import ../plain/opening
import ../plain/stroke { Stroke }
import ../plain/terrain

with test_tabs

test "a pinch goes closer, and its last finger sets no fire" {
  set_time_limit(8m)
  tab = open_plain()
  pinch_and_slip(tab)
  expect not tab.is_disabled("Zoom out")
  expect is_untouched(tab)
}

test "a pinch goes on watching the animal" {
  set_time_limit(8m)
  tab = open_plain()
  watch_gazelle(tab)
  pinch_and_slip(tab)
  expect tab.texts(css(".animal-card h2")) == ["Gazelle"]
}

test "a pinch whose first finger slides before the second lands only zooms" {
  set_time_limit(8m)
  (tab, tool) = (open_phone(), each("Fire", "Rain", "Watch"))
  tab.click("Watch")
  touch_pixel(tab, vec2(260, 590))
  tab.click(tool)
  tab.finger_down(css("canvas"), 200.0, 340.0)
  tab.finger_move(css("canvas"), 188.0, 340.0)
  wait(34ms)
  tab.finger_down(css("canvas"), 230.0, 340.0, finger: 2)
  tab.finger_move(css("canvas"), 380.0, 340.0, finger: 2)
  tab.finger_move(css("canvas"), 20.0, 340.0)
  wait(300ms)
  tab.finger_up(2)
  tab.finger_up()
  expect matches_left(tab) == 3 and tab.texts(css(".animal-card h2")) == ["Gazelle"]

  // A phone hides the zoom buttons, and starts with the tally closed.
  tab.resize(780, 1600)
  tab.click(css("summary"))
  expect tab.is_disabled("Zoom in") and goes_on_like(tab, opening.world(7))
}

// Lets up to this many milliseconds pass, while the first finger slides about or stays still.
fn dither(tab: BrowserTab, edit rng: Rng, most: Int) {
  first = rng.below(most + 1)
  for pause in [first, if rng.chance(0.5) { most - first } else { 0 }] {
    (x, y) = open_pixel(edit rng)
    if rng.chance(0.7) { tab.finger_move(css("canvas"), x, y) }
    wait(Duration.from_ms(pause))
  }
}

// It's clear of the panels.
fn open_pixel(edit rng: Rng) -> (F64, F64) {
  (240.0 + rng.float() * 230.0, 20.0 + rng.float() * 360.0)
}

// Two fingers come down within 150 ms, and then three come, go and move at random until none is
// left.
fn fumble(tab: BrowserTab, edit rng: Rng) {
  var down = Set<Int>(), step = 0
  while step < 2 or not down.is_empty() {
    finger = if step < 2 { step + 1 } else { rng.below(3) + 1 }
    (x, y) = open_pixel(edit rng)
    if down.add(finger) {
      tab.finger_down(css("canvas"), x, y, finger: finger)
    } else if step < 12 and rng.chance(0.5) {
      tab.finger_move(css("canvas"), x, y, finger: finger)
    } else {
      tab.finger_up(finger)
      _ = down.swap_remove(finger)
    }

    if step == 0 { dither(tab, edit rng, 150) } else if rng.chance(0.2) { wait(160ms) }
    step += 1
    if step == 24 {
      tab.cancel_touch()
      return
    }
  }
}

// One finger is on the plain and the other is on the tally, and either may be the first.
fn straddle(tab: BrowserTab, edit rng: Rng, is_plain_first: Bool) {
  (x, y) = open_pixel(edit rng)
  if is_plain_first {
    tab.finger_down(css("canvas"), x, y)
    dither(tab, edit rng, 150)
    tab.finger_down(css(".ledger"), 20.0, 20.0, finger: 2)
  } else {
    tab.finger_down(css(".ledger"), 20.0, 20.0, finger: 2)
    wait(Duration.from_ms(rng.below(151)))
    tab.finger_down(css("canvas"), x, y)
  }

  dither(tab, edit rng, 200)
  tab.finger_up(2)
  tab.finger_up()
}

test "a touch with two fingers in 150 ms only moves the view, and the next one uses the tool" {
  set_time_limit(8m)
  (tab, tool) = (open_plain(), each("Fire", "Rain", "Watch"))
  watch_gazelle(tab)
  tab.click(tool)
  var rng = random.new(1)
  for _ in 0..8 { fumble(tab, edit rng) }
  for k in 0..6 { straddle(tab, edit rng, k % 2 == 0) }
  expect tab.texts(css(".animal-card h2")) == ["Gazelle"] and matches_left(tab) == 3
  expect is_untouched(tab)

  tab.focus(css("canvas"))
  tab.press("0")
  drag_finger(tab, [vec2(300, 20), vec2(340, 20)])
  expect if tool == "Watch" { tab.count(css(".animal-card")) == 0 } else { not is_untouched(tab) }
}

type Ending = lifts_early | lifts_late | is_joined_late | is_cut_off_early

test "one finger's drag acts from where it began, once it lifts or 150 ms have passed" {
  set_time_limit(8m)
  var tab = open_plain(seed: 7), twin = opening.world(7)
  for row, ending in [Ending.is_cut_off_early, :lifts_early, :lifts_late, :is_joined_late] {
    (from, matches) = (vec2(10.5, 72.5) + vec2(0, F32(row) * 2), matches_left(tab))
    y = F64(from.y) * 6.0
    tab.finger_down(css("canvas"), 63.0, y)
    tab.finger_move(css("canvas"), 87.0, y)
    wait(100ms)
    tab.finger_move(css("canvas"), 111.0, y)
    expect matches_left(tab) == matches
    match ending {
      :is_cut_off_early => tab.cancel_touch()
      :lifts_early => tab.finger_up()
      :lifts_late => {
        wait(70ms)
        expect matches_left(tab) == matches - 1
        tab.finger_up()
      }
      :is_joined_late => {
        wait(51ms)
        tab.finger_down(css("canvas"), 300.0, 300.0, finger: 2)
        tab.finger_up(2)
        tab.finger_up()
      }
    }

    wait(200ms)
    var torch = Stroke()
    if ending != :is_cut_off_early { _ = twin.drag_torch(edit torch, from, from + vec2(8, 0)) }
    expect matches_left(tab) == twin.matchbox.count()
  }

  expect matches_left(tab) == 0 and goes_on_like(tab, twin)
}

test "the mouse doesn't wait, and nor does a finger that taps just after another has lifted" {
  set_time_limit(8m)
  tab = open_plain(seed: 7)
  move_mouse(tab, pixel_of(vec2(60, 5)))
  tab.pointer_down()
  move_mouse(tab, pixel_of(vec2(64, 5)))
  expect matches_left(tab) == 2
  tab.pointer_up()

  tab.tap("Fire")
  touch_pixel(tab, vec2(600, 30))
  touch_pixel(tab, vec2(720, 30))
  expect matches_left(tab) == 0
}

fn press_keys(tab: BrowserTab, key: Str, times: Int) {
  for _ in 0..times { tab.press(key) }
}

test "the keyboard can set a fire in the corner of the plain, and the help says how" {
  set_time_limit(8m)
  var tab = open_plain(), twin = opening.world(1)
  tab.focus(css("canvas"))
  press_keys(tab, "+", 3)
  press_keys(tab, "right", 30)
  press_keys(tab, "up", 30)
  tab.press("enter")
  expect twin.set_fire(vec2(127.5, 0.5)) == :caught
  expect goes_on_like(tab, twin)

  tab.press("?")
  expect tab.has_text(css("dialog"), "arrow keys") and tab.has_text(css("dialog"), "Enter")
}

test "the arrow keys let a watched animal go, as a drag does, and the zoom keys don't" {
  set_time_limit(8m)
  tab = open_plain()
  watch_gazelle(tab)
  tab.focus(css("canvas"))
  tab.press("+")
  expect tab.count(css(".animal-card")) == 1
  tab.press("left")
  expect tab.count(css(".animal-card")) == 0
}

// An arrow moves the mark by a tenth of the view, as far as the middle of the outermost cells.
const arrows: List<(Text, Vec2)> = [
  ("left", vec2(-12.8, 0)),
  ("right", vec2(12.8, 0)),
  ("up", vec2(0, -8)),
  ("down", vec2(0, 8)),
]

// The pixel that a place is drawn at, when the view is centered on it as nearly as it can be.
fn pixel_when_centered(place: Vec2, scale: F32) -> Vec2 {
  half = terrain.size / 2 / scale
  (place - place.max(half).min(terrain.size - half) + half) * scale * 6
}

test "at any zoom, the arrows take a mark all over the plain, and Enter acts where it is" {
  set_time_limit(8m)
  (zooms, scale) = each((0, 1), (1, 2), (2, 4))

  // There are only three matches, so it takes three visits to try all nine stops.
  visit = each(0..3)
  var tab = open_plain(), twin = opening.world(1), rng = random.new(zooms), place = terrain.size / 2
  tab.focus(css("canvas"))
  press_keys(tab, "+", zooms)
  for turn in 0..10 {
    // It first goes into a corner, so that it never stops on the line between two cells.
    (key, step) = arrows[if turn < 2 { turn * 2 + zooms % 2 } else { rng.below(4) }]
    times = if turn < 2 { 5 * scale } else { rng.below(8 * scale) }
    press_keys(tab, key, times)
    place += step * F32(times) / F32(scale)
    place = place.max(vec2(0.5, 0.5)).min(terrain.size - 0.5)
    if turn == 0 { continue }

    box = tab.bounding_box(css(".mark"))
    expect box.width > 10.0
      and (middle_of(box) - pixel_when_centered(place, F32(scale))).length() < 1
    if turn % 3 != visit { continue }
    tab.press("enter")
    _ = twin.set_fire(place)
  }

  expect goes_on_like(tab, twin)
}

// Where a place is drawn when all of the plain is in the middle of the window.
fn pixel_in_whole(tab: BrowserTab, place: Vec2) -> (F64, F64) {
  window = tab.bounding_box(css("canvas"))
  cell_pixels = min(window.width / 128.0, window.height / 80.0)
  (
    window.width / 2.0 + F64(place.x - 64) * cell_pixels,
    window.height / 2.0 + F64(place.y - 40) * cell_pixels,
  )
}

fn touch_in_whole(tab: BrowserTab, place: Vec2) {
  (x, y) = pixel_in_whole(tab, place)
  touch_pixel(tab, vec2(F32(x), F32(y)))
}

fn pinch_far_out(tab: BrowserTab) {
  window = tab.bounding_box(css("canvas"))
  still = vec2(F32(window.width * 0.7 - 40.0), F32(window.height * 0.3))
  for _ in 0..2 {
    pinch(tab, [still, still + vec2(100, 0)], [still, still + vec2(10, 0)])
  }
}

test "a wide window and a phone can both show all, and a touch on the margin does nothing" {
  set_time_limit(8m)
  (size, margin) = each(((1440, 640), vec2(131, 40)), ((390, 800), vec2(60, -3)))
  var tab = open_plain(seed: 7, size: size), twin = opening.world(7)
  if size.0 > 700 { tab.click("Show all") } else { pinch_far_out(tab) }
  draw(tab)
  for corner in [vec2(0.7, 0.7), vec2(127.3, 0.7), vec2(0.7, 79.3), vec2(127.3, 79.3)] {
    (x, y) = pixel_in_whole(tab, corner)
    color = tab.color_at(css("canvas"), x, y)
    expect color.r > color.g > color.b + 40
  }

  for tool in ["Rain", "Fire"] {
    tab.click(tool)
    touch_in_whole(tab, margin)
    (x, y) = pixel_in_whole(tab, margin)
    start = vec2(F32(x), F32(y))
    drag_finger(tab, [start, start + vec2(30, -30)])
  }

  expect matches_left(tab) == 3 and tab.count(css(".toast")) == 0
  touch_in_whole(tab, vec2(60.5, 38.5))
  expect matches_left(tab) == 2 and twin.set_fire(vec2(60.5, 38.5)) == :caught
  if size.0 <= 700 { tab.click(css("summary")) }
  expect goes_on_like(tab, twin)
}

// The picture has grass just inside each corner of the centered plain, and none just outside it.
fn expect_whole_plain(tab: BrowserTab) {
  draw(tab)
  window = tab.bounding_box(css("canvas"))
  for (right, below) in [(0, 0), (1, 0), (0, 1), (1, 1)] {
    (x, y) = pixel_in_whole(tab, terrain.size * vec2(F32(right), F32(below)))
    (dx, dy) = (F64(right * 4 - 2), F64(below * 4 - 2))
    expect not is_black(tab.color_at(css("canvas"), x - dx, y - dy))
    for (out_x, out_y) in [(x + dx, y - dy), (x - dx, y + dy)] {
      if 0.0 <= out_x < window.width and 0.0 <= out_y < window.height {
        expect is_black(tab.color_at(css("canvas"), out_x, out_y))
      }
    }
  }
}

fn expect_no_margin(tab: BrowserTab) {
  draw(tab)
  window = tab.bounding_box(css("canvas"))
  for x in [0.0, window.width - 1.0] {
    for y in [0.0, window.height - 1.0] { expect not is_black(tab.color_at(css("canvas"), x, y)) }
  }
}

type WayOut = show_all | zoom_out | zero | minus | wheel | pinch

test "in any window the plain fills it at first, and every way out reaches the whole plain" {
  set_time_limit(15m)
  is_tall = each(false, true)
  var tab = open_plain(seed: 7), rng = random.new(if is_tall { 1 } else { 2 })
  for k, way in WayOut.all {
    // Only a window that's over 700 pixels wide has the buttons.
    width = if k < 2 { 701 + rng.below(100) } else { 320 + rng.below(480) }
    tab.resize(
      width,
      if is_tall { width + rng.below(200) } else { 190 + rng.below(width / 2 - 150) },
    )
    if k == 0 { expect_no_margin(tab) }

    tab.focus(css("canvas"))
    press_keys(tab, "+", 1 + rng.below(5))
    press_keys(tab, arrows[rng.below(4)].0, rng.below(12))
    match way {
      :show_all => tab.click("Show all")
      :zoom_out => while tab.is_enabled("Zoom out") { tab.click("Zoom out") }
      :zero => tab.press("0")
      :minus => press_keys(tab, "-", 12)
      :wheel => for _ in 0..12 { tab.scroll_by(css("canvas"), 0.0, 400.0) }
      :pinch => pinch_far_out(tab)
    }

    expect_whole_plain(tab)
    if k < 2 {
      expect tab.is_disabled("Show all") and tab.is_disabled("Zoom out")
    }
  }

  // It's still all there if the phone is turned.
  tab.resize(300, 700)
  expect_whole_plain(tab)
}

// At this size, the sums put the plain's left edge a hair inside the window.
test "a touch on the window's very edge is on the plain, when that fills it" {
  set_time_limit(8m)
  tab = open_plain(seed: 7, size: (1920, 652))
  click_pixel(tab, vec2(0, 500))
  expect matches_left(tab) == 2
}

// Whether the page grows while two fingers spread far apart from a point of the target.
fn is_enlarged_by_pinch(tab: BrowserTab, target: Str, x: F64, y: F64) -> Bool {
  (toolbar, corner) = (tab.bounding_box(css(".toolbar")), tab.bounding_box(target))
  tab.finger_down(target, x - 8.0, y)
  tab.finger_down(target, x + 8.0, y, finger: 2)
  tab.finger_move(target, 5.0 - corner.x, 300.0 - corner.y)
  tab.finger_move(target, 700.0 - corner.x, 300.0 - corner.y, finger: 2)
  is_enlarged = tab.bounding_box(css(".toolbar")) != toolbar
  tab.finger_up(2)
  tab.finger_up()
  is_enlarged
}

test "only a pinch inside the help enlarges the page" {
  set_time_limit(8m)
  tab = open_plain(size: (768, 480), has_touch_screen: true)
  watch_gazelle(tab)
  tab.click("Fire")
  for part in [
    ".tally summary",
    ".ledger",
    ".toolbar",
    ".zoom > *",
    ".animal-card button",
    ".animal-card",
  ] {
    box = tab.bounding_box(css(part))
    expect not is_enlarged_by_pinch(tab, css(part), box.width / 2.0, box.height / 2.0)
  }

  expect not is_enlarged_by_pinch(tab, css("canvas"), 380.0, 300.0)
  expect tab.count(css(".animal-card")) == 1 and matches_left(tab) == 3

  // The first of these is on the backdrop beside it.
  tab.press("?")
  expect not is_enlarged_by_pinch(tab, css("dialog"), -40.0, 100.0)
  expect is_enlarged_by_pinch(tab, css("dialog"), 100.0, 100.0)
}

type OnCard = both | first | second

test "a pinch zooms the plain if any of it is on the card, and goes on watching" {
  set_time_limit(8m)
  tab = open_plain()
  watch_gazelle(tab)
  for k, way in OnCard.all {
    tab.click(["Fire", "Rain", "Watch"][k])
    tab.press_in(css("canvas"), "0")
    wait(200ms)
    expect tab.is_disabled("Zoom out")
    for finger in 1..=2 {
      if way == :both or (way == :first) == (finger == 1) {
        tab.finger_down(css(".animal-card"), F64(finger) * 40.0, 60.0, finger: finger)
      } else {
        tab.finger_down(css("canvas"), 400.0, 100.0, finger: finger)
      }
    }

    tab.finger_move(css("canvas"), 20.0, 400.0, finger: if way == :first { 2 } else { 1 })
    tab.finger_up(2)
    tab.finger_up()
    expect tab.is_enabled("Zoom out") and tab.texts(css(".animal-card h2")) == ["Gazelle"]
  }

  expect matches_left(tab) == 3 and is_untouched(tab)
}

test "one finger on the card uses no tool, even if it slides onto the plain or the card goes" {
  set_time_limit(8m)
  tab = open_plain()
  watch_gazelle(tab)
  for tool in ["Watch", "Rain", "Fire"] {
    tab.click(tool)
    tab.finger_down(css(".animal-card"), 40.0, 60.0)
    wait(200ms)
    tab.finger_move(css("canvas"), 300.0, 20.0)
    tab.finger_up()
    expect tab.count(css(".animal-card")) == 1
  }

  tab.finger_down(css(".animal-card"), 40.0, 60.0)
  tab.press_in(css("canvas"), "left")
  expect tab.count(css(".animal-card")) == 0
  tab.finger_move(css("canvas"), 300.0, 20.0)
  tab.finger_move(css(".ledger"), 20.0, 20.0)
  tab.finger_up()
  expect matches_left(tab) == 3 and is_untouched(tab)

  // That finger isn't still counted.
  touch_pixel(tab, vec2(360, 30))
  expect matches_left(tab) == 2
}

test "a right click uses no tool and gets no message, and a left click there sets a fire" {
  set_time_limit(8m)
  tab = open_desktop()
  tab.right_click(css("canvas"))
  expect matches_left(tab) == 3 and tab.count(css(".toast")) == 0
  tab.click(css("canvas"))
  expect matches_left(tab) == 2
}

test "scrolling up over the card doesn't zoom, and scrolling up over the plain does" {
  set_time_limit(8m)
  tab = open_desktop()
  tab.click("Watch")
  click_pixel(tab, vec2(720, 560))
  tab.scroll_by(css(".animal-card"), 0.0, -400.0)
  expect tab.is_disabled("Zoom out")
  tab.scroll_by(css("canvas"), 0.0, -400.0)
  expect tab.is_enabled("Zoom out")
}
