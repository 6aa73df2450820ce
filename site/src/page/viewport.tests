import random { Rng }
import shading { vec2 }
import test_tabs { BrowserTab, css, wait }
import ../hand { click_pixel, drag_finger, move_mouse, pinch_and_slip, touch_pixel, watch_gazelle }
import ../helpers {
  goes_on_like, is_untouched, matches_left, open_desktop, open_phone, open_plain, pixel_of,
}
import ../plain/opening
import ../plain/stroke { Stroke }

with test_tabs

test "a pinch goes closer, and its last finger sets no fire" {
  set_time_limit(8m)
  tab = open_plain()
  pinch_and_slip(tab)
  expect not tab.is_disabled("Zoom out")
  expect is_untouched(tab)
}

test "a pinch goes on watching the animal" {
  set_time_limit(8m)
  tab = open_plain()
  watch_gazelle(tab)
  pinch_and_slip(tab)
  expect tab.texts(css(".animal-card h2")) == ["Gazelle"]
}

test "a pinch whose first finger slides before the second lands only zooms" {
  set_time_limit(8m)
  (tab, tool) = (open_phone(), each("Fire", "Rain", "Watch"))
  tab.click("Watch")
  touch_pixel(tab, vec2(260, 590))
  tab.click(tool)
  tab.finger_down(css("canvas"), 200.0, 340.0)
  tab.finger_move(css("canvas"), 188.0, 340.0)
  wait(34ms)
  tab.finger_down(css("canvas"), 230.0, 340.0, finger: 2)
  tab.finger_move(css("canvas"), 380.0, 340.0, finger: 2)
  tab.finger_move(css("canvas"), 20.0, 340.0)
  wait(300ms)
  tab.finger_up(2)
  tab.finger_up()
  expect matches_left(tab) == 3 and tab.texts(css(".animal-card h2")) == ["Gazelle"]

  // A phone hides the zoom buttons, and starts with the tally closed.
  tab.resize(780, 1600)
  tab.click(css("summary"))
  expect tab.is_disabled("Zoom in") and goes_on_like(tab, opening.world(7))
}

// Lets up to this many milliseconds pass, while the first finger slides about or stays still.
fn dither(tab: BrowserTab, edit rng: Rng, most: Int) {
  first = rng.below(most + 1)
  for pause in [first, if rng.chance(0.5) { most - first } else { 0 }] {
    (x, y) = open_pixel(edit rng)
    if rng.chance(0.7) { tab.finger_move(css("canvas"), x, y) }
    wait(Duration.from_ms(pause))
  }
}

// It's clear of the panels.
fn open_pixel(edit rng: Rng) -> (F64, F64) {
  (240.0 + rng.float() * 230.0, 20.0 + rng.float() * 360.0)
}

// Two fingers come down within 150 ms, and then three come, go and move at random until none is
// left.
fn fumble(tab: BrowserTab, edit rng: Rng) {
  var down = Set<Int>(), step = 0
  while step < 2 or not down.is_empty() {
    finger = if step < 2 { step + 1 } else { rng.below(3) + 1 }
    (x, y) = open_pixel(edit rng)
    if down.add(finger) {
      tab.finger_down(css("canvas"), x, y, finger: finger)
    } else if step < 12 and rng.chance(0.5) {
      tab.finger_move(css("canvas"), x, y, finger: finger)
    } else {
      tab.finger_up(finger)
      _ = down.swap_remove(finger)
    }

    if step == 0 { dither(tab, edit rng, 150) } else if rng.chance(0.2) { wait(160ms) }
    step += 1
    if step == 24 {
      tab.cancel_touch()
      return
    }
  }
}

// One finger is on the plain and the other is on the tally, and either may be the first.
fn straddle(tab: BrowserTab, edit rng: Rng, is_plain_first: Bool) {
  (x, y) = open_pixel(edit rng)
  if is_plain_first {
    tab.finger_down(css("canvas"), x, y)
    dither(tab, edit rng, 150)
    tab.finger_down(css(".ledger"), 20.0, 20.0, finger: 2)
  } else {
    tab.finger_down(css(".ledger"), 20.0, 20.0, finger: 2)
    wait(Duration.from_ms(rng.below(151)))
    tab.finger_down(css("canvas"), x, y)
  }

  dither(tab, edit rng, 200)
  tab.finger_up(2)
  tab.finger_up()
}

test "a touch with two fingers in 150 ms only moves the view, and the next one uses the tool" {
  set_time_limit(8m)
  (tab, tool) = (open_plain(), each("Fire", "Rain", "Watch"))
  watch_gazelle(tab)
  tab.click(tool)
  var rng = random.new(1)
  for _ in 0..8 { fumble(tab, edit rng) }
  for k in 0..6 { straddle(tab, edit rng, k % 2 == 0) }
  expect tab.texts(css(".animal-card h2")) == ["Gazelle"] and matches_left(tab) == 3
  expect is_untouched(tab)

  tab.focus(css("canvas"))
  tab.press("0")
  drag_finger(tab, [vec2(300, 20), vec2(340, 20)])
  expect if tool == "Watch" { tab.count(css(".animal-card")) == 0 } else { not is_untouched(tab) }
}

type Ending = lifts_early | lifts_late | is_joined_late | is_cut_off_early

test "one finger's drag acts from where it began, once it lifts or 150 ms have passed" {
  set_time_limit(8m)
  var tab = open_plain(seed: 7), twin = opening.world(7)
  for row, ending in [Ending.is_cut_off_early, :lifts_early, :lifts_late, :is_joined_late] {
    (from, matches) = (vec2(10.5, 72.5) + vec2(0, F32(row) * 2), matches_left(tab))
    y = F64(from.y) * 6.0
    tab.finger_down(css("canvas"), 63.0, y)
    tab.finger_move(css("canvas"), 87.0, y)
    wait(100ms)
    tab.finger_move(css("canvas"), 111.0, y)
    expect matches_left(tab) == matches
    match ending {
      :is_cut_off_early => tab.cancel_touch()
      :lifts_early => tab.finger_up()
      :lifts_late => {
        wait(70ms)
        expect matches_left(tab) == matches - 1
        tab.finger_up()
      }
      :is_joined_late => {
        wait(51ms)
        tab.finger_down(css("canvas"), 300.0, 300.0, finger: 2)
        tab.finger_up(2)
        tab.finger_up()
      }
    }

    wait(200ms)
    var torch = Stroke()
    if ending != :is_cut_off_early { _ = twin.drag_torch(edit torch, from, from + vec2(8, 0)) }
    expect matches_left(tab) == twin.matchbox.count()
  }

  expect matches_left(tab) == 0 and goes_on_like(tab, twin)
}

test "the mouse doesn't wait, and nor does a finger that taps just after another has lifted" {
  set_time_limit(8m)
  tab = open_plain(seed: 7)
  move_mouse(tab, pixel_of(vec2(60, 5)))
  tab.pointer_down()
  move_mouse(tab, pixel_of(vec2(64, 5)))
  expect matches_left(tab) == 2
  tab.pointer_up()

  tab.tap("Fire")
  touch_pixel(tab, vec2(600, 30))
  touch_pixel(tab, vec2(720, 30))
  expect matches_left(tab) == 0
}

// Whether the page grows while two fingers spread far apart from a point of the target.
fn is_enlarged_by_pinch(tab: BrowserTab, target: Str, x: F64, y: F64) -> Bool {
  (toolbar, corner) = (tab.bounding_box(css(".toolbar")), tab.bounding_box(target))
  tab.finger_down(target, x - 8.0, y)
  tab.finger_down(target, x + 8.0, y, finger: 2)
  tab.finger_move(target, 5.0 - corner.x, 300.0 - corner.y)
  tab.finger_move(target, 700.0 - corner.x, 300.0 - corner.y, finger: 2)
  is_enlarged = tab.bounding_box(css(".toolbar")) != toolbar
  tab.finger_up(2)
  tab.finger_up()
  is_enlarged
}

test "only a pinch inside the help enlarges the page" {
  set_time_limit(8m)
  tab = open_plain(size: (768, 480), has_touch_screen: true)
  watch_gazelle(tab)
  tab.click("Fire")
  for part in [
    ".tally summary",
    ".ledger",
    ".toolbar",
    ".zoom > *",
    ".animal-card button",
    ".animal-card",
  ] {
    box = tab.bounding_box(css(part))
    expect not is_enlarged_by_pinch(tab, css(part), box.width / 2.0, box.height / 2.0)
  }

  expect not is_enlarged_by_pinch(tab, css("canvas"), 380.0, 300.0)
  expect tab.count(css(".animal-card")) == 1 and matches_left(tab) == 3

  // The first of these is on the backdrop beside it.
  tab.press("?")
  expect not is_enlarged_by_pinch(tab, css("dialog"), -40.0, 100.0)
  expect is_enlarged_by_pinch(tab, css("dialog"), 100.0, 100.0)
}

type OnCard = both | first | second

test "a pinch zooms the plain if any of it is on the card, and goes on watching" {
  set_time_limit(8m)
  tab = open_plain()
  watch_gazelle(tab)
  for k, way in OnCard.all {
    tab.click(["Fire", "Rain", "Watch"][k])
    tab.press_in(css("canvas"), "0")
    wait(200ms)
    expect tab.is_disabled("Zoom out")
    for finger in 1..=2 {
      if way == :both or (way == :first) == (finger == 1) {
        tab.finger_down(css(".animal-card"), F64(finger) * 40.0, 60.0, finger: finger)
      } else {
        tab.finger_down(css("canvas"), 400.0, 100.0, finger: finger)
      }
    }

    tab.finger_move(css("canvas"), 20.0, 400.0, finger: if way == :first { 2 } else { 1 })
    tab.finger_up(2)
    tab.finger_up()
    expect tab.is_enabled("Zoom out") and tab.texts(css(".animal-card h2")) == ["Gazelle"]
  }

  expect matches_left(tab) == 3 and is_untouched(tab)
}

test "one finger on the card uses no tool, even if it slides onto the plain or the card goes" {
  set_time_limit(8m)
  tab = open_plain()
  watch_gazelle(tab)
  for tool in ["Watch", "Rain", "Fire"] {
    tab.click(tool)
    tab.finger_down(css(".animal-card"), 40.0, 60.0)
    wait(200ms)
    tab.finger_move(css("canvas"), 300.0, 20.0)
    tab.finger_up()
    expect tab.count(css(".animal-card")) == 1
  }

  tab.finger_down(css(".animal-card"), 40.0, 60.0)
  tab.press_in(css("canvas"), "left")
  expect tab.count(css(".animal-card")) == 0
  tab.finger_move(css("canvas"), 300.0, 20.0)
  tab.finger_move(css(".ledger"), 20.0, 20.0)
  tab.finger_up()
  expect matches_left(tab) == 3 and is_untouched(tab)

  // That finger isn't still counted.
  touch_pixel(tab, vec2(360, 30))
  expect matches_left(tab) == 2
}

test "a right click uses no tool and gets no message, and a left click there sets a fire" {
  set_time_limit(8m)
  tab = open_desktop()
  tab.right_click(css("canvas"))
  expect matches_left(tab) == 3 and tab.count(css(".toast")) == 0
  tab.click(css("canvas"))
  expect matches_left(tab) == 2
}

test "scrolling up over the card doesn't zoom, and scrolling up over the plain does" {
  set_time_limit(8m)
  tab = open_desktop()
  tab.click("Watch")
  click_pixel(tab, vec2(720, 560))
  tab.scroll_by(css(".animal-card"), 0.0, -400.0)
  expect tab.is_disabled("Zoom out")
  tab.scroll_by(css("canvas"), 0.0, -400.0)
  expect tab.is_enabled("Zoom out")
}
