import random { Rng }
import shading { vec2 }
import test_tabs { BrowserTab, css, wait }
import ../hand { drag_finger, move_mouse, pinch_and_slip, touch_pixel, watch_gazelle }
import ../helpers {
  goes_on_like, is_untouched, matches_left, open_desktop, open_phone, open_plain, pixel_of,
}
import ../plain/opening
import ../plain/stroke { Stroke }

with test_tabs

test "a pinch goes closer, and its last finger sets no fire" {
  set_time_limit(8m)
  tab = open_plain()
  pinch_and_slip(tab)
  expect not tab.is_disabled("Zoom out")
  expect is_untouched(tab)
}

test "a pinch goes on watching the animal" {
  set_time_limit(8m)
  tab = open_plain()
  watch_gazelle(tab)
  pinch_and_slip(tab)
  expect tab.texts(css(".animal-card h2")) == ["Gazelle"]
}

test "a pinch whose first finger slides before the second lands only zooms" {
  set_time_limit(8m)
  (tab, tool) = (open_phone(), each("Fire", "Rain", "Watch"))
  tab.click("Watch")
  touch_pixel(tab, vec2(260, 590))
  tab.click(tool)
  tab.finger_down(css("canvas"), 200.0, 340.0)
  tab.finger_move(css("canvas"), 188.0, 340.0)
  wait(34ms)
  tab.finger_down(css("canvas"), 230.0, 340.0, finger: 2)
  tab.finger_move(css("canvas"), 380.0, 340.0, finger: 2)
  tab.finger_move(css("canvas"), 20.0, 340.0)
  wait(300ms)
  tab.finger_up(2)
  tab.finger_up()
  expect matches_left(tab) == 3 and tab.texts(css(".animal-card h2")) == ["Gazelle"]

  // A phone hides the zoom buttons, and starts with the tally closed.
  tab.resize(780, 1600)
  tab.click(css("summary"))
  expect tab.is_disabled("Zoom in") and goes_on_like(tab, opening.world(7))
}

// Lets up to this many milliseconds pass, while the first finger slides about or stays still.
fn dither(tab: BrowserTab, edit rng: Rng, most: Int) {
  first = rng.below(most + 1)
  for pause in [first, if rng.chance(0.5) { most - first } else { 0 }] {
    (x, y) = open_pixel(edit rng)
    if rng.chance(0.7) { tab.finger_move(css("canvas"), x, y) }
    wait(Duration.from_ms(pause))
  }
}

// It's clear of the panels.
fn open_pixel(edit rng: Rng) -> (F64, F64) {
  (240.0 + rng.float() * 230.0, 20.0 + rng.float() * 360.0)
}

// Two fingers come down within 150 ms, and then three come, go and move at random until none is
// left.
fn fumble(tab: BrowserTab, edit rng: Rng) {
  var down = Set<Int>(), step = 0
  while step < 2 or not down.is_empty() {
    finger = if step < 2 { step + 1 } else { rng.below(3) + 1 }
    (x, y) = open_pixel(edit rng)
    if down.add(finger) {
      tab.finger_down(css("canvas"), x, y, finger: finger)
    } else if step < 12 and rng.chance(0.5) {
      tab.finger_move(css("canvas"), x, y, finger: finger)
    } else {
      tab.finger_up(finger)
      _ = down.swap_remove(finger)
    }

    if step == 0 { dither(tab, edit rng, 150) } else if rng.chance(0.2) { wait(160ms) }
    step += 1
    if step == 24 {
      tab.cancel_touch()
      return
    }
  }
}

// One finger is on the plain and the other is on the tally, and either may be the first.
fn straddle(tab: BrowserTab, edit rng: Rng, is_plain_first: Bool) {
  (x, y) = open_pixel(edit rng)
  if is_plain_first {
    tab.finger_down(css("canvas"), x, y)
    dither(tab, edit rng, 150)
    tab.finger_down(css(".ledger"), 20.0, 20.0, finger: 2)
  } else {
    tab.finger_down(css(".ledger"), 20.0, 20.0, finger: 2)
    wait(Duration.from_ms(rng.below(151)))
    tab.finger_down(css("canvas"), x, y)
  }

  dither(tab, edit rng, 200)
  tab.finger_up(2)
  tab.finger_up()
}

test "a touch with two fingers in 150 ms only moves the view, and the next one uses the tool" {
  set_time_limit(8m)
  (tab, tool) = (open_plain(), each("Fire", "Rain", "Watch"))
  watch_gazelle(tab)
  tab.click(tool)
  var rng = random.new(1)
  for _ in 0..8 { fumble(tab, edit rng) }
  for k in 0..6 { straddle(tab, edit rng, k % 2 == 0) }
  expect tab.texts(css(".animal-card h2")) == ["Gazelle"] and matches_left(tab) == 3
  expect is_untouched(tab)

  tab.focus(css("canvas"))
  tab.press("0")
  drag_finger(tab, [vec2(300, 20), vec2(340, 20)])
  expect if tool == "Watch" { tab.count(css(".animal-card")) == 0 } else { not is_untouched(tab) }
}

type Ending = lifts_early | lifts_late | is_joined_late | is_cut_off_early

test "one finger's drag acts from where it began, once it lifts or 150 ms have passed" {
  set_time_limit(8m)
  var tab = open_plain(seed: 7), twin = opening.world(7)
  for row, ending in [Ending.is_cut_off_early, :lifts_early, :lifts_late, :is_joined_late] {
    (from, matches) = (vec2(10.5, 72.5) + vec2(0, F32(row) * 2), matches_left(tab))
    y = F64(from.y) * 6.0
    tab.finger_down(css("canvas"), 63.0, y)
    tab.finger_move(css("canvas"), 87.0, y)
    wait(100ms)
    tab.finger_move(css("canvas"), 111.0, y)
    expect matches_left(tab) == matches
    match ending {
      :is_cut_off_early => tab.cancel_touch()
      :lifts_early => tab.finger_up()
      :lifts_late => {
        wait(70ms)
        expect matches_left(tab) == matches - 1
        tab.finger_up()
      }
      :is_joined_late => {
        wait(51ms)
        tab.finger_down(css("canvas"), 300.0, 300.0, finger: 2)
        tab.finger_up(2)
        tab.finger_up()
      }
    }

    wait(200ms)
    var torch = Stroke()
    if ending != :is_cut_off_early { _ = twin.drag_torch(edit torch, from, from + vec2(8, 0)) }
    expect matches_left(tab) == twin.matchbox.count()
  }

  expect matches_left(tab) == 0 and goes_on_like(tab, twin)
}

test "the mouse doesn't wait, and nor does a finger that taps just after another has lifted" {
  set_time_limit(8m)
  tab = open_plain(seed: 7)
  move_mouse(tab, pixel_of(vec2(60, 5)))
  tab.pointer_down()
  move_mouse(tab, pixel_of(vec2(64, 5)))
  expect matches_left(tab) == 2
  tab.pointer_up()

  tab.tap("Fire")
  touch_pixel(tab, vec2(600, 30))
  touch_pixel(tab, vec2(720, 30))
  expect matches_left(tab) == 0
}

test "a right click uses no tool and gets no message, and a left click there sets a fire" {
  set_time_limit(8m)
  tab = open_desktop()
  tab.right_click(css("canvas"))
  expect matches_left(tab) == 3 and tab.count(css(".toast")) == 0
  tab.click(css("canvas"))
  expect matches_left(tab) == 2
}
