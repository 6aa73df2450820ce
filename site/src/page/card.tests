import random
import shading { Vec2, vec2 }
import test_tabs { BoundingBox, BrowserTab, css, wait }
import ../hand {
  click_pixel, click_place, drag_finger, drag_mouse, pinch_twice_as_close, touch_pixel,
  watch_gazelle,
}
import ../helpers {
  color_at, draw, is_untouched, matches_left, open_desktop, open_phone, open_plain, play,
  use_few_frames, wait_cheaply,
}
import ../plain/picking
import ../plain/opening
import ../plain/terrain

with test_tabs

// The box around the ring on a watched animal, once the view is as nearly centered on it as it can
// be.
fn ring_box(feet: Vec2, window: Vec2, cell_pixels: F32) -> BoundingBox {
  half = (window / 2 / cell_pixels).min(terrain.size / 2)
  middle = feet.max(half).min(terrain.size - half)
  corner = (feet - vec2(2.3, 3.4) - middle) * cell_pixels + window / 2
  size = F64(cell_pixels) * 4.6
  BoundingBox { x: F64(corner.x), y: F64(corner.y), width: size, height: size }
}

test "watching an animal rings it, and tells what it knows" {
  set_time_limit(8m)
  (tab, twin) = (open_plain(), opening.world(1))
  who = twin.herds.minds.all.find_last_where(
    mind => mind.species == :wildebeest and mind.sightings.is_empty()
  ) else panic("all saw it")
  body = twin.herds.animals[who].at - vec2(0, 1.1)
  tab.click("Watch")
  click_place(tab, body)
  draw(tab)
  expect tab.texts(css(".animal-card h2")) == ["Wildebeest"]
  expect tab.texts(css(".animal-card p"))[0] == "It knows of no burn."
  expect color_at(tab, body + vec2(2.3, 0)).b > 200

  tab.click("Stop watching")
  expect tab.count(css(".animal-card")) == 0
}

test "on a phone, the card keeps off a gazelle and an impala near the bottom of the plain" {
  set_time_limit(8m)
  (tab, twin) = (open_phone(), opening.world(7))
  tab.click("Watch")

  // The second is at (16, 66), once the view has been dragged to the plain's left edge.
  for (pixel, left_edge, name) in [
    (vec2(260, 590), 44.5, "Gazelle"), (vec2(160, 660), 0.0, "Impala"),
  ] {
    touch_pixel(tab, pixel)
    wait(2s)
    who = picking.pick(twin.herds, pixel / 10 + vec2(F32(left_edge), 0), 10)
      else panic("nobody's there")
    ring = ring_box(twin.herds.animals[who].at, vec2(390, 800), 10)
    expect tab.texts(css(".animal-card h2")) == [name]
    expect not tab.bounding_box(css(".animal-card")).overlaps(ring)
    draw(tab)
    expect tab.color_at(css("canvas"), ring.x + ring.width / 2.0, ring.y).b > 200

    for _ in 0..2 { drag_finger(tab, [vec2(20, 400), vec2(380, 400)]) }
  }
}

// Phones held each way, and a desktop.
const windows = [((320, 430), (560, 900)), ((560, 900), (320, 420)), ((701, 1100), (420, 800))]

test "in any window, at any zoom, the card is off its animal and has nothing else over or under it" {
  set_time_limit(8m)
  kind = each(0..3)
  (widths, heights) = windows[kind]
  var tab = open_plain(seed: 7), twin = opening.world(7), rng = random.new(kind)
  tab.click("Watch")
  use_few_frames(tab)
  tab.focus(css("canvas"))
  for turn in 0..30 {
    (x, y) = rng.float32_pair()
    animal = twin.herds.animals.min_by(other => other.distance_to(vec2(x, y) * terrain.size))
      else panic("there are no animals")

    // In a window this large, no panel is in the way of picking it.
    tab.resize(1280, 2000)
    wait(500ms)
    tab.press("0")
    touch_pixel(tab, (animal.at - vec2(0, 1.2)) * 10 + vec2(0, 600))

    (width, height) =
      (widths.0 + rng.below(widths.1 - widths.0), heights.0 + rng.below(heights.1 - heights.0))
    tab.resize(width, height)
    zooms = rng.below(5)
    for _ in 0..zooms { tab.press("+") }

    // Fire gets a message once the three matches have gone, and that shows for five seconds.
    if turn % 3 == 0 {
      for key in ["f", "enter", "w"] { tab.press(key) }
    }

    wait(4s)

    window = vec2(F32(width), F32(height))
    fits = window / terrain.size
    cell_pixels = min(min(fits.x, fits.y) * F32(2.pow(zooms)), max(fits.x, fits.y) * 5)
    (ring, card) = (ring_box(animal.at, window, cell_pixels), tab.bounding_box(css(".animal-card")))
    expect not card.overlaps(ring)

    // Hiding the card would be no answer.
    expect is_in_window(card, window)
    expect things_at(tab, card).is_empty()
  }
}

// The boxes of whatever else the page is showing where the card is.
fn things_at(tab: BrowserTab, card: BoundingBox) -> List<BoundingBox> {
  tab.bounding_boxes(css(".toolbar, .hint, .tally, .zoom button, .toast, [role=tooltip], .mark"))
    .filter(box => box.overlaps(card))
}

fn is_in_window(box: BoundingBox, window: Vec2) -> Bool {
  0.0 <= box.x <= F64(window.x) - box.width and 0.0 <= box.y <= F64(window.y) - box.height
}

test "on a small phone held sideways, the card can be read however close the view is" {
  set_time_limit(8m)
  (size, pixel) = each(((667, 375), vec2(386, 94)), ((640, 360), vec2(370, 90)))
  (tab, twin) = (open_plain(seed: 7, size: size, has_touch_screen: true), opening.world(7))
  window = vec2(F32(size.0), F32(size.1))
  scale = window.x / 128
  who = picking.pick(twin.herds, (pixel - window / 2) / scale + terrain.size / 2, scale)
    else panic("nobody's there")
  tab.click("Watch")
  touch_pixel(tab, pixel)
  use_few_frames(tab)
  wait(2s)
  for closeness in [2, 4, 5] {
    pinch_twice_as_close(tab, vec2(F32(size.0 / 2), 112), 30)
    wait(3s)
    card = tab.bounding_box(css(".animal-card"))
    expect tab.texts(css(".animal-card h2")) == ["Impala"] and things_at(tab, card).is_empty()
    expect is_in_window(card, window) and not tab.overflows_horizontally(css(".animal-card"))
    expect not card.overlaps(ring_box(twin.herds.animals[who].at, window, scale * F32(closeness)))
  }
}

test "on an upright phone, the card and a message can both be read" {
  set_time_limit(8m)
  tab = open_phone()
  tab.click("Watch")
  touch_pixel(tab, vec2(150, 300))
  touch_pixel(tab, vec2(300, 200))
  wait(100ms)
  expect tab.texts(css(".animal-card h2")) == ["Impala"] and tab.is_visible(css(".toast"))
  expect things_at(tab, tab.bounding_box(css(".animal-card"))).is_empty()
  expect tab.is_visible(css(".hint")) and tab.is_visible(css(".tally"))
}

// The ring is drawn where it should be if the view has come to rest at this scale.
fn is_ring_drawn(tab: BrowserTab, feet: Vec2, cell_pixels: F32) -> Bool {
  wait_cheaply(tab, 5s)
  draw(tab)
  ring = ring_box(feet, vec2(390, 800), cell_pixels)
  [(ring.width / 2.0, 0.0), (0.0, ring.height / 2.0), (ring.width, ring.height / 2.0)].all(
    ((x, y)) => tab.color_at(css("canvas"), ring.x + x, ring.y + y).b > 200
  )
}

// A phone with Fire chosen, and the feet of the impala that it's watching.
fn watch_impala() -> (BrowserTab, Vec2) {
  (tab, twin) = (open_plain(seed: 7, size: (390, 800), has_touch_screen: true), opening.world(7))
  tab.click("Watch")
  touch_pixel(tab, vec2(300, 200))
  tab.click("Fire")
  who = picking.pick(twin.herds, vec2(74.5, 20), 10) else panic("nobody's there")
  (tab, twin.herds.animals[who].at)
}

test "a pinch on the card brings the plain closer, and one finger there uses no tool" {
  set_time_limit(8m)
  (tab, feet) = watch_impala()
  (card, toolbar) = (tab.bounding_box(css(".animal-card")), tab.bounding_box(css(".toolbar")))
  tab.finger_down(css(".animal-card"), 150.0, 60.0)
  tab.finger_down(css(".animal-card"), 200.0, 60.0, finger: 2)
  tab.finger_move(css("canvas"), card.x + 125.0, card.y + 60.0)
  tab.finger_move(css("canvas"), card.x + 225.0, card.y + 60.0, finger: 2)
  expect tab.bounding_box(css(".toolbar")) == toolbar
  tab.finger_up(2)
  tab.finger_up()
  expect is_ring_drawn(tab, feet, 20)

  tab.tap(css(".animal-card p.muted"))
  expect matches_left(tab) == 3 and tab.count(css(".toast")) == 0
  expect tab.texts(css(".animal-card h2")) == ["Impala"]
}

type OnCard = both | first | second

test "a pinch zooms the plain if any of it is on the card, and goes on watching" {
  set_time_limit(8m)
  tab = open_plain()
  watch_gazelle(tab)
  for k, way in OnCard.all {
    tab.click(["Fire", "Rain", "Watch"][k])
    tab.press_in(css("canvas"), "0")
    wait(200ms)
    expect tab.is_disabled("Zoom out")
    for finger in 1..=2 {
      if way == :both or (way == :first) == (finger == 1) {
        tab.finger_down(css(".animal-card"), F64(finger) * 40.0, 60.0, finger: finger)
      } else {
        tab.finger_down(css("canvas"), 400.0, 100.0, finger: finger)
      }
    }

    tab.finger_move(css("canvas"), 20.0, 400.0, finger: if way == :first { 2 } else { 1 })
    tab.finger_up(2)
    tab.finger_up()
    expect tab.is_enabled("Zoom out") and tab.texts(css(".animal-card h2")) == ["Gazelle"]
  }

  expect matches_left(tab) == 3 and is_untouched(tab)
}

test "one finger on the card uses no tool, even if it slides onto the plain or the card goes" {
  set_time_limit(8m)
  tab = open_plain()
  watch_gazelle(tab)
  for tool in ["Watch", "Rain", "Fire"] {
    tab.click(tool)
    tab.finger_down(css(".animal-card"), 40.0, 60.0)
    wait(200ms)
    tab.finger_move(css("canvas"), 300.0, 20.0)
    tab.finger_up()
    expect tab.count(css(".animal-card")) == 1
  }

  tab.finger_down(css(".animal-card"), 40.0, 60.0)
  tab.press_in(css("canvas"), "left")
  expect tab.count(css(".animal-card")) == 0
  tab.finger_move(css("canvas"), 300.0, 20.0)
  tab.finger_move(css(".ledger"), 20.0, 20.0)
  tab.finger_up()
  expect matches_left(tab) == 3 and is_untouched(tab)

  // That finger isn't still counted.
  touch_pixel(tab, vec2(360, 30))
  expect matches_left(tab) == 2
}

test "scrolling up over the card doesn't zoom, and scrolling up over the plain does" {
  set_time_limit(8m)
  tab = open_desktop()
  tab.click("Watch")
  click_pixel(tab, vec2(720, 560))
  tab.scroll_by(css(".animal-card"), 0.0, -400.0)
  expect tab.is_disabled("Zoom out")
  tab.scroll_by(css("canvas"), 0.0, -400.0)
  expect tab.is_enabled("Zoom out")
}

test "a click on the card's button closes it even if the mouse slips" {
  set_time_limit(8m)
  (tab, _) = watch_impala()
  drag_mouse(tab, [vec2(8, 8), vec2(20, 20)], on: ".animal-card button")
  expect tab.count(css(".animal-card")) == 0
}

test "rain on the burn that a gazelle has just seen halves the wait on its card" {
  set_time_limit(8m)
  tab = open_desktop()
  tab.click("Watch")
  click_pixel(tab, vec2(643, 547))
  expect tab.texts(css(".animal-card h2")) == ["Gazelle"]
  expect tab.texts(css(".animal-card p"))[0]
    == "It saw smoke 1 s ago. It won't lead the way for another 31 s."

  tab.click("Rain")
  click_pixel(tab, vec2(500, 560))
  play(tab, 200ms)
  expect tab.texts(css(".animal-card p"))[0]
    == "It saw smoke 1 s ago, and then rain. It won't lead the way for another 15 s."
}

test "the tally is hidden while the card has to cover it, and comes back when the card closes" {
  set_time_limit(8m)
  tab = open_plain(seed: 7, size: (720, 300))
  tab.click("Watch")
  click_pixel(tab, vec2(416, 38))
  expect tab.texts(css(".animal-card h2")) == ["Impala"] and tab.is_visible(css(".tally"))
  for _ in 0..3 { tab.click("Zoom in") }
  wait(3s)
  card = tab.bounding_box(css(".animal-card"))
  expect (card.x, card.y) == (12.0, 12.0) and not tab.is_visible(css(".tally"))
  tab.click("Stop watching")
  expect tab.is_visible(css(".tally"))
}
