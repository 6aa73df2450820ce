import shading { vec2 }
import test_tabs { BrowserTab, css, wait }
import ../hand { click_pixel, click_place, move_mouse, pinch_and_slip, touch_pixel, watch_gazelle }
import ../helpers {
  goes_on_like, herd, is_untouched, matches_left, middle_of, open_desktop, open_plain, pixel_of,
  use_few_frames,
}
import ../plain/opening

with test_tabs

test "a double click on the help's button sets no fire, and a click there a second later does" {
  set_time_limit(8m)
  tab = open_plain(seed: 7, size: each((768, 480), (1280, 800)))
  tab.click("Help")
  button = tab.bounding_box("Back to the plain")
  tab.double_click("Back to the plain")
  expect tab.count(css("dialog")) == 0 and tab.count(css(".toast")) == 0 and matches_left(tab) == 3
  use_few_frames(tab)
  wait(1s)
  click_pixel(tab, middle_of(button))
  expect matches_left(tab) == 2
}

test "a double click on the card's button sets no fire and brings no rain" {
  set_time_limit(8m)
  tab = open_desktop()
  tab.click("Watch")
  touch_pixel(tab, vec2(720, 560))
  tab.click(each("Fire", "Rain"))
  tab.double_click("Stop watching")
  expect tab.count(css(".animal-card")) == 0
    and tab.count(css(".toast")) == 0
    and matches_left(tab) == 3
  expect goes_on_like(tab, opening.world(7))
}

type Closing = help_button | backdrop | card_button | ground

// Opens a panel, chooses the tool, and closes the panel with the mouse or a finger.
fn open_and_close(tab: BrowserTab, closing: Closing, tool: Str, is_finger: Bool) {
  if closing is :help_button | :backdrop {
    tab.click(tool)
    tab.click("Help")
  } else {
    watch_gazelle(tab)
    expect tab.count(css(".animal-card")) == 1
    if closing == :card_button { tab.click(tool) }
  }

  (on, pixel) = match closing {
    :help_button => ("dialog footer button", vec2(10, 10))
    :backdrop => ("dialog", vec2(-40, 100))
    :card_button => (".animal-card button", vec2(10, 10))
    :ground => ("canvas", vec2(162, 342))
  }

  if is_finger { touch_pixel(tab, pixel, on: on) } else { click_pixel(tab, pixel, on: on) }
  expect tab.count(css("dialog, .animal-card")) == 0
  if closing == :ground { tab.click(tool) }
}

test "for half a second after any click or touch closes a panel, a press on the plain does nothing" {
  set_time_limit(8m)
  (tab, tool) = (open_plain(), each("Fire", "Rain", "Watch"))
  use_few_frames(tab)
  for k in 0..8 {
    closing = Closing.all[k / 2]
    open_and_close(tab, closing, tool, k % 2 == 0)

    // A press on an animal's lawn, and then a drag through fuel that outlasts the half second.
    click_place(tab, herd)
    wait(499ms)
    if k % 4 < 2 {
      tab.finger_down(css("canvas"), 300.0, 20.0)
      wait(200ms)
      tab.finger_move(css("canvas"), 360.0, 20.0)
      tab.finger_up()
    } else {
      move_mouse(tab, pixel_of(vec2(50, 3)))
      tab.pointer_down()
      wait(200ms)
      move_mouse(tab, pixel_of(vec2(60, 3)))
      tab.pointer_up()
    }

    // The last two closings are touches on the water, and each gets its own message.
    expect tab.texts(css(".toast")) == List.filled(max(k - 5, 0), Text("Nothing grows here."))
    expect tab.count(css(".animal-card")) == 0 and matches_left(tab) == 3
  }

  expect is_untouched(tab)
}

test "the tool works again after just half a second, and at once if a key closed the help" {
  set_time_limit(8m)
  tab = open_plain()
  open_and_close(tab, :help_button, "Fire", false)
  wait(500ms)
  click_place(tab, vec2(50, 3))
  for k, key in ["escape", "enter"] {
    tab.click("Help")
    tab.press_in("Back to the plain", key)
    click_place(tab, vec2(70 + F32(k) * 40, 3))
  }

  expect matches_left(tab) == 0
}

test "a pinch still zooms just after a panel has closed" {
  set_time_limit(8m)
  tab = open_plain()
  open_and_close(tab, :card_button, "Fire", true)
  pinch_and_slip(tab)
  expect tab.is_enabled("Zoom out") and matches_left(tab) == 3
}

test "an Enter that closes the help and is held down sets no fire, but one held on the plain does" {
  set_time_limit(8m)
  tab = open_plain()
  tab.press_in(css("canvas"), "up")
  for key in ["enter", "up", "up", "right", "right", "right", "?"] { tab.press(key) }
  matches = matches_left(tab)
  tab.focus("Back to the plain")
  tab.key_down("enter")
  expect tab.count(css("dialog")) == 0 and tab.is_focused(css("canvas"))
  wait(600ms)
  tab.key_repeat("enter")
  tab.key_up("enter")
  expect matches_left(tab) == matches

  tab.key_down("enter")
  expect matches_left(tab) == matches - 1
  tab.press("right")
  tab.key_repeat("enter")
  expect matches_left(tab) == matches - 2
}
