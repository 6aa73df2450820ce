// What a viewer's hand does, for tests. A click is made with the mouse, and a touch with a finger.
// A pixel is counted from the corner of the element that `on` selects.
import shading { Vec2, vec2 }
import test_tabs { BrowserTab, css }
import ./helpers { herd, pixel_of }

pub fn move_mouse(tab: BrowserTab, pixel: Vec2, on: Str = "canvas") {
  tab.point_at(css(on), F64(pixel.x), F64(pixel.y))
}

// It's pressed at the first pixel, and goes to each of the others in one move.
pub fn drag_mouse(tab: BrowserTab, pixels: [Vec2], on: Str = "canvas") {
  move_mouse(tab, pixels[0], on: on)
  tab.pointer_down()
  for pixel in pixels[1..] { move_mouse(tab, pixel, on: on) }
  tab.pointer_up()
}

pub fn click_pixel(tab: BrowserTab, pixel: Vec2, on: Str = "canvas") {
  drag_mouse(tab, [pixel], on: on)
}

// This is for a window of the usual size.
pub fn click_place(tab: BrowserTab, place: Vec2) { click_pixel(tab, pixel_of(place)) }

// This leaves Watch chosen.
pub fn watch_gazelle(tab: BrowserTab) {
  tab.click("Watch")
  click_place(tab, herd)
}

// It lands on the first pixel, and slides to each of the others.
pub fn drag_finger(tab: BrowserTab, pixels: [Vec2], on: Str = "canvas") {
  tab.finger_down(css(on), F64(pixels[0].x), F64(pixels[0].y))
  for pixel in pixels[1..] { slide(tab, 1, pixel, on: on) }
  tab.finger_up()
}

pub fn touch_pixel(tab: BrowserTab, pixel: Vec2, on: Str = "canvas") {
  drag_finger(tab, [pixel], on: on)
}

// Two fingers land on the plain, and slide to where they're going. The second lifts, and the first
// may then slip to another pixel before it does.
pub fn pinch(tab: BrowserTab, from: [Vec2; 2], to: [Vec2; 2], slips_to: Vec2? = none) {
  for k, pixel in from {
    tab.finger_down(css("canvas"), F64(pixel.x), F64(pixel.y), finger: k + 1)
  }

  for k, pixel in to {
    if pixel != from[k] { slide(tab, k + 1, pixel) }
  }

  tab.finger_up(2)
  if slips_to is some(pixel) { slide(tab, 1, pixel) }
  tab.finger_up()
}

// The fingers begin `gap` pixels to either side of the middle.
pub fn pinch_twice_as_close(tab: BrowserTab, middle: Vec2, gap: F32) {
  side = vec2(gap, 0)
  pinch(tab, [middle - side, middle + side], [middle - side * 2, middle + side * 2])
}

// In a window of the usual size, both fingers are on gold grass.
pub fn pinch_and_slip(tab: BrowserTab) {
  still = vec2(300, 40)
  pinch(tab, [still, vec2(340, 40)], [still, vec2(380, 40)], slips_to: vec2(298, 41))
}

fn slide(tab: BrowserTab, finger: Int, pixel: Vec2, on: Str = "canvas") {
  tab.finger_move(css(on), F64(pixel.x), F64(pixel.y), finger: finger)
}

pub fn press_keys(tab: BrowserTab, key: Str, times: Int) {
  for _ in 0..times { tab.press(key) }
}
