// For tests that look at the picture. The window has the plain's shape, so a place on the plain is
// always at the same place in the window.
import shading { Vec2, vec2 }
import test_tabs { BrowserTab, TestColor, css, open_blank_tab, wait }

const cell_pixels = 6

// The page opens paused, and so shows exactly what `opening.world(1)` holds. The GPU is drawn in
// software, which is slow, so it only draws when a test asks for a picture.
pub fn open_plain() -> BrowserTab {
  tab = open_blank_tab()
  tab.add_gpu()
  tab.set_gpu_drawing(false)
  tab.resize(128 * cell_pixels, 80 * cell_pixels)
  tab.visit("/?seed=1")
  tab.press("p")
  tab
}

pub fn draw(tab: BrowserTab) {
  wait(17ms)
  tab.set_gpu_drawing(true)
  wait(34ms)
  tab.set_gpu_drawing(false)
}

// Lets about this much time pass on the plain, and pauses again. A tiny window makes it cheap.
pub fn play(tab: BrowserTab, time: Duration) {
  tab.resize(160, 100)
  tab.set_frame_rate(5)
  tab.press("p")
  wait(time)
  tab.press("p")
  tab.set_frame_rate(60)
  wait(500ms)
  tab.resize(128 * cell_pixels, 80 * cell_pixels)
}

pub fn point_at(tab: BrowserTab, at: Vec2) {
  tab.point_at(css("canvas"), F64(at.x * F32(cell_pixels)), F64(at.y * F32(cell_pixels)))
}

pub fn tap(tab: BrowserTab, at: Vec2) {
  point_at(tab, at)
  tab.pointer_down()
  tab.pointer_up()
}

// The numbers in one of the tally's lists.
pub fn figures(tab: BrowserTab, list: Str) -> List<Int> {
  tab.texts(css("{list} dd")).filter_map(text => text.replace(",", "").to_int())
}

pub fn color_at(tab: BrowserTab, at: Vec2) -> TestColor {
  tab.color_at(css("canvas"), F64(at.x * F32(cell_pixels)), F64(at.y * F32(cell_pixels)))
}

// The colors of a square of places, which are `gap` cells apart.
pub fn colors_around(tab: BrowserTab, at: Vec2, gap: F32 = 1) -> List<TestColor> {
  List.filled_by(25, k => color_at(tab, at + vec2(F32(k % 5 - 2), F32(k / 5 - 2)) * gap))
}

pub fn is_gold(color: TestColor) -> Bool { color.r > 170 and color.r > color.g > color.b + 40 }

pub fn is_green(color: TestColor) -> Bool { color.g > color.r and color.g > color.b + 40 }

pub fn is_black(color: TestColor) -> Bool { color.r + color.g + color.b < 240 }

pub fn is_flame(color: TestColor) -> Bool { color.r > 230 and color.g < 160 and color.b < 70 }

// The ground shows through smoke. Ash has far less blue than this, and gold grass far more red.
pub fn is_gray(color: TestColor) -> Bool { color.b > 100 and color.r - color.b < 65 }

pub fn is_pink(color: TestColor) -> Bool {
  color.r > color.g + 50 and color.b > 75 and color.b > color.g - 30
}

pub fn is_white(color: TestColor) -> Bool { min(color.r, min(color.g, color.b)) > 180 }

pub fn is_rust(color: TestColor) -> Bool { color.r > color.g + 25 and color.g < 125 }
