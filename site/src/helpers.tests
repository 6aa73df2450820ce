// For tests that open the page. Unless a test asks for another size, the window has the plain's
// shape, so a place on the plain is always at the same place in the window.
import shading { Vec2, vec2 }
import test_tabs { BoundingBox, BrowserTab, TestColor, css, open_blank_tab, wait }
import ./plain/opening
import ./plain/world { World }

const cell_pixels = 6

// The middle of a herd of gazelles.
pub const herd = vec2(72, 56)

// The page opens paused, and so shows exactly what `opening.world(seed)` holds.
pub fn open_plain(
  seed: Int = 1,
  size: (Int, Int) = (128 * cell_pixels, 80 * cell_pixels),
  has_touch_screen: Bool = false,
) -> BrowserTab {
  tab = open_browser(size, has_touch_screen: has_touch_screen)
  visit_paused(tab, "/?seed={seed}")
  tab
}

// Seed 7, in a window where a cell is ten pixels wide.
pub fn open_desktop() -> BrowserTab { open_plain(seed: 7, size: (1280, 800)) }

// Seed 7 on a phone. A cell is ten pixels wide at first, and the window's left edge is at 44.5.
pub fn open_phone() -> BrowserTab { open_plain(seed: 7, size: (390, 800)) }

// The GPU is drawn in software, which is slow, so it only draws when a test asks for a picture.
pub fn open_browser(size: (Int, Int), has_touch_screen: Bool = false) -> BrowserTab {
  tab = open_blank_tab()
  if has_touch_screen { tab.add_touch_screen() }
  tab.add_gpu()
  tab.set_gpu_drawing(false)
  tab.resize(size.0, size.1)
  tab
}

pub fn visit_paused(tab: BrowserTab, address: Str) {
  tab.visit(address)
  tab.press("p")
}

pub fn draw(tab: BrowserTab) {
  wait(17ms)
  tab.set_gpu_drawing(true)
  wait(34ms)
  tab.set_gpu_drawing(false)
}

// A wait has to run every frame that's in it, which is slow on a GPU that's in software. So call
// this before long waits, unless the test needs what happens from one frame to the next.
pub fn use_few_frames(tab: BrowserTab) { tab.set_frame_rate(2) }

// Waits with few frames, and then until they're coming at the usual rate again.
pub fn wait_cheaply(tab: BrowserTab, time: Duration) {
  use_few_frames(tab)
  wait(time)
  tab.set_frame_rate(60)
  wait(500ms)
}

// Lets about this much time pass on the plain, and pauses again. A tiny window and few frames make
// it cheap. A frame is four ticks, and can't be much longer, since the page counts at most 250 ms.
pub fn play(tab: BrowserTab, time: Duration) {
  window = tab.bounding_box(css("canvas"))
  tab.resize(160, 100)
  tab.set_frame_rate(5)
  tab.press("p")
  wait(time)
  tab.press("p")
  tab.set_frame_rate(60)
  wait(500ms)
  tab.resize(window.width.to_int_clamped(1, 9999), window.height.to_int_clamped(1, 9999))
}

// Whether the page's plain comes to have just the figures that its twin does.
pub fn goes_on_like(tab: BrowserTab, take twin: World) -> Bool {
  play(tab, 2s)
  for _ in 0..100 {
    twin.step()
    grass = twin.land.grass
    if figures(tab, ".ledger") == [grass.grown, grass.standing(), grass.eaten, grass.burned] {
      return true
    }
  }

  false
}

// This is for seed 1.
pub fn is_untouched(tab: BrowserTab) -> Bool { goes_on_like(tab, opening.world(1)) }

// The count at the Fire button.
pub fn matches_left(tab: BrowserTab) -> Int {
  tab.texts(css("#matches"))[0].cut(' ').0.to_int() else panic("the count isn't a number")
}

// Where a place is drawn in a window of the usual size.
pub fn pixel_of(place: Vec2) -> Vec2 { place * F32(cell_pixels) }

pub fn middle_of(box: BoundingBox) -> Vec2 {
  vec2(F32(box.x + box.width / 2.0), F32(box.y + box.height / 2.0))
}

// The numbers in one of the tally's lists.
pub fn figures(tab: BrowserTab, list: Str) -> List<Int> {
  tab.texts(css("{list} dd")).filter_map(text => text.replace(",", "").to_int())
}

pub fn color_at_pixel(tab: BrowserTab, pixel: Vec2) -> TestColor {
  tab.color_at(css("canvas"), F64(pixel.x), F64(pixel.y))
}

pub fn color_at(tab: BrowserTab, at: Vec2) -> TestColor { color_at_pixel(tab, pixel_of(at)) }

// The colors of a square of places, which are `gap` cells apart.
pub fn colors_around(tab: BrowserTab, at: Vec2, gap: F32 = 1) -> List<TestColor> {
  List.filled_by(25, k => color_at(tab, at + vec2(F32(k % 5 - 2), F32(k / 5 - 2)) * gap))
}

pub fn is_gold(color: TestColor) -> Bool { color.r > 170 and color.r > color.g > color.b + 40 }

pub fn is_green(color: TestColor) -> Bool { color.g > color.r and color.g > color.b + 40 }

pub fn is_black(color: TestColor) -> Bool { color.r + color.g + color.b < 240 }

pub fn is_flame(color: TestColor) -> Bool { color.r > 230 and color.g < 160 and color.b < 70 }

// The ground shows through smoke. Ash has far less blue than this, and gold grass far more red.
pub fn is_gray(color: TestColor) -> Bool { color.b > 100 and color.r - color.b < 65 }

pub fn is_pink(color: TestColor) -> Bool {
  color.r > color.g + 50 and color.b > 75 and color.b > color.g - 30
}

pub fn is_white(color: TestColor) -> Bool { min(color.r, min(color.g, color.b)) > 180 }

pub fn is_rust(color: TestColor) -> Bool { color.r > color.g + 25 and color.g < 125 }
