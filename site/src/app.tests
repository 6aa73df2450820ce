import test_tabs { BrowserTab, TestColor, css, open_blank_tab, open_tab, wait }
import ./draw/antelope
import ./draw/trees
import ./rules/minds { Species }
import ./plain/world

with test_tabs

// The window is the same shape as the plain, with this many pixels to a cell.
const cell_pixels = 5.0

fn open_plain() -> BrowserTab {
  tab = open_blank_tab()
  tab.add_gpu()
  tab.resize(640, 400)
  tab.visit("/")
  wait(34ms)
  tab
}

// Lets time pass. Frames are far cheaper while the window is tiny and nothing is drawn.
fn skip(tab: BrowserTab, time: Duration) {
  tab.set_gpu_drawing(false)
  tab.resize(160, 100)
  tab.set_frame_rate(5)
  wait(time)
  tab.set_frame_rate(60)
  wait(400ms)
  tab.resize(640, 400)
  tab.set_gpu_drawing(true)
  wait(34ms)
  tab.set_gpu_drawing(false)
}

fn tap(tab: BrowserTab, x: F64, y: F64) {
  tab.point_at(css("canvas"), x * cell_pixels, y * cell_pixels)
  tab.pointer_down()
  tab.pointer_up()
}

// The colors of a square of places, one cell apart.
fn colors_around(tab: BrowserTab, x: F64, y: F64) -> List<TestColor> {
  List.filled_by(25, k => color_at(tab, x + F64(k % 5 - 2), y + F64(k / 5 - 2)))
}

fn color_at(tab: BrowserTab, x: F64, y: F64) -> TestColor {
  tab.color_at(css("canvas"), x * cell_pixels, y * cell_pixels)
}

test "the grass is gold and the waterhole is blue" {
  set_time_limit(8m)
  tab = open_plain()
  (grass, water) = (color_at(tab, 50.0, 30.0), color_at(tab, 27.0, 57.0))
  expect grass.r > grass.g > grass.b
  expect water.b > water.r
}

test "tall grass is drawn as tufts, whose tips are paler than any ground" {
  set_time_limit(8m)
  tab = open_plain()
  expect List.filled_by(20, k => color_at(tab, 5.0 + F64(k), 45.0)).any(color => color.r > 228)
}

test "a tree has a green crown above its root" {
  set_time_limit(8m)
  tab = open_plain()
  tree = trees.plant()[0]
  crown = color_at(tab, F64(tree.root.x), F64(tree.root.y - tree.size * 0.9))
  expect crown.g > crown.r
}

test "a touch makes flames and then smoke, and leaves the ground black" {
  set_time_limit(8m)
  tab = open_plain()
  tap(tab, 60.0, 40.0)
  skip(tab, 0s)
  expect colors_around(tab, 60.0, 39.0).any(color => color.r > 245 and color.b < 100)
  skip(tab, 8s)
  expect colors_around(tab, 69.0, 33.0).any(color => color.b > 120 and color.r - color.b < 50)
  skip(tab, 10s)
  expect colors_around(tab, 61.0, 40.0).any(color => color.r + color.g + color.b < 150)
}

// What share of a species have a back of this color where the world says that they stand.
fn share_colored(
  tab: BrowserTab,
  twin: world.World,
  species: Species,
  is_right: fn(TestColor) -> Bool,
) -> F64 {
  var seen = 0, right = 0
  for who, animal in twin.herds.animals {
    if twin.herds.minds.all[who].species != species { continue }
    back = animal.at.y - antelope.breed_of(species).size * 0.58
    seen += 1
    if is_right(color_at(tab, F64(animal.at.x), F64(back))) { right += 1 }
  }

  F64(right) / F64(seen)
}

test "each kind of antelope is drawn where it stands, in its own colors" {
  set_time_limit(8m)
  (tab, twin) = (open_plain(), world.World(1))
  expect share_colored(tab, twin, :wildebeest, color => color.b > color.r) > 0.5
  expect share_colored(tab, twin, :impala, color => color.r > color.g + 40 and color.g < 130) > 0.5
  expect share_colored(tab, twin, :gazelle, color => color.r > color.g and color.g < 165) > 0.5
}

test "the rain tool brings a cloud, and the grass beneath it won't light" {
  set_time_limit(8m)
  tab = open_plain()
  tab.press("r")
  expect tab.attribute("Rain", "aria-pressed") == "true"
  tap(tab, 50.0, 40.0)
  skip(tab, 2s)
  (cloud, shower) = (color_at(tab, 51.0, 25.0), color_at(tab, 51.0, 40.0))
  expect cloud.b > 190 and shower.r < 190 and shower.b > 100

  tab.click("Fire")
  tap(tab, 51.0, 40.0)
  expect tab.has_text(css(".toasts"), "That grass is too wet to burn.")
  tap(tab, 22.0, 26.0)
  expect tab.has_text(css(".toasts"), "There's too little fuel there.")
}

test "a browser with no GPU is told why there's nothing to see" {
  expect open_tab("/").is_visible("This page needs WebGPU.")
}
