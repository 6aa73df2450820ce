import test_tabs { BrowserTab, TestColor, css, open_blank_tab, open_tab, wait }
import ./draw/trees

with test_tabs

// The window is the same shape as the plain, with this many pixels to a cell.
const cell_pixels = 5.0

fn open_plain() -> BrowserTab {
  tab = open_blank_tab()
  tab.add_gpu()
  tab.resize(640, 400)
  tab.visit("/")
  wait(50ms)
  tab
}

fn color_at(tab: BrowserTab, x: F64, y: F64) -> TestColor {
  tab.color_at(css("canvas"), x * cell_pixels, y * cell_pixels)
}

test "the grass is gold and the waterhole is blue" {
  tab = open_plain()
  (grass, water) = (color_at(tab, 50.0, 30.0), color_at(tab, 27.0, 57.0))
  expect grass.r > grass.g > grass.b
  expect water.b > water.r
}

test "tall grass is drawn as tufts, whose tips are paler than any ground" {
  tab = open_plain()
  expect List.filled_by(20, k => color_at(tab, 5.0 + F64(k), 45.0)).any(color => color.r > 228)
}

test "a tree has a green crown above its root" {
  tab = open_plain()
  tree = trees.plant()[0]
  crown = color_at(tab, F64(tree.root.x), F64(tree.root.y - tree.size * 0.9))
  expect crown.g > crown.r
}

test "a browser with no GPU is told why there's nothing to see" {
  expect open_tab("/").is_visible("This page needs WebGPU.")
}
