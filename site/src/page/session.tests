import random
import shading { vec2 }
import test_tabs { BrowserTab, css, wait }
import ../hand { click_pixel, drag_mouse, pinch_twice_as_close, touch_pixel }
import ../helpers {
  figures, goes_on_like, matches_left, open_browser, open_desktop, open_phone, open_plain, play,
  use_few_frames, visit_paused,
}
import ../plain/terrain
import ../plain/world { World, after_first_moves }
import ../rules/grass { Grass }

with test_tabs

// In a window this large, the tally doesn't cover (20, 5).
const cell_pixels = 12

fn open_wide() -> BrowserTab {
  open_plain(seed: 7, size: (128 * cell_pixels, 80 * cell_pixels))
}

// These two give a cell's middle, on the plain and in the wide window.
fn place_of(cell: (Int, Int)) -> Vec2 { vec2(F32(cell.0), F32(cell.1)) + 0.5 }

fn pixel_in(cell: (Int, Int)) -> Vec2 { place_of(cell) * F32(cell_pixels) }

fn click_cell(tab: BrowserTab, cell: (Int, Int)) { click_pixel(tab, pixel_in(cell)) }

// The messages that are showing. It then waits for them to go.
fn messages(tab: BrowserTab) -> List<Text> {
  shown = tab.texts(css(".toast"))
  use_few_frames(tab)
  wait(6s)
  shown
}

test "three touches catch, and then a touch, a drag or Enter is only told how long to wait" {
  set_time_limit(8m)
  var tab = open_wide(), twin = opening.world(7)
  click_cell(tab, (72, 56))
  expect messages(tab) == ["There's too little fuel there. Try the gold grass."]
  expect matches_left(tab) == 3
  for k, x in [20, 60, 100] {
    click_cell(tab, (x, 5))
    expect twin.set_fire(place_of((x, 5))) == :caught and matches_left(tab) == 2 - k
  }

  expect messages(tab).is_empty()
  refusal: List<Text> = ["You're out of matches. The next comes in 20 s."]
  click_cell(tab, (120, 5))
  expect messages(tab) == refusal
  for _ in 0..2 {
    drag_mouse(tab, [(100, 40), (110, 40), (120, 40)].map(pixel_in))
    expect messages(tab) == refusal
  }

  tab.press_in(css("canvas"), "enter")
  expect messages(tab) == refusal and matches_left(tab) == 0
  expect goes_on_like(tab, twin)

  // The plain has now run for a little under or over two seconds.
  click_cell(tab, (120, 5))
  expect messages(tab)[0].cut_text("comes in ").1 is some("18 s." | "19 s.")
}

test "matches come back by the plain's time, hurried or not" {
  set_time_limit(8m)
  (tab, speed) = (open_wide(), each(1, 4))
  if speed == 4 { tab.click("Hurry") }
  click_cell(tab, (20, 5))
  play(tab, 10s / speed)
  click_cell(tab, (60, 5))
  for (seconds, count) in [(9, 1), (2, 2), (20, 3), (59, 3)] {
    play(tab, 1s * seconds / speed)
    expect matches_left(tab) == count
  }
}

test "each drag spends one match, and the one that takes the last isn't refused" {
  set_time_limit(8m)
  var tab = open_wide(), twin = opening.world(7)
  for k, places in [
    List.filled_by(61, n => (10 + n, 76)),
    List.filled_by(2, n => (72, 56 + n * 23)),
    List.filled_by(2, n => (10 + n * 60, 72)),
  ] {
    drag_mouse(tab, places.map(pixel_in))
    var stroke = Stroke()
    for n in 1..places.size {
      _ = twin.drag_torch(edit stroke, place_of(places[n - 1]), place_of(places[n]))
    }

    expect matches_left(tab) == 2 - k
  }

  expect messages(tab).is_empty() and goes_on_like(tab, twin)
}

test "on a phone the count is at the Fire button, a screen reader has it, and the help explains" {
  set_time_limit(8m)
  tab = open_phone()
  count = tab.bounding_box(css("#matches"))
  expect count.width > 14.0 and count.overlaps(tab.bounding_box("Fire"))
  expect tab.attribute("Fire", "aria-describedby") == "matches"
  expect tab.texts(css("#matches[role=status]")) == ["3 matches left"]

  tab.press("?")
  expect tab.has_text(css("dialog"), "You have 3 matches, and one comes back every 20 seconds")
  expect tab.has_text(css("dialog"), "a drag only lights 20 cells")
}

// The first cell of such grass that's away from the animals and the panels.
fn lonely_cell(is_right: fn(Grass, Int) -> Bool) -> (Int, Int) {
  twin = opening.world(7)
  for y in 5..70 {
    for x in 25..100 {
      at = place_of((x, y))
      if is_right(twin.land.grass, terrain.cell_under(at))
          and rightly_picked(twin, at, F32(cell_pixels)) is none {
        return (x, y)
      }
    }
  }

  panic("there's no such grass")
}

test "with Watch, a touch or Enter that finds no animal lets go, and tells of the ground" {
  set_time_limit(8m)
  (tab, twin) = (open_wide(), opening.world(7))
  tab.click("Watch")
  click_cell(tab, (60, 5))
  expect messages(tab) == ["Fuel."]
  click_cell(tab, (27, 57))
  expect messages(tab) == ["Nothing grows here."]
  click_cell(tab, lonely_cell((_, cell) => twin.wildfire.fire.is_alight(cell)))
  expect messages(tab) == ["Burning."]
  aged =
    lonely_cell((grass, cell) => grass.is_old_lawn(cell) and grass.ticks_left(cell) == 142 * 20)
  click_cell(tab, aged)
  expect messages(tab) == ["Old lawn. It lasts another 142 s ungrazed."]

  click_cell(tab, (72, 56))
  expect messages(tab).is_empty() and tab.texts(css(".animal-card h2")) == ["Gazelle"]
  click_cell(tab, (50, 30))
  expect messages(tab) == ["Short grass. 40 more units grazed will make it old lawn."]
  expect tab.count(css(".animal-card")) == 0

  tab.press_in(css("canvas"), "enter")
  expect messages(tab) == [survey.report(twin, vec2(64, 40)) else "nothing"]

  // This window has a margin above the plain.
  tab.resize(1280, 2000)
  wait(1s)
  tab.press("0")
  click_pixel(tab, vec2(640, 590))
  expect messages(tab).is_empty() and matches_left(tab) == 3
}

test "Watch tells of empty clover in the midst of a herd, and still picks a gazelle that's touched" {
  set_time_limit(8m)
  tab = open_desktop()
  tab.click("Watch")
  touch_pixel(tab, vec2(700, 620))
  expect tab.count(css(".animal-card")) == 0
  expect messages(tab) == ["Old lawn. It lasts another 173 s ungrazed."]
  touch_pixel(tab, vec2(720, 560))
  expect tab.texts(css(".animal-card h2")) == ["Gazelle"]
}

test "a touch that's 1.8 cells from a gazelle picks it at 18 pixels, and not at 36" {
  set_time_limit(8m)
  (tab, pixel) = (open_desktop(), vec2(714, 646))
  tab.click("Watch")
  touch_pixel(tab, pixel)
  expect tab.texts(css(".animal-card h2")) == ["Gazelle"]
  tab.click("Stop watching")
  expect messages(tab).is_empty()

  // A pinch about that pixel keeps the same place under it.
  pinch_twice_as_close(tab, pixel, 50)
  touch_pixel(tab, pixel)
  expect tab.count(css(".animal-card")) == 0
  expect messages(tab) == ["Old lawn. It lasts another 179 s ungrazed."]
}

// The animal that a touch should pick, by the figures in README.md.
fn rightly_picked(twin: World, at: Vec2, pixels_per_cell: F32) -> Size? {
  var in_reach = List<(F32, Size)>()
  for who, animal in twin.herds.animals {
    cells = (animal.at - vec2(0, 1.2) - at).length()
    is_on_body = cells <= if twin.herds.minds.all[who].species == :wildebeest { 2 } else { 1.5 }
    if cells < 4 and (is_on_body or cells * pixels_per_cell <= 20) { in_reach.push((cells, who)) }
  }

  in_reach.min_by(((cells, _)) => cells)?.1
}

test "at any scale, a touch near a herd picks the nearest animal in reach, or tells of the ground" {
  set_time_limit(8m)
  scale = each(4, 8, 16)
  var tab = open_plain(seed: 7, size: (128 * scale, 80 * scale)), rng = random.new(scale)
  var twin = opening.world(7), picks = 0, reports = 0
  tab.click("Watch")
  use_few_frames(tab)
  while picks < 8 or reports < 8 {
    (x, y) = rng.float32_pair()
    near = rng.choice(twin.herds.animals) else panic("there are no animals")
    pixel = ((near.at + vec2(x - 0.5, y - 0.6) * 11) * F32(scale)).map(part => part.round())
    at = pixel / F32(scale)

    // The rest of the plain may be behind a panel.
    if not (60 < at.x < 127 and 1 < at.y < 56) { continue }
    picked = rightly_picked(twin, at, F32(scale))
    if (if picked is none { reports } else { picks }) >= 8 { continue }
    touch_pixel(tab, pixel)
    if picked is some(who) {
      told = Story.of(twin, who)
      expect tab.texts(css(".animal-card h2, .animal-card p")) == [told.name, told.plan, told.food]
      tab.click("Stop watching")
      wait(500ms)
      picks += 1
    } else {
      expect tab.count(css(".animal-card")) == 0
      expect messages(tab) == [survey.report(twin, at) else "nothing"]
      reports += 1
    }
  }
}

test "a click, a drag and a shower do on the page just what they do to a world" {
  set_time_limit(8m)
  tab = open_desktop()
  click_pixel(tab, vec2(1050, 380))
  drag_mouse(tab, [vec2(100, 760), vec2(700, 760)])
  tab.click("Rain")
  click_pixel(tab, vec2(520, 340))
  expect matches_left(tab) == 1 and goes_on_like(tab, after_first_moves())
}

// The units that have grown and burned when a visit begins.
fn opening_figures(tab: BrowserTab, address: Str) -> (Int, Int) {
  visit_paused(tab, address)
  [grown, _, _, burned] = figures(tab, ".ledger") else panic("a figure is missing")
  (grown, burned)
}

test "a seed that's negative or zero opens the same plain on every visit" {
  set_time_limit(8m)
  tab = open_browser((1280, 800))
  for _ in 0..2 {
    expect opening_figures(tab, "/?seed=-3") == (775_378, 65_567)
    expect opening_figures(tab, "/?seed=0") == (774_791, 52_619)
  }
}

test "a seed that isn't a number opens a new plain on each visit, as no seed does" {
  set_time_limit(8m)
  (tab, address) = (open_browser((1280, 800)), each("/?seed=abc", "/"))
  (first, second) = (opening_figures(tab, address), opening_figures(tab, address))
  expect first.0 > first.1 > 0 and second.0 > second.1 > 0 and first != second
}
