import test_tabs { BrowserTab, css }
import ../helpers { figures, open_plain, play, tap }
import ../plain/opening

with test_tabs

// The middle of a herd of gazelles.
const herd = vec2(72, 56)

// Whether the plain goes on just as one does that nobody has touched.
fn is_untouched(tab: BrowserTab) -> Bool {
  play(tab, 2s)
  var twin = opening.world(1)
  for _ in 0..60 {
    twin.step()
    grass = twin.land.grass
    if figures(tab, ".ledger") == [grass.grown, grass.standing(), grass.eaten, grass.burned] {
      return true
    }
  }

  false
}

// Two fingers spread over gold grass. One lifts, and the other slips a little before it does.
fn pinch(tab: BrowserTab) {
  tab.finger_down(css("canvas"), 300.0, 40.0)
  tab.finger_down(css("canvas"), 340.0, 40.0, finger: 2)
  tab.finger_move(css("canvas"), 380.0, 40.0, finger: 2)
  tab.finger_up(2)
  tab.finger_move(css("canvas"), 298.0, 41.0)
  tab.finger_up()
}

test "a pinch goes closer, and its last finger sets no fire" {
  set_time_limit(8m)
  tab = open_plain()
  pinch(tab)
  expect not tab.is_disabled("Zoom out")
  expect is_untouched(tab)
}

test "a pinch goes on watching the animal" {
  set_time_limit(8m)
  tab = open_plain()
  tab.click("Watch")
  tap(tab, herd)
  pinch(tab)
  expect tab.texts(css(".story h2")) == ["Gazelle"]
}
