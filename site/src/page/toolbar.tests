import test_tabs { BrowserTab, css }
import ../helpers { figures, open_desktop, play }

with test_tabs

fn buttons_that_are_on(tab: BrowserTab) -> List<Str> {
  labels: List<Str> = ["Fire", "Rain", "Watch", "Pause", "Hurry", "Lightning", "Thoughts", "Help"]
  labels.filter(label => tab.attribute(label, "aria-pressed") == "true")
}

test "W, R and F choose a tool, and the hint changes to that tool's" {
  set_time_limit(8m)
  tab = open_desktop()
  for (key, label, hint) in [
    ("w", "Watch", "Touch an animal to read its mind"),
    ("r", "Rain", "Touch to bring a shower."),
    ("f", "Fire", "Touch the gold grass to set a fire"),
  ] {
    tab.press(key)
    expect buttons_that_are_on(tab) == [label, "Pause", "Lightning", "Thoughts"]
    expect tab.texts(css(".hint"))[0].starts_with(hint)
  }
}

test "H, Z and T each flip a switch, and its button shows whether it's on" {
  set_time_limit(8m)
  tab = open_desktop()
  expect buttons_that_are_on(tab) == ["Fire", "Pause", "Lightning", "Thoughts"]
  tab.press("h")
  expect buttons_that_are_on(tab) == ["Fire", "Pause", "Hurry", "Lightning", "Thoughts"]
  tab.press("z")
  expect buttons_that_are_on(tab) == ["Fire", "Pause", "Hurry", "Thoughts"]
  tab.press("t")
  expect buttons_that_are_on(tab) == ["Fire", "Pause", "Hurry"]
}

// Lets this much of the plain's time pass, with Hurry on, and reads the tally.
fn burned_after(tab: BrowserTab, time: Duration) -> Int {
  play(tab, time / 4)
  figures(tab, ".ledger")[3]
}

test "with Lightning off, nothing more burns once the opening fire is out" {
  set_time_limit(8m)
  tab = open_desktop()
  tab.click("Lightning")
  tab.click("Hurry")
  expect burned_after(tab, 20s) == 74_803
  expect burned_after(tab, 104s) == 74_803
}

test "with Lightning left on, more does" {
  set_time_limit(8m)
  tab = open_desktop()
  tab.click("Hurry")
  expect burned_after(tab, 60s) > 90_000
}
