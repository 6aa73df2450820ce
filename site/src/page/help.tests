import test_tabs { css }
import ../helpers { open_plain }

with test_tabs

test "the help opens by its key, and the page fits a phone" {
  set_time_limit(8m)
  tab = open_plain()
  tab.press("?")
  expect tab.has_text(css("dialog"), "An antelope that sees smoke remembers where it was.")
  expect tab.has_text(css("dialog"), "until 40 units have been eaten from it becomes old lawn")
  expect tab.has_text(css("dialog"), "until it goes 180 seconds without a bite")
  expect tab.has_text(css("dialog"), "A young fire throws embers downwind")
  expect tab.has_text(css("dialog"), "Try to make an old lawn of your own")
  tab.click("Back to the plain")
  expect tab.count(css("dialog")) == 0

  tab.resize(360, 700)
  toolbar = tab.bounding_box(css(".toolbar"))
  expect toolbar.x >= 0.0 and toolbar.x + toolbar.width <= 360.0
  tab.press("?")
  expect tab.bounding_box(css("dialog h2")).y > 0.0
}
