import test_tabs { css }
import ../helpers { open_plain }

with test_tabs

test "the tally starts open in a window that's over 700 pixels wide, and closed in any other" {
  set_time_limit(8m)
  width = each(700, 701)
  tab = open_plain(seed: 7, size: (width, 800))
  expect tab.is_visible(css(".tally")) and tab.is_visible(css(".ledger")) == (width == 701)
}
