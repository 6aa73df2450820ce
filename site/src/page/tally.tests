import test_tabs { css }
import ../helpers { figures, open_plain, play }
import ../plain/census { Census }
import ../plain/opening

with test_tabs

test "the tally starts open in a window that's over 700 pixels wide, and closed in any other" {
  set_time_limit(8m)
  width = each(700, 701)
  tab = open_plain(seed: 7, size: (width, 800))
  expect tab.is_visible(css(".tally")) and tab.is_visible(css(".ledger")) == (width == 701)
}

test "the tally shows the world's own figures, which balance and move on" {
  set_time_limit(8m)
  (tab, twin) = (open_plain(), opening.world(1))
  (grass, cover) = (twin.land.grass, Census.of(twin).cover)
  expect tab.texts(css(".ledger dt")) == ["Grass grown", "Standing", "Eaten", "Burned"]
  expect figures(tab, ".ledger") == [grass.grown, grass.heights.sum(), grass.eaten, grass.burned]
  expect tab.texts(css(".cover-key span")) == [
    "{cover.percent(cover.black)}% burn",
    "{cover.percent(cover.green)}% lawn",
    "{cover.percent(cover.old_lawn)}% old lawn",
    "{cover.percent(cover.gold)}% fuel",
  ]
  expect figures(tab, ".errands")[0]
    == twin.herds.minds.all.count(mind => mind.errand == :grazing and not mind.sightings.is_empty())

  play(tab, 8s)
  [grown, standing, eaten, burned] = figures(tab, ".ledger") else panic("a figure is missing")
  expect grown == standing + eaten + burned and eaten > grass.eaten and burned > grass.burned
  [_, leading, following, _] = figures(tab, ".errands") else panic("a figure is missing")
  expect 0 < leading < following
}
