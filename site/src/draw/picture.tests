// These run the shaders, and look in the picture for what a twin of the page's world says is there.
import shading { Vec2, vec2 }
import test_tabs { BrowserTab, TestColor, css, wait }
import ./antelope
import ./birds
import ./flying_embers { FlyingEmber }
import ./trees
import ../hand { click_pixel, click_place, drag_mouse }
import ../helpers {
  color_at, color_at_pixel, colors_around, draw, figures, is_black, is_flame, is_gold, is_gray,
  is_green, is_pink, is_rust, is_white, open_desktop, open_plain, pixel_of, play,
}
import ../plain/embers { Ember }
import ../plain/opening
import ../plain/picking
import ../plain/running { run, run_ticks }
import ../plain/terrain
import ../plain/weather
import ../plain/world { World }
import ../rules/minds { Species }

with test_tabs

const meadow = vec2(104, 36)

test "the first screen has gold grass, a green lawn, a black burn, water and trees" {
  set_time_limit(8m)
  tab = open_plain()
  draw(tab)
  expect colors_around(tab, meadow).all(is_gold)
  expect colors_around(tab, vec2(72, 56)).count(is_green) > 12
  expect colors_around(tab, vec2(50, 27)).count(is_black) > 12
  expect color_at(tab, vec2(25, 56)).b > color_at(tab, vec2(25, 56)).r

  // The tips of the tufts are paler than any ground.
  expect colors_around(tab, meadow, gap: 3).any(color => color.r > 222)
  tree = trees.plant()[0]
  expect colors_around(tab, tree.root - vec2(0, tree.size * 0.9), gap: 0.2)
      .count(color => color.g > color.r)
    > 12
}

// The percentage of a species whose backs have such a color, where the twin world has them.
fn percent_colored(
  tab: BrowserTab,
  twin: World,
  species: Species,
  is_right: fn(TestColor) -> Bool,
) -> Int {
  var backs = List<Vec2>()
  for who, animal in twin.herds.animals {
    if twin.herds.minds.all[who].species == species {
      backs.push(animal.at - vec2(0, antelope.breed_of(species).size * 0.58))
    }
  }

  backs.count(back => is_right(color_at(tab, back))) * 100 / backs.size
}

test "the antelope, the kites, the flames and the smoke are drawn where the world has them" {
  set_time_limit(8m)
  (tab, twin) = (open_plain(), opening.world(1))
  draw(tab)
  expect percent_colored(tab, twin, :wildebeest, color => color.b > color.r) > 50
  expect percent_colored(tab, twin, :impala, color => color.r > color.g + 40 and color.g < 130) > 50
  expect percent_colored(tab, twin, :gazelle, color => color.r > color.g and color.g < 165) > 50
  expect twin.wildfire.alight.count(cell => is_flame(color_at(tab, terrain.center_of(cell)))) > 8

  overhead_kites =
    twin.flock.map(kite => color_at(tab, kite.place_after(0) - vec2(0, birds.altitude)))
  expect overhead_kites.count(color => 100 < color.r < 150 and color.r > color.g + 25) > 6

  // A spot fire may be burning under the plume, and flames show through it.
  plume = twin.puffs.filter(puff => {
    0.3 < puff.life < 0.4
      and twin.wildfire.alight.all(cell => (terrain.center_of(cell) - puff.at).length() > 2)
  })

  expect plume.size > 20
  expect plume.count(puff => is_gray(color_at(tab, puff.at))) > plume.size * 9 / 10
}

test "a grazing impala's neck slopes down on the side that it faces" {
  set_time_limit(8m)
  (tab, twin) = (open_plain(), opening.world(1))
  draw(tab)
  var in_front = 0, behind = 0
  for who, animal in twin.herds.animals {
    if twin.herds.minds.all[who].species != :impala or animal.head > 0.1 { continue }
    (shoulder, reach) = (animal.at - vec2(0, 0.85), vec2(animal.facing, 0))
    if is_rust(color_at(tab, shoulder + reach)) { in_front += 1 }
    if is_rust(color_at(tab, shoulder - reach)) { behind += 1 }
  }

  expect in_front > 5 and in_front > behind * 2
}

// Where the bubbles should be, over the grazing animals that do or don't remember smoke.
fn overhead(twin: World, remembers: Bool) -> List<Vec2> {
  var places = List<Vec2>()
  for who, mind in twin.herds.minds.all {
    if mind.errand == :grazing and mind.sightings.is_empty() != remembers {
      places.push(twin.herds.animals[who].at - vec2(0, antelope.breed_of(mind.species).size + 0.3))
    }
  }

  places
}

// A bubble's face is orange or green, and is brighter than any lawn or coat.
fn has_bubble(tab: BrowserTab, at: Vec2) -> Bool {
  color = color_at(tab, at)
  (color.r > 235 and color.g < 160) or (color.g > 165 and color.r < color.g + 30 and color.b < 130)
}

test "a bubble hangs over each animal that saw smoke, until thoughts are hidden" {
  set_time_limit(8m)
  (tab, twin) = (open_plain(), opening.world(1))
  (knowing, unaware) = (overhead(twin, true), overhead(twin, false))
  draw(tab)
  expect knowing.size > 5 and knowing.count(at => has_bubble(tab, at)) > knowing.size * 3 / 4
  expect unaware.count(at => has_bubble(tab, at)) < unaware.size / 5

  tab.click("Thoughts")
  draw(tab)
  expect knowing.count(at => has_bubble(tab, at)) < knowing.size / 4
}

// In a large window, a bubble's middle is all orange or all green.
fn is_bubble_face(color: TestColor) -> Bool {
  (color.r > 235 and color.g < 160) or (color.g > 200 and color.r < 200)
}

test "with Thoughts off, only the watched animal keeps its bubble, and it has a ring and a trail" {
  set_time_limit(8m)
  (tab, twin) = (open_desktop(), opening.world(7))
  who = picking.pick(twin.herds, vec2(65.3, 46.1), 10) else panic("nobody's there")
  feet = twin.herds.animals[who].at * 10
  tab.click("Watch")
  click_pixel(tab, vec2(653, 461))
  expect tab.texts(css(".animal-card h2")) == ["Gazelle"]
  tab.click("Thoughts")
  draw(tab)
  bubbles = overhead(twin, true).filter(at => is_bubble_face(color_at_pixel(tab, at * 10)))
  expect bubbles == [twin.herds.animals[who].at - vec2(0, antelope.breed_of(:gazelle).size + 0.3)]
  expect is_white(color_at_pixel(tab, feet + vec2(23, -11)))

  // The trail is dots with gaps between them, and ends in a circle.
  end = vec2(515, 235)
  along = List.filled_by(60, k => color_at_pixel(tab, feet.mix(end, 0.5 + F32(k) / 300)))
  expect 5 < along.count(is_white) < 30
  for side in [vec2(8, 0), vec2(-8, 0), vec2(0, 8), vec2(0, -8)] {
    expect is_white(color_at_pixel(tab, end + side))
  }

  expect not is_white(color_at_pixel(tab, end))
}

test "a leader's trail ends in a circle at the burn" {
  set_time_limit(8m)
  tab = open_plain()
  var twin = opening.world(1)
  play(tab, 8s)
  run(edit twin, 8)
  draw(tab)

  leader =
    twin.herds.minds.all.find_where(mind => mind.errand is :leading(_)) else panic("nobody left")
  goal = twin.herds.animals[leader].goal
  expect is_white(color_at(tab, goal + vec2(0, 0.96))) and not is_white(color_at(tab, goal))
}

// Where the first follower that's at least six cells from its leader is, and where that leader is.
fn long_thread(twin: World) -> (Vec2, Vec2)? {
  for who, mind in twin.herds.minds.all {
    :following(leader) = mind.errand else continue
    (from, to) = (twin.herds.animals[who].at, twin.herds.animals[leader].at)
    if (to - from).length() >= 6 { return (from, to) }
  }

  none
}

// The picture's blue at nine places along a line, each with the pixels around it. White has far
// more of it than any grass does.
fn blues_along(tab: BrowserTab, from: Vec2, to: Vec2) -> List<List<Int>> {
  List.filled_by(9, k => {
    at = from.mix(to, F32(k + 1) / 10)
    List.filled_by(9, n => Int(color_at(tab, at + vec2(F32(n % 3 - 1), F32(n / 3 - 1)) / 6).b))
  })
}

test "a thread runs from a follower to its leader, until thoughts are hidden" {
  set_time_limit(8m)
  var tab = open_plain(seed: 7), twin = opening.world(7), frames = 0
  while long_thread(twin) is none {
    run_ticks(edit twin, 4)
    frames += 1
  }

  (from, to) = long_thread(twin) else panic("nobody is following")
  play(tab, 200ms * frames)
  draw(tab)
  with_thoughts = blues_along(tab, from, to)
  tab.click("Thoughts")
  draw(tab)
  without = blues_along(tab, from, to)
  paling = List.filled_by(9, k => List.filled_by(9, n => with_thoughts[k][n] - without[k][n]).max())
  expect paling.all(gain => (gain else 0) > 15)
}

// Those that are going home with no smoke in mind, and aren't behind the tally.
fn homebound(twin: World) -> List<Size> {
  List.filled_by(twin.herds.animals.size, who => Size(who)).filter(who => {
    twin.herds.minds.all[who].errand == :going_home
      and twin.herds.minds.all[who].sightings.is_empty()
      and twin.herds.animals[who].at.x > 40
  })
}

fn has_house(tab: BrowserTab, twin: World, who: Size) -> Bool {
  size = antelope.breed_of(twin.herds.minds.all[who].species).size
  color = color_at(tab, twin.herds.animals[who].at - vec2(0, size + 0.3))
  color.b > 210 and color.r < 130
}

test "an animal that's going home has a house that Thoughts hides, a card and a place in the tally" {
  set_time_limit(8m)
  var tab = open_plain(seed: 7), twin = opening.world(7), frames = 0, is_steady = false

  // It's hurried, so a frame is 16 ticks. Rounding leaves the page a tick behind, and its tally is
  // counted on every tenth, so nobody may have set off or got home during the last frame.
  while homebound(twin).size < 3 or not is_steady {
    before = twin.herds.minds.all.map(mind => mind.errand == :going_home)
    run_ticks(edit twin, 16)
    is_steady = twin.herds.minds.all.map(mind => mind.errand == :going_home) == before
    frames += 1
  }

  tab.click("Hurry")
  play(tab, 200ms * frames)
  draw(tab)
  going = homebound(twin)
  expect going.all(who => has_house(tab, twin, who))
  expect tab.texts(css(".errands dt"))[3] == "Going home"
  expect figures(tab, ".errands")[3]
    == twin.herds.minds.all.count(mind => mind.errand == :going_home)

  tab.click("Thoughts")
  draw(tab)
  expect not going.any(who => has_house(tab, twin, who))

  tab.click("Watch")
  clear_of_tally =
    going.map(who => twin.herds.animals[who].at).max_by(at => at.x) else panic("nobody")
  click_place(tab, clear_of_tally - vec2(0, 1.2))
  expect tab.texts(css(".animal-card p"))[0] == "It's going back to the lawn that it remembers."
}

test "lightning is seen to strike where the next fire starts" {
  set_time_limit(8m)
  var twin = opening.world(1), ticks = 0
  while not twin.weather.clouds.any(cloud => cloud.age > weather.strike_age + 0.1) {
    twin.step()
    ticks += 1
  }

  tab = open_plain()
  play(tab, 200ms * (ticks / 4 + 1))
  draw(tab)
  strike = twin.weather.clouds[0].at
  expect colors_around(tab, strike - vec2(0, 0.5), gap: 0.25).any(color => color.b > 220)
  expect twin.wildfire.fire.is_alight(terrain.cell_under(strike))
}

// Places where the grass all around is of such a height, with nothing on it or over it.
fn open_places(twin: World, is_right: fn(Int) -> Bool) -> List<Vec2> {
  var places = List<Vec2>()
  for k in 0..31 * 19 {
    at = vec2(F32(k % 31 + 1), F32(k / 31 + 1)) * 4
    around = List.filled_by(25, n => terrain.cell_under(at + vec2(F32(n % 5 - 2), F32(n / 5 - 2))))
    if around.all(cell => is_right(twin.land.grass.heights[cell]) and twin.land.soil[cell].ash == 0)
        and terrain.distance_to_water(at) > 4
        and twin.wildfire.alight.all(cell => (terrain.center_of(cell) - at).length() > 10)
        and twin.puffs.all(puff => (puff.at - at).length() > 10)
        and twin.weather.clouds.all(cloud => (cloud.at - at).length() > 28)
        and twin.herds.animals.all(animal => animal.distance_to(at) > 4)
        and trees.plant().all(tree => (tree.root - at).length() > tree.size * 1.6) {
      places.push(at)
    }
  }

  places
}

// Plays on to a time of day, and returns the colors of the tall grass and of the lawns.
fn grass_colors(
  tab: BrowserTab,
  edit twin: World,
  time: F32,
) -> (List<TestColor>, List<TestColor>) {
  var ticks = 0
  while twin.time() < time {
    twin.step()
    ticks += 1
  }

  // It's hurried, so a frame is 16 ticks.
  play(tab, 200ms * (ticks / 16))
  draw(tab)
  (
    open_places(twin, height => height >= 50).map(at => color_at(tab, at)),
    open_places(twin, height => 6 <= height <= 24).map(at => color_at(tab, at)),
  )
}

fn brightness(colors: [TestColor]) -> Int {
  colors.sum(color => Int(color.r) + color.g + color.b) / colors.size
}

test "in the dead of night, fuel is dim gold and a lawn is dim green" {
  set_time_limit(8m)
  var tab = open_plain(seed: 7), twin = opening.world(7)
  tab.click("Hurry")
  tab.click("Thoughts")
  (noon_fuel, noon_lawns) = grass_colors(tab, edit twin, 72)
  (fuel, lawns) = grass_colors(tab, edit twin, 162)
  expect fuel.size > 20 and fuel.all(color => color.r > color.g > color.b)
  expect lawns.size > 2 and lawns.all(color => color.g > color.r and color.g > color.b)
  expect brightness(fuel) < brightness(noon_fuel) * 6 / 10
  expect brightness(lawns) < brightness(noon_lawns) * 6 / 10
}

// The middle one of the colors around each place, by their blue, so that a daisy doesn't count.
fn typical_colors(tab: BrowserTab, places: [Vec2]) -> List<TestColor> {
  places.map(
    at => List
      .filled_by(3, k => color_at(tab, at + vec2(F32(k - 1), 0)))
      .sorted_by(color => color.b)[1]
  )
}

// Whether all the ground near a place is old lawn that hasn't begun to fade, or else none of it is.
fn is_all_aged(twin: World, at: Vec2, is_old: Bool) -> Bool {
  List
    .filled_by(25, n => terrain.cell_under(at + vec2(F32(n % 5 - 2), F32(n / 5 - 2))))
    .all(cell => {
      twin.land.grass.is_old_lawn(cell) == is_old
        and (not is_old or twin.land.grass.ticks_left(cell) > 60 * 20)
    })
}

test "in the dead of night and at noon, the picture tells old lawn from other lawn and from fuel" {
  set_time_limit(8m)
  var tab = open_plain(seed: 2), twin = opening.world(2)
  tab.click("Hurry")
  tab.click("Thoughts")
  for time in [F32(162), F32(252)] {
    (fuel, _) = grass_colors(tab, edit twin, time)
    lawns = open_places(twin, height => 6 <= height <= 24)
    aged = lawns.filter(at => is_all_aged(twin, at, true))
    young = lawns.filter(at => is_all_aged(twin, at, false))
    expect fuel.size > 20 and aged.size > 2 and young.size >= 2
    expect fuel.all(color => color.r > color.g)
    expect typical_colors(tab, young).all(color => color.g > color.r > color.b)
    expect typical_colors(tab, aged).all(color => color.g > color.b > color.r)

    // Only old lawn has daisies.
    expect has_daisy(tab, aged) and not has_daisy(tab, young)
  }
}

// A daisy is far paler than the grass around it.
fn has_daisy(tab: BrowserTab, places: [Vec2]) -> Bool {
  places[..min(places.size, 4)].any(at => {
    reds = List
      .filled_by(144, k => Int(color_at(tab, at + vec2(F32(k % 12 - 6), F32(k / 12 - 6)) / 6).r))
      .sorted()
    reds[143] > reds[72] * 2
  })
}

// An ember that's in mid-flight and clear of the panels, and will light a cell far from any flame.
fn promising_ember(twin: World) -> Ember? {
  twin.wildfire.embers.first_where(ember => {
    cell = ember.landing() else return false
    at = terrain.center_of(cell)
    5 <= twin.tick - ember.thrown_at <= 16
      and at.y < 62
      and (at.x > 45 or at.y > 50)
      and twin.wildfire.fire.has_way(twin.land.grass, ember.from, cell)
      and twin.wildfire.alight.all(flame => (terrain.center_of(flame) - at).length() > 2.5)
  })
}

// No flame or mote has this much blue.
fn is_white_hot(color: TestColor) -> Bool { color.r > 245 and color.g > 235 and color.b > 200 }

test "by day and night a pause holds an ember in the air, and nothing lights until it lands" {
  set_time_limit(8m)
  (seed, time) = each((1, F32(68)), (6, F32(150)))
  var tab = open_plain(seed: seed), twin = opening.world(seed), frames = 0

  // It's hurried, so a frame is 16 ticks.
  while twin.time() < time or promising_ember(twin) is none {
    run_ticks(edit twin, 16)
    frames += 1
  }

  expect twin.time() < time + 15
  ember = promising_ember(twin) else panic("no ember is in the air")
  in_air = FlyingEmber.of(ember, twin.tick, 0).head
  landing = terrain.center_of(ember.from) + ember.flight()
  tab.click("Hurry")
  play(tab, 200ms * frames)
  ledger = figures(tab, ".ledger")
  for _ in 0..2 {
    draw(tab)
    expect colors_around(tab, in_air, gap: 1.0 / 6).count(is_white_hot) >= 4
    expect not colors_around(tab, landing, gap: 0.3).any(is_flame)
    tab.click("Thoughts")
    wait(2s)
  }

  expect figures(tab, ".ledger") == ledger
  play(tab, 200ms)
  play(tab, 200ms)
  draw(tab)
  expect not is_white_hot(color_at(tab, in_air))
  expect colors_around(tab, landing, gap: 0.3).any(is_flame)
}

test "dragging the torch lights a line" {
  set_time_limit(8m)
  tab = open_plain()
  drag_mouse(tab, List.filled_by(9, k => pixel_of(meadow + vec2(F32(k) * 2, 0))))
  wait(500ms)
  draw(tab)
  expect colors_around(tab, meadow + vec2(6, 0), gap: 0.5).any(is_flame)
  expect colors_around(tab, meadow + vec2(14, 0), gap: 0.5).any(is_flame)
}

test "a quick drag lights its whole line, from where it began" {
  set_time_limit(8m)
  tab = open_plain()
  drag_mouse(tab, [pixel_of(meadow), pixel_of(meadow + vec2(16, 0))])
  wait(500ms)
  draw(tab)
  for along in [16, 8, 0] {
    expect colors_around(tab, meadow + vec2(F32(along), 0), gap: 0.5).any(is_flame)
  }
}

test "a touch sets a fire there even during a pause, and it leaves the ground black" {
  set_time_limit(8m)
  tab = open_plain()
  click_place(tab, meadow)
  wait(500ms)
  draw(tab)
  expect colors_around(tab, meadow, gap: 0.5).any(is_flame)
  play(tab, 32s)
  draw(tab)
  expect colors_around(tab, meadow + vec2(3, 2)).count(is_black) > 8
}

test "the rain tool brings a cloud, and neither wet grass nor a lawn will light" {
  set_time_limit(8m)
  (tab, shower) = (open_plain(), meadow)
  tab.press("r")
  expect tab.attribute("Rain", "aria-pressed") == "true"
  click_place(tab, shower)
  play(tab, 2s)
  draw(tab)
  expect color_at(tab, shower - vec2(0, 15)).b > 190
  expect colors_around(tab, shower).all(color => color.r < 200 and color.b > 100)

  tab.click("Fire")
  click_place(tab, shower)
  expect tab.has_text(css(".toasts"), "That grass is too wet to burn.")
  click_place(tab, vec2(72, 56))
  expect tab.has_text(css(".toasts"), "There's too little fuel there.")
}

test "rain on a burn turns it green, and brings out lilies" {
  set_time_limit(8m)
  (tab, burn) = (open_plain(), vec2(50, 30))
  tab.click("Rain")
  click_place(tab, burn - vec2(2, 0))
  play(tab, 14s)
  tab.click("Thoughts")
  draw(tab)
  expect colors_around(tab, burn).count(is_green) > 12

  // The lilies are the only thing there that's pink.
  places = List.filled_by(400, k => burn + vec2(F32(k % 20 - 10), F32(k / 20 - 10)) * 0.34)
  expect places.any(at => is_pink(color_at(tab, at)))
}
