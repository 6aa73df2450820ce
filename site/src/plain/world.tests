import shading { vec2 }
import ./census { Census, Ledger }
import ./opening
import ./running { run }

const meadow: Vec2 = vec2(30, 30)

// A straight drag, which the browser reports in so many moves. It may go a little way off the
// plain.
data Drag { from: (u8, u8), to: (u8, u8), moves: Moves }
type Moves = Int where 1 <= it <= 40

// The place that's `share` of the way along it.
fn Drag.at(self, share: F32) -> Vec2 {
  (from, to) = (vec2(F32(@from.0), F32(@from.1)), vec2(F32(@to.0), F32(@to.1)))
  from.mix(to, share) / 255 * (terrain.size + 12) - 6
}

fn Drag.after(self, moves: Int) -> Vec2 { @at(F32(moves) / F32(@moves)) }

// Draws the torch through each of these places in turn.
fn drag_through(edit world: World, places: [Vec2]) {
  var stroke = Stroke()
  for k in 1..places.size { _ = world.drag_torch(edit stroke, places[k - 1], places[k]) }
}

fn is_alight(world: World, at: Vec2) -> Bool {
  world.wildfire.fire.is_alight(terrain.cell_under(at))
}

fn has_fuel(world: World, at: Vec2) -> Bool {
  world.land.grass.heights[terrain.cell_under(at)] >= 32
}

// A line may clip a cell's corner at the edge of a lawn, and not light it.
fn is_deep_in_fuel(world: World, at: Vec2) -> Bool {
  0.5 < at.x < 127.5
    and 0.5 < at.y < 79.5
    and [vec2(0, 0), vec2(1, 0), vec2(-1, 0), vec2(0, 1), vec2(0, -1)].all(
      offset => has_fuel(world, at + offset)
    )
}

// Where a drag turns, in cells from its last corner.
type Turns = List<(i8, i8)> where it.size <= 4

test "however the torch is dragged, it lights 20 cells of its path from where it caught" (
  drag: Drag,
  turns: Turns,
) {
  var world = World(1, [Founders { species: :impala, count: 30, home: meadow }])
  var corners = List.filled_by(drag.moves + 1, k => drag.after(k))
  for turn in turns {
    corners.push(corners[corners.size - 1] + vec2(F32(turn.0), F32(turn.1)) / 8)
  }

  drag_through(edit world, corners)

  // Places all along the path, each with how far along it is.
  var path = List<(Vec2, F32)>(), length: F32 = 0
  for k in 1..corners.size {
    (from, to) = (corners[k - 1], corners[k])
    for share in List.filled_by(601, n => F32(n) / 600) {
      path.push((from.mix(to, share), length + (to - from).length() * share))
    }

    length += (to - from).length()
  }

  // It catches between where it first clips some fuel and where it's first deep in it.
  earliest = path.first_where(((at, _)) => terrain.is_on_plain(at) and has_fuel(world, at))?.1
  latest = path.first_where(((at, _)) => is_deep_in_fuel(world, at))?.1
  for (at, along) in path {
    if is_deep_in_fuel(world, at) and along < (earliest else 0) + 19.5 {
      expect is_alight(world, at)
    }
  }

  reached = path.filter(((_, along)) => along < (latest else length) + 20.5)
  for cell in world.wildfire.alight {
    expect reached.any(((at, _)) => (terrain.center_of(cell) - at).length() < 2)
  }

  expect world.matchbox.count() == if world.wildfire.alight.is_empty() { 3 } else { 2 }
}

test "a long drag lights 20 cells for one match, in one move or in sixty" {
  var world = opening.world(7)
  moves = each(1, 60)
  drag_through(edit world, List.filled_by(moves + 1, k => vec2(F32(10 + k * 60 / moves), 76)))
  for column in 10..=29 { expect is_alight(world, vec2(F32(column), 76)) }
  for column in 32..=70 { expect not is_alight(world, vec2(F32(column), 76)) }
  expect world.matchbox.count() == 2
}

test "a drag's 20 cells begin where it leaves the lawn" {
  var world = opening.world(7)
  drag_through(edit world, [vec2(72, 56), vec2(72, 79)])
  for row in 56..=78 { expect is_alight(world, vec2(72, F32(row))) == (row >= 66) }
  expect world.matchbox.count() == 2
}

test "a lawn that a drag crosses counts toward its 20 cells" {
  var world = opening.world(7)
  drag_through(edit world, [vec2(72, 70), vec2(72, 58), vec2(72, 79)])
  expect is_alight(world, vec2(72, 66)) and not is_alight(world, vec2(72, 72))
}

type Act = touch(u8, u8) | drag(Drag) | wait(ticks: u8)
type Acts = List<Act> where it.size <= 24

test "whatever the viewer does, the matches agree with a plain count and a timer" (acts: Acts) {
  var world = World(1, []), count = 3, wait = 0, lit_at = List<Int>()
  for act in acts {
    flames = world.wildfire.alight.size
    match act {
      :touch(x, y) => _ = world.touch_torch(vec2(F32(x % 140), F32(y % 90)))
      :drag(drag) => drag_through(edit world, List.filled_by(drag.moves + 1, k => drag.after(k)))
      :wait(ticks) => for _ in 0..ticks {
        world.step()
        if count < 3 { wait += 1 }
        if wait == 20 * 20 { (count, wait) = (count + 1, 0) }
      }
    }

    if act is not :wait(_) and world.wildfire.alight.size > flames {
      count -= 1
      lit_at.push(world.tick)
    }

    expect world.matchbox.count() == count
    for k, tick in lit_at {
      expect lit_at.size - k <= 3 + (world.tick - tick) / (20 * 20)
    }
  }
}

test "a touch that lights nothing new is free, and so are lightning and rain" {
  var world = opening.world(7)
  expect world.matchbox.count() == 3
  expect world.touch_torch(vec2(20, 5)) == :tried(:caught) and world.matchbox.count() == 2
  expect world.touch_torch(vec2(20, 5)) == :tried(:caught) and world.matchbox.count() == 2
  expect world.touch_torch(vec2(72, 56)) == :tried(:too_short) and world.matchbox.count() == 2

  var stormy = World(1, [])
  stormy.bring_rain(vec2(2, 2))
  run(edit stormy, 5)
  expect stormy.touch_torch(vec2(2, 2)) == :tried(:too_wet)
  while stormy.wildfire.alight.is_empty() { stormy.step() }
  expect stormy.matchbox.count() == 3
}

test "however fast a shower is dragged, it's still one shower and it keeps up" (drag: Drag) {
  var world = World(1, [])
  for k in 0..drag.moves { world.drag_shower(drag.after(k), drag.after(k + 1)) }

  // It's left where the drag ends or goes off the plain. A drag that only clips the plain may miss.
  on_plain = List.filled_by(1001, k => drag.at(F32(k) / 1000)).filter(terrain.is_on_plain)
  end = on_plain.last() else return
  if world.weather.clouds.is_empty() and (end - on_plain[0]).length() < 0.5 { return }
  expect world.weather.clouds.size == 1
  expect (world.weather.clouds[0].at - end).length() < 2.5
}

test "rain only comes where a touch or a drag is on the plain" (drag: Drag) {
  var touched = World(1, []), dragged = World(1, [])
  touched.bring_rain(drag.at(0))
  expect touched.weather.clouds.is_empty() != terrain.is_on_plain(drag.at(0))
  for k in 0..drag.moves { dragged.drag_shower(drag.after(k), drag.after(k + 1)) }
  expect dragged.weather.clouds.all(cloud => terrain.is_on_plain(cloud.at))
}

// Seed 7, after a touch, a drag and a shower that all come before its first tick.
pub fn after_first_moves() -> World {
  var world = opening.world(7)
  expect world.touch_torch(vec2(105, 38)) == :tried(:caught)
  drag_through(edit world, [vec2(10, 76), vec2(70, 76)])
  world.bring_rain(vec2(52, 34))
  world
}

test "the same seed and the same moves give the plain that they always have" {
  var world = after_first_moves()
  expect world.matchbox.count() == 1
  run(edit world, 300)
  Census { cover, ledger, .. } = Census.of(world)
  expect ledger == Ledger { grown: 1_128_770, standing: 444_434, eaten: 340_833, burned: 343_503 }
  expect cover.old_lawn == 1785 and world.matchbox.count() == 3
}
