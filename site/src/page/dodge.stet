// Where the card goes to keep off its animal and the rest of the page. The view can't always bring
// the animal out from under it, since the view stops at the plain's edge.
import page { Rect }

// The room that's left between the card and anything else, in pixels.
const gap = 12

// In whole pixels, from the window's top left corner.
pub data Area { left: Int, top: Int, right: Int, bottom: Int }

pub fn Area.around(rect: Rect) -> Area {
  Area {
    left: whole(rect.x.floor()),
    top: whole(rect.y.floor()),
    right: whole((rect.x + rect.width).ceil()),
    bottom: whole((rect.y + rect.height).ceil()),
  }
}

fn whole(pixels: F64) -> Int { pixels.to_int() else panic("a box isn't finite") }

pub fn Area.moved(self, across: Int, down: Int) -> Area {
  Area { left: @left + across, top: @top + down, right: @right + across, bottom: @bottom + down }
}

pub fn Area.is_clear_of(self, other: Area, room: Int = 0) -> Bool {
  @right + room <= other.left
    or other.right + room <= @left
    or @bottom + room <= other.top
    or other.bottom + room <= @top
}

// How far it sticks out of the window, over all four edges.
fn Area.overhang(self, window: (Int, Int)) -> Int {
  max(-@left, 0) + max(-@top, 0) + max(@right - window.0, 0) + max(@bottom - window.1, 0)
}

type Axis = across | down

fn Area.start(self, axis: Axis) -> Int {
  if axis == :across { @left } else { @top }
}

fn Area.end(self, axis: Axis) -> Int {
  if axis == :across { @right } else { @bottom }
}

// `home` is where the style sheet puts the card. It never covers the toolbar, and only covers
// what's `needed` if it wouldn't fit otherwise. It may also cover what's `spare` to give its animal
// room.
pub data Layout {
  window: (Int, Int),
  home: Area,
  toolbar: Area,
  needed: List<Area> = [],
  spare: List<Area> = [],
}

// How far the card is from its home, to the right and down.
pub data Shift { across: Int = 0, down: Int = 0 }

pub fn Layout.card_at(self, shift: Shift) -> Area { @home.moved(shift.across, shift.down) }

// Shifted that far, the card is wholly to one side of an area.
spec fn Layout.misses(self, across: Int, down: Int, area: Area) -> Bool {
  @home.right + across <= area.left
    or area.right <= @home.left + across
    or @home.bottom + down <= area.top
    or area.bottom <= @home.top + down
}

// Shifted that far, the whole card is in the window, and misses its animal and the toolbar.
spec fn Layout.fits(self, across: Int, down: Int, animal: Area) -> Bool {
  -@home.left <= across <= @window.0 - @home.right
    and -@home.top <= down <= @window.1 - @home.bottom
    and @misses(across, down, animal)
    and @misses(across, down, @toolbar)
}

// Where the card should go, given where it is now.
pub fn shift(layout: Layout, animal: Area, now: Shift) -> Shift {
  claim layout.misses(result.across, result.down, animal)
  claim layout.misses(result.across, result.down, layout.toolbar)

  // It only runs off the edge if there's no room for it anywhere.
  claim every across: Int {
    every down: Int {
      if layout.fits(across, down, animal) { layout.fits(result.across, result.down, animal) }
    }
  }

  // It's tried at home, a little way from each thing, and flush with those that it can't cover.
  solid: List<Area> = [animal, layout.toolbar]
  everything = solid + layout.needed + layout.spare
  acrosses = layout.stops(:across, everything, gap) + layout.stops(:across, solid, 0) + [0]
  downs = layout.stops(:down, everything, gap) + layout.stops(:down, solid, 0) + [0]

  // Wherever it fits, it can be slid left and up to a place that's tried.
  prove every across: Int {
    every down: Int {
      if layout.fits(across, down, animal) {
        left = slid(across, layout.home.left, animal.right, layout.toolbar.right)
        up = slid(down, layout.home.top, animal.bottom, layout.toolbar.bottom)
        acrosses.has(left) and downs.has(up) and layout.fits(left, up, animal)
      }
    }
  }

  layout.best_of(acrosses, downs, animal, now)
}

// A shift, reduced until the card's edge is in line with `a`, `b` or the window's edge.
spec fn slid(from: Int, home: Int, a: Int, b: Int) -> Int {
  max(0, max(if a <= home + from { a } else { 0 }, if b <= home + from { b } else { 0 })) - home
}

fn Layout.best_of(self, acrosses: [Int], downs: [Int], animal: Area, now: Shift) -> Shift {
  claim @misses(result.across, result.down, animal)
    and @misses(result.across, result.down, @toolbar)
  claim every across in acrosses {
    every down in downs {
      if @fits(across, down, animal) { @fits(result.across, result.down, animal) }
    }
  }

  // There's always room above both, though it may be out of the window.
  var best = Shift { down: min(animal.top, @toolbar.top) - @home.bottom }
  for across in acrosses {
    invariant @allows(best, animal)

    spec has_fitted = @fits(best.across, best.down, animal)
    for k, down in downs {
      invariant @fits(best.across, best.down, animal)
        or (not has_fitted and every done in downs[..k] { not @fits(across, done, animal) })

      choice = Shift { across, down }
      if @allows(choice, animal)
          and @drawbacks(choice, animal, now) < @drawbacks(best, animal, now) {
        best = choice
      }
    }
  }

  best
}

fn Layout.allows(self, choice: Shift, animal: Area) -> Bool {
  @card_at(choice).is_clear_of(animal) and @card_at(choice).is_clear_of(@toolbar)
}

// The shifts along an axis that leave this much room between the card and an area, on either side
// of it, or between the card and an edge of the window.
fn Layout.stops(self, axis: Axis, areas: [Area], room: Int) -> List<Int> {
  claim result.has(room - @home.start(axis))
  claim every area in areas { result.has(area.end(axis) + room - @home.start(axis)) }

  window = Area { left: 0, top: 0, right: @window.0, bottom: @window.1 }
  (start, end) = (@home.start(axis), @home.end(axis))
  areas.map(area => area.start(axis) - room - end)
    + areas.map(area => area.end(axis) + room - start)
    + [window.start(axis) + room - start, window.end(axis) - room - end]
}

// What's wrong with a place. Two are compared a field at a time, so this order is the whole policy:
// less of one drawback is worth any amount of those below it.
data Drawbacks {
  pixels_off_window: Int,
  needed_covered: Int,
  // This is 1 if the card has less room from its animal than it wants, and 2 if it has under a
  // `gap`.
  crowding: Int,
  spare_covered: Int,
  pixels_from_home: Int,
}

Drawbacks is Ordered

fn Layout.drawbacks(self, choice: Shift, animal: Area, now: Shift) -> Drawbacks {
  card = @card_at(choice)

  // It wants more room to move to a place than to stay there, or an animal that's grazing nearby
  // would have it hopping.
  wanted = if choice == now { gap } else { gap * 3 }
  Drawbacks {
    pixels_off_window: card.overhang(@window),
    needed_covered: @needed.count(area => not card.is_clear_of(area)),
    crowding: [gap, wanted].count(room => not card.is_clear_of(animal, room: room)),
    spare_covered: @spare.count(area => not card.is_clear_of(area)),
    pixels_from_home: choice.across.abs() + choice.down.abs(),
  }
}
