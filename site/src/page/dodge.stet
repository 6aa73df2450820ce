// Where the card goes to keep off its animal. The view can't always bring the animal out from under
// it, since the view stops at the plain's edge.
import page { Rect }

// The room that's left between the card and anything else, in pixels.
const gap = 12

// In whole pixels, from the window's top left corner.
pub data Area { left: Int, top: Int, right: Int, bottom: Int }

pub fn Area.around(rect: Rect) -> Area {
  Area {
    left: whole(rect.x.floor()),
    top: whole(rect.y.floor()),
    right: whole((rect.x + rect.width).ceil()),
    bottom: whole((rect.y + rect.height).ceil()),
  }
}

fn whole(pixels: F64) -> Int { pixels.to_int() else panic("a box isn't finite") }

pub fn Area.lowered(self, distance: Int) -> Area {
  Area { ..self, top: @top + distance, bottom: @bottom + distance }
}

fn Area.is_clear_of(self, other: Area, room: Int) -> Bool {
  @right + room <= other.left
    or other.right + room <= @left
    or @bottom + room <= other.top
    or other.bottom + room <= @top
}

// `home` is where the style sheet puts the card, and `tally` and `footer` are the other panels.
pub data Layout { home: Area, tally: Area, footer: Area, window_height: Int }

// How far to lower the card from its home, given how far it's lowered now.
pub fn shift(layout: Layout, animal: Area, now: Int) -> Int {
  // They have no pixel in common.
  spec card = layout.home
  claim max(card.left, animal.left) >= min(card.right, animal.right)
    or max(card.top + result, animal.top) >= min(card.bottom + result, animal.bottom)

  // It's slower to come home than to leave, or an animal that's grazing there would have it
  // hopping.
  Layout { home, tally, footer, window_height } = layout
  if home.is_clear_of(animal, if now == 0 { gap } else { gap * 3 }) { return 0 }

  tops = [footer.top - gap - (home.bottom - home.top), tally.bottom + gap, gap]
  for top in tops {
    moved = home.lowered(top - home.top)
    if top >= 0 and moved.bottom <= footer.top and moved.is_clear_of(animal, gap * 3) {
      return top - home.top
    }
  }

  // A short window may have no room but right beside the animal.
  has_more_room_above = animal.top > window_height - animal.bottom
  if has_more_room_above { animal.top - gap - home.bottom } else { animal.bottom + gap - home.top }
}

test "the card leaves home for an animal, and doesn't hop back as soon as it could" {
  phone = Layout {
    home: Area { left: 12, top: 583, right: 378, bottom: 680 },
    tally: Area { left: 12, top: 12, right: 228, bottom: 67 },
    footer: Area { left: 8, top: 694, right: 382, bottom: 788 },
    window_height: 800,
  }

  animal = Area { left: 170, top: 520, right: 216, bottom: 566 }
  below_tally = 67 + gap - 583
  expect shift(phone, animal, 0) == 0
  expect shift(phone, animal.lowered(10), 0) == below_tally
  expect shift(phone, animal, below_tally) == below_tally
  expect shift(phone, animal.lowered(-30), below_tally) == 0
}
