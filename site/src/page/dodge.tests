const phone = Layout {
  window: (390, 800),
  home: Area { left: 12, top: 583, right: 378, bottom: 680 },
  toolbar: Area { left: 20, top: 746, right: 370, bottom: 788 },
  spare: [
    Area { left: 12, top: 12, right: 228, bottom: 67 },
    Area { left: 8, top: 694, right: 382, bottom: 740 },
  ],
}

const at_home = Shift {}

test "the card leaves home for an animal, and doesn't hop back as soon as it could" {
  animal = Area { left: 170, top: 520, right: 216, bottom: 566 }
  below_tally = Shift { down: 67 + gap - 583 }
  expect shift(phone, animal, at_home) == at_home
  expect shift(phone, animal.moved(0, 10), at_home) == below_tally
  expect shift(phone, animal, below_tally) == below_tally
  expect shift(phone, animal.moved(0, -30), below_tally) == at_home
}

test "the card steps up for a message" {
  toast = Area { left: 38, top: 652, right: 374, bottom: 696 }
  animal = Area { left: 170, top: 320, right: 216, bottom: 366 }
  expect shift(Layout { ..phone, needed: [toast] }, animal, at_home) == Shift { down: -40 }
}

const tally = Area { left: 12, top: 12, right: 228, bottom: 270 }

const sideways = Layout {
  window: (667, 375),
  home: Area { left: 406, top: 12, right: 655, bottom: 162 },
  toolbar: Area { left: 156, top: 309, right: 511, bottom: 363 },
  spare: [tally],
}

test "the card changes sides for an animal, and only covers the tally if it has to" {
  animal = Area { left: 480, top: 98, right: 600, bottom: 218 }
  card = sideways.card_at(shift(sideways, animal, at_home))
  expect card.right < animal.left and not card.is_clear_of(tally)
  expect sideways.card_at(shift(sideways, animal.moved(60, 0), at_home)).is_clear_of(tally)
}

test "with no room anywhere, as little of the card as possible runs off the edge" {
  tiny = Layout {
    window: (320, 300),
    home: Area { left: 12, top: 80, right: 308, bottom: 180 },
    toolbar: Area { left: 10, top: 234, right: 310, bottom: 288 },
  }

  animal = Area { left: 110, top: 90, right: 210, bottom: 190 }
  expect tiny.card_at(shift(tiny, animal, at_home)).top == -10
}

test "the card comes to rest while its animal stands still" (x: u8, y: u8, size: u8) {
  layout = each(phone, sideways)
  (left, top) = (layout.window.0 * x / 255, layout.window.1 * y / 255)
  animal = Area { left, top, right: left + size, bottom: top + size }
  first = shift(layout, animal, at_home)
  expect shift(layout, animal, first) == first
}
