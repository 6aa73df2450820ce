// The plain is a rectangle of square cells, which are numbered in rows from the top left.

pub const width = 128
pub const height = 80
pub const cell_count = width * height

pub type Cell = Int where 0 <= it < cell_count

pub fn column(cell: Cell) -> Int { cell % width }

pub fn row(cell: Cell) -> Int { cell / width }

// Returns none for a place that's off the plain.
pub fn cell_at(x: Int, y: Int) -> Cell? {
  claim (result is not none) == (0 <= x < width and 0 <= y < height)
  claim if result is some(cell) { column(cell) == x and row(cell) == y }

  if 0 <= x < width and 0 <= y < height { y * width + x } else { none }
}

// Cells that only meet at a corner don't count, so even a thin slanting line divides the plain.
pub fn share_a_side(a: Cell, b: Cell) -> Bool {
  claim result == ((a - b).abs() == width or ((a - b).abs() == 1 and a / width == b / width))

  (column(a) - column(b)).abs() + (row(a) - row(b)).abs() == 1
}

// This goes by the straight line between the cells' middles.
pub fn are_within(a: Cell, b: Cell, distance: u8) -> Bool {
  spec x = a % width - b % width
  spec y = a / width - b / width
  claim result == (x * x + y * y <= distance * distance)

  (across, down) = (column(a) - column(b), row(a) - row(b))
  across * across + down * down <= Int(distance) * distance
}

// The cell that comes after `at` on the straight line from the middle of `from` to that of `to`.
// The line never slips between two cells that only meet at a corner.
pub fn next_on_line(at: Cell, from: Cell, to: Cell) -> Cell {
  require at != to
  claim share_a_side(at, result) and is_between(result, at, to)

  (across, down) = (column(to) - column(at), row(to) - row(at))
  (run, rise) = ((column(to) - column(from)).abs(), (row(to) - row(from)).abs())
  meets_column_first = (across.abs() * 2 - 1) * rise > (down.abs() * 2 - 1) * run
  if down == 0 or (across != 0 and meets_column_first) {
    at + across.clamp(-1, 1)
  } else {
    at + down.clamp(-1, 1) * width
  }
}

// It's in the rectangle that has the other two at its corners.
pub spec fn is_between(cell: Cell, a: Cell, b: Cell) -> Bool {
  min(column(a), column(b)) <= column(cell) <= max(column(a), column(b))
    and min(row(a), row(b)) <= row(cell) <= max(row(a), row(b))
}

test share_a_side {
  0, 1             => true
  width + 5, 5     => true
  0, 0             => false
  0, 2             => false
  0, width + 1     => false
  width - 1, width => false
}

test are_within {
  0, 4 * width + 3, 5 => true
  0, 4 * width + 4, 5 => false
  width - 1, width, 5 => false
}
