// The curve as a recursion on its levels, which the proofs follow by induction.
part of hilbert

// A square at some level, counted in squares of its own size.
spec data Square { x: Int, y: Int, turn: Turn }

// The part of the curve that's inside such a square, counted in the same way.
spec data Stretch { position: Int, turn: Turn }

spec fn quarter_of(square: Square, quarter: Quarter) -> Square {
  corner = corner_of(quarter, square.turn)
  Square {
    x: 2 * square.x + corner / 2,
    y: 2 * square.y + corner % 2,
    turn: turn_inside(quarter, square.turn),
  }
}

spec fn square_at(levels: Order, position: Int) -> Square {
  require position >= 0
  claim 0 <= result.x < 1 << levels and 0 <= result.y < 1 << levels

  if levels == 0 { return Square { x: 0, y: 0, turn: 0 } }
  quarter_of(square_at(levels - 1, position / 4), position % 4)
}

spec fn stretch_at(levels: Order, x: Int, y: Int) -> Stretch {
  require x >= 0, y >= 0
  claim 0 <= result.position < 1 << (2 * levels)

  if levels == 0 { return Stretch { position: 0, turn: 0 } }
  outer = stretch_at(levels - 1, x / 2, y / 2)
  quarter = quarter_at(2 * (x % 2) + y % 2, outer.turn)
  Stretch { position: 4 * outer.position + quarter, turn: turn_inside(quarter, outer.turn) }
}

proof fn stretch_undoes_square(levels: Order, position: Int) {
  require 0 <= position < 1 << (2 * levels)

  spec square = square_at(levels, position)
  claim stretch_at(levels, square.x, square.y) == Stretch { position, turn: square.turn }

  if levels > 0 { stretch_undoes_square(levels - 1, position / 4) }
}

proof fn square_undoes_stretch(levels: Order, x: Int, y: Int) {
  require 0 <= x < 1 << levels, 0 <= y < 1 << levels

  spec stretch = stretch_at(levels, x, y)
  claim square_at(levels, stretch.position) == Square { x, y, turn: stretch.turn }

  if levels > 0 { square_undoes_stretch(levels - 1, x / 2, y / 2) }
}

spec fn touch(a: Square, b: Square) -> Bool { (a.x - b.x).abs() + (a.y - b.y).abs() == 1 }

// The squares touch, and the curve leaves the first just where it enters the second.
spec fn joins(a: Square, b: Square) -> Bool {
  touch(a, b) and touch(quarter_of(a, 3), quarter_of(b, 0))
}

proof fn next_square_joins(levels: Order, position: Int) {
  require 0 <= position < (1 << (2 * levels)) - 1
  claim joins(square_at(levels, position), square_at(levels, position + 1))

  if position % 4 == 3 { next_square_joins(levels - 1, position / 4) }
}

proof fn place_row_is_two_levels(turn: Turn, position: Int, level: Order) {
  require 0 <= position, level < max_order

  spec outer = (position >> (2 * (level + 1))) & 3
  spec inner = (position >> (2 * level)) & 3
  spec place = (position >> (2 * level)) & 15
  claim by_place[16 * turn + place] == two_levels(turn, outer, inner)

  prove place == 4 * outer + inner by bits
  prove every i in 0..64 { by_place[i] == two_levels(i / 16, i / 4 % 4, i % 4) }
}

proof fn pixel_row_is_two_levels(turn: Turn, pixel: Pixel, level: Order) {
  require level < max_order

  spec x = (pixel.x >> level) & 3
  spec y = (pixel.y >> level) & 3
  spec outer = quarter_at(corner_holding(pixel, level + 1), turn)
  spec inner = quarter_at(corner_holding(pixel, level), turn_inside(outer, turn))
  claim by_pixel[16 * turn + 4 * x + y] == two_levels(turn, outer, inner)

  prove corner_holding(pixel, level + 1) == 2 * (x >> 1) + (y >> 1) by bits
  prove corner_holding(pixel, level) == 2 * (x & 1) + (y & 1) by bits
  prove every i in 0..64 { by_pixel[i] == two_levels_at(i / 16, i / 4 % 4, i % 4) }
}
