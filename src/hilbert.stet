// The Hilbert curve, which visits every pixel of a square picture, a step at a time.
part proofs/hilbert

pub const max_order = 12

// A curve of order n has n levels, and fills a picture that's 2^n pixels on a side.
pub type Order = Int where 0 <= it <= max_order

// x grows to the right and y grows downward. The curve starts at the top left.
pub data Pixel { x: Int, y: Int }

pub fn side(order: Order) -> Int { 1 << order }

// The number of positions on the curve, which is also the number of pixels.
pub fn length(order: Order) -> Int { 1 << (2 * order) }

pub fn Pixel.is_inside(self, order: Order) -> Bool {
  0 <= @x < side(order) and 0 <= @y < side(order)
}

// How a square's part of the curve is turned. Bit 0 swaps x and y, and bit 1 reverses both.
type Turn = Int where 0 <= it <= 3

// One of a square's four quarters, in the order that the curve visits them.
type Quarter = Int where 0 <= it <= 3

// Where a quarter lies in its square. Bit 1 is set on the right, and bit 0 at the bottom.
type Corner = Int where 0 <= it <= 3

// Turning a corner twice brings it back.
fn turned(corner: Corner, turn: Turn) -> Corner {
  swapped = if (turn & 1) == 1 { ((corner & 1) << 1) | (corner >> 1) } else { corner }
  if (turn & 2) == 2 { swapped ^ 3 } else { swapped }
}

// Unturned, the curve is a U: top left, bottom left, bottom right, top right. That's a Gray code.
fn corner_of(quarter: Quarter, turn: Turn) -> Corner { turned(quarter ^ (quarter >> 1), turn) }

fn quarter_at(corner: Corner, turn: Turn) -> Quarter {
  upright = turned(corner, turn)
  upright ^ (upright >> 1)
}

// The first and last quarters are mirrored on a diagonal, so that their ends meet their neighbors'.
fn turn_inside(quarter: Quarter, turn: Turn) -> Turn {
  match quarter {
    0 => turn ^ 1
    3 => turn ^ 3
    else => turn
  }
}

// Level 0 is the squares of 2 by 2.
fn corner_holding(pixel: Pixel, level: Order) -> Corner {
  2 * ((pixel.x >> level) & 1) + ((pixel.y >> level) & 1)
}

// Goes down a level at a time, from the whole picture to one pixel.
fn plain_pixel_at(order: Order, position: Int) -> Pixel {
  require 0 <= position < length(order)
  claim result.x == square_at(order, position).x and result.y == square_at(order, position).y

  var x = 0, y = 0, turn: Turn = 0
  for done in 0..order {
    invariant square_at(done, position >> (2 * (order - done))) == Square { x, y, turn }

    level = order - 1 - done
    quarter = (position >> (2 * level)) & 3
    corner = corner_of(quarter, turn)
    x = 2 * x + (corner >> 1)
    y = 2 * y + (corner & 1)
    turn = turn_inside(quarter, turn)
  }

  Pixel { x, y }
}

fn plain_position_of(order: Order, pixel: Pixel) -> Int {
  require pixel.is_inside(order)
  claim result == stretch_at(order, pixel.x, pixel.y).position

  var position = 0, turn: Turn = 0
  for done in 0..order {
    invariant stretch_at(done, pixel.x >> (order - done), pixel.y >> (order - done))
      == Stretch { position, turn }

    level = order - 1 - done
    quarter = quarter_at(corner_holding(pixel, level), turn)
    position = 4 * position + quarter
    turn = turn_inside(quarter, turn)
  }

  position
}

// Two levels of the curve, inside a square of 4 by 4. `place` is 0 to 15 along the curve.
data TwoLevels { place: Nibble, x: TwoBits, y: TwoBits, turn: Turn }
type Nibble = Int where 0 <= it <= 15
type TwoBits = Int where 0 <= it <= 3

fn two_levels(turn: Turn, outer: Quarter, inner: Quarter) -> TwoLevels {
  middle = turn_inside(outer, turn)
  high = corner_of(outer, turn)
  low = corner_of(inner, middle)
  TwoLevels {
    place: 4 * outer + inner,
    x: 2 * (high >> 1) + (low >> 1),
    y: 2 * (high & 1) + (low & 1),
    turn: turn_inside(inner, middle),
  }
}

fn two_levels_at(turn: Turn, x: TwoBits, y: TwoBits) -> TwoLevels {
  outer = quarter_at(2 * (x >> 1) + (y >> 1), turn)
  inner = quarter_at(2 * (x & 1) + (y & 1), turn_inside(outer, turn))
  two_levels(turn, outer, inner)
}

// These are indexed by 16 * turn + place, and by 16 * turn + 4 * x + y.
const by_place: List<TwoLevels> = List.filled_by(64, i => two_levels(i / 16, i / 4 % 4, i % 4))
const by_pixel: List<TwoLevels> = List.filled_by(64, i => two_levels_at(i / 16, i / 4 % 4, i % 4))

// Goes down two levels at each step, by a table. An odd order takes its top level alone.
pub fn pixel_at(order: Order, position: Int) -> Pixel {
  require 0 <= position < length(order)
  claim same as plain_pixel_at
  claim never panics
  claim terminates

  var x = 0, y = 0, turn: Turn = 0, done = 0
  if order % 2 == 1 {
    quarter = (position >> (2 * (order - 1))) & 3
    corner = corner_of(quarter, turn)
    (x, y, turn, done) = (corner >> 1, corner & 1, turn_inside(quarter, turn), 1)
  }

  while done < order {
    decreases order - done
    invariant 0 <= done <= order and (order - done) % 2 == 0
    invariant x == plain_pixel_at.after(done).x and y == plain_pixel_at.after(done).y
    invariant turn == plain_pixel_at.after(done).turn

    level = order - 2 - done
    place = (position >> (2 * level)) & 15
    step = by_place[16 * turn + place]

    // One row of the table stands for the plain loop's next two passes.
    spec outer = (position >> (2 * (level + 1))) & 3
    proof place_row_is_two_levels(turn, position, level)
    prove plain_pixel_at.after(done + 1).turn == turn_inside(outer, turn)
    prove plain_pixel_at.after(done + 1).x == 2 * x + (corner_of(outer, turn) >> 1)
    prove plain_pixel_at.after(done + 1).y == 2 * y + (corner_of(outer, turn) & 1)
    prove plain_pixel_at.after(done + 2).turn == step.turn
    prove plain_pixel_at.after(done + 2).x == 4 * x + step.x
    prove plain_pixel_at.after(done + 2).y == 4 * y + step.y

    (x, y, turn, done) = (4 * x + step.x, 4 * y + step.y, step.turn, done + 2)
  }

  Pixel { x, y }
}

// The reverse of `pixel_at`.
pub fn position_of(order: Order, pixel: Pixel) -> Int {
  require pixel.is_inside(order)
  claim same as plain_position_of
  claim never panics
  claim terminates

  var position = 0, turn: Turn = 0, done = 0
  if order % 2 == 1 {
    quarter = quarter_at(corner_holding(pixel, order - 1), turn)
    (position, turn, done) = (quarter, turn_inside(quarter, turn), 1)
  }

  while done < order {
    decreases order - done
    invariant 0 <= done <= order and (order - done) % 2 == 0
    invariant position == plain_position_of.after(done).position
    invariant turn == plain_position_of.after(done).turn

    level = order - 2 - done
    step = by_pixel[16 * turn + 4 * ((pixel.x >> level) & 3) + ((pixel.y >> level) & 3)]

    // One row of the table stands for the plain loop's next two passes.
    spec outer = quarter_at(corner_holding(pixel, level + 1), turn)
    proof pixel_row_is_two_levels(turn, pixel, level)
    prove plain_position_of.after(done + 1).turn == turn_inside(outer, turn)
    prove plain_position_of.after(done + 1).position == 4 * position + outer
    prove plain_position_of.after(done + 2).turn == step.turn
    prove plain_position_of.after(done + 2).position == 16 * position + step.place

    (position, turn, done) = (16 * position + step.place, step.turn, done + 2)
  }

  position
}

pub proof fn position_comes_back(order: Order, position: Int) {
  require 0 <= position < length(order)
  claim pixel_at(order, position).is_inside(order)
  claim position_of(order, pixel_at(order, position)) == position

  stretch_undoes_square(order, position)
}

pub proof fn pixel_comes_back(order: Order, pixel: Pixel) {
  require pixel.is_inside(order)
  claim 0 <= position_of(order, pixel) < length(order)
  claim pixel_at(order, position_of(order, pixel)) == pixel

  square_undoes_stretch(order, pixel.x, pixel.y)
}

spec fn are_adjacent(a: Pixel, b: Pixel) -> Bool { (a.x - b.x).abs() + (a.y - b.y).abs() == 1 }

pub proof fn steps_are_adjacent(order: Order, position: Int) {
  require 0 <= position < length(order) - 1
  claim are_adjacent(pixel_at(order, position), pixel_at(order, position + 1))

  next_square_joins(order, position)
}
