// The Hilbert curve, which visits every pixel of a square picture, a step at a time.
part proofs/hilbert

pub const max_order = 12

// A curve of order n has n levels, and fills a picture that's 2^n pixels on a side.
pub type Order = Int where 0 <= it <= max_order

// x grows to the right and y grows downward. The curve starts at the top left.
pub data Pixel { x: Int, y: Int }

pub fn side(order: Order) -> Int { 1 << order }

// The number of positions on the curve, which is also the number of pixels.
pub fn length(order: Order) -> Int { 1 << (2 * order) }

pub fn Pixel.is_inside(self, order: Order) -> Bool {
  0 <= @x < side(order) and 0 <= @y < side(order)
}

// How a square's part of the curve is turned. Bit 0 swaps x and y, and bit 1 reverses both.
type Turn = Int where 0 <= it <= 3

// One of a square's four quarters, in the order that the curve visits them.
type Quarter = Int where 0 <= it <= 3

// Where a quarter lies in its square. Bit 1 is set on the right, and bit 0 at the bottom.
type Corner = Int where 0 <= it <= 3

// Turning a corner twice brings it back.
fn turned(corner: Corner, turn: Turn) -> Corner {
  swapped = if (turn & 1) == 1 { ((corner & 1) << 1) | (corner >> 1) } else { corner }
  if (turn & 2) == 2 { swapped ^ 3 } else { swapped }
}

// Unturned, the curve is a U: top left, bottom left, bottom right, top right. That's a Gray code.
fn corner_of(quarter: Quarter, turn: Turn) -> Corner { turned(quarter ^ (quarter >> 1), turn) }

fn quarter_at(corner: Corner, turn: Turn) -> Quarter {
  upright = turned(corner, turn)
  upright ^ (upright >> 1)
}

// The first and last quarters are mirrored on a diagonal, so that their ends meet their neighbors'.
fn turn_inside(quarter: Quarter, turn: Turn) -> Turn {
  match quarter {
    0 => turn ^ 1
    3 => turn ^ 3
    else => turn
  }
}

// Goes down a level at a time, from the whole picture to one pixel.
fn plain_pixel_at(order: Order, position: Int) -> Pixel {
  require 0 <= position < length(order)
  claim result.x == square_at(order, position).x and result.y == square_at(order, position).y

  var x = 0, y = 0, turn: Turn = 0
  for done in 0..order {
    invariant square_at(done, position >> (2 * (order - done))) == Square { x, y, turn }

    level = order - 1 - done
    quarter = (position >> (2 * level)) & 3
    corner = corner_of(quarter, turn)
    x = 2 * x + (corner >> 1)
    y = 2 * y + (corner & 1)
    turn = turn_inside(quarter, turn)
  }

  Pixel { x, y }
}

fn plain_position_of(order: Order, pixel: Pixel) -> Int {
  require pixel.is_inside(order)
  claim result == stretch_at(order, pixel.x, pixel.y).position

  var position = 0, turn: Turn = 0
  for done in 0..order {
    invariant stretch_at(done, pixel.x >> (order - done), pixel.y >> (order - done))
      == Stretch { position, turn }

    level = order - 1 - done
    corner = 2 * ((pixel.x >> level) & 1) + ((pixel.y >> level) & 1)
    quarter = quarter_at(corner, turn)
    position = 4 * position + quarter
    turn = turn_inside(quarter, turn)
  }

  position
}

pub proof fn position_comes_back(order: Order, position: Int) {
  require 0 <= position < length(order)
  claim plain_pixel_at(order, position).is_inside(order)
  claim plain_position_of(order, plain_pixel_at(order, position)) == position

  stretch_undoes_square(order, position)
}

pub proof fn pixel_comes_back(order: Order, pixel: Pixel) {
  require pixel.is_inside(order)
  claim 0 <= plain_position_of(order, pixel) < length(order)
  claim plain_pixel_at(order, plain_position_of(order, pixel)) == pixel

  square_undoes_stretch(order, pixel.x, pixel.y)
}

spec fn are_adjacent(a: Pixel, b: Pixel) -> Bool { (a.x - b.x).abs() + (a.y - b.y).abs() == 1 }

pub proof fn steps_are_adjacent(order: Order, position: Int) {
  require 0 <= position < length(order) - 1
  claim are_adjacent(plain_pixel_at(order, position), plain_pixel_at(order, position + 1))

  next_square_joins(order, position)
}
