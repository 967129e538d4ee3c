// Writes a picture as a binary PPM, with one pixel for each position and nothing around them.
import ./picture { Picture }

pub fn encode(picture: Picture) -> List<u8> {
  side = picture.rows.size
  var bytes = copy "P6\n{side} {side}\n255\n".bytes
  for row in picture.rows {
    for shade in row { bytes.extend(shade.bytes()) }
  }

  bytes
}

expect encode(Picture { rows: [[:gap, :live(0, 3)], [:above_top, :gap]] })
  == concat(["P6\n2 2\n255\n", [0x1b, 0x1e, 0x2b, 0x3f, 0x7d, 0xff, 5, 6, 9, 0x1b, 0x1e, 0x2b]])
