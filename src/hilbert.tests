// The textbook construction, which shares nothing with the code: four copies of the smaller curve,
// with the first and the last mirrored.
fn textbook_curve(order: Int) -> List<Pixel> {
  if order == 0 { return [Pixel { x: 0, y: 0 }] }
  smaller = textbook_curve(order - 1)
  half = 1 << (order - 1)
  smaller.map(p => Pixel { x: p.y, y: p.x })
    + smaller.map(p => Pixel { x: p.x, y: p.y + half })
    + smaller.map(p => Pixel { x: p.x + half, y: p.y + half })
    + smaller.map(p => Pixel { x: 2 * half - 1 - p.y, y: half - 1 - p.x })
}

test "the curve is Hilbert's, and not just any path through the pixels" {
  order = each(0..=6)
  for position, pixel in textbook_curve(order) {
    expect plain_pixel_at(order, position) == pixel
    expect plain_position_of(order, pixel) == position
    expect pixel_at(order, position) == pixel and position_of(order, pixel) == position
  }
}

test "the curve runs from the top left to the top right" (order: Order) {
  expect pixel_at(order, 0) == Pixel { x: 0, y: 0 }
  expect pixel_at(order, length(order) - 1) == Pixel { x: side(order) - 1, y: 0 }
}
