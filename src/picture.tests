import ./sample_heaps { block_at, snapshot_of }

// At 16 bytes to a pixel, the curve's positions are these:
//    0  1 14 15
//    3  2 13 12
//    4  7  8 11
//    5  6  9 10
test "blocks follow the curve, and a shared pixel shows its oldest block and how full it is" {
  blocks = [
    block_at(0, 48, born: 1),
    block_at(80, 24, born: 10),
    block_at(104, 8, born: 9),
    block_at(143, 2, born: 10),
    block_at(160, 12, born: 6),
  ]
  picture = paint(snapshot_of(blocks, now: 10), Scale { order: 2, bytes_per_pixel: 16, max_age: 9 })
  expect picture.rows == [
    [:live(63, 3), :live(63, 3), :above_top, :above_top],
    [:gap, :live(63, 3), :above_top, :above_top],
    [:gap, :gap, :live(0, 0), :above_top],
    [:live(0, 3), :live(21, 3), :live(0, 0), :live(42, 2)],
  ]
}

test "a marked site's pixels are full, and have its own oldest block's age" {
  blocks = [
    block_at(0, 4, born: 1, site: 0),
    block_at(4, 4, born: 10, site: 1),
    block_at(8, 9, born: 9, site: 1),
    block_at(20, 13, born: 1, site: 0),
  ]
  snapshot = snapshot_of(blocks, now: 10)
  scale = Scale { order: 1, bytes_per_pixel: 16, max_age: 9 }
  expect paint_marked(snapshot, scale, 1).rows
    == [[:live(21, 3), :above_top], [:live(21, 3), :other_site]]
  expect paint_marked(snapshot, scale, 0).rows
    == [[:live(63, 3), :above_top], [:live(63, 3), :live(63, 3)]]

  // A site may have no live block at some of a run's checkpoints.
  expect paint_marked(snapshot, scale, 2).rows
    == [[:other_site, :above_top], [:other_site, :other_site]]
}

test "an empty heap is all above the top" {
  picture = paint(snapshot_of([], now: 0), Scale { order: 0, bytes_per_pixel: 1, max_age: 0 })
  expect picture.rows == [[:above_top]]
}
