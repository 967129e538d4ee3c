import ./sample_heaps { block_at, snapshot_of }
import ./span { capacity }

// Returns the picture's side and its bytes per pixel.
fn chosen(top: Offset, order: Order? = none, bytes_per_pixel: BytesPerPixel? = none) -> (Int, Int) {
  scale = choose(Extent { top }, order, bytes_per_pixel)
  (hilbert.side(scale.order), scale.bytes_per_pixel)
}

// The picture grows first, and then the bytes per pixel.
expect chosen(0) == (1, 1)
expect chosen(1024) == (8, 16)
expect chosen(1040) == (16, 8)
expect chosen(4 << 20) == (512, 16)
expect chosen((4 << 20) + 16) == (512, 32)
expect chosen(capacity) == (512, 1 << 42)

expect chosen(1024, order: 8) == (256, 1)
expect chosen(capacity, order: 0) == (1, capacity)
expect chosen(1600, bytes_per_pixel: 100) == (4, 100)
expect chosen(1 << 24, bytes_per_pixel: 1) == (4096, 1)
expect chosen(1616, order: 2, bytes_per_pixel: 100) fails DoesNotFit { top: 1616, order: 2 }
expect chosen((1 << 24) + 16, bytes_per_pixel: 1) fails DoesNotFit { order: 12, .. }

test "the extent outlasts the blocks that set it" {
  (low, high) = (block_at(0, 16, born: 9), block_at(64, 16, born: 3))
  var extent = Extent {}
  extent.include(snapshot_of([low, high], now: 10), none)
  extent.include(snapshot_of([low], now: 11), none)
  expect extent == Extent { top: 80, max_age: 7 }
}
