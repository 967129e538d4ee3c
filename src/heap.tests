import ./sample_heaps { block_at }

test "blocks may touch, and the top follows the highest one" {
  var heap = SimulatedHeap.new()
  expect heap.snapshot(0).top() == 0

  for start in [32, 0, 16] { heap.add(block_at(start, 16)) }
  expect heap.snapshot(3).blocks == [block_at(0, 16), block_at(16, 16), block_at(32, 16)]
  expect heap.snapshot(3).top() == 48

  expect heap.remove(16) == block_at(16, 16)
  expect heap.snapshot(3).top() == 48
  expect heap.remove(32) == block_at(32, 16)
  expect heap.snapshot(3).top() == 16
}

test "a block that shares even one byte with a live one has no room" {
  var heap = SimulatedHeap.new()
  heap.add(block_at(16, 16))
  expect not heap.is_free(each(block_at(0, 17), block_at(31, 1), block_at(16, 16), block_at(0, 64)))
  expect heap.is_free(each(block_at(0, 16), block_at(32, 1)))
}
