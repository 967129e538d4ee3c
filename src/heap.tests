import ./model { anywhere }

fn block(start: Offset, size: Offset) -> Block {
  Block { start, size, asked: size, born: 1, origin: anywhere }
}

test "blocks may touch, and the top follows the highest one" {
  var heap = SimulatedHeap.new()
  expect heap.snapshot(0).top() == 0

  for start in [32, 0, 16] { heap.add(block(start, 16)) }
  expect heap.snapshot(3).blocks == [block(0, 16), block(16, 16), block(32, 16)]
  expect heap.snapshot(3).top() == 48

  expect heap.remove(16) == block(16, 16)
  expect heap.snapshot(3).top() == 48
  expect heap.remove(32) == block(32, 16)
  expect heap.snapshot(3).top() == 16
}

test "a block that shares even one byte with a live one has no room" {
  var heap = SimulatedHeap.new()
  heap.add(block(16, 16))
  expect not heap.is_free(each(block(0, 17), block(31, 1), block(16, 16), block(0, 64)))
  expect heap.is_free(each(block(0, 16), block(32, 1)))
}
