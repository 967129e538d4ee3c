import ./sample_heaps { block_at, snapshot_of }

type Small = Int where 0 <= it <= 20

// Each piece is the gap below a block, its size less one, and when it was born.
test "the cells are those found a byte at a time" (pieces: List<(Small, Small, Small)>, n: Small) {
  scale = n + 1
  var blocks = List<Block>(), owners = List<Int?>()
  for (gap, extra, born) in pieces {
    owners.grow_by(gap, none)
    blocks.push(block_at(owners.size, extra + 1, asked: 0, born: born))
    owners.grow_by(extra + 1, born)
  }

  // The last position is past the top.
  positions = owners.size.ceil_div(scale) + 1
  owners.grow_to(positions * scale, none)
  expected = owners.chunks(scale).map(bytes => {
    births = bytes.filter_map(owner => owner)
    Cell { live_bytes: births.size, oldest: births.min() else 0 }
  })

  expect cells_of(snapshot_of(blocks, now: 20), positions, scale) == expected
}

test "a block can fill the address space" {
  expect cells_of(snapshot_of([block_at(0, capacity, asked: 0)]), 2, capacity)
    == [Cell { live_bytes: capacity, oldest: 1 }, Cell {}]
}
