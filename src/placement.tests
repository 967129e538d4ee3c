import random
import ./sample_heaps { anywhere }

// All but 64 KiB of the address space is one block, so that the others soon run out of room.
test "there's said to be room without a block just when releasing it makes room" (
  placement: Placement,
  seed: u64,
) {
  huge = u64(capacity - 65_536)
  sizes: List<u64> = [
    0,
    17,
    3500,
    4096,
    4097,
    16_384,
    20_000,
    32_768,
    huge,
    huge + 16_384,
    u64.max_value(),
  ]
  var rng = random.new(seed), allocator = Allocator.new(placement), live = List<Block>()
  for step in 0..30 {
    size = if step == 2 { huge } else { sizes[rng.below(sizes.size)] }
    if allocator.place(size, 1, anywhere) is some(block) { live.push(block) }
    if step > 2 and live.size > 3 and rng.below(3) == 0 {
      allocator.release(live.swap_remove(rng.below(live.size)))
    }

    block = rng.choice(live) else continue
    for request in sizes {
      var trial = copy allocator
      trial.release(block)
      expect allocator.can_place_without(block, request)
        == (trial.place(request, 1, anywhere) is not none)
    }
  }
}
