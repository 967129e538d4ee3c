import random
import ./heap { Block, capacity }

test "a bad free says why, and an address can be used again" {
  var replay = Replay.new(each(Placement.all))
  expect replay.free(0xa0, 1) fails :never_allocated(0xa0)
  replay.alloc(0xa0, 100)
  expect replay.free(0xa8, 3) fails :never_allocated(0xa8)
  expect replay.alloc(0xa0, 8) fails :still_live(0xa0)
  replay.free(0xa0, 5)
  expect replay.free(0xa0, 6) fails :already_freed(0xa0, 5)

  // The refused lines didn't age anything.
  replay.alloc(0xa0, 0)
  expect replay.snapshot().blocks == [Block { start: 0, size: 16, asked: 0, born: 2 }]
  replay.free(0xa0, 8)
  expect replay.free(0xa0, 9) fails :already_freed(0xa0, 8)
}

test "a request with no room is refused, and leaves nothing behind" {
  var replay = Replay.new(each(Placement.all))
  replay.alloc(1, 1)
  size = each(u64(capacity), u64(capacity) + 1, u64.max_value())
  expect replay.alloc(2, size) fails :no_room(_)
  expect replay.free(2, 3) fails :never_allocated(2)

  replay.free(1, 4)
  replay.alloc(2, u64(capacity))
  expect replay.alloc(3, 0) fails :no_room(0)
  expect replay.snapshot().blocks == [Block { start: 0, size: capacity, asked: capacity, born: 2 }]
}

// The model keeps only the live blocks, and searches among them for each new one's place.
data Placed { address: Address, block: Block, slab: Int? }

// Chooses among the gaps between stretches, each of which is a start and an end.
fn model_fit(used: [(Int, Int)], size: Int, is_best: Bool) -> Int {
  var gaps = List<(Int, Int)>(), top = 0
  for (start, end) in used.sorted() {
    if start - top >= size {
      gaps.push((if is_best { start - top } else { 0 }, top))
    }

    top = end
  }

  if gaps.min() is some((_, start)) { start } else { top }
}

// Returns the new block's start, and its slab's if it has one.
fn model_class_place(live: [Placed], size: Int) -> (Int, Int?) {
  var slabs = live.filter_map(each => if each.block.size == size { each.slab } else { none })
  slabs.sort()
  slabs.dedup()
  for slab in slabs {
    var is_taken = List.filled(16_384 / size, false)
    for each in live {
      if each.slab == slab { is_taken[(each.block.start - slab) / size] = true }
    }

    if is_taken.find(false) is some(slot) { return (slab + slot * size, slab) }
  }

  used = live.map(each => {
    if each.slab is some(slab) { return (slab, slab + 16_384) }
    (Int(each.block.start), each.block.start + each.block.size)
  })

  start = model_fit(used, if size <= 4096 { 16_384 } else { size }, false)
  (start, if size <= 4096 { start } else { none })
}

// The classes that have slabs, and the first few that take whole pages.
const small_classes = [
  16, 32, 48, 64, 80, 96, 112, 128, 160, 192, 224, 256, 320, 384, 448, 512, 640, 768, 896, 1024,
  1280, 1536, 1792, 2048, 2560, 3072, 3584, 4096,
]

const classes: List<Int> = small_classes[..] + [8192, 12_288, 16_384, 20_480]

fn model_place(placement: Placement, live: [Placed], asked: Int) -> (Int, Int, Int?) {
  if placement is :size_class {
    class = classes.first_where(size => size >= asked) else panic("the model has no such class")
    (start, slab) = model_class_place(live, class)
    return (start, class, slab)
  }

  size = if asked == 0 { 16 } else { (asked + 15) / 16 * 16 }
  used = live.map(each => (Int(each.block.start), each.block.start + each.block.size))
  (model_fit(used, size, placement is :best_fit), size, none)
}

// Takes each step in both the replay and the model.
type Comparison {
  placement: Placement,
  replay: Replay,
  live: List<Placed> = [],
  born: Allocations = 0,
}

fn Comparison.new(placement: Placement) -> Comparison {
  Comparison { placement, replay: Replay.new(placement) }
}

fn Comparison.alloc(edit self, address: Address, asked: Int) {
  if @live.any(each => each.address == address) {
    expect @replay.alloc(address, u64(asked)) fails :still_live(_)
    return
  }

  expect @replay.alloc(address, u64(asked)) succeeds
  @born += 1
  (start, size, slab) = model_place(@placement, @live, asked)
  @live.push(Placed { address, block: Block { start, size, asked, born: @born }, slab })
  expect @replay.starts.get(address) == start
}

fn Comparison.free(edit self, address: Address) {
  if @live.find_where(each => each.address == address) is some(at) {
    expect @replay.free(address, 1) succeeds
    _ = @live.swap_remove(at)
  } else {
    expect @replay.free(address, 1) fails _
  }
}

fn Comparison.expect_same_blocks(self) {
  expect @replay.snapshot().blocks == @live.map(each => each.block).sorted_by(block => block.start)
}

// The runs are long and the sizes few, so that gaps are split and joined many times over.
test "every placement agrees with the model" (placement: Placement, seed: u64) {
  sizes = [0, 16, 17, 48, 130, 3500, 4096, 4097, 20_000]
  var rng = random.new(seed), both = Comparison.new(placement)
  for _ in 0..300 {
    address = u64(rng.below(60))
    if rng.below(5) < 2 { both.free(address) } else { both.alloc(address, sizes[rng.below(9)]) }
    both.expect_same_blocks()
  }
}

// Each round asks for the least size of every class, the greatest, or one in between.
test "every placement agrees with the model on every class" (placement: Placement, seed: u64) {
  var rng = random.new(seed), both = Comparison.new(placement)
  var order = List.filled_by(classes.size, at => at)
  for _ in 0..8 {
    rng.shuffle(edit order)
    for at in order {
      (least, greatest) = (if at == 0 { 0 } else { classes[at - 1] + 1 }, classes[at])
      asked = [least, greatest, least + rng.below(greatest - least)][rng.below(3)]
      both.alloc(u64(both.born), asked)
      if rng.below(3) > 0 { both.free(u64(rng.below(both.born))) }
    }

    both.expect_same_blocks()
  }
}

test "each class fills its slabs, reuses their slots and gives them back as the model does" {
  class = each(small_classes)
  slots = 16_384 / class
  var rng = random.new(u64(class)), both = Comparison.new(:size_class)
  for n in 0..2 * slots + 1 { both.alloc(u64(n), class) }
  expect both.replay.snapshot().top() == 2 * 16_384 + class

  // Holes are made in both full slabs, in no order, and then more is asked for than they hold.
  for _ in 0..min(slots, 40) { both.free(u64(rng.below(2 * slots))) }
  for _ in 0..min(slots, 40) + 1 { both.alloc(u64(both.born), class) }
  both.expect_same_blocks()

  // A large block can't have the first slab's pages until the last of its slots is free.
  var first_slab = both.live.filter(each => each.slab == 0).map(each => each.address)
  expect first_slab.size == slots
  rng.shuffle(edit first_slab)
  for address in first_slab[1..] { both.free(address) }
  both.alloc(u64(both.born), 16_384)
  both.free(first_slab[0])
  both.alloc(u64(both.born), 16_384)
  expect both.replay.snapshot().blocks[0].size == 16_384
  both.alloc(u64(both.born), class)
  both.expect_same_blocks()
}
