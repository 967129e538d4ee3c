import random
import ./model { Placed, classes, model_place, small_classes }
import ./sample_heaps { anywhere, block_at }
import ./span { capacity }
import ./trace { TraceBuilder }

test "a bad free says why, and an address can be used again" {
  var replay = Replay.new(each(Placement.all))
  expect replay.free(0xa0, 1) fails :never_allocated(0xa0)
  replay.alloc(0xa0, 100, anywhere)
  expect replay.free(0xa8, 3) fails :never_allocated(0xa8)
  expect replay.alloc(0xa0, 8, anywhere) fails :still_live(0xa0)
  replay.free(0xa0, 5)
  expect replay.free(0xa0, 6) fails :already_freed(0xa0, 5)

  // The refused lines didn't age anything.
  replay.alloc(0xa0, 0, anywhere)
  expect replay.snapshot().blocks == [block_at(0, 16, asked: 0, born: 2)]
  replay.free(0xa0, 8)
  expect replay.free(0xa0, 9) fails :already_freed(0xa0, 8)
}

test "a block has the site and the line of its own alloc, and not of a refused or an earlier one" {
  var builder = TraceBuilder.new(), replay = Replay.new(each(Placement.all))
  for line in [
    "alloc 1 8 old", "# note", "alloc 2 8", "free 1", "alloc 1 8 new", "alloc 2 8 late",
  ] {
    builder.add_line(line)
  }

  trace = builder.finish()
  for step in trace.steps {
    replay.apply(step) catch :still_live(_) {}
  }

  origins = replay.snapshot().blocks.map(block => block.origin)
  expect origins.map(origin => "{trace.sites.name(origin.site)} {origin.line}")
    == ["new 5", "(none) 3"]
}

test "a request with no room is refused, and leaves nothing behind" {
  var replay = Replay.new(each(Placement.all))
  replay.alloc(1, 1, anywhere)
  size = each(u64(capacity), u64(capacity) + 1, u64.max_value())
  expect replay.alloc(2, size, anywhere) fails :no_room(_)
  expect replay.free(2, 3) fails :never_allocated(2)

  replay.free(1, 4)
  replay.alloc(2, u64(capacity), anywhere)
  expect replay.alloc(3, 0, anywhere) fails :no_room(0)
  expect replay.snapshot().blocks == [block_at(0, capacity, born: 2)]
}

test "with the address space all but full, a request gets whatever room there is for it" {
  placement = each(Placement.all)
  var replay = Replay.new(placement)
  replay.alloc(1, 16, anywhere)
  replay.alloc(2, u64(capacity - 16_384), anywhere)
  replay.alloc(3, 16, anywhere)

  // The last 16 KiB are a slab of the smallest class, which no other can use.
  if placement is :size_class {
    expect replay.alloc(4, 17, anywhere) fails :no_room(17)
    replay.free(1, 5)
    replay.free(3, 6)
    replay.alloc(4, 16_384, anywhere)
  } else {
    expect replay.alloc(4, 16_353, anywhere) fails :no_room(16_353)
    replay.alloc(4, 16_352, anywhere)
  }

  expect replay.snapshot().blocks.sum(block => block.span.size) == capacity
  expect replay.alloc(5, 0, anywhere) fails :no_room(0)
}

test "a realloc frees its old address on its own line, and is one allocation" {
  var replay = Replay.new(each(Placement.all))
  origin = Origin { site: 7, line: 2 }
  replay.alloc(1, 100, anywhere)
  replay.realloc(1, 2, 20, origin)
  expect replay.snapshot().blocks == [block_at(0, 32, asked: 20, born: 2, site: 7, line: 2)]
  expect replay.snapshot().now == 2
  expect replay.free(1, 3) fails :already_freed(1, 2)

  replay.realloc(2, 2, 0, origin)
  replay.free(2, 5)
  expect replay.free(2, 6) fails :already_freed(2, 5)
}

test "a refused realloc says why, and neither frees nor allocates" {
  var replay = Replay.new(each(Placement.all))
  for address in [1, 2, 3] { replay.alloc(u64(address), 100, anywhere) }
  replay.free(3, 4)
  before = replay.snapshot()

  expect replay.realloc(9, each(2, 4, 9), 8, anywhere) fails :never_allocated(9)
  expect replay.realloc(3, 4, 8, anywhere) fails :already_freed(3, 4)
  expect replay.realloc(1, 2, 8, anywhere) fails :still_live(2)
  for size in [u64(capacity), u64.max_value()] {
    expect replay.realloc(1, 1, size, anywhere) fails :no_room(_)
    expect replay.realloc(1, 4, size, anywhere) fails :no_room(_)
  }

  expect replay.snapshot() == before
  expect replay.free(4, 5) fails :never_allocated(4)
  expect replay.free(1, 6) succeeds
}

test "a realloc can have the room that its old block took up" {
  var replay = Replay.new(each(Placement.all))
  replay.alloc(1, 16, anywhere)
  replay.realloc(1, 2, u64(capacity), anywhere)
  replay.realloc(2, 2, u64(capacity - 16_384), anywhere)
  replay.alloc(3, 16_384, anywhere)
  expect replay.realloc(3, 3, 16_385, anywhere) fails :no_room(16_385)
  replay.realloc(3, 3, 16, anywhere)
  replay.realloc(3, 4, 4096, anywhere)
  expect replay.snapshot().top() == capacity - 12_288
}

// Takes each step in both the replay and the model.
type Comparison {
  placement: Placement,
  replay: Replay,
  live: List<Placed> = [],
  born: Allocations = 0,
}

fn Comparison.new(placement: Placement) -> Comparison {
  Comparison { placement, replay: Replay.new(placement) }
}

fn Comparison.alloc(edit self, address: Address, asked: Int) {
  if @live.any(each => each.address == address) {
    expect @replay.alloc(address, u64(asked), anywhere) fails :still_live(_)
    return
  }

  expect @replay.alloc(address, u64(asked), anywhere) succeeds
  @place(address, asked)
}

fn Comparison.place(edit self, address: Address, asked: Int) {
  @born += 1
  (start, size, slab) = model_place(@placement, @live, asked)
  @live.push(Placed { address, block: block_at(start, size, asked, @born), slab })
  expect @replay.starts.get(address) == start
}

fn Comparison.free(edit self, address: Address) {
  if @live.find_where(each => each.address == address) is some(at) {
    expect @replay.free(address, 1) succeeds
    _ = @live.swap_remove(at)
  } else {
    expect @replay.free(address, 1) fails _
  }
}

fn Comparison.realloc(edit self, from: Address, to: Address, asked: Int) {
  others = @live.filter(each => each.address != from)
  if others.size == @live.size or others.any(each => each.address == to) {
    expect @replay.realloc(from, to, u64(asked), anywhere) fails _
    return
  }

  expect @replay.realloc(from, to, u64(asked), anywhere) succeeds
  @live = others
  @place(to, asked)
}

fn Comparison.expect_same_blocks(self) {
  expect @replay.snapshot().blocks
    == @live.map(each => each.block).sorted_by(block => block.span.start)
}

// The runs are long and the sizes few, so that gaps are split and joined many times over.
test "every placement agrees with the model" (placement: Placement, seed: u64) {
  sizes = [0, 16, 17, 48, 130, 3500, 4096, 4097, 20_000]
  var rng = random.new(seed), both = Comparison.new(placement)
  for _ in 0..300 {
    address = u64(rng.below(60))
    if rng.below(5) < 2 { both.free(address) } else { both.alloc(address, sizes[rng.below(9)]) }
    both.expect_same_blocks()
    if rng.below(3) == 0 {
      from = u64(rng.below(60))
      both.realloc(from, [from, address][rng.below(2)], sizes[rng.below(9)])
      both.expect_same_blocks()
    }
  }
}

// Each round asks for the least size of every class, the greatest, or one in between.
test "every placement agrees with the model on every class" (placement: Placement, seed: u64) {
  var rng = random.new(seed), both = Comparison.new(placement)
  var order = List.filled_by(classes.size, at => at)
  for _ in 0..8 {
    rng.shuffle(edit order)
    for at in order {
      (least, greatest) = (if at == 0 { 0 } else { classes[at - 1] + 1 }, classes[at])
      asked = [least, greatest, least + rng.below(greatest - least)][rng.below(3)]
      both.alloc(u64(both.born), asked)
      if rng.below(3) > 0 { both.free(u64(rng.below(both.born))) }
    }

    both.expect_same_blocks()
  }
}

test "each class fills its slabs, reuses their slots and gives them back as the model does" {
  class = each(small_classes)
  slots = 16_384 / class
  var rng = random.new(u64(class)), both = Comparison.new(:size_class)
  for n in 0..2 * slots + 1 { both.alloc(u64(n), class) }
  expect both.replay.snapshot().top() == 2 * 16_384 + class

  // Holes are made in both full slabs, in no order, and then more is asked for than they hold.
  for _ in 0..min(slots, 40) { both.free(u64(rng.below(2 * slots))) }
  for _ in 0..min(slots, 40) + 1 { both.alloc(u64(both.born), class) }
  both.expect_same_blocks()

  // A large block can't have the first slab's pages until the last of its slots is free.
  var first_slab = both.live.filter(each => each.slab == 0).map(each => each.address)
  expect first_slab.size == slots
  rng.shuffle(edit first_slab)
  for address in first_slab[1..] { both.free(address) }
  both.alloc(u64(both.born), 16_384)
  both.free(first_slab[0])
  both.alloc(u64(both.born), 16_384)
  expect both.replay.snapshot().blocks[0].span.size == 16_384
  both.alloc(u64(both.born), class)
  both.expect_same_blocks()
}
