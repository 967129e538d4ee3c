import random
import ./heap { Block, capacity }

test "a bad free says why, and an address can be used again" {
  var replay = Replay.new(each(Placement.all))
  expect replay.free(0xa0, 1) fails :never_allocated(0xa0)
  replay.alloc(0xa0, 100)
  expect replay.free(0xa8, 3) fails :never_allocated(0xa8)
  expect replay.alloc(0xa0, 8) fails :still_live(0xa0)
  replay.free(0xa0, 5)
  expect replay.free(0xa0, 6) fails :already_freed(0xa0, 5)

  // The refused lines didn't age anything.
  replay.alloc(0xa0, 0)
  expect replay.snapshot().blocks == [Block { start: 0, size: 16, asked: 0, born: 2 }]
  replay.free(0xa0, 8)
  expect replay.free(0xa0, 9) fails :already_freed(0xa0, 8)
}

test "a request with no room is refused, and leaves nothing behind" {
  var replay = Replay.new(each(Placement.all))
  replay.alloc(1, 1)
  size = each(u64(capacity), u64(capacity) + 1, u64.max_value())
  expect replay.alloc(2, size) fails :no_room(_)
  expect replay.free(2, 3) fails :never_allocated(2)

  replay.free(1, 4)
  replay.alloc(2, u64(capacity))
  expect replay.alloc(3, 0) fails :no_room(0)
  expect replay.snapshot().blocks == [Block { start: 0, size: capacity, asked: capacity, born: 2 }]
}

// The model keeps only the live blocks, and searches among them for each new one's place.
data Placed { address: Address, block: Block, slab: Int? }

// Chooses among the gaps between stretches, each of which is a start and an end.
fn model_fit(used: [(Int, Int)], size: Int, is_best: Bool) -> Int {
  var gaps = List<(Int, Int)>(), top = 0
  for (start, end) in used.sorted() {
    if start - top >= size {
      gaps.push((if is_best { start - top } else { 0 }, top))
    }

    top = end
  }

  if gaps.min() is some((_, start)) { start } else { top }
}

// Returns the new block's start, and its slab's if it has one.
fn model_class_place(live: [Placed], size: Int) -> (Int, Int?) {
  for slab in live.filter(each => each.block.size == size).filter_map(each => each.slab).sorted() {
    for slot in slab..=slab + 16_384 - size by size {
      if live.all(each => each.block.start != slot) { return (slot, slab) }
    }
  }

  used = live.map(each => {
    if each.slab is some(slab) { return (slab, slab + 16_384) }
    (Int(each.block.start), each.block.start + each.block.size)
  })

  start = model_fit(used, if size <= 4096 { 16_384 } else { size }, false)
  (start, if size <= 4096 { start } else { none })
}

table Request | asked: Int | aligned: Int | class: Int {
  nothing     | 0          | 16           | 16
  word        | 16         | 16           | 16
  pair        | 17         | 32           | 32
  triple      | 48         | 48           | 48
  odd         | 130        | 144          | 160
  buffer      | 3500       | 3504         | 3584
  page        | 4096       | 4096         | 4096
  large       | 4097       | 4112         | 8192
  huge        | 20_000     | 20_000       | 20_480
}

fn model_place(placement: Placement, live: [Placed], request: Request) -> (Int, Int, Int?) {
  if placement is :size_class {
    (start, slab) = model_class_place(live, request.class)
    return (start, request.class, slab)
  }

  used = live.map(each => (Int(each.block.start), each.block.start + each.block.size))
  (model_fit(used, request.aligned, placement is :best_fit), request.aligned, none)
}

// The runs are long, so that slabs fill up and gaps are split and joined many times over.
test "every placement agrees with the model" (placement: Placement, seed: u64) {
  var rng = random.new(seed), replay = Replay.new(placement), live = List<Placed>(), born = 0
  for line in 1..=300 {
    address = u64(rng.below(60))
    found = live.find_where(each => each.address == address)
    if rng.below(5) < 2 {
      is_freed = {
        replay.free(address, line)
        true
      } catch _ {
        false
      }

      expect is_freed == (found is not none)
      if found is some(at) { _ = live.remove(at) }
    } else {
      request = Request.all[rng.below(Request.all.size)]
      is_placed = {
        replay.alloc(address, u64(request.asked))
        true
      } catch _ {
        false
      }

      expect is_placed == (found is none)
      if is_placed {
        born += 1
        (start, size, slab) = model_place(placement, live, request)
        live.push(Placed {
          address,
          block: Block { start, size, asked: request.asked, born },
          slab,
        })
      }
    }

    expect replay.snapshot().blocks == live.map(each => each.block).sorted_by(block => block.start)
  }
}
