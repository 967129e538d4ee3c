// A slow model of placement, which keeps only the live blocks and searches among them.
import ./heap { Block }
import ./placement { Placement }
import ./trace { Address }

pub data Placed { address: Address, block: Block, slab: Int? }

// Chooses among the gaps between stretches, each of which is a start and an end.
fn model_fit(used: [(Int, Int)], size: Int, is_best: Bool) -> Int {
  var gaps = List<(Int, Int)>(), top = 0
  for (start, end) in used.sorted() {
    if start - top >= size {
      gaps.push((if is_best { start - top } else { 0 }, top))
    }

    top = end
  }

  if gaps.min() is some((_, start)) { start } else { top }
}

// Returns the new block's start, and its slab's if it has one.
fn model_class_place(live: [Placed], size: Int) -> (Int, Int?) {
  var slabs = live.filter_map(each => if each.block.span.size == size { each.slab } else { none })
  slabs.sort()
  slabs.dedup()
  for slab in slabs {
    var is_taken = List.filled(16_384 / size, false)
    for each in live {
      if each.slab == slab { is_taken[(each.block.span.start - slab) / size] = true }
    }

    if is_taken.find(false) is some(slot) { return (slab + slot * size, slab) }
  }

  used = live.map(each => {
    if each.slab is some(slab) { return (slab, slab + 16_384) }
    (Int(each.block.span.start), each.block.span.start + each.block.span.size)
  })

  start = model_fit(used, if size <= 4096 { 16_384 } else { size }, false)
  (start, if size <= 4096 { start } else { none })
}

// The classes that have slabs.
pub const small_classes = [
  16, 32, 48, 64, 80, 96, 112, 128, 160, 192, 224, 256, 320, 384, 448, 512, 640, 768, 896, 1024,
  1280, 1536, 1792, 2048, 2560, 3072, 3584, 4096,
]

// Those, and the first few that take whole pages.
pub const classes: List<Int> = small_classes[..] + [8192, 12_288, 16_384, 20_480]

pub fn model_place(placement: Placement, live: [Placed], asked: Int) -> (Int, Int, Int?) {
  if placement is :size_class {
    class = classes.first_where(size => size >= asked) else panic("the model has no such class")
    (start, slab) = model_class_place(live, class)
    return (start, class, slab)
  }

  size = if asked == 0 { 16 } else { (asked + 15) / 16 * 16 }
  used =
    live.map(each => (Int(each.block.span.start), each.block.span.start + each.block.span.size))
  (model_fit(used, size, placement is :best_fit), size, none)
}
