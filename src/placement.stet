// Chooses each block's size and place.
import ./free_space { FreeSpace }
import ./gaps { Fit }
import ./heap { Block, Offset, capacity }
import ./size_classes { SizeClasses, class_size }
import ./span { Span }

pub table Placement | title: Str {
  first_fit         | "first-fit"
  best_fit          | "best-fit"
  size_class        | "size-class"
}

// Every block starts and ends on a multiple of this, as with a 64-bit malloc.
pub const alignment = 16

pub type Allocator = by_fit(FreeSpace, Fit) | by_class(SizeClasses)

pub fn Allocator.new(placement: Placement) -> Allocator {
  match placement {
    :first_fit => :by_fit(FreeSpace.new(), :first)
    :best_fit => :by_fit(FreeSpace.new(), :best)
    :size_class => :by_class(SizeClasses.new())
  }
}

// Returns none if the address space has no room for it.
pub fn Allocator.place(edit self, request: u64, born: Size) -> Block? {
  claim if result is some(block) { block.asked == request and block.born == born }

  asked = try Offset.of(request)
  match edit self {
    :by_fit(space, fit) => {
      size = max(asked, 1).round_up(alignment)
      Block { start: (try space.reserve(size, fit)).start, size, asked, born }
    }
    :by_class(classes) => {
      size = class_size(asked)
      Block { start: (try classes.reserve(size)).start, size, asked, born }
    }
  }
}

pub fn Allocator.release(edit self, block: Block) {
  match edit self {
    :by_fit(space, _) => space.release(Span { start: block.start, size: block.size })
    :by_class(classes) => classes.release(Span { start: block.start, size: block.size })
  }
}
