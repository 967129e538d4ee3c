// Chooses each block's size and place.
import ./free_space { FreeSpace }
import ./gaps { Fit }
import ./heap { Allocations, Block, Origin }
import ./size_classes { SizeClasses, class_size }
import ./span { Offset, Span, capacity, has_room }

pub table Placement | title: Str {
  first_fit         | "first-fit"
  best_fit          | "best-fit"
  size_class        | "size-class"
}

// Every block starts and ends on a multiple of this, as with a 64-bit malloc.
pub const alignment = 16

pub type Allocator = by_fit(FreeSpace, Fit) | by_class(SizeClasses)

pub spec fn Allocator.placement(self) -> Placement {
  match self {
    :by_fit(_, :first) => :first_fit
    :by_fit(_, :best) => :best_fit
    :by_class(_) => :size_class
  }
}

// The blocks that have been placed and not yet released.
pub spec fn Allocator.taken(self) -> SpecSet<Span> {
  match self {
    :by_fit(space, _) => space.taken
    :by_class(classes) => classes.taken
  }
}

// What a block takes up, for a request that isn't larger than the address space.
pub spec fn Placement.block_size(self, asked: Offset) -> Int {
  if self is :size_class { class_size(asked) } else { max(asked.ceil_div(16), 1) * 16 }
}

// First fit and best fit can use any free bytes. Size classes can't use another class's slabs.
pub spec fn Allocator.has_room(self, request: u64) -> Bool {
  asked = Offset.of(request) else return false
  match self {
    :by_fit(_, _) => has_room(@taken(), @placement().block_size(asked))
    :by_class(classes) => classes.has_room(class_size(asked))
  }
}

// There would be room once the block was released, which `release` bears out.
pub spec fn Allocator.has_room_without(self, block: Block, request: u64) -> Bool {
  asked = Offset.of(request) else return false
  match self {
    :by_fit(_, _) => has_room(@taken().without(block.span), @placement().block_size(asked))
    :by_class(classes) => classes.has_room_without(block.span, class_size(asked))
  }
}

// What no placement can waste: the rounding of a request, and a slab at each end of the stretch.
pub const max_slack = 48 * 1024

pub proof fn free_stretch_is_room(allocator: Allocator, request: u64, free: Span) {
  require free.is_free(allocator.taken()) and free.size >= request + max_slack
  claim allocator.has_room(request)

  size = allocator.placement().block_size(Int(request))
  match allocator {
    :by_fit(_, _) => {
      prove Span { start: free.start, size }.is_free(allocator.taken())
    }
    :by_class(classes) => size_classes.free_stretch_is_room(classes, size, free)
  }
}

// Where the placement's rule puts a block of this size.
pub spec fn Allocator.is_next(self, block: Span) -> Bool {
  match self {
    :by_fit(_, :first) => block.is_first_fit(@taken())
    :by_fit(_, :best) => block.is_best_fit(@taken())
    :by_class(classes) => classes.is_next(block)
  }
}

pub fn Allocator.new(placement: Placement) -> Allocator {
  claim result.placement() == placement
  claim every span: Span { not result.taken().has(span) }

  match placement {
    :first_fit => :by_fit(FreeSpace.new(), :first)
    :best_fit => :by_fit(FreeSpace.new(), :best)
    :size_class => :by_class(SizeClasses.new())
  }
}

fn aligned_size(asked: Offset) -> Offset { max(asked, 1).round_up(alignment) }

// Returns none if the address space has no room for it.
pub fn Allocator.place(edit self, request: u64, born: Allocations, origin: Origin) -> Block? {
  claim @placement() == (old self).placement()
  claim (result is not none) == (old self).has_room(request)
  claim if result is none { identical(self, old self) }
  claim if result is some(block) {
    block.asked == request
      and block.span.size == @placement().block_size(block.asked)
      and block.born == born
      and block.origin == origin
      and block.span.is_free((old self).taken())
      and (old self).is_next(block.span)
      and identical(@taken(), (old self).taken().with_key(block.span))
  }

  asked = try Offset.of(request)
  span = try match edit self {
    :by_fit(space, fit) => space.reserve(aligned_size(asked), fit)
    :by_class(classes) => classes.reserve(class_size(asked))
  }

  Block { span, asked, born, origin }
}

pub fn Allocator.release(edit self, block: Block) {
  proved require @taken().has(block.span)
  claim @placement() == (old self).placement()
  claim identical(@taken(), (old self).taken().without(block.span))
  claim every request: u64 {
    @has_room(request) == (old self).has_room_without(block, request)
  }

  match edit self {
    :by_fit(space, _) => space.release(block.span)
    :by_class(classes) => classes.release(block.span)
  }
}

// Whether `place` would find room, if the block were released first.
pub fn Allocator.can_place_without(self, block: Block, request: u64) -> Bool {
  proved require @taken().has(block.span)
  claim result == @has_room_without(block, request)

  asked = Offset.of(request) else return false
  match self {
    :by_fit(space, _) => space.can_reserve_without(block.span, aligned_size(asked))
    :by_class(classes) => classes.can_reserve_without(block.span, class_size(asked))
  }
}
