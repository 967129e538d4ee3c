// Chooses each block's size and place.
import ./free_space { FreeSpace }
import ./gaps { Fit }
import ./heap { Block, Offset, capacity }
import ./size_classes { SizeClasses, class_size }
import ./span { Span }

pub table Placement | title: Str {
  first_fit         | "first-fit"
  best_fit          | "best-fit"
  size_class        | "size-class"
}

// Every block starts and ends on a multiple of this, as with a 64-bit malloc.
pub const alignment = 16

pub type Allocator = by_fit(FreeSpace, Fit) | by_class(SizeClasses)

pub spec fn Allocator.placement(self) -> Placement {
  match self {
    :by_fit(_, :first) => :first_fit
    :by_fit(_, :best) => :best_fit
    :by_class(_) => :size_class
  }
}

// The blocks that have been placed and not yet released.
pub spec fn Allocator.taken(self) -> SpecSet<Span> {
  match self {
    :by_fit(space, _) => space.taken
    :by_class(classes) => classes.taken
  }
}

// Where the placement's rule puts a block of this size.
pub spec fn Allocator.is_next(self, block: Span) -> Bool {
  match self {
    :by_fit(_, :first) => block.is_first_fit(@taken())
    :by_fit(_, :best) => block.is_best_fit(@taken())
    :by_class(classes) => classes.is_next(block)
  }
}

pub fn Allocator.new(placement: Placement) -> Allocator {
  claim result.placement() == placement
  claim every span: Span { not result.taken().has(span) }

  match placement {
    :first_fit => :by_fit(FreeSpace.new(), :first)
    :best_fit => :by_fit(FreeSpace.new(), :best)
    :size_class => :by_class(SizeClasses.new())
  }
}

// Returns none if the address space has no room for it.
pub fn Allocator.place(edit self, request: u64, born: Size) -> Block? {
  claim @placement() == (old self).placement()
  claim if result is none { identical(self, old self) }
  claim if result is some(block) {
    block.asked == request
      and block.born == born
      and block.span().is_free((old self).taken())
      and (old self).is_next(block.span())
      and identical(@taken(), (old self).taken().with_key(block.span()))
  }

  asked = try Offset.of(request)
  span = try match edit self {
    :by_fit(space, fit) => space.reserve(max(asked, 1).round_up(alignment), fit)
    :by_class(classes) => classes.reserve(class_size(asked))
  }

  Block { start: span.start, size: span.size, asked, born }
}

pub fn Allocator.release(edit self, block: Block) {
  proved require @taken().has(block.span())
  claim @placement() == (old self).placement()
  claim identical(@taken(), (old self).taken().without(block.span()))

  match edit self {
    :by_fit(space, _) => space.release(block.span())
    :by_class(classes) => classes.release(block.span())
  }
}
