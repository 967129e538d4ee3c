// Applies a trace's allocs, frees and reallocs to the simulated heap.
part proofs/replay

import sorted
import ./heap { Allocations, Origin, SimulatedHeap, Snapshot }
import ./placement { Allocator, Placement, max_slack }
import ./refusal { Refusal }
import ./span { Offset, Span }
import ./trace { Address, Step }

pub type Replay {
  heap: SimulatedHeap,
  allocator: Allocator,
  starts: Map<Address, Offset> = Map(),  // where each live address's block is
  freed_on: Map<Address, Int> = Map(),   // the last line that freed each address
  allocations: Allocations = 0,

  // There's been a checkpoint, and no block has been allocated or freed since.
  pub readonly is_at_checkpoint: Bool = false,
}
  // Each live address has a block of its own.
  claim every _, start in @starts { @heap.at(start) is not none }
  claim every a, start_a in @starts {
    every b, start_b in @starts { a == b or start_a != start_b }
  }
  // Each block belongs to a live address.
  claim every start: Offset {
    @heap.at(start) is none or any address: Address { @starts.get(address) == start }
  }
  claim every start: Int {
    if @heap.at(start) is some(block) { block.born <= @allocations }
  }
  // The allocator holds the space of the live blocks, and no other.
  claim every span: Span {
    @allocator.taken().has(span)
      == (@heap.at(span.start) is some(block) and block.span.size == span.size)
  }

pub fn Replay.new(placement: Placement) -> Replay {
  claim every address: Address { not result.is_live(address) }
  claim result.allocator.placement() == placement and not result.is_at_checkpoint

  Replay { heap: SimulatedHeap.new(), allocator: Allocator.new(placement) }
}

pub spec fn Replay.is_live(self, address: Address) -> Bool { @starts.has(address) }

// The block that the trace knows by this address.
pub spec fn Replay.block_of(self, address: Address) -> heap.Block? {
  @heap.at(try @starts.get(address))
}

// No live block has a byte in it.
pub spec fn Replay.is_free(self, span: Span) -> Bool {
  every address: Address {
    if @block_of(address) is some(block) { block.span.is_apart_from(span) }
  }
}

pub fn Replay.alloc(edit self, address: Address, size: u64, origin: Origin) {
  // All that can stop it is running out of stack, or a count that passes 2^48.
  claim never panics except [
    "deep recursion",
    sorted.SortedMap.count_one_more,
    too_many_allocations,
  ]

  // An alloc is refused just when its address is live or there's no room, and changes nothing.
  claim if (old self).is_live(address) {
    fails Refusal.still_live(_)
  } else if (old @allocator).has_room(size) {
    succeeds
  } else {
    fails Refusal.no_room(_)
  }

  claim if fails { identical(self, old self) }

  // Each allocation ages the other blocks by one.
  claim if succeeds {
    @allocations == old @allocations + 1 and @block_of(address)?.born == @allocations
  }

  // Whatever a placement means by room, it never turns down a request that plainly fits.
  claim every free: Span {
    if (old self).is_free(free) and free.size >= size + max_slack {
      succeeds or (old self).is_live(address)
    }
  }

  // The new block is on no live one, and has the size and the place that the placement gives it.
  claim if succeeds {
    @block_of(address) is some(block)
      and (old self).is_free(block.span)
      and block.asked == size
      and block.origin == origin
      and block.span.size == @allocator.placement().block_size(block.asked)
      and (old @allocator).is_next(block.span)
  }

  claim @allocator.placement() == old @allocator.placement()
  claim every other: Address {
    other == address or @block_of(other) == (old self).block_of(other)
  }

  prove every free: Span {
    if @is_free(free) and free.size >= size + max_slack { @allocator.has_room(size) }
  } by {
    placement.free_stretch_is_room(@allocator, size, free)
  }

  if @starts.has(address) { fail Refusal.still_live(address) }
  born = Allocations.of(@allocations + 1) else too_many_allocations()
  block = @allocator.place(size, born, origin) else fail Refusal.no_room(size)
  prove every start: Int {
    if @heap.at(start) is some(live) { (old @allocator).taken().has(live.span) }
  }

  @heap.add(block)
  @starts[address] = block.span.start
  @allocations = born
}

fn too_many_allocations() -> never { panic("no trace has over 2^48 allocations") }

pub fn Replay.free(edit self, address: Address, line: Int) {
  claim never panics except ["deep recursion", sorted.SortedMap.count_one_more]

  // A free is refused just when its address isn't live, as after an earlier free of it.
  claim fails == not (old self).is_live(address)
  claim not @is_live(address)
  claim if fails { identical(self, old self) }

  claim @allocator.placement() == old @allocator.placement() and @allocations == old @allocations

  // It takes out its own block, and nobody else's.
  claim if (old self).block_of(address) is some(block) { @heap.at(block.span.start) is none }
  claim every other: Address {
    other == address or @block_of(other) == (old self).block_of(other)
  }

  claim every request: u64 {
    if (old self).block_of(address) is some(block) {
      @allocator.has_room(request) == (old @allocator).has_room_without(block, request)
    }
  }

  start = @starts.swap_remove(address) else fail @why_not_live(address)
  @allocator.release(@heap.remove(start))
  @freed_on[address] = line
}

fn Replay.why_not_live(self, address: Address) -> Refusal {
  earlier = @freed_on.get(address) else return :never_allocated(address)
  :already_freed(address, earlier)
}

// Frees the block at `from`, and then allocates one at `to`, or else does neither.
pub fn Replay.realloc(edit self, from: Address, to: Address, size: u64, origin: Origin) {
  claim never panics except [
    "deep recursion",
    sorted.SortedMap.count_one_more,
    too_many_allocations,
  ]

  // It leaves just what a free and then an alloc would, and is refused just when either would be.
  claim if succeeds {
    identical((old self).after_free_and_alloc(from, to, size, origin), self)
  } else {
    (old self).after_free_and_alloc(from, to, size, origin) is none
  }

  // A refused realloc doesn't lose the old block.
  claim if fails { identical(self, old self) }

  // It's one allocation, whose block starts at age 0, and the old address is no longer live.
  claim if succeeds {
    @allocations == old @allocations + 1
      and (from == to or not @is_live(from))
      and @block_of(to) is some(block)
      and block.born == @allocations
      and block.asked == size
      and block.origin == origin
  }

  // No other block is moved, lost or replaced, even one that already has the new address.
  claim every other: Address {
    if other != from and (other != to or (old self).is_live(to)) {
      @block_of(other) == (old self).block_of(other)
    }
  }

  start = @starts.get(from) else fail @why_not_live(from)
  if to != from and @starts.has(to) { fail Refusal.still_live(to) }
  if not @allocator.can_place_without(@heap.get(start), size) { fail Refusal.no_room(size) }

  @free(from, origin.line)
  @alloc(to, size, origin)
}

pub fn Replay.snapshot(self) -> Snapshot {
  claim result.now == @allocations

  // It has the block of every live address, and no other block.
  claim every address: Address {
    if @block_of(address) is some(block) { result.blocks.has(block) }
  }

  claim every block in result.blocks {
    any address: Address { @block_of(address) == block }
  }

  @heap.snapshot(@allocations)
}

pub fn Replay.apply(edit self, step: Step) {
  // A refused line changes nothing, so it never brings about a checkpoint at the end.
  claim if fails { identical(self, old self) }

  // A checkpoint or the end leaves the heap alone, and any other step that's carried out moves on.
  claim if step.event is :checkpoint(_) | :end {
    succeeds and identical(self, Replay { ..old self, is_at_checkpoint: true })
  } else {
    fails or not @is_at_checkpoint
  }

  match step.event {
    :alloc(address, size, site) => @alloc(address, size, Origin { site, line: step.line })
    :free(address) => @free(address, step.line)
    :realloc(call) =>
      @realloc(call.from, call.to, call.size, Origin { site: call.site, line: step.line })
    :checkpoint(_) | :end => {}
  }

  @is_at_checkpoint = step.event is :checkpoint(_) | :end
}
