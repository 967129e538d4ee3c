// The live blocks of the simulated heap, which starts at address 0.
import sorted
import ./sites { Site }
import ./span { Offset, Span }

// A number of allocations, which is how time is told. A trace is a List, so it can't have more.
pub type Allocations = Int where 0 <= it <= 1 << 48

// The alloc or realloc that made a block: the site that it names, and its line in the trace.
pub data Origin { site: Site, line: Int }

// `span` is what the block takes up, and `asked` is the size that the trace asked for. `born` is
// the block's number among all allocations, from 1.
pub data Block { span: Span, asked: Offset, born: Allocations, origin: Origin }
  where asked <= span.size

// The blocks are in order of address, and no two share a byte.
pub spec fn are_in_order(blocks: [Block]) -> Bool {
  every j in 0..blocks.size {
    every i in 0..j { blocks[i].span.end() <= blocks[j].span.start }
  }
}

pub type SimulatedHeap { by_start: sorted.SortedMap<Int, Block> }
  claim @by_start.is_valid()
  claim every entry in @by_start.entries() { entry.key == entry.value.span.start }
  // Live blocks never overlap.
  claim every a in @by_start.entries() {
    every b in @by_start.entries() { a.key == b.key or a.value.span.is_apart_from(b.value.span) }
  }

pub fn SimulatedHeap.new() -> SimulatedHeap {
  claim every start: Int { result.at(start) is none }

  SimulatedHeap { by_start: sorted.SortedMap.new() }
}

// The live block that starts at this address, if there is one.
pub spec fn SimulatedHeap.at(self, start: Int) -> Block? {
  claim if result is some(block) { block.span.start == start }

  @by_start.value_of(start)
}

pub fn SimulatedHeap.get(self, start: Offset) -> Block {
  proved require @at(start) is not none
  claim @at(start) == result

  @by_start.get(start) else panic("only a live block is looked up")
}

pub fn SimulatedHeap.add(edit self, block: Block) {
  proved require every start: Int {
    if @at(start) is some(live) { live.span.is_apart_from(block.span) }
  }

  claim (old self).at(block.span.start) is none and @at(block.span.start) == block
  claim every other: Int {
    other == block.span.start or @at(other) == (old self).at(other)
  }

  // No proved build can fail this check. It's for tests, which run before the proofs are mended.
  if not @is_free(block) { panic("a block was placed on a live one") }
  _ = @by_start.put(block.span.start, block)
}

fn SimulatedHeap.is_free(self, block: Block) -> Bool {
  claim result == every entry in @by_start.entries() { entry.value.span.is_apart_from(block.span) }

  var below = @by_start.iter().less_than(block.span.end()).descending()
  nearest = below.next() else return true
  nearest.value.span.end() <= block.span.start
}

pub fn SimulatedHeap.remove(edit self, start: Offset) -> Block {
  proved require @at(start) is not none
  claim (old self).at(start) == result and @at(start) is none
  claim every other: Int { other == start or @at(other) == (old self).at(other) }

  @by_start.remove(start) else panic("only a live block is removed")
}

// The live blocks at one moment, when `now` allocations have been made.
pub type Snapshot { pub readonly blocks: List<Block>, pub readonly now: Allocations }
  claim are_in_order(@blocks)
  claim every block in @blocks { block.born <= @now }

pub fn SimulatedHeap.snapshot(self, now: Allocations) -> Snapshot {
  proved require every start: Int {
    if @at(start) is some(block) { block.born <= now }
  }

  claim result.now == now
  claim every block in result.blocks { @at(block.span.start) == block }
  claim every start: Int {
    if @at(start) is some(block) { result.blocks.has(block) }
  }

  Snapshot { blocks: @by_start.values(), now }
}

// The end of the highest live block.
pub fn Snapshot.top(self) -> Offset {
  // Each block lies inside the heap, and the heap is no higher than it has to be.
  claim every block in @blocks { 0 <= block.span.start < block.span.end() <= result }
  claim result == 0 or any block in @blocks { block.span.end() == result }

  if @blocks.last() is some(highest) { highest.span.end() } else { 0 }
}

pub fn Snapshot.has_site(self, site: Site) -> Bool {
  @blocks.any(block => block.origin.site == site)
}

// The same moment, with only the blocks of one site.
pub fn Snapshot.only(self, site: Site) -> Snapshot {
  claim result.now == @now
  claim every block: Block {
    result.blocks.has(block) == (@blocks.has(block) and block.origin.site == site)
  }

  Snapshot { blocks: @blocks.filter(block => block.origin.site == site), now: @now }
}

// A block's age is the number of allocations that have been made since its own.
pub fn Snapshot.age(self, born: Allocations) -> Allocations { @now - born }

pub spec fn Snapshot.has_none_older_than(self, age: Int) -> Bool {
  every block in @blocks { @now - block.born <= age }
}
