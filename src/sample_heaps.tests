// Builds blocks and heaps by hand, for the tests that need no replay.
import ./heap { Allocations, Block, Origin, SimulatedHeap, Snapshot }
import ./sites { Site }
import ./span { Offset, Span }

// For the tests that don't care where a block came from.
pub const anywhere = Origin { site: 0, line: 1 }

// Unless `asked` is given, the block has no padding.
pub fn block_at(
  start: Offset,
  size: Offset,
  asked: Offset? = none,
  born: Allocations = 1,
  site: Site = anywhere.site,
  line: Int = anywhere.line,
) -> Block {
  Block { span: Span { start, size }, asked: asked else size, born, origin: Origin { site, line } }
}

// The blocks may come in any order.
pub fn snapshot_of(blocks: [Block], now: Allocations = 1) -> Snapshot {
  var simulated = SimulatedHeap.new()
  for block in blocks { simulated.add(block) }
  simulated.snapshot(now)
}
