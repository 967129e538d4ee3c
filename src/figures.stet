// The numbers that are printed for a checkpoint.
import ./heap { Block, Snapshot }
import ./span { Offset }

// A free run is a stretch below the top of the heap with no live block in it, taken as far as it
// goes. `live` is the bytes that were asked for, and `padding` is the rest of their blocks.
pub data Figures { top: Int, live: Int, padding: Int, free_runs: Int, largest_free_run: Int }

// The bytes between a block and the one below it, or the start of the heap.
pub spec fn gap_below(blocks: [Block], at: Int) -> Int {
  require 0 <= at < blocks.size

  blocks[at].span.start - if at == 0 { 0 } else { blocks[at - 1].span.end() }
}

spec fn gaps(blocks: [Block]) -> [Int] {
  range_list(0, blocks.size).map(at => gap_below(blocks, at))
}

pub fn of(snapshot: Snapshot) -> Figures {
  spec blocks = snapshot.blocks
  claim result.top == snapshot.top()
  claim result.live == blocks.sum(block => block.asked)
  claim result.padding == blocks.sum(block => block.span.size - block.asked)
  claim result.free_runs == gaps(blocks).count(gap => gap > 0)
  claim every gap in gaps(blocks) { gap <= result.largest_free_run }
  claim result.largest_free_run == 0 or gaps(blocks).has(result.largest_free_run)

  // Every byte below the top is counted once, so the top is never below the live total.
  claim result.top == result.live + result.padding + gaps(blocks).sum()
  claim result.top >= result.live

  var live = 0, padding = 0, free_runs = 0, largest_free_run = 0, end: Offset = 0
  for at, block in snapshot.blocks {
    invariant end == if at == 0 { 0 } else { blocks[at - 1].span.end() }
    invariant free_runs == gaps(blocks)[..at].count(each => each > 0)
    invariant end == live + padding + gaps(blocks)[..at].sum() and end >= live

    gap = block.span.start - end
    prove gap == gaps(blocks)[at]
    if gap > 0 { free_runs += 1 }
    largest_free_run = max(largest_free_run, gap)
    live += block.asked
    padding += block.span.size - block.asked
    end = block.span.end()
  }

  Figures { top: end, live, padding, free_runs, largest_free_run }
}

// How far the top of the heap sits above its live total.
pub fn Figures.above_live(self) -> Int { @top - @live }
