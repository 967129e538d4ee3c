import ./heap { SimulatedHeap }
import ./model { anywhere }

// Each block is its start, its size and the bytes that were asked for.
fn figures_of(blocks: [(Offset, Offset, Offset)]) -> Figures {
  var simulated = SimulatedHeap.new()
  for (start, size, asked) in blocks {
    simulated.add(Block { start, size, asked, born: 1, origin: anywhere })
  }

  of(simulated.snapshot(1))
}

expect figures_of([]) == Figures { top: 0, live: 0, padding: 0, free_runs: 0, largest_free_run: 0 }

test "the space below the first block is a free run, and there's none between blocks that touch" {
  found = figures_of([(16, 16, 10), (32, 32, 32), (112, 16, 0), (160, 16, 16)])
  expect found == Figures { top: 176, live: 58, padding: 22, free_runs: 3, largest_free_run: 48 }
  expect found.above_live() == 118
}
