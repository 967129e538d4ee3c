import ./sample_heaps { block_at, snapshot_of }

expect of(snapshot_of([]))
  == Figures { top: 0, live: 0, padding: 0, free_runs: 0, largest_free_run: 0 }

test "the space below the first block is a free run, and there's none between blocks that touch" {
  blocks = [
    block_at(16, 16, asked: 10),
    block_at(32, 32),
    block_at(112, 16, asked: 0),
    block_at(160, 16),
  ]
  found = of(snapshot_of(blocks))
  expect found == Figures { top: 176, live: 58, padding: 22, free_runs: 3, largest_free_run: 48 }
  expect found.above_live() == 118
}
