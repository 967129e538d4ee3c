import ./sample_heaps { block_at, snapshot_of }
import ./span { capacity }

expect of(snapshot_of([]), Set()).is_empty()

test "a free run is charged to the block above it, and the lowest block wins a tie" {
  snapshot = snapshot_of([
    block_at(96, 16, asked: 15, site: 7, line: 1),
    block_at(32, 16, asked: 15, site: 7, line: 2),
    block_at(48, 16, asked: 15, site: 8, line: 3),
    block_at(112, 32, asked: 31, site: 9, line: 4),
    block_at(160, 16, asked: 15, site: 7, line: 5),
  ])

  seven = Share {
    owner: :site(7),
    pins: 80,
    live: 45,
    padding: 3,
    blocks: 3,
    longest_run: 32,
    worst_line: 2,
  }

  expect of(snapshot, Set()) == [
    seven,
    Share { owner: :site(8), live: 15, padding: 1, blocks: 1, worst_line: 3 },
    Share { owner: :site(9), live: 31, padding: 1, blocks: 1, worst_line: 4 },
  ]

  expect of(snapshot, Set.of([8, 9]))
    == [seven, Share { owner: :left_over, live: 46, padding: 2, blocks: 2, worst_line: 3 }]
}

test "a block that fills the address space owns all of its pages but a shared one" {
  whole = block_at(0, capacity, asked: capacity - 1, site: 0)
  expect own_pages(snapshot_of([whole]), Set())[:site(0)] == capacity

  snapshot = snapshot_of([
    block_at(0, 16, asked: 15, site: 1),
    block_at(16, capacity - 16, asked: capacity - 17, site: 0),
  ])

  expect own_pages(snapshot, Set()).values() == [0, capacity - 4096]
  expect own_pages(snapshot, Set.of([0, 1])).values() == [capacity]
}

type Quarters = Int where 0 <= it <= 9
type FewSites = Int where 0 <= it <= 3

// Each piece is the gap below a block and its size, in quarters of a page, and then its site. A
// block may end a byte past its last quarter, so that it only just reaches the next page.
test "own pages are those found a page at a time" (
  pieces: List<(Quarters, Quarters, Bool, FewSites)>,
  merged: List<FewSites>,
) {
  var blocks = List<Block>(), end = 0
  for (gap, quarters, has_extra_byte, site) in pieces {
    start = if gap < 5 { end } else { end.round_up(1024) + (gap - 5) * 1024 }
    end = start + max(quarters * 1024 + if has_extra_byte { 1 } else { 0 }, 1)
    blocks.push(block_at(start, end - start, asked: end - start - 1, site: site))
  }

  snapshot = snapshot_of(blocks)
  left_over = Set.of(merged.map(site => Site(site)))
  var expected = Map.of(snapshot.blocks, block => (owner_of(block, left_over), 0))
  for page in 0..=end / 4096 {
    touching = snapshot.blocks.filter(
      block => block.span.start < (page + 1) * 4096 and block.span.end() > page * 4096
    )
    owners = Set.of(touching.map(block => owner_of(block, left_over))).keys()
    if owners is [only] { expected[only] += 4096 }
  }

  expect own_pages(snapshot, left_over) == expected
}
