import ./heap { Origin, SimulatedHeap, capacity }

// Each block is its start, its size and its site. It asked for one byte less than it has, and its
// line is its place in the list, from 1.
fn snapshot_of(blocks: [(Offset, Offset, Site)]) -> Snapshot {
  var simulated = SimulatedHeap.new()
  for at, (start, size, site) in blocks {
    simulated.add(Block {
      start,
      size,
      asked: size - 1,
      born: 1,
      origin: Origin { site, line: at + 1 },
    })
  }

  simulated.snapshot(1)
}

expect of(snapshot_of([]), Set()).is_empty()

test "a free run is charged to the block above it, and the lowest block wins a tie" {
  snapshot = snapshot_of([(96, 16, 7), (32, 16, 7), (48, 16, 8), (112, 32, 9), (160, 16, 7)])
  seven = Share {
    owner: :site(7),
    pins: 80,
    live: 45,
    padding: 3,
    blocks: 3,
    longest_run: 32,
    worst_line: 2,
  }

  expect of(snapshot, Set()) == [
    seven,
    Share { owner: :site(8), live: 15, padding: 1, blocks: 1, worst_line: 3 },
    Share { owner: :site(9), live: 31, padding: 1, blocks: 1, worst_line: 4 },
  ]

  expect of(snapshot, Set.of([8, 9]))
    == [seven, Share { owner: :left_over, live: 46, padding: 2, blocks: 2, worst_line: 3 }]
}

test "a block that fills the address space owns all of its pages but a shared one" {
  expect own_pages(snapshot_of([(0, capacity, 0)]), Set())[:site(0)] == capacity

  snapshot = snapshot_of([(0, 16, 1), (16, capacity - 16, 0)])
  expect own_pages(snapshot, Set()).values() == [0, capacity - 4096]
  expect own_pages(snapshot, Set.of([0, 1])).values() == [capacity]
}

type Quarters = Int where 0 <= it <= 9
type FewSites = Int where 0 <= it <= 3

// Each piece is the gap below a block and its size, in quarters of a page, and then its site. A
// block may end a byte past its last quarter, so that it only just reaches the next page.
test "own pages are those found a page at a time" (
  pieces: List<(Quarters, Quarters, Bool, FewSites)>,
  merged: List<FewSites>,
) {
  var blocks = List<(Offset, Offset, Site)>(), end = 0
  for (gap, quarters, has_extra_byte, site) in pieces {
    start = if gap < 5 { end } else { end.round_up(1024) + (gap - 5) * 1024 }
    end = start + max(quarters * 1024 + if has_extra_byte { 1 } else { 0 }, 1)
    blocks.push((start, end - start, site))
  }

  snapshot = snapshot_of(blocks)
  left_over = Set.of(merged.map(site => Site(site)))
  var expected = Map.of(snapshot.blocks, block => (owner_of(block, left_over), 0))
  for page in 0..=end / 4096 {
    touching =
      snapshot.blocks.filter(block => block.start < (page + 1) * 4096 and block.end() > page * 4096)
    owners = Set.of(touching.map(block => owner_of(block, left_over))).keys()
    if owners is [only] { expected[only] += 4096 }
  }

  expect own_pages(snapshot, left_over) == expected
}
