type Start = Int where 0 <= it < 40
type Small = Int where 1 <= it <= 6

// Each step adds a gap at its address, or removes the one that's there.
test "the fits are those of a search through a plain list" (steps: List<(Start, Small)>) {
  var tree = GapTree.empty, gaps = List<Span>()
  for (start, size) in steps {
    if gaps.find_where(gap => gap.start == start) is some(at) {
      tree.remove(gaps.remove(at))
    } else {
      gaps.push(Span { start, size })
      tree.add(Span { start, size })
    }

    for wanted in 1..=7 {
      fitting = gaps.filter(gap => gap.size >= wanted)
      expect tree.first_fit(wanted) == fitting.map(gap => gap.start).min()
      expect tree.best_fit(wanted) == fitting.min_by(gap => (gap.size, gap.start))?.start
    }
  }
}

fn GapTree.depth(self) -> Int {
  if self is :node(node) { 1 + max(node.left.depth(), node.right.depth()) } else { 0 }
}

test "evenly spaced gaps, added and removed in order, leave the tree shallow" {
  var tree = GapTree.empty
  for n in 0..10_000 { tree.add(Span { start: 64 * n, size: 32 }) }
  for n in 0..10_000 by 2 { tree.remove(Span { start: 64 * n, size: 32 }) }
  expect tree.depth() <= 40
  expect tree.first_fit(32) == 64
}
