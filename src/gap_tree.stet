// An index of free gaps that finds both the first fit and the best fit in logarithmic time.
//
// It's a treap, ordered by size and then by address, so the best fit is the first gap that's large
// enough. Each node also knows the lowest address in its subtree, which gives the first fit.
import splitmix
import ./span { Offset, Span, capacity }

pub type GapTree = empty | node(Node)

pub type Node { gap: Span, lowest: Offset, left: GapTree, right: GapTree }

pub spec fn GapTree.has(self, gap: Span) -> Bool {
  self is :node(node) and (node.gap == gap or node.left.has(gap) or node.right.has(gap))
}

// The gaps are in order, and each node knows its lowest address. Priorities only affect speed.
pub spec fn GapTree.is_valid(self) -> Bool {
  :node(node) = self else return true
  node.left.is_valid()
    and node.right.is_valid()
    and (every gap: Span {
      if node.left.has(gap) { gap.is_before_by_size(node.gap) }
    })
    and (every gap: Span {
      if node.right.has(gap) { node.gap.is_before_by_size(gap) }
    })
    and node.lowest == min(node.gap.start, min(node.left.lowest(), node.right.lowest()))
}

spec fn GapTree.lowest(self) -> Offset {
  if self is :node(node) { node.lowest } else { capacity }
}

proof fn lowest_is_least(tree: GapTree) {
  about tree.is_valid(), tree.lowest()

  require tree.is_valid()

  claim every gap: Span {
    if tree.has(gap) { tree.lowest() <= gap.start }
  }

  claim tree is :empty or any gap: Span { tree.has(gap) and gap.start == tree.lowest() }

  if tree is :node(node) {
    lowest_is_least(node.left)
    lowest_is_least(node.right)
  }
}

// A hash stands in for a treap's random priority, and keeps the tree shallow.
fn priority(gap: Span) -> u64 { splitmix.mix(u64(gap.start)) }

fn Node.update_lowest(edit self) {
  @lowest = @gap.start
  if @left is :node(left) { @lowest = min(@lowest, left.lowest) }
  if @right is :node(right) { @lowest = min(@lowest, right.lowest) }
}

// Returns the gaps that are before `gap`, and the rest.
fn split(take tree: GapTree, gap: Span) -> (GapTree, GapTree) {
  proved require tree.is_valid()
  claim result.0.is_valid() and result.1.is_valid()
  claim every other: Span {
    result.0.has(other) == (tree.has(other) and other.is_before_by_size(gap))
  }

  claim every other: Span {
    result.1.has(other) == (tree.has(other) and not other.is_before_by_size(gap))
  }

  var rest = tree
  :node(node) = edit rest else return (:empty, :empty)
  if node.gap.is_before_by_size(gap) {
    (before, after) = split(replace(edit node.right, :empty), gap)
    node.right = before
    node.update_lowest()
    return (rest, after)
  }

  (before, after) = split(replace(edit node.left, :empty), gap)
  node.left = after
  node.update_lowest()
  (before, rest)
}

// Adds the gaps of `later`, which all come after this tree's.
fn GapTree.append(edit self, take later: GapTree) {
  proved require @is_valid() and later.is_valid()
  proved require every a: Span {
    every b: Span {
      if @has(a) and later.has(b) { a.is_before_by_size(b) }
    }
  }

  claim @is_valid()
  claim every gap: Span { @has(gap) == ((old self).has(gap) or later.has(gap)) }

  var other = later
  :node(high) = edit other else return
  if edit self is :node(low) and priority(low.gap) >= priority(high.gap) {
    low.right.append(other)
    low.update_lowest()
    return
  }

  @append(replace(edit high.left, :empty))
  high.left = replace(edit self, :empty)
  high.update_lowest()
  self = other
}

pub fn GapTree.add(edit self, gap: Span) {
  proved require @is_valid() and not @has(gap)
  claim @is_valid()
  claim every other: Span { @has(other) == (other == gap or (old self).has(other)) }

  if edit self is :node(node) and priority(node.gap) >= priority(gap) {
    if gap.is_before_by_size(node.gap) { node.left.add(gap) } else { node.right.add(gap) }
    node.lowest = min(node.lowest, gap.start)
    return
  }

  (left, right) = split(replace(edit self, :empty), gap)
  var root = Node { gap, lowest: gap.start, left, right }
  root.update_lowest()
  self = :node(root)
}

pub fn GapTree.remove(edit self, gap: Span) {
  proved require @is_valid() and @has(gap)
  claim @is_valid()
  claim every other: Span { @has(other) == (other != gap and (old self).has(other)) }

  :node(node) = edit self else panic("only a gap that was added is removed")
  if node.gap == gap {
    var rest = replace(edit node.left, :empty)
    rest.append(replace(edit node.right, :empty))
    self = rest
    return
  }

  if gap.is_before_by_size(node.gap) { node.left.remove(gap) } else { node.right.remove(gap) }
  if node.lowest == gap.start { node.update_lowest() }
}

// The start of the lowest gap that holds `size` bytes.
pub fn GapTree.first_fit(self, size: Offset) -> Offset? {
  proved require @is_valid()
  claim if result is some(start) {
    any gap: Span { @has(gap) and gap.size >= size and gap.start == start }
  }

  claim every gap: Span {
    if @has(gap) and gap.size >= size { result is some(start) and start <= gap.start }
  }

  :node(node) = self else return none
  if node.gap.size < size { return node.right.first_fit(size) }

  // This gap fits, and so does every gap on its right.
  var lowest = node.gap.start
  if node.right is :node(right) { lowest = min(lowest, right.lowest) }
  if node.left.first_fit(size) is some(start) { min(lowest, start) } else { lowest }
}

pub spec fn GapTree.is_best_fit(self, best: Span, size: Offset) -> Bool {
  @has(best) and best.size >= size and every gap: Span {
    if @has(gap) and gap.size >= size { not gap.is_before_by_size(best) }
  }
}

// The start of the smallest gap that holds `size` bytes, and of the lowest if there's a tie.
pub fn GapTree.best_fit(self, size: Offset) -> Offset? {
  proved require @is_valid()
  claim (result is none) == every gap: Span { not @has(gap) or gap.size < size }
  claim if result is some(start) {
    any best: Span { best.start == start and @is_best_fit(best, size) }
  }

  :node(node) = self else return none
  if node.gap.size < size { return node.right.best_fit(size) }
  node.left.best_fit(size) else node.gap.start
}
