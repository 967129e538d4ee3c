// An index of free gaps that finds both the first fit and the best fit in logarithmic time.
//
// It's a treap, ordered by size and then by address, so the best fit is the first gap that's large
// enough. Each node also knows the lowest address in its subtree, which gives the first fit.
import splitmix
import ./heap { Offset }

pub data Gap { start: Offset, size: Offset }

pub type GapTree = empty | node(Node)

pub type Node { gap: Gap, lowest: Offset, left: GapTree, right: GapTree }

fn Gap.is_before(self, other: Gap) -> Bool { (@size, @start) < (other.size, other.start) }

// A hash stands in for a treap's random priority, and keeps the tree shallow.
fn Gap.priority(self) -> u64 { splitmix.mix(u64(@start)) }

fn Node.update_lowest(edit self) {
  @lowest = @gap.start
  if @left is :node(left) { @lowest = min(@lowest, left.lowest) }
  if @right is :node(right) { @lowest = min(@lowest, right.lowest) }
}

// Returns the gaps that are before `gap`, and the rest.
fn split(take tree: GapTree, gap: Gap) -> (GapTree, GapTree) {
  var rest = tree
  :node(node) = edit rest else return (:empty, :empty)
  if node.gap.is_before(gap) {
    (before, after) = split(replace(edit node.right, :empty), gap)
    node.right = before
    node.update_lowest()
    return (rest, after)
  }

  (before, after) = split(replace(edit node.left, :empty), gap)
  node.left = after
  node.update_lowest()
  (before, rest)
}

// Adds the gaps of `later`, which all come after this tree's.
fn GapTree.append(edit self, take later: GapTree) {
  var other = later
  :node(high) = edit other else return
  if edit self is :node(low) and low.gap.priority() >= high.gap.priority() {
    low.right.append(other)
    low.update_lowest()
    return
  }

  @append(replace(edit high.left, :empty))
  high.left = replace(edit self, :empty)
  high.update_lowest()
  self = other
}

pub fn GapTree.add(edit self, gap: Gap) {
  if edit self is :node(node) and node.gap.priority() >= gap.priority() {
    if gap.is_before(node.gap) { node.left.add(gap) } else { node.right.add(gap) }
    node.lowest = min(node.lowest, gap.start)
    return
  }

  (left, right) = split(replace(edit self, :empty), gap)
  var root = Node { gap, lowest: gap.start, left, right }
  root.update_lowest()
  self = :node(root)
}

pub fn GapTree.remove(edit self, gap: Gap) {
  :node(node) = edit self else panic("only a gap that was added is removed")
  if node.gap == gap {
    var rest = replace(edit node.left, :empty)
    rest.append(replace(edit node.right, :empty))
    self = rest
    return
  }

  if gap.is_before(node.gap) { node.left.remove(gap) } else { node.right.remove(gap) }
  if node.lowest == gap.start { node.update_lowest() }
}

// The start of the lowest gap that holds `size` bytes.
pub fn GapTree.first_fit(self, size: Offset) -> Offset? {
  :node(node) = self else return none
  if node.gap.size < size { return node.right.first_fit(size) }

  // This gap fits, and so does every gap on its right.
  var lowest = node.gap.start
  if node.right is :node(right) { lowest = min(lowest, right.lowest) }
  if node.left.first_fit(size) is some(start) { min(lowest, start) } else { lowest }
}

// The start of the smallest gap that holds `size` bytes, and of the lowest if there's a tie.
pub fn GapTree.best_fit(self, size: Offset) -> Offset? {
  :node(node) = self else return none
  if node.gap.size < size { return node.right.best_fit(size) }
  node.left.best_fit(size) else node.gap.start
}
