// Hands out stretches of the address space, and takes them back.
import ./gap_tree { Gap, GapTree }
import ./heap { Offset, capacity }

pub type Fit = first | best

// Everything from `top` up is free. The gaps are below it, and touch neither it nor each other.
pub type FreeSpace {
  top: Offset = 0,
  tree: GapTree = :empty,
  by_start: Map<Offset, Gap> = Map(),
  by_end: Map<Offset, Gap> = Map(),
}

pub fn FreeSpace.new() -> FreeSpace { FreeSpace {} }

// Takes the low end of a gap, or else raises the top. Returns none if there's no room there either.
pub fn FreeSpace.reserve(edit self, size: Offset, fit: Fit) -> Offset? {
  require size > 0

  found = match fit {
    :first => @tree.first_fit(size)
    :best => @tree.best_fit(size)
  }

  if found is some(start) {
    gap = @by_start[start]
    @remove_gap(gap)
    if gap.size > size { @add_gap(Gap { start: start + size, size: gap.size - size }) }
    return start
  }

  if size > capacity - @top { return none }
  @top += size
  @top - size
}

// Takes back what `reserve` gave, and joins it to the free space on either side.
pub fn FreeSpace.release(edit self, start: Offset, size: Offset) {
  var low = start, high: Offset = start + size
  if @by_end.get(low) is some(below) {
    low = below.start
    @remove_gap(below)
  }

  if @by_start.get(high) is some(above) {
    high += above.size
    @remove_gap(above)
  }

  if high == @top { @top = low } else { @add_gap(Gap { start: low, size: high - low }) }
}

fn FreeSpace.add_gap(edit self, gap: Gap) {
  @tree.add(gap)
  @by_start[gap.start] = gap
  @by_end[gap.start + gap.size] = gap
}

fn FreeSpace.remove_gap(edit self, gap: Gap) {
  @tree.remove(gap)
  @by_start.swap_remove(gap.start)
  @by_end.swap_remove(gap.start + gap.size)
}
