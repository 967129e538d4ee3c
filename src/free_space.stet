// Hands out stretches of the address space, and takes them back.
import ./gaps { Fit, Gaps }
import ./heap { Offset, capacity }
import ./span { Span }

// Everything from `top` up is free. The gaps are below it, and touch neither it nor each other.
pub type FreeSpace { top: Offset = 0, gaps: Gaps = Gaps.new() }

pub fn FreeSpace.new() -> FreeSpace { FreeSpace {} }

// Takes the low end of a gap, or else raises the top. Returns none if there's no room there either.
pub fn FreeSpace.reserve(edit self, size: Offset, fit: Fit) -> Offset? {
  require size > 0

  if @gaps.find(size, fit) is some(gap) {
    @gaps.remove(gap)
    if gap.size > size {
      @gaps.add(Span { start: gap.start + size, size: gap.size - size })
    }

    return gap.start
  }

  if size > capacity - @top { return none }
  @top += size
  @top - size
}

// Takes back what `reserve` gave, and joins it to the free space on either side.
pub fn FreeSpace.release(edit self, start: Offset, size: Offset) {
  var low = start, high: Offset = start + size
  if @gaps.ending_at(low) is some(below) {
    low = below.start
    @gaps.remove(below)
  }

  if @gaps.starting_at(high) is some(above) {
    high = above.end()
    @gaps.remove(above)
  }

  if high == @top { @top = low } else { @gaps.add(Span { start: low, size: high - low }) }
}
