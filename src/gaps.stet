// A set of free gaps, which can be looked up by size or by either end.
import ./gap_tree { GapTree }
import ./span { Offset, Span }

pub type Fit = first | best

pub type Gaps {
  tree: GapTree = :empty,
  by_start: Map<Offset, Span> = Map(),
  by_end: Map<Offset, Span> = Map(),
}
  // All three hold the same gaps.
  claim @tree.is_valid()
  claim every start, gap in @by_start { gap.start == start and @tree.has(gap) }
  claim every end, gap in @by_end { gap.end() == end and @tree.has(gap) }
  claim every gap: Span {
    if @tree.has(gap) {
      @by_start.get(gap.start) == gap and @by_end.get(gap.end()) == gap
    }
  }

pub spec fn Gaps.has(self, gap: Span) -> Bool { @tree.has(gap) }

pub fn Gaps.new() -> Gaps {
  claim every gap: Span { not result.has(gap) }

  Gaps {}
}

pub fn Gaps.add(edit self, gap: Span) {
  proved require every other: Span {
    if @has(other) { other.start != gap.start and other.end() != gap.end() }
  }

  claim every other: Span { @has(other) == (other == gap or (old self).has(other)) }

  @tree.add(gap)
  @by_start[gap.start] = gap
  @by_end[gap.end()] = gap
}

pub fn Gaps.remove(edit self, gap: Span) {
  proved require @has(gap)
  claim every other: Span { @has(other) == (other != gap and (old self).has(other)) }

  @tree.remove(gap)
  @by_start.swap_remove(gap.start)
  @by_end.swap_remove(gap.end())
}

pub fn Gaps.starting_at(self, start: Offset) -> Span? {
  claim every gap: Span { (result == gap) == (@has(gap) and gap.start == start) }

  @by_start.get(start)
}

pub fn Gaps.ending_at(self, end: Offset) -> Span? {
  claim every gap: Span { (result == gap) == (@has(gap) and gap.end() == end) }

  @by_end.get(end)
}

// Of the gaps that hold `size` bytes, finds the lowest or the smallest.
pub fn Gaps.find(self, size: Offset, fit: Fit) -> Span? {
  claim if result is some(found) { @has(found) and found.size >= size }
  claim every gap: Span {
    if @has(gap) and gap.size >= size { result is some(found) and not fit.prefers(gap, found) }
  }

  start = try match fit {
    :first => @tree.first_fit(size)
    :best => @tree.best_fit(size)
  }

  @by_start[start]
}

pub spec fn Fit.prefers(self, gap: Span, other: Span) -> Bool {
  match self {
    :first => gap.start < other.start
    :best => gap.size < other.size or (gap.size == other.size and gap.start < other.start)
  }
}
