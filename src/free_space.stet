// Hands out stretches of the address space, and takes them back.
part proofs/free_space

import ./gaps { Fit, Gaps }
import ./span { Offset, Span, capacity, has_room }

// Everything from `top` up is free. `taken` is what has been reserved and not yet released.
pub type FreeSpace {
  top: Offset = 0,
  gaps: Gaps = Gaps.new(),
  pub readonly taken: ProofOnly<SpecSet<Span>> = proof_only(SpecSet<Span>()),
}
  // The gaps are below the top, and touch neither it nor each other.
  claim every gap: Span {
    if @gaps.has(gap) { gap.end() < @top }
  }
  claim every a: Span {
    every b: Span {
      if @gaps.has(a) and @gaps.has(b) { a == b or a.end() < b.start or b.end() < a.start }
    }
  }
  // No byte is handed out twice, or is both free and taken.
  claim every a: Span {
    every b: Span {
      if @taken.has(a) and @taken.has(b) { a == b or a.is_apart_from(b) }
    }
  }
  claim every span: Span {
    if @taken.has(span) { span.end() <= @top }
  }
  claim every gap: Span {
    every span: Span {
      if @gaps.has(gap) and @taken.has(span) { gap.is_apart_from(span) }
    }
  }
  // No byte is lost.
  claim every byte in 0..@top { is_accounted_for(byte, @gaps, @taken) }

spec fn is_accounted_for(byte: Int, gaps: Gaps, taken: SpecSet<Span>) -> Bool {
  any span: Span { span.has(byte) and (gaps.has(span) or taken.has(span)) }
}

pub fn FreeSpace.new() -> FreeSpace {
  claim every span: Span { not result.taken.has(span) }

  FreeSpace {}
}

// Takes the low end of a gap, or else raises the top. Returns none if there's no room there either.
pub fn FreeSpace.reserve(edit self, size: Offset, fit: Fit) -> Span? {
  require size > 0
  claim (result is not none) == has_room(old @taken, size)
  claim if result is none { identical(self, old self) }
  claim if result is some(span) {
    span.size == size
      and span.is_free(old @taken)
      and identical(@taken, (old @taken).with_key(span))
  }

  claim if result is some(span) and fit is :first { span.is_first_fit(old @taken) }
  claim if result is some(span) and fit is :best { span.is_best_fit(old @taken) }

  proof free_spans_are_known(self)
  proof gaps_are_known(self)
  if @gaps.find(size, fit) is some(gap) {
    span = Span { start: gap.start, size }
    @gaps.remove(gap)
    if gap.size > size { @gaps.add(Span { start: span.end(), size: gap.size - size }) }
    @taken = proof_only(@taken.with_key(span))
    return span
  }

  if size > capacity - @top { return none }
  span = Span { start: @top, size }
  @top = span.end()
  @taken = proof_only(@taken.with_key(span))
  span
}

// Takes back what `reserve` gave, and joins it to the free space on either side.
pub fn FreeSpace.release(edit self, span: Span) {
  proved require @taken.has(span)
  claim identical(@taken, (old @taken).without(span))

  @taken = proof_only(@taken.without(span))
  var low = span.start, high = span.end()
  if @gaps.ending_at(low) is some(below) {
    low = below.start
    @gaps.remove(below)
  }

  if @gaps.starting_at(high) is some(above) {
    high = above.end()
    @gaps.remove(above)
  }

  if high == @top { @top = low } else { @gaps.add(Span { start: low, size: high - low }) }
}

// Whether `reserve` would find room.
pub fn FreeSpace.can_reserve(self, size: Offset) -> Bool {
  require size > 0
  claim result == has_room(@taken, size)

  proof free_spans_are_known(self)
  prove if size <= capacity - @top { Span { start: @top, size }.is_free(@taken) }
  prove every gap: Span {
    if @gaps.has(gap) and gap.size >= size { Span { start: gap.start, size }.is_free(@taken) }
  }

  size <= capacity - @top or @gaps.find(size, :first) is not none
}

// Whether `reserve` would find room, if the span were released first.
pub fn FreeSpace.can_reserve_without(self, span: Span, size: Offset) -> Bool {
  require size > 0
  proved require @taken.has(span)
  claim result == has_room(@taken.without(span), size)

  // The stored gaps are the real ones, so the two beside the span are all that it would join.
  proof gaps_are_known(self)
  if @can_reserve(size) { return true }

  low = @gaps.ending_at(span.start)?.start else span.start
  high = if span.end() == @top {
    capacity
  } else {
    @gaps.starting_at(span.end())?.end() else span.end()
  }

  prove if size <= high - low { Span { start: low, size }.is_free(@taken.without(span)) }
  prove every free: Span {
    if free.is_free(@taken.without(span)) {
      free.is_free(@taken) or (low <= free.start and free.end() <= high)
    }
  } by {
    // The byte below the joined stretch is in no gap, so it's taken.
    prove low == 0 or is_accounted_for(low - 1, @gaps, @taken)

    // So is the byte above it.
    prove high == capacity or is_accounted_for(high, @gaps, @taken)
  }

  size <= high - low
}
