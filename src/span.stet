// The address space, and stretches of it, such as a gap, a slab or a block's bytes.

// The size of the address space. It's far more than any machine has, and leaves room for sums in an
// Int.
pub const capacity = 1 << 60

pub type Offset = Int where 0 <= it <= capacity

// The system's page. Size classes take memory in whole pages, and `--sites` counts the pages that
// the system could take back, so the two have to agree.
pub const page_size = 4096

pub data Span { start: Offset, size: Offset } where size > 0 and start + size <= capacity

pub fn Span.end(self) -> Offset { @start + @size }

// The order of best fit: by size, and then by address.
pub fn Span.is_before_by_size(self, other: Span) -> Bool {
  (@size, @start) < (other.size, other.start)
}

pub spec fn Span.has(self, byte: Int) -> Bool { @start <= byte < @end() }

pub spec fn Span.is_apart_from(self, other: Span) -> Bool {
  @end() <= other.start or other.end() <= @start
}

// It shares no byte with any span that's taken.
pub spec fn Span.is_free(self, taken: SpecSet<Span>) -> Bool {
  every other: Span {
    if taken.has(other) { @is_apart_from(other) }
  }
}

// There are `size` free bytes in a row, somewhere in the address space.
pub spec fn has_room(taken: SpecSet<Span>, size: Int) -> Bool {
  any span: Span { span.size == size and span.is_free(taken) }
}

// It's free, and it can't be made longer, as it has a taken span on each side or starts at 0.
pub spec fn Span.is_gap(self, taken: SpecSet<Span>) -> Bool {
  @is_free(taken)
    and (@start == 0 or any below: Span { taken.has(below) and below.end() == @start })
    and any above: Span { taken.has(above) and above.start == @end() }
}

// It's the lowest free span of its size.
pub spec fn Span.is_first_fit(self, taken: SpecSet<Span>) -> Bool {
  @is_free(taken) and every other: Span {
    if other.size == @size and other.is_free(taken) { @start <= other.start }
  }
}

// It's at the low end of the smallest gap that holds it, or of the lowest if there's a tie. If no
// gap holds it, it goes as low as it can.
pub spec fn Span.is_best_fit(self, taken: SpecSet<Span>) -> Bool {
  if any gap: Span { gap.is_gap(taken) and gap.size >= @size } {
    any gap: Span { gap.start == @start and gap.is_tightest_gap(taken, @size) }
  } else {
    @is_first_fit(taken)
  }
}

pub spec fn Span.is_tightest_gap(self, taken: SpecSet<Span>, size: Int) -> Bool {
  @is_gap(taken) and @size >= size and every other: Span {
    if other.is_gap(taken) and other.size >= size {
      @size < other.size or (@size == other.size and @start <= other.start)
    }
  }
}
