// A stretch of the address space, which may be a gap, a slab or a block.
import ./heap { Offset, capacity }

pub data Span { start: Offset, size: Offset } where size > 0 and start + size <= capacity

pub fn Span.end(self) -> Offset { @start + @size }

// The order of best fit: by size, and then by address.
pub fn Span.is_before(self, other: Span) -> Bool { (@size, @start) < (other.size, other.start) }
