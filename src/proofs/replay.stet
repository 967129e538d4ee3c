// What a realloc is claimed to equal.
part of replay

// This is none if either is refused.
fn Replay.after_free_and_alloc(
  self,
  from: Address,
  to: Address,
  size: u64,
  origin: Origin,
) -> Replay? {
  var next = copy self
  next.free(from, origin.line) catch _ { return none }
  next.alloc(to, size, origin) catch _ { return none }
  next
}
