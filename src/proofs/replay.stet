// The replay's own code, in the form that a spec function can call. To a proof, an optional result
// is none if the call doesn't return.
part of replay

fn started(placement: Placement) -> Replay? { Replay.new(placement) }

fn Replay.after(self, step: Step) -> Replay? {
  var next = copy self
  next.apply(step) catch _ {}
  next
}

// This is none if either is refused.
fn Replay.after_free_and_alloc(
  self,
  from: Address,
  to: Address,
  size: u64,
  origin: Origin,
) -> Replay? {
  var next = copy self
  next.free(from, origin.line) catch _ { return none }
  next.alloc(to, size, origin) catch _ { return none }
  next
}

fn Replay.snapshot_now(self) -> Snapshot? { @snapshot() }
