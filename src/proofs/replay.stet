// The replay's own code, in the form that a spec function can call. To a proof, an optional result
// is none if the call doesn't return.
part of replay

fn started(placement: Placement) -> Replay? { Replay.new(placement) }

fn Replay.after(self, step: Step) -> Replay? {
  var next = copy self
  next.apply(step) catch _ {}
  next
}

fn Replay.snapshot_now(self) -> Snapshot? { @snapshot() }
