// What a whole trace does to the heap, in the terms that claims about a run use. None of it is run.
import ./heap { Snapshot }
import ./placement { Placement }
import ./replay { Replay }
import ./sites { Site }
import ./trace { Step, Trace }

// The replay after the trace's first `count` steps.
pub spec fn replayed(trace: Trace, placement: Placement, count: Int) -> Replay? {
  if count <= 0 { return started(placement) }
  stepped(try replayed(trace, placement, count - 1), try trace.steps.get(count - 1))
}

// The heap after the trace's first `count` steps.
pub spec fn heap_after(trace: Trace, placement: Placement, count: Int) -> Snapshot? {
  heap_of(try replayed(trace, placement, count))
}

// The heap as the trace leaves it.
pub spec fn final_heap(trace: Trace, placement: Placement) -> Snapshot? {
  heap_after(trace, placement, trace.steps.size)
}

// The heap that this step's checkpoint shows, if it takes one.
pub spec fn checkpoint_at(trace: Trace, placement: Placement, at: Int) -> Snapshot? {
  takes_one = match (try trace.steps.get(at)).event {
    :checkpoint(_) => true
    :end => not (try replayed(trace, placement, at)).is_at_checkpoint
    else => false
  }

  if takes_one { heap_after(trace, placement, at + 1) } else { none }
}

pub spec fn is_checkpoint_of(snapshot: Snapshot, trace: Trace, placement: Placement) -> Bool {
  any at in 0..trace.steps.size { identical(checkpoint_at(trace, placement, at), snapshot) }
}

// Some checkpoint has a live block from the site.
pub spec fn is_ever_live(site: Site, trace: Trace, placement: Placement) -> Bool {
  any at in 0..trace.steps.size {
    checkpoint_at(trace, placement, at) is some(snapshot) and snapshot.has_site(site)
  }
}

// These three are the replay's own code, in the form that a spec function can call. To a proof, an
// optional result is none if the call doesn't return.
fn started(placement: Placement) -> Replay? { Replay.new(placement) }

fn stepped(replay: Replay, step: Step) -> Replay? {
  var next = copy replay
  next.apply(step) catch _ {}
  next
}

fn heap_of(replay: Replay) -> Snapshot? { replay.snapshot() }
