// Takes the checkpoints of a trace, as its steps are replayed.
import ./heap { Snapshot }
import ./placement { Placement }
import ./replay { Replay }
import ./trace { Event, Step }

// Checkpoints are numbered from 1.
pub data Checkpoint { number: Int, label: Text, snapshot: Snapshot }

pub type Playback { pub readonly replay: Replay, pub readonly checkpoints: Int = 0 }

pub fn Playback.new(placement: Placement) -> Playback { Playback { replay: Replay.new(placement) } }

// Carries out the step, and returns the checkpoint that it takes, if any. Fails if it's refused.
// It's inline because it runs twice for each line of a trace, and a call adds 1% to a run's work.
pub inline fn Playback.advance(edit self, step: Step) -> Checkpoint? {
  due = label_due(step.event, @replay.is_at_checkpoint)
  @replay.apply(step)
  label = try due
  @checkpoints += 1
  Checkpoint { number: @checkpoints, label, snapshot: @replay.snapshot() }
}

// The end of the trace takes a checkpoint too, unless the last one already shows the heap as it is.
fn label_due(event: Event, is_at_checkpoint: Bool) -> Str? {
  match event {
    :checkpoint(label) => label
    :end => if is_at_checkpoint { none } else { "end of trace" }
    :alloc(_, _, _) | :free(_) | :realloc(_) => none
  }
}
