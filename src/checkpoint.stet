// A checkpoint of a run.
import ./heap { Snapshot }

// Checkpoints are numbered from 1.
pub data Checkpoint { number: Int, label: Text, snapshot: Snapshot }
