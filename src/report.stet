// The table that's printed, with a row for each checkpoint. Its sizes are exact bytes.
import printf
import ./figures
import ./hilbert
import ./placement { Placement }
import ./replay { Checkpoint }
import ./scale { Scale }

pub fn settings(placement: Placement, scale: Scale) -> Text {
  side = hilbert.side(scale.order)
  "{placement.title}, {side} by {side} pixels of {scale.bytes_per_pixel.with_noun("byte", "bytes")}"
}

pub fn header(placement: Placement, scale: Scale) -> Text {
  titles: List<Text> = ["top", "live", "above live", "padding", "free runs", "largest run"]
  "{settings(placement, scale)}\n{line("#", titles, "checkpoint")}"
}

pub fn row(checkpoint: Checkpoint) -> Text {
  found = figures.of(checkpoint.snapshot)
  numbers = [
    found.top,
    found.live,
    found.above_live(),
    found.padding,
    found.free_runs,
    found.largest_free_run,
  ]
  label = printf.replace_control_chars(checkpoint.label)
  line("{checkpoint.number}", numbers.map(number => "{number}"), label)
}

fn line(number: Str, cells: [Text], label: Str) -> Text {
  columns = cells.map(cell => cell.pad_start(11)).join(" ")
  "{number.pad_start(3)} {columns}  {label}".trim_end() + "\n"
}
