// What's printed: a table with a row for each checkpoint, and then any sections on their sites. The
// sizes are exact bytes.
import printf
import ./checkpoint { Checkpoint }
import ./figures
import ./hilbert
import ./placement { Placement }
import ./ranking { RowLimit }
import ./scale { Scale }
import ./shares
import ./sites { Sites }

pub fn settings(placement: Placement, scale: Scale) -> Text {
  side = hilbert.side(scale.order)
  "{placement.title}, {side} by {side} pixels of {scale.bytes_per_pixel.with_noun("byte", "bytes")}"
}

pub fn header(placement: Placement, scale: Scale) -> Text {
  titles: List<Text> = ["top", "live", "above live", "padding", "free runs", "largest run"]
  "{settings(placement, scale)}\n{line("#", titles, "checkpoint")}"
}

pub fn row(checkpoint: Checkpoint) -> Text {
  found = figures.of(checkpoint.snapshot)
  numbers = [
    found.top,
    found.live,
    found.above_live(),
    found.padding,
    found.free_runs,
    found.largest_free_run,
  ]
  label = printf.replace_control_chars(checkpoint.label)
  line("{checkpoint.number}", numbers.map(number => "{number}"), label)
}

fn line(number: Str, cells: [Text], label: Str) -> Text {
  "{number.pad_start(3)} {columns(cells, label)}"
}

fn columns(cells: [Text], label: Str) -> Text {
  "{cells.map(cell => cell.pad_start(11)).join(" ")}  {label}".trim_end() + "\n"
}

pub fn sites_section(checkpoint: Checkpoint, sites: Sites, limit: RowLimit) -> Text {
  var section = "\nsites at checkpoint {checkpoint.number}"
  if not checkpoint.label.is_empty() {
    section.add(": {printf.replace_control_chars(checkpoint.label)}")
  }

  titles: List<Text> = ["pins", "own pages", "live", "padding", "blocks", "worst line"]
  section.add("\n{columns(titles, "site")}")

  ranked = ranking.of(checkpoint.snapshot, sites, limit)
  own_pages = shares.own_pages(checkpoint.snapshot, ranked.left_over)
  for share in ranked.rows {
    numbers = [
      share.pins,
      own_pages[share.owner],
      share.live,
      share.padding,
      share.blocks,
      share.worst_line,
    ]
    name = match share.owner {
      :site(site) => printf.replace_control_chars(sites.name(site))
      :left_over => "({ranked.left_over.size} more)"
    }

    section.add(columns(numbers.map(number => "{number}"), name))
  }

  section
}
