// heapmap TRACE
import cli
import file_details
import io
import system
import ./checkpoint { Checkpoint, Playback }
import ./coverage { BytesPerPixel }
import ./figures
import ./heap { Snapshot }
import ./hilbert { Order }
import ./picture
import ./placement { Placement }
import ./ppm
import ./ranking { RowLimit }
import ./report
import ./scale { Extent, Scale }
import ./sites { Site, Sites }
import ./svg
import ./trace { BadLine, Trace, TraceBuilder }
import ./trace_spec {
  checkpoint_at, final_heap, heap_after, is_checkpoint_of, is_ever_live, replayed,
}

// Replays an allocation trace through a simulated heap, and maps it along a Hilbert curve at each
// checkpoint. A trace's lines are `alloc ADDRESS SIZE [SITE]`, `free ADDRESS`,
// `realloc OLD NEW SIZE [SITE]` and `checkpoint [LABEL]`.
data Options {
  trace: cli.FileOrDash,              // the trace, or - for standard input
  placement: Placement = :first_fit,  // how the heap places blocks
  out: cli.File?,                     // the folder for the pictures, which is maps unless you say
  format: Format = :svg,              // svg has a legend, and ppm is the bare map
  side: Side?,                        // pixels across the map; chosen to fit unless you say
  bytes_per_pixel: BytesPerPixel?,    // chosen to fit unless you say
  sites: RowLimit?,                   // list the N sites that pin the most at each checkpoint
  mark: cli.AnyText?,                 // color only this site's blocks, and make the rest gray
}

Options is cli.Cli {
  trace as "TRACE",
  placement as "-p --placement",
  out as "-o --out DIR",
  format as "-f --format",
  sites as "--sites N",
  mark as "--mark SITE"
}

internal type Format = svg | ppm
type Side = Int where order_of(it) is not none, "must be a power of two from 1 to 4096"

fn order_of(side: Int) -> Order? {
  for order in 0..=hilbert.max_order {
    if hilbert.side(order) == side { return order }
  }

  none
}

const exit_refused_lines: u8 = 1
const exit_bad_input: u8 = 2
const exit_output_lost: u8 = 3

type Failure { exit_code: u8, message: Text }

// `each_line` can't say whether the last line had its line feed.
fn add_lines(edit builder: TraceBuilder, take input: io.Reader) {
  loop {
    start = input.position()
    line = input.read_until('\n') else return
    has_line_feed = input.position() - start > line.size
    if not has_line_feed { return builder.add_unended_line(line) }
    builder.add_line(line)
  }
}

fn read_trace(path: Path?) -> Trace {
  var builder = TraceBuilder.new()
  add_lines(edit builder, io.reader_or_stdin(path)) catch e {
    message = match e {
      BadLine(bad) => "line {bad.line}: {bad.problem.message}"
      io.Error(error) => "{error}"
    }

    fail Failure { exit_code: exit_bad_input, message }
  }

  builder.finish()
}

fn complain(message: Str) { io.print_error("heapmap: {message}") }

// The site that the pictures pick out.
data Mark { site: Site, name: Text }

fn never_live(name: Str) -> Failure {
  Failure {
    exit_code: exit_bad_input,
    message: "no checkpoint has a live block from the site \"{name}\"",
  }
}

fn find_mark(trace: Trace, options: Options) -> Mark? {
  argument = (try options.mark).text()
  name = system.raw_name_bytes(argument).into_text() else fail never_live(argument)
  site = trace.sites.find(name) else fail never_live(name)
  Mark { site, name }
}

fn refuse_unseen_mark(mark: Mark?, extent: Extent) {
  if mark is some(wanted) and not extent.has_marked { fail never_live(wanted.name) }
}

fn choose_scale(extent: Extent, options: Options) -> Scale {
  order = if options.side is some(side) { order_of(side) } else { none }
  scale.choose(extent, order, options.bytes_per_pixel) catch e {
    side = hilbert.side(e.order)
    needed = e.top.ceil_div(hilbert.length(e.order))
    fail Failure {
      exit_code: exit_bad_input,
      message: "the heap reaches {e.top} bytes, so a map of {side} by {side} needs --bytes-per-pixel {needed} or more",
    }
  }
}

// How a run shows each of its checkpoints.
data Plan { options: Options, mark: Mark?, scale: Scale, folder: Path }

// Replays the trace in silence, so that a mark or a scale that doesn't suit it is refused before
// anything is printed or saved.
fn plan_or_refuse(trace: Trace, options: Options) -> Plan {
  claim if succeeds { result.scale.can_show_all(trace, options.placement) }

  // A run that marks a site gets no further unless some picture will show it.
  claim if succeeds and result.mark is some(wanted) {
    is_ever_live(wanted.site, trace, options.placement)
  }

  // The reddest color is some block's.
  claim if succeeds and result.scale.max_age > 0 {
    any snapshot: Snapshot {
      is_checkpoint_of(snapshot, trace, options.placement)
        and not snapshot.has_none_older_than(result.scale.max_age - 1)
    }
  }

  mark = find_mark(trace, options)
  extent = Extent.of(trace, options.placement, mark?.site)
  refuse_unseen_mark(mark, extent)
  folder: Path = if options.out is some(out) { out.path() } else { "maps" }
  Plan { options, mark, scale: choose_scale(extent, options), folder }
}

fn Plan.draw(self, checkpoint: Checkpoint) -> List<u8> {
  proved require @scale.can_show(checkpoint.snapshot)

  painted = if @mark?.site is some(site) {
    picture.paint_marked(checkpoint.snapshot, @scale, site)
  } else {
    picture.paint(checkpoint.snapshot, @scale)
  }

  match @options.format {
    :ppm => ppm.encode(painted)
    :svg => {
      title = if checkpoint.label.is_empty() {
        "Checkpoint {checkpoint.number}"
      } else {
        "Checkpoint {checkpoint.number}: {checkpoint.label}"
      }

      subtitle = report.settings(@options.placement, @scale)
      found = figures.of(checkpoint.snapshot)
      svg.encode(painted, title, subtitle, found, @scale, @mark?.name).into_bytes()
    }
  }
}

fn Plan.picture_path(self, number: Int) -> Path {
  "{@folder}/{@options.placement.title}-{number.zero_pad(4)}.{@options.format.name}"
}

fn Plan.save_picture(self, checkpoint: Checkpoint) {
  proved require @scale.can_show(checkpoint.snapshot)

  path = @picture_path(checkpoint.number)
  if @options.trace.path() is some(input) and io.is_same_file(input, path) {
    fail Failure { exit_code: exit_bad_input, message: "a picture would overwrite the trace" }
  }

  io.save(path, @draw(checkpoint), durable: false)
}

// Saves the picture and prints the row. Returns any section on its sites, which follows the table.
fn Plan.show_checkpoint(self, checkpoint: Checkpoint, sites: Sites) -> Text {
  proved require @scale.can_show(checkpoint.snapshot)

  @save_picture(checkpoint)
  io.write_stdout(report.row(checkpoint))
  limit = @options.sites else return ""
  report.sites_section(checkpoint, sites, limit)
}

// The run's work is done by now, so a failure to look is only reported.
fn warn_of_old_pictures(next: Path) {
  // A link isn't followed, since it may lead out of the folder that the program is limited to.
  found = file_details.metadata(next, follow: false) catch e {
    return complain("can't look for an earlier run's pictures: {e}")
  }

  if found?.kind is some(:file | :link) {
    complain("{next} and any after it are not from this run")
  }
}

// Replays the trace again, and shows each checkpoint. Returns the exit code.
fn Plan.show_checkpoints(self, trace: Trace) -> u8 {
  spec placement = @options.placement
  proved require @scale.can_show_all(trace, placement)

  // The last picture and the last row are of the heap as the trace leaves it.
  claim if succeeds {
    last Plan.save_picture(checkpoint: drawn) returned _
      and identical(final_heap(trace, placement), drawn.snapshot)
  }

  claim if succeeds {
    last report.row(printed) returned _
      and identical(final_heap(trace, placement), printed.snapshot)
  }

  var playback = Playback.new(@options.placement), sections = ""
  var exit_code: u8 = if trace.unended?.is_skipped == true { exit_refused_lines } else { 0 }
  for at, step in trace.steps {
    // This replay follows the one that chose the scale, so it takes the same snapshots.
    invariant identical(replayed(trace, placement, at), playback.replay)
    invariant if playback.replay.is_at_checkpoint {
      last Plan.save_picture(checkpoint: drawn) returned _
        and identical(heap_after(trace, placement, at), drawn.snapshot)
    }

    invariant if playback.replay.is_at_checkpoint {
      last report.row(printed) returned _
        and identical(heap_after(trace, placement, at), printed.snapshot)
    }

    taken = playback.advance(step) catch refusal {
      complain("line {step.line}: {refusal.message(step.event)}")
      exit_code = exit_refused_lines
      none
    }

    checkpoint = taken else continue
    prove identical(checkpoint_at(trace, placement, at), checkpoint.snapshot)
    sections.add(@show_checkpoint(checkpoint, trace.sites))
  }

  io.write_stdout(sections)
  warn_of_old_pictures(@picture_path(playback.checkpoints + 1))
  exit_code
}

fn run(options: Options) -> u8 {
  trace = read_trace(options.trace.path())
  if trace.unended is some(last) { complain("line {last.line}: {last.message()}") }

  plan = plan_or_refuse(trace, options)
  {
    io.make_folders(plan.folder)
    io.write_stdout(report.header(options.placement, plan.scale))
    plan.show_checkpoints(trace)
  } catch io.Error(e) {
    fail Failure { exit_code: exit_output_lost, message: "{e}" }
  }
}

fn main() -> u8 {
  options = cli.read<Options>("heapmap") catch e { return cli.report(e) }
  run(options) catch failure {
    complain(failure.message)
    failure.exit_code
  }
}
