// Runs random traces through the command, and compares all that it gives with the slow model.
import random
import server/scenarios { CommandResult, read_file_bytes, run_command }
import ../main { with_tool }
import ../placement { Placement }
import ./byte_model { ModelScale, Seen, site_names }
import ./helpers { cut_and_skipped, may_be_cut, nothing_to_mark, rows }
import ./random_trace { random_lines }
import ./run_model { expected_of }

// A scale that holds every checkpoint, with little to spare.
fn random_scale(edit rng: random.Rng, checkpoints: [Seen]) -> ModelScale {
  top = checkpoints.map(seen => seen.ages.size).max() else 0
  max_age = checkpoints.flat_map(seen => seen.ages.filter_map(age => age)).max() else 0
  side = 1 << rng.below(6)
  ModelScale { side, bytes_per_pixel: max(top.ceil_div(side * side), 1) + rng.below(3), max_age }
}

fn scale_options(scale: ModelScale) -> Text {
  "--side {scale.side} --bytes-per-pixel {scale.bytes_per_pixel}"
}

// How a trace ends: with a line feed, without one, or with the start of one more line.
type Ending = whole | no_newline | cut_off

test "the figures, messages and pictures are those found a byte at a time" (
  placement: Placement,
  ending: Ending,
  seed: u64,
) with scenarios {
  var rng = random.new(seed)
  lines = random_lines(edit rng)
  expected = expected_of(lines, placement)
  scale = random_scale(edit rng, expected.checkpoints)
  (tail, warning) = match ending {
    :whole => ("\n", "")
    :no_newline if lines.last() == :skipped("") => ("", "")
    :no_newline => ("", may_be_cut(lines.size))
    :cut_off => ("\nalloc 1", cut_and_skipped(lines.size + 1))
  }

  with_tool(() => {
    result = run_command(
      "- -p {placement.title} -f ppm {scale_options(scale)}",
      input: lines.map(line => line.written()).join("\n") + tail,
    )
    expect result.stderr == warning + expected.messages.map(message => "{message}\n").join("")
    expect result.exit_code
      == if expected.messages.is_empty() and ending is not :cut_off { 0 } else { 1 }
    expect rows(result).size == expected.checkpoints.size
    expect read_file_bytes("maps/{placement.title}-000{rows(result).size + 1}.ppm") is none
    for at, seen in expected.checkpoints {
      expect rows(result)[at] == seen.row(at + 1)
      expect read_file_bytes("maps/{placement.title}-000{at + 1}.ppm") == seen.picture(scale)
    }
  })
}

test "the sites' sections are those found a byte at a time" (placement: Placement, seed: u64)
    with scenarios {
  var rng = random.new(seed)
  lines = random_lines(edit rng)
  expected = expected_of(lines, placement)
  limit = 1 + rng.below(site_names.size)
  with_tool(() => {
    command = "- -p {placement.title} -f ppm --side 1"
    input = lines.map(line => line.written()).join("\n") + "\n"
    without = run_command(command, input: input)
    var stdout = copy without.stdout
    for at, seen in expected.checkpoints { stdout.add(seen.section(at + 1, limit)) }
    expect run_command("{command} --sites {limit}", input: input)
      == CommandResult { ..without, stdout }
  })
}

test "marked pictures are those found a byte at a time, and nothing printed changes" (
  placement: Placement,
  seed: u64,
) with scenarios {
  var rng = random.new(seed)
  lines = random_lines(edit rng)
  expected = expected_of(lines, placement)
  scale = random_scale(edit rng, expected.checkpoints)
  site = rng.below(site_names.size)

  with_tool(() => {
    command = "- -p {placement.title} -f ppm {scale_options(scale)} --sites 2"
    input = lines.map(line => line.written()).join("\n") + "\n"
    result = run_command("{command} --mark '{site_names[site]}'", input: input)
    if not expected.checkpoints.any(seen => seen.sites.has(site)) {
      expect result == CommandResult { exit_code: 2, stderr: nothing_to_mark(site_names[site]) }
      return
    }

    expect result == run_command("{command} -o unmarked", input: input)
    for at, seen in expected.checkpoints {
      expect read_file_bytes("maps/{placement.title}-000{at + 1}.ppm") == seen.picture(scale, site)
    }
  })
}
