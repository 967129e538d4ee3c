// These tests run the real main on a simulated machine.
import random
import server/scenarios { CommandResult, read_file, read_file_bytes, run_command, write_file }
import ./end_to_end/byte_model { site_names }
import ./end_to_end/helpers { drawing, header, rows, sample }
import ./end_to_end/random_trace { pointer }

// Runs the scene on a machine that has the tool, and the sample trace in the file `in`.
pub fn with_tool(scene: fn()) {
  scenarios.run(main, autostart: false, files: [("in", sample)], scene)
}

test "each checkpoint gets a row of figures" with scenarios {
  with_tool(() => {
    expect run_command("in") == CommandResult {
      stdout: "first-fit, 4 by 4 pixels of 8 bytes\n"
        + header
        + "  1         128         122           6           6           0           0  full\n"
        + "  2         128          58          70           6           2          32\n",
    }

    expect rows(run_command("in -p best-fit"))[1] == "2 128 58 70 6 1 64"

    // Both emptied slabs are given back, so the last block starts a new one at 0.
    expect rows(run_command("in -p size-class"))[1] == "2 16416 58 16358 6 1 16352"
  })
}

test "a label can't send control characters to the terminal" with scenarios {
  with_tool(() => {
    expect rows(run_command("-", input: "checkpoint a\u{1b}[2J")) == ["1 0 0 0 0 0 0 a\u{fffd}[2J"]
  })
}

test "a trace that can't be read stops the run before any output" with scenarios {
  with_tool(() => {
    expect run_command("-", input: "checkpoint\nalloc 1\n")
      == CommandResult { exit_code: 2, stderr: "heapmap: line 2: expected alloc ADDRESS SIZE\n" }
    expect run_command("x")
      == CommandResult { exit_code: 2, stderr: "heapmap: \"x\": no such file or folder\n" }
    expect run_command("in -p worst-fit").exit_code == 2
  })
}

test "each checkpoint gets a picture, at the scale that the highest one needs" with scenarios {
  with_tool(() => {
    expect run_command("in -o a/b -p best-fit -f ppm").exit_code == 0
    expect drawing("a/b/best-fit-0001.ppm") == ["####", "####", "####", "####"]
    expect drawing("a/b/best-fit-0002.ppm") == ["..##", "..##", "..##", "..##"]

    _ = run_command(
      "- -f ppm",
      input: "alloc 1 32\ncheckpoint\nalloc 2 200\ncheckpoint\nalloc 3 9999\nfree 3",
    )
    expect drawing("maps/first-fit-0001.ppm") == ["##  ", "    ", "    ", "    "]
    expect drawing("maps/first-fit-0002.ppm") == ["### ", "####", "####", "####"]
    expect drawing("maps/first-fit-0003.ppm") == drawing("maps/first-fit-0002.ppm")
    expect read_file_bytes("maps/first-fit-0004.ppm") is none
  })
}

test "an earlier run's pictures are pointed out, and left alone" with scenarios {
  with_tool(() => {
    for number in 1..=3 { write_file("maps/first-fit-000{number}.svg", "old\n") }
    expect run_command("-", input: "alloc 0x10 64\ncheckpoint only\n") == CommandResult {
      stdout: "first-fit, 2 by 2 pixels of 16 bytes\n"
        + header
        + "  1          64          64           0           0           0           0  only\n",
      stderr: "heapmap: maps/first-fit-0002.svg and any after it are not from this run\n",
    }

    expect read_file("maps/first-fit-0001.svg") != "old\n"
    for number in 2..=3 {
      expect read_file("maps/first-fit-000{number}.svg") == "old\n"
    }
  })
}

test "a folder isn't an old picture, and a failure to look leaves the exit code" with scenarios {
  with_tool(() => {
    write_file("maps/first-fit-0003.svg/notes", "")
    clean = run_command("in")
    expect clean.exit_code == 0 and clean.stderr == ""

    scenarios.main_host().edit_disk(disk => disk.denied.push("locked/first-fit-0003.svg"))
    expect run_command("in -o locked") == CommandResult {
      ..clean,
      stderr: "heapmap: can't look for an earlier run's pictures: \"locked/first-fit-0003.svg\": access is denied\n",
    }
  })
}

type CheckpointCount = Int where 0 <= it <= 3

data Series { placement: Placement, format: Format, checkpoints: CheckpointCount, is_faulty: Bool }

fn Series.path(self, number: Int) -> Text { "out/{@placement.title}-000{number}.{@format.name}" }

// Each run shares a folder with those before it, whose pictures the model keeps.
fn expect_old_pictures_named(runs: [Series]) {
  var saved = Map<Text, List<u8>>()
  for at, series in runs {
    fault = if series.is_faulty { "free 2\n" } else { "" }
    result = run_command(
      "- -o out -p {series.placement.title} -f {series.format.name}",
      input: fault + "alloc 1 {16 * at}\n" + "checkpoint\n".repeat(series.checkpoints),
    )

    count = max(series.checkpoints, 1)
    next = series.path(count + 1)
    var messages = ""
    if series.is_faulty {
      messages.add("heapmap: line 1: free of 0x2, which isn't live\n")
    }

    if saved.has(next) {
      messages.add("heapmap: {next} and any after it are not from this run\n")
    }

    expect result.stderr == messages
    expect result.exit_code == if series.is_faulty { 1 } else { 0 }

    for number in 1..=count {
      saved[series.path(number)] =
        read_file_bytes(series.path(number)) else panic("it wasn't saved")
    }

    for path, picture in saved { expect read_file_bytes(path) == picture }
  }
}

test "a run names the first picture that would pass for its own, and removes none" (
  first: Series,
  second: Series,
) with scenarios {
  // The first series is run again at every length, before and after the other one.
  again = List.filled_by(4, shorter => Series { ..first, checkpoints: 3 - shorter })
  with_tool(() => expect_old_pictures_named([first] + again + [second] + again))
}

test "a scale can be asked for, unless it would crop the heap" with scenarios {
  with_tool(() => {
    expect run_command("in --side 2 --bytes-per-pixel 31 -f ppm") == CommandResult {
      exit_code: 2,
      stderr: "heapmap: the heap reaches 128 bytes, so a map of 2 by 2 needs --bytes-per-pixel 32 or more\n",
    }

    expect read_file_bytes("maps/first-fit-0001.ppm") is none
    for option in ["--side 3", "--side 0", "--side 8192", "--bytes-per-pixel 0"] {
      expect run_command("in {option}").exit_code == 2
    }

    expect run_command("in --side 4 --bytes-per-pixel 16 -f ppm").exit_code == 0
    expect drawing("maps/first-fit-0002.ppm") == ["##  ", "..  ", "##  ", "..  "]
  })
}

test "a picture that can't be saved stops the run, and the trace is never overwritten"
    with scenarios {
  with_tool(() => {
    expect run_command("in -o in").exit_code == 3

    write_file("first-fit-0001.ppm", sample)
    expect run_command("first-fit-0001.ppm -o . -f ppm").exit_code == 2
    expect read_file("first-fit-0001.ppm") == sample
  })
}

test "the pictures are SVG unless PPM is asked for, and a label can't add markup" with scenarios {
  with_tool(() => {
    input = "alloc 1 2048\nalloc 2 1000\nfree 1\ncheckpoint <script>&"
    expect run_command("-", input: input).exit_code == 0
    page = read_file("maps/first-fit-0001.svg") else panic("it wasn't saved")
    expect page.contains(">Checkpoint 1: &lt;script&gt;&amp;<")
    expect page.contains(">first-fit, 16 by 16 pixels of 16 bytes<")
  })
}

test "a realloc's block may reuse the old one's space, and has the realloc's site and line"
    with scenarios {
  with_tool(() => {
    input = """
      alloc 0x10 100 head
      alloc 0x20 50 buffer
      alloc 0x30 8 tail
      free 0x10
      realloc 0x20 0x40 170 Buffer::grow(int, int)
      checkpoint grown into the gap
      realloc 0x40 0x50 177
      checkpoint moved to the top

      """
    expect run_command("- --sites 5", input: input) == CommandResult {
      stdout: """
        first-fit, 8 by 8 pixels of 8 bytes
          #         top        live  above live     padding   free runs largest run  checkpoint
          1         192         178          14          14           0           0  grown into the gap
          2         384         185         199          23           1         176  moved to the top

        sites at checkpoint 1: grown into the gap
               pins   own pages        live     padding      blocks  worst line  site
                  0           0         170           6           1           5  Buffer::grow(int, int)
                  0           0           8           8           1           3  tail

        sites at checkpoint 2: moved to the top
               pins   own pages        live     padding      blocks  worst line  site
                176           0           8           8           1           3  tail
                  0           0         177          15           1           7  (none)

        """,
    }
  })
}

test "a realloc's block may move, even when its address is the same" with scenarios {
  with_tool(() => {
    input = """
      alloc 1 64
      alloc 2 16
      alloc 3 32
      alloc 4 16
      alloc 5 200
      alloc 6 16
      free 1
      free 3
      realloc 5 5 20
      checkpoint shrunk
      free 5
      checkpoint freed

      """
    expect run_command("- -p best-fit", input: input) == CommandResult {
      stdout: """
        best-fit, 8 by 8 pixels of 8 bytes
          #         top        live  above live     padding   free runs largest run  checkpoint
          1         352          68         284          12           2         208  shrunk
          2         352          48         304           0           3         208  freed

        """,
    }
  })
}

test "a realloc can change a block's size class" with scenarios {
  with_tool(() => {
    input = """
      alloc 0xa0 24 list
      alloc 0xb0 5000 page
      realloc 0xa0 0xc0 130 list
      checkpoint another class
      realloc 0xc0 0xc0 20000 list
      checkpoint whole pages

      """
    expect run_command("- -p size-class", input: input) == CommandResult {
      stdout: """
        size-class, 64 by 64 pixels of 16 bytes
          #         top        live  above live     padding   free runs largest run  checkpoint
          1       24576        5130       19446        3222           1       16224  another class
          2       45056       25000       20056        3672           1       16384  whole pages

        """,
    }
  })
}

test "the help and the message for an unknown line mention realloc" with scenarios {
  with_tool(() => {
    expect run_command("--help").stdout.contains("realloc OLD NEW SIZE [SITE]")
    expect run_command("-", input: "calloc 1 2 3\n") == CommandResult {
      exit_code: 2,
      stderr: "heapmap: line 1: expected alloc, free, realloc or checkpoint\n",
    }
  })
}

// A good recording, with its reallocs as one line each, and again as frees and allocs. Each call
// takes two lines of both, so that a block has the same line in each.
fn recorded_both_ways(edit rng: random.Rng) -> (Text, Text) {
  var joined = "", apart = "", live = List<u64>()
  for call in 1..=90 {
    from: u64? = if live.is_empty() or rng.below(2) == 0 {
      none
    } else {
      live.swap_remove(rng.below(live.size))
    }

    to: u64? = [none, from, u64(call), u64(call)][rng.below(4)]
    size = [0, 0, 17, 48, 130, 3500, 4097, 20_000][rng.below(8)]
    site = site_names[rng.below(site_names.size)]
    joined.add("\nrealloc {pointer(from)} {pointer(to)} {size} {site}\n")

    has_failed = to is none and size > 0
    apart.add(
      "free {pointer(if has_failed { none } else { from })}\nalloc {pointer(to)} {size} {site}\n"
    )
    if (if has_failed { from } else { to }) is some(address) { live.push(address) }
    if call % 30 == 0 {
      joined.add("checkpoint\n")
      apart.add("checkpoint\n")
    }
  }

  (joined, apart)
}

test "a good recording gives the same output and pictures, however its reallocs are written" (
  placement: Placement,
  format: Format,
  seed: u64,
) with scenarios {
  var rng = random.new(seed)
  (joined, apart) = recorded_both_ways(edit rng)
  with_tool(() => {
    command = "- -p {placement.title} -f {format.name} --side 16 --sites 3"
    expected = CommandResult { stdout: run_command("{command} -o apart", input: apart).stdout }
    expect run_command("{command} -o joined", input: joined) == expected
    for number in 1..=3 {
      name = "{placement.title}-000{number}.{format.name}"
      picture = read_file_bytes("apart/{name}") else panic("{name} wasn't saved")
      expect read_file_bytes("joined/{name}") == picture
    }
  })
}
