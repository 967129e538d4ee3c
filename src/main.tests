// These tests run the real main on a simulated machine.
import server/scenarios { CommandResult, read_file, read_file_bytes, run_command, write_file }
import ./end_to_end/helpers { drawing, header, rows, sample }

// Runs the scene on a machine that has the tool, and the sample trace in the file `in`.
pub fn with_tool(scene: fn()) {
  scenarios.run(main, autostart: false, files: [("in", sample)], scene)
}

test "each checkpoint gets a row of figures" with scenarios {
  with_tool(() => {
    expect run_command("in") == CommandResult {
      stdout: "first-fit, 4 by 4 pixels of 8 bytes\n"
        + header
        + "  1         128         122           6           6           0           0  full\n"
        + "  2         128          58          70           6           2          32\n",
    }

    expect rows(run_command("in -p best-fit"))[1] == "2 128 58 70 6 1 64"

    // Both emptied slabs are given back, so the last block starts a new one at 0.
    expect rows(run_command("in -p size-class"))[1] == "2 16416 58 16358 6 1 16352"
  })
}

test "a label can't send control characters to the terminal" with scenarios {
  with_tool(() => {
    expect rows(run_command("-", input: "checkpoint a\u{1b}[2J")) == ["1 0 0 0 0 0 0 a\u{fffd}[2J"]
  })
}

test "a trace that can't be read stops the run before any output" with scenarios {
  with_tool(() => {
    expect run_command("-", input: "checkpoint\nalloc 1\n")
      == CommandResult { exit_code: 2, stderr: "heapmap: line 2: expected alloc ADDRESS SIZE\n" }
    expect run_command("x")
      == CommandResult { exit_code: 2, stderr: "heapmap: \"x\": no such file or folder\n" }
    expect run_command("in -p worst-fit").exit_code == 2
  })
}

test "each checkpoint gets a picture, at the scale that the highest one needs" with scenarios {
  with_tool(() => {
    expect run_command("in -o a/b -p best-fit -f ppm").exit_code == 0
    expect drawing("a/b/best-fit-0001.ppm") == ["####", "####", "####", "####"]
    expect drawing("a/b/best-fit-0002.ppm") == ["..##", "..##", "..##", "..##"]

    _ = run_command(
      "- -f ppm",
      input: "alloc 1 32\ncheckpoint\nalloc 2 200\ncheckpoint\nalloc 3 9999\nfree 3",
    )
    expect drawing("maps/first-fit-0001.ppm") == ["##  ", "    ", "    ", "    "]
    expect drawing("maps/first-fit-0002.ppm") == ["### ", "####", "####", "####"]
    expect drawing("maps/first-fit-0003.ppm") == drawing("maps/first-fit-0002.ppm")
    expect read_file_bytes("maps/first-fit-0004.ppm") is none
  })
}

test "an earlier run's pictures are pointed out, and left alone" with scenarios {
  with_tool(() => {
    for number in 1..=3 { write_file("maps/first-fit-000{number}.svg", "old\n") }
    expect run_command("-", input: "alloc 0x10 64\ncheckpoint only\n") == CommandResult {
      stdout: "first-fit, 2 by 2 pixels of 16 bytes\n"
        + header
        + "  1          64          64           0           0           0           0  only\n",
      stderr: "heapmap: maps/first-fit-0002.svg and any after it are not from this run\n",
    }

    expect read_file("maps/first-fit-0001.svg") != "old\n"
    for number in 2..=3 {
      expect read_file("maps/first-fit-000{number}.svg") == "old\n"
    }
  })
}

test "a folder isn't an old picture, and a failure to look leaves the exit code" with scenarios {
  with_tool(() => {
    write_file("maps/first-fit-0003.svg/notes", "")
    clean = run_command("in")
    expect clean.exit_code == 0 and clean.stderr == ""

    scenarios.main_host().edit_disk(disk => disk.denied.push("locked/first-fit-0003.svg"))
    expect run_command("in -o locked") == CommandResult {
      ..clean,
      stderr: "heapmap: can't look for an earlier run's pictures: \"locked/first-fit-0003.svg\": access is denied\n",
    }
  })
}

type CheckpointCount = Int where 0 <= it <= 3

data Series { placement: Placement, format: Format, checkpoints: CheckpointCount, is_faulty: Bool }

fn Series.path(self, number: Int) -> Text { "out/{@placement.title}-000{number}.{@format.name}" }

// Each run shares a folder with those before it, whose pictures the model keeps.
fn expect_old_pictures_named(runs: [Series]) {
  var saved = Map<Text, List<u8>>()
  for at, series in runs {
    fault = if series.is_faulty { "free 2\n" } else { "" }
    result = run_command(
      "- -o out -p {series.placement.title} -f {series.format.name}",
      input: fault + "alloc 1 {16 * at}\n" + "checkpoint\n".repeat(series.checkpoints),
    )

    count = max(series.checkpoints, 1)
    next = series.path(count + 1)
    var messages = ""
    if series.is_faulty {
      messages.add("heapmap: line 1: free of 0x2, which isn't live\n")
    }

    if saved.has(next) {
      messages.add("heapmap: {next} and any after it are not from this run\n")
    }

    expect result.stderr == messages
    expect result.exit_code == if series.is_faulty { 1 } else { 0 }

    for number in 1..=count {
      saved[series.path(number)] =
        read_file_bytes(series.path(number)) else panic("it wasn't saved")
    }

    for path, picture in saved { expect read_file_bytes(path) == picture }
  }
}

test "a run names the first picture that would pass for its own, and removes none" (
  first: Series,
  second: Series,
) with scenarios {
  // The first series is run again at every length, before and after the other one.
  again = List.filled_by(4, shorter => Series { ..first, checkpoints: 3 - shorter })
  with_tool(() => expect_old_pictures_named([first] + again + [second] + again))
}

test "a scale can be asked for, unless it would crop the heap" with scenarios {
  with_tool(() => {
    expect run_command("in --side 2 --bytes-per-pixel 31 -f ppm") == CommandResult {
      exit_code: 2,
      stderr: "heapmap: the heap reaches 128 bytes, so a map of 2 by 2 needs --bytes-per-pixel 32 or more\n",
    }

    expect read_file_bytes("maps/first-fit-0001.ppm") is none
    for option in ["--side 3", "--side 0", "--side 8192", "--bytes-per-pixel 0"] {
      expect run_command("in {option}").exit_code == 2
    }

    expect run_command("in --side 4 --bytes-per-pixel 16 -f ppm").exit_code == 0
    expect drawing("maps/first-fit-0002.ppm") == ["##  ", "..  ", "##  ", "..  "]
  })
}

test "a picture that can't be saved stops the run, and the trace is never overwritten"
    with scenarios {
  with_tool(() => {
    expect run_command("in -o in").exit_code == 3

    write_file("first-fit-0001.ppm", sample)
    expect run_command("first-fit-0001.ppm -o . -f ppm").exit_code == 2
    expect read_file("first-fit-0001.ppm") == sample
  })
}

test "the pictures are SVG unless PPM is asked for, and a label can't add markup" with scenarios {
  with_tool(() => {
    input = "alloc 1 2048\nalloc 2 1000\nfree 1\ncheckpoint <script>&"
    expect run_command("-", input: input).exit_code == 0
    page = read_file("maps/first-fit-0001.svg") else panic("it wasn't saved")
    expect page.contains(">Checkpoint 1: &lt;script&gt;&amp;<")
    expect page.contains(">first-fit, 16 by 16 pixels of 16 bytes<")
  })
}

test "the help and the message for an unknown line mention realloc" with scenarios {
  with_tool(() => {
    expect run_command("--help").stdout.contains("realloc OLD NEW SIZE [SITE]")
    expect run_command("-", input: "calloc 1 2 3\n") == CommandResult {
      exit_code: 2,
      stderr: "heapmap: line 1: expected alloc, free, realloc or checkpoint\n",
    }
  })
}
