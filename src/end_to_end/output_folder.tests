// What a run does with the folder for its pictures, and with the files that are already there.
import server/scenarios { CommandResult, read_file, read_file_bytes, run_command, write_file }
import ../main { Format, with_tool }
import ../placement { Placement }
import ./helpers { header, sample }

test "a picture that can't be saved stops the run, and the trace is never overwritten"
    with scenarios {
  with_tool(() => {
    expect run_command("in -o in").exit_code == 3

    write_file("first-fit-0001.ppm", sample)
    expect run_command("first-fit-0001.ppm -o . -f ppm").exit_code == 2
    expect read_file("first-fit-0001.ppm") == sample
  })
}

test "a trace with the name of the first picture stops the run after the header" with scenarios {
  with_tool(() => {
    write_file("maps/first-fit-0001.svg", "alloc 1 16\n")
    expect run_command("maps/first-fit-0001.svg") == CommandResult {
      exit_code: 2,
      stdout: "first-fit, 1 by 1 pixels of 16 bytes\n" + header,
      stderr: "heapmap: a picture would overwrite the trace\n",
    }

    expect read_file("maps/first-fit-0001.svg") == "alloc 1 16\n"
  })
}

test "a file in the folder's place stops the run before any output" with scenarios {
  with_tool(() => {
    write_file("taken", "not a folder\n")
    result = run_command("- --out taken", input: "alloc 1 16\n")
    expect result.exit_code == 3 and result.stdout == "" and result.stderr.contains("taken")
    expect read_file("taken") == "not a folder\n"
  })
}

test "an earlier run's pictures are pointed out, and left alone" with scenarios {
  with_tool(() => {
    for number in 1..=3 { write_file("maps/first-fit-000{number}.svg", "old\n") }
    expect run_command("-", input: "alloc 0x10 64\ncheckpoint only\n") == CommandResult {
      stdout: "first-fit, 2 by 2 pixels of 16 bytes\n"
        + header
        + "  1          64          64           0           0           0           0  only\n",
      stderr: "heapmap: maps/first-fit-0002.svg and any after it are not from this run\n",
    }

    expect read_file("maps/first-fit-0001.svg") != "old\n"
    for number in 2..=3 {
      expect read_file("maps/first-fit-000{number}.svg") == "old\n"
    }
  })
}

test "a folder isn't an old picture, and a failure to look leaves the exit code" with scenarios {
  with_tool(() => {
    write_file("maps/first-fit-0003.svg/notes", "")
    clean = run_command("in")
    expect clean.exit_code == 0 and clean.stderr == ""

    scenarios.main_host().edit_disk(disk => disk.denied.push("locked/first-fit-0003.svg"))
    expect run_command("in -o locked") == CommandResult {
      ..clean,
      stderr: "heapmap: can't look for an earlier run's pictures: \"locked/first-fit-0003.svg\": access is denied\n",
    }
  })
}

type CheckpointCount = Int where 0 <= it <= 3

data Series { placement: Placement, format: Format, checkpoints: CheckpointCount, is_faulty: Bool }

fn Series.path(self, number: Int) -> Text { "out/{@placement.title}-000{number}.{@format.name}" }

// Each run shares a folder with those before it, whose pictures the model keeps.
fn expect_old_pictures_named(runs: [Series]) {
  var saved = Map<Text, List<u8>>()
  for at, series in runs {
    fault = if series.is_faulty { "free 2\n" } else { "" }
    result = run_command(
      "- -o out -p {series.placement.title} -f {series.format.name}",
      input: fault + "alloc 1 {16 * at}\n" + "checkpoint\n".repeat(series.checkpoints),
    )

    count = max(series.checkpoints, 1)
    next = series.path(count + 1)
    var messages = ""
    if series.is_faulty {
      messages.add("heapmap: line 1: free of 0x2, which isn't live\n")
    }

    if saved.has(next) {
      messages.add("heapmap: {next} and any after it are not from this run\n")
    }

    expect result.stderr == messages
    expect result.exit_code == if series.is_faulty { 1 } else { 0 }

    for number in 1..=count {
      saved[series.path(number)] =
        read_file_bytes(series.path(number)) else panic("it wasn't saved")
    }

    for path, picture in saved { expect read_file_bytes(path) == picture }
  }
}

test "a run names the first picture that would pass for its own, and removes none" (
  first: Series,
  second: Series,
) with scenarios {
  // The first series is run again at every length, before and after the other one.
  again = List.filled_by(4, shorter => Series { ..first, checkpoints: 3 - shorter })
  with_tool(() => expect_old_pictures_named([first] + again + [second] + again))
}
