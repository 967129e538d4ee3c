// Traces whose last line has no line feed.
import server/scenarios { CommandResult, read_file, run_command, write_file }
import ../main { with_tool }
import ./helpers { cut_and_skipped, header, may_be_cut, rows }

test "a last line that's cut off and can't be parsed is skipped" with scenarios {
  with_tool(() => {
    input = "alloc 0x10 100\ncheckpoint busy\nalloc 0x2"
    expect run_command("-", input: input + "\n")
      == CommandResult { exit_code: 2, stderr: "heapmap: line 3: expected alloc ADDRESS SIZE\n" }
    expect run_command("-", input: input) == CommandResult {
      exit_code: 1,
      stdout: "first-fit, 4 by 4 pixels of 8 bytes\n"
        + header
        + "  1         112         100          12          12           0           0  busy\n",
      stderr: cut_and_skipped(3),
    }

    expect read_file("maps/first-fit-0001.svg") is some(page) and page.contains("1: busy<")

    write_file("killed.trace", "alloc 0x10 100\nalloc 0x20 16\nfree 0x10\ncheck")
    expect run_command("killed.trace") == CommandResult {
      exit_code: 1,
      stdout: "first-fit, 4 by 4 pixels of 8 bytes\n"
        + header
        + "  1         128          16         112           0           1         112  end of trace\n",
      stderr: cut_and_skipped(4),
    }
  })
}

test "a last line that may be cut off is read, with a warning" with scenarios {
  with_tool(() => {
    write_file("killed.trace", "alloc 0x10 100\nalloc 0x20 40")
    expect run_command("killed.trace") == CommandResult {
      stdout: "first-fit, 4 by 4 pixels of 16 bytes\n"
        + header
        + "  1         160         140          20          20           0           0  end of trace\n",
      stderr: may_be_cut(2),
    }
  })
}

test "a realloc with a part missing stops the run, unless it's cut off" with scenarios {
  with_tool(() => {
    expect run_command("-", input: "alloc 1 16\ncheckpoint\nrealloc 1 32\n")
      == CommandResult { exit_code: 2, stderr: "heapmap: line 3: expected realloc OLD NEW SIZE\n" }

    expect run_command(
      "-",
      input: "alloc 0x10 16\nrealloc 0x10 0x20 100\ncheckpoint whole\nrealloc 0x20 0x3",
    )
      == CommandResult {
        exit_code: 1,
        stdout: "first-fit, 4 by 4 pixels of 8 bytes\n"
          + header
          + "  1         112         100          12          12           0           0  whole\n",
        stderr: cut_and_skipped(4),
      }
  })
}

// It has a byte-order mark, both line endings, and characters of several bytes.
const recording = "\u{feff}alloc 0x10 100\r\n# note\nalloc 32 4096 né f\n\r\ncheckpoint café\r\n"
  + " free 0x10 \ncheckpoint\nalloc 0x30 24\nfree (nil)\nalloc (nil) 16\nfree 32\ncheckpoint last\n"
  + "realloc (nil) 7 8\nrealloc 7 (nil) 0x40\nrealloc 7 70 200 g\ncheckpoint grown\n"

test "wherever a trace is cut, it says so, and each whole checkpoint is shown" with scenarios {
  kept = recording.bytes[..each(0..=recording.size)]
  (whole_lines, last_line) = match kept.find_last('\n') {
    some(at) => (kept[..at + 1], kept[at + 1..])
    none => (kept[..0], kept)
  }

  with_tool(() => {
    write_file("cut", kept)
    result = run_command("cut")
    expect run_command("-", input: kept) == result

    shown = whole_lines.split('\n').filter(line => line.starts_with("checkpoint")).size
    expect result.exit_code <= 1
    expect rows(result)[..shown] == rows(run_command("- -o uncut", input: recording))[..shown]

    line = whole_lines.count(byte => byte == '\n') + 1
    without_it = run_command("-", input: whole_lines)
    with_newline = run_command("-", input: concat([kept, "\n"]))
    expect result
      == if last_line.is_empty() {
        CommandResult { stdout: with_newline.stdout }
      } else if with_newline.exit_code == 0 {
        CommandResult { stdout: with_newline.stdout, stderr: may_be_cut(line) }
      } else if with_newline.exit_code == 1 {
        CommandResult { ..with_newline, stderr: may_be_cut(line) + with_newline.stderr }
      } else {
        CommandResult { exit_code: 1, stdout: without_it.stdout, stderr: cut_and_skipped(line) }
      }
  })
}
