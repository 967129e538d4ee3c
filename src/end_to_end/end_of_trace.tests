// When a run adds the checkpoint `end of trace`, and what that counts for.
import random
import server/scenarios { CommandResult, read_file, run_command, write_file }
import ../main { with_tool }
import ../placement { Placement }
import ./helpers {
  cut_and_skipped, expect_same_pictures, header, may_be_cut, nothing_to_mark, rows,
}
import ./random_trace { checkpoint_count, random_texts }

test "a trace with no checkpoint has one at its end" with scenarios {
  with_tool(() => {
    expect rows(run_command("-", input: "alloc 1 20\r\n")) == ["1 32 20 12 12 0 0 end of trace"]
    expect rows(run_command("-", input: "")) == ["1 0 0 0 0 0 0 end of trace"]
  })
}

test "growth after the last checkpoint gets a row, and counts for the scale" with scenarios {
  with_tool(() => {
    expect run_command("-", input: "alloc 1 16\ncheckpoint start\nalloc 2 1000000000\n")
      == CommandResult {
        stdout: "first-fit, 512 by 512 pixels of 4,096 bytes\n"
          + header
          + "  1          16          16           0           0           0           0  start\n"
          + "  2  1000000016  1000000016           0           0           0           0  end of trace\n",
      }
  })
}

test "a free after the last checkpoint gets a row, a picture and a section" with scenarios {
  with_tool(() => {
    for number in 2..=3 { write_file("maps/first-fit-000{number}.svg", "old\n") }
    input = "alloc 1 100 read\nalloc 2 24 cache\ncheckpoint busy\nfree 1\n# killed here\n"
    expect run_command("- --sites 2", input: input) == CommandResult {
      stderr: "heapmap: maps/first-fit-0003.svg and any after it are not from this run\n",
      stdout: """
        first-fit, 4 by 4 pixels of 16 bytes
          #         top        live  above live     padding   free runs largest run  checkpoint
          1         144         124          20          20           0           0  busy
          2         144          24         120           8           1         112  end of trace

        sites at checkpoint 1: busy
               pins   own pages        live     padding      blocks  worst line  site
                  0           0         100          12           1           1  read
                  0           0          24           8           1           2  cache

        sites at checkpoint 2: end of trace
               pins   own pages        live     padding      blocks  worst line  site
                112        4096          24           8           1           2  cache

        """,
    }

    expect read_file("maps/first-fit-0002.svg") is some(page) and page.contains("2: end of trace<")
  })
}

test "lines that undo each other add the row, even after a label that's the same" with scenarios {
  with_tool(() => {
    input = "alloc 1 1601\ncheckpoint end of trace\nalloc 2 99999\nfree 2\n"
    expect run_command("- --bytes-per-pixel 100", input: input) == CommandResult {
      stdout: """
        first-fit, 8 by 8 pixels of 100 bytes
          #         top        live  above live     padding   free runs largest run  checkpoint
          1        1616        1601          15          15           0           0  end of trace
          2        1616        1601          15          15           0           0  end of trace

        """,
    }
  })
}

test "a site can be marked that only an unended last line names" with scenarios {
  with_tool(() => {
    input = "alloc 1 16 make\ncheckpoint small\nrealloc 1 2 200 grow"
    expect run_command("- --mark grow", input: input) == CommandResult {
      stderr: may_be_cut(3),
      stdout: "first-fit, 4 by 4 pixels of 16 bytes\n"
        + header
        + "  1          16          16           0           0           0           0  small\n"
        + "  2         208         200           8           8           0           0  end of trace\n",
    }
  })
}

test "a scale that would crop the end of the trace is refused, even if it's cut off"
    with scenarios {
  (ending, warning) = each(("\n", ""), ("", may_be_cut(3)), ("\nall", cut_and_skipped(4)))
  with_tool(() => {
    input = "alloc 1 64\ncheckpoint fits\nalloc 2 1{ending}"
    expect run_command("- --side 2 --bytes-per-pixel 16", input: input) == CommandResult {
      exit_code: 2,
      stderr: warning
        + "heapmap: the heap reaches 80 bytes, so a map of 2 by 2 needs --bytes-per-pixel 20 or more\n",
    }
  })
}

test "comments, skipped lines and refused lines after the last checkpoint add no row"
    with scenarios {
  with_tool(() => {
    input = "alloc 1 40\ncheckpoint only\n# nothing more happens\nfree (nil)\nalloc (nil) 64\n"
      + "realloc 1 (nil) 64\nfree 9\nalloc 1 8\nalloc 2"
    expect run_command("-", input: input) == CommandResult {
      exit_code: 1,
      stderr: cut_and_skipped(9)
        + "heapmap: line 7: free of 0x9, which isn't live\n"
        + "heapmap: line 8: alloc at 0x1, which is still live\n",
      stdout: "first-fit, 2 by 2 pixels of 16 bytes\n"
        + header
        + "  1          48          40           8           8           0           0  only\n",
    }
  })
}

test "a trace that goes on to change the heap runs just as if it ended with a checkpoint" (
  placement: Placement,
  seed: u64,
) with scenarios {
  var rng = random.new(seed)
  input = random_texts(edit rng).join("\n")
    + "\nalloc 10 20000 late\n"
    + ["", "free 10\n", "realloc 10 11 8 late\n", "free 11\n"][rng.below(4)]
  site = ["", "late", "a"][rng.below(3)]
  mark = if site.is_empty() { "" } else { "--mark {site}" }
  with_tool(() => {
    command = "- -p {placement.title} --sites 2 {mark}"
    implied = run_command("{command} -o implied", input: input)
    expect implied
      == run_command("{command} -o written", input: input + "checkpoint end of trace\n")

    // The trace may have no block to mark.
    count = if implied.stderr == nothing_to_mark(site) { 0 } else { checkpoint_count + 1 }
    expect_same_pictures("implied", "written", placement, :svg, count)
  })
}
