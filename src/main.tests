// These tests run the real main on a simulated machine. Only the basics are here, and end_to_end/
// has a file for each other subject.
import server/scenarios { CommandResult, run_command }
import ./end_to_end/helpers { header, rows, sample }

// Runs the scene on a machine that has the tool, and the sample trace in the file `in`.
pub fn with_tool(scene: fn()) {
  scenarios.run(main, autostart: false, files: [("in", sample)], scene)
}

test "each checkpoint gets a row of figures" with scenarios {
  with_tool(() => {
    expect run_command("in") == CommandResult {
      stdout: "first-fit, 4 by 4 pixels of 8 bytes\n"
        + header
        + "  1         128         122           6           6           0           0  full\n"
        + "  2         128          58          70           6           2          32\n",
    }

    expect rows(run_command("in -p best-fit"))[1] == "2 128 58 70 6 1 64"

    // Both emptied slabs are given back, so the last block starts a new one at 0.
    expect rows(run_command("in -p size-class"))[1] == "2 16416 58 16358 6 1 16352"
  })
}

test "a trace may have a byte-order mark, CR LF, tabs and the largest address" with scenarios {
  with_tool(() => {
    input = "\u{feff}alloc\t0xFFFFFFFFFFFFFFFF 0x20 -[Cache put:]\r\n\r\n  # note\r\n"
      + "alloc 7 1\r\nfree 7\r\ncheckpoint  café \r\n"
      + "realloc 18446744073709551615 7 0 -[Cache put:]\r\n"
    expect run_command("- --mark '-[Cache put:]' --sites 1", input: input) == CommandResult {
      stdout: """
        first-fit, 2 by 2 pixels of 8 bytes
          #         top        live  above live     padding   free runs largest run  checkpoint
          1          32          32           0           0           0           0  café
          2          16           0          16          16           0           0  end of trace

        sites at checkpoint 1: café
               pins   own pages        live     padding      blocks  worst line  site
                  0        4096          32           0           1           1  -[Cache put:]

        sites at checkpoint 2: end of trace
               pins   own pages        live     padding      blocks  worst line  site
                  0        4096           0          16           1           7  -[Cache put:]

        """,
    }
  })
}

test "a label can't send control characters to the terminal" with scenarios {
  with_tool(() => {
    expect rows(run_command("-", input: "checkpoint a\u{1b}[2J")) == ["1 0 0 0 0 0 0 a\u{fffd}[2J"]
  })
}

test "a trace that can't be read stops the run before any output" with scenarios {
  with_tool(() => {
    expect run_command("-", input: "checkpoint\nalloc 1\n")
      == CommandResult { exit_code: 2, stderr: "heapmap: line 2: expected alloc ADDRESS SIZE\n" }
    expect run_command("x")
      == CommandResult { exit_code: 2, stderr: "heapmap: \"x\": no such file or folder\n" }
    expect run_command("in -p worst-fit").exit_code == 2
  })
}

test "the help and the message for an unknown line mention realloc" with scenarios {
  with_tool(() => {
    expect run_command("--help").stdout.contains("realloc OLD NEW SIZE [SITE]")
    expect run_command("-", input: "calloc 1 2 3\n") == CommandResult {
      exit_code: 2,
      stderr: "heapmap: line 1: expected alloc, free, realloc or checkpoint\n",
    }
  })
}
