// These tests run the real main on a simulated machine.
import server/scenarios { CommandResult, run_command }

const sample = """
  # Two holes, of 64 and 32 bytes, and then a request that fits either.
  alloc 0x100 64
  alloc 0x200 10
  alloc 0x300 32
  alloc 0x400 16
  checkpoint full
  free 0x100
  free 0x300
  alloc 0x500 32
  checkpoint
  """

const header =
  "  #         top        live  above live     padding   free runs largest run  checkpoint\n"

fn with_tool(scene: fn()) {
  scenarios.run(main, autostart: false, files: [("in", sample)], scene)
}

// The table's rows, with single spaces between their columns.
fn rows(result: CommandResult) -> List<Text> {
  result.stdout.lines()[1..].map(line => line.words().list().join(" "))
}

test "each checkpoint gets a row of figures" with scenarios {
  with_tool(() => {
    expect run_command("in") == CommandResult {
      stdout: header
        + "  1         128         122           6           6           0           0  full\n"
        + "  2         128          58          70           6           2          32\n",
    }

    expect rows(run_command("in -p best-fit"))[1] == "2 128 58 70 6 1 64"

    // Both emptied slabs are given back, so the last block starts a new one at 0.
    expect rows(run_command("in -p size-class"))[1] == "2 16416 58 16358 6 1 16352"
  })
}

test "a trace with no checkpoint has one at its end" with scenarios {
  with_tool(() => {
    expect rows(run_command("-", input: "alloc 1 20\r\n")) == ["1 32 20 12 12 0 0 end of trace"]
    expect rows(run_command("-", input: "")) == ["1 0 0 0 0 0 0 end of trace"]
  })
}

test "a refused line is reported once with its number, and changes nothing" with scenarios {
  with_tool(() => {
    clean = run_command("-", input: "alloc 1 8\nalloc 2 8\nfree 1\nalloc 3 40")
    faulty = run_command("-", input: """
      alloc 1 8
      alloc 2 8

      # Blank lines and comments are counted.
      free 1
      free 1
      free 0x99
      alloc 2 500
      alloc 4 0xffffffffffffffff
      alloc 3 40
      """)
    expect faulty.exit_code == 1 and clean.exit_code == 0
    expect faulty.stdout == clean.stdout
    expect faulty.stderr.lines() == [
      "heapmap: line 6: double free of 0x1, which line 5 freed",
      "heapmap: line 7: free of 0x99, which isn't live",
      "heapmap: line 8: alloc at 0x2, which is still live",
      "heapmap: line 9: no room for 18446744073709551615 bytes in the address space",
    ]
  })
}

test "a label can't send control characters to the terminal" with scenarios {
  with_tool(() => {
    expect rows(run_command("-", input: "checkpoint a\u{1b}[2J")) == ["1 0 0 0 0 0 0 a\u{fffd}[2J"]
  })
}

test "a trace that can't be read stops the run before any output" with scenarios {
  with_tool(() => {
    expect run_command("-", input: "checkpoint\nalloc 1\n")
      == CommandResult { exit_code: 2, stderr: "heapmap: line 2: expected alloc ADDRESS SIZE\n" }
    expect run_command("x")
      == CommandResult { exit_code: 2, stderr: "heapmap: \"x\": no such file or folder\n" }
    expect run_command("in -p worst-fit").exit_code == 2
  })
}
