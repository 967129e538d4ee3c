// Lines that the heap refuses, which are reported and change nothing.
import server/scenarios { CommandResult, read_file, run_command }
import ../main { with_tool }
import ./helpers { drawing, header, rows }

test "a refused line is reported once with its number, and changes nothing" with scenarios {
  with_tool(() => {
    clean = run_command("- -f ppm", input: "alloc 1 8\nalloc 2 8\nfree 1\nalloc 3 40")
    faulty = run_command("- -o faulty -f ppm", input: """
      alloc 1 8
      alloc 2 8

      # Blank lines and comments are counted.
      free 1
      free 1
      free 0x99
      alloc 2 500
      alloc 4 0xffffffffffffffff
      alloc 3 40

      """)
    expect faulty.exit_code == 1 and clean.exit_code == 0
    expect faulty.stdout == clean.stdout
    expect drawing("faulty/first-fit-0001.ppm") == drawing("maps/first-fit-0001.ppm")
    expect faulty.stderr.lines() == [
      "heapmap: line 6: double free of 0x1, which line 5 freed",
      "heapmap: line 7: free of 0x99, which isn't live",
      "heapmap: line 8: alloc at 0x2, which is still live",
      "heapmap: line 9: no room for 18446744073709551615 bytes in the address space",
    ]
  })
}

test "a full address space is shown, and has no room even for 0 bytes" with scenarios {
  with_tool(() => {
    input = "alloc 1 0x1000000000000000\nalloc 2 0\ncheckpoint full\n"
    expect run_command("- --side 2", input: input) == CommandResult {
      exit_code: 1,
      stderr: "heapmap: line 2: no room for 0 bytes in the address space\n",
      stdout: """
        first-fit, 2 by 2 pixels of 288,230,376,151,711,744 bytes
          #         top        live  above live     padding   free runs largest run  checkpoint
          1 1152921504606846976 1152921504606846976           0           0           0           0  full

        """,
    }
  })
}

test "a free of a realloc's old address is a double free" with scenarios {
  with_tool(() => {
    input = """
      alloc 0x10 16
      alloc 0x20 16
      realloc 0x10 0x30 48
      free 0x10
      checkpoint

      """
    expect run_command("-", input: input) == CommandResult {
      exit_code: 1,
      stderr: "heapmap: line 4: double free of 0x10, which line 3 freed\n",
      stdout: """
        first-fit, 4 by 4 pixels of 8 bytes
          #         top        live  above live     padding   free runs largest run  checkpoint
          1          80          64          16           0           1          16

        """,
    }
  })
}

test "a refused realloc is reported once with its line, and changes nothing" with scenarios {
  with_tool(() => {
    start = "alloc 1 8 a\nalloc 2 8 b\nalloc 3 40 c\nrealloc 2 (nil) 0\n"
    (line, message) = each(
      (
        "realloc 9 4 8",
        "free of 0x9, which isn't live, so the realloc of size 8 makes no block at 0x4",
      ),
      (
        "realloc 9 3 8",
        "free of 0x9, which isn't live, so the realloc of size 8 makes no block at 0x3",
      ),
      (
        "realloc 2 2 8",
        "double free of 0x2, which line 4 freed, so the realloc of size 8 makes no block at 0x2",
      ),
      (
        "realloc 9 26 0x20",
        "free of 0x9, which isn't live, so the realloc of size 32 makes no block at 0x1a",
      ),
      ("realloc 2 (nil) 0", "double free of 0x2, which line 4 freed"),
      ("realloc 1 3 8", "alloc at 0x3, which is still live, so the realloc leaves 0x1 live"),
      ("realloc (nil) 3 8", "alloc at 0x3, which is still live"),
      (
        "realloc 1 1 0x1000000000000000",
        "no room for 1152921504606846976 bytes in the address space, so the realloc leaves 0x1 live",
      ),
    )

    clean = run_command("- --sites 3 -o clean", input: start)
    expect run_command("- --sites 3", input: "{start}{line}\n")
      == CommandResult { ..clean, exit_code: 1, stderr: "heapmap: line 5: {message}\n" }
    expect read_file("maps/first-fit-0001.svg") == read_file("clean/first-fit-0001.svg")
  })
}

test "a realloc of a block from before the recording says that it makes no block" with scenarios {
  with_tool(() => {
    input = "realloc 1 2 4096\nrealloc 2 2 100000\nrealloc 2 3 1000000\n"
    expect run_command("-", input: input) == CommandResult {
      exit_code: 1,
      stderr: """
        heapmap: line 1: free of 0x1, which isn't live, so the realloc of size 4096 makes no block at 0x2
        heapmap: line 2: free of 0x2, which isn't live, so the realloc of size 100000 makes no block at 0x2
        heapmap: line 3: free of 0x2, which isn't live, so the realloc of size 1000000 makes no block at 0x3

        """,
      stdout: "first-fit, 1 by 1 pixels of 1 byte\n"
        + header
        + "  1           0           0           0           0           0           0  end of trace\n",
    }

    // Written as frees and allocs, only the first free is refused.
    apart = run_command(
      "-",
      input: "free 1\nalloc 2 4096\nfree 2\nalloc 2 100000\nfree 2\nalloc 3 1000000\n",
    )
    expect apart.stderr == "heapmap: line 1: free of 0x1, which isn't live\n"
    expect rows(apart) == ["1 1000000 1000000 0 0 0 0 end of trace"]
  })
}

test "a realloc that's bad in both halves gets the free's message, and adds no row" with scenarios {
  with_tool(() => {
    input = "alloc 1 16\nalloc 2 16\nfree 1\ncheckpoint\nrealloc 1 2 0x40\n"
    expect run_command("-", input: input) == CommandResult {
      exit_code: 1,
      stderr: "heapmap: line 5: double free of 0x1, which line 3 freed, so the realloc of size 64 makes no block at 0x2\n",
      stdout: """
        first-fit, 2 by 2 pixels of 8 bytes
          #         top        live  above live     padding   free runs largest run  checkpoint
          1          32          16          16           0           1          16

        """,
    }
  })
}

test "a realloc to a live address says that the old block stays" with scenarios {
  with_tool(() => {
    expect run_command("-", input: "alloc 1 100 a\nalloc 2 16 b\nrealloc 1 2 200 a\nfree 2\n")
      == CommandResult {
        exit_code: 1,
        stderr: "heapmap: line 3: alloc at 0x2, which is still live, so the realloc leaves 0x1 live\n",
        stdout: "first-fit, 4 by 4 pixels of 8 bytes\n"
          + header
          + "  1         112         100          12          12           0           0  end of trace\n",
      }
  })
}

test "a realloc with no room says that the old block stays, and adds no row" with scenarios {
  with_tool(() => {
    input = "alloc 0x10 32\ncheckpoint kept\nrealloc 0x10 0x20 0xffffffffffffffff\n"
    expect run_command("- -p best-fit", input: input) == CommandResult {
      exit_code: 1,
      stderr: "heapmap: line 3: no room for 18446744073709551615 bytes in the address space, so the realloc leaves 0x10 live\n",
      stdout: "best-fit, 2 by 2 pixels of 8 bytes\n"
        + header
        + "  1          32          32           0           0           0           0  kept\n",
    }
  })
}
