// The sections that `--sites` prints.
import random
import server/scenarios { CommandResult, run_command }
import ../main { Format, with_tool }
import ../placement { Placement }
import ./helpers { expect_same_pictures, pinned_by_cache }
import ./random_trace { random_lines }
import ./run_model { expected_of }

test "each checkpoint's sites are listed after the table, and only if they're asked for"
    with scenarios {
  with_tool(() => {
    input = pinned_by_cache
    expect run_command("- --sites 5", input: input) == CommandResult {
      stdout: """
        first-fit, 64 by 64 pixels of 8 bytes
          #         top        live  above live     padding   free runs largest run  checkpoint
          1       30176       30148          28          28           0           0  busy
          2       30176         148       30028          28           2       20000

        sites at checkpoint 1: busy
               pins   own pages        live     padding      blocks  worst line  site
                  0       20480       30000           0           2           2  read_request
                  0           0         100          12           1           1  main
                  0           0          48          16           2           3  cache_put

        sites at checkpoint 2
               pins   own pages        live     padding      blocks  worst line  site
              30000        8192          48          16           2           5  cache_put
                  0        4096         100          12           1           1  main

        """,
    }

    expect run_command("-", input: input) == CommandResult {
      stdout: """
        first-fit, 64 by 64 pixels of 8 bytes
          #         top        live  above live     padding   free runs largest run  checkpoint
          1       30176       30148          28          28           0           0  busy
          2       30176         148       30028          28           2       20000

        """,
    }

    for limit in ["0", "-1", "all"] {
      refused = run_command("- --sites {limit}", input: "alloc 1 16 a\n")
      expect refused.exit_code == 2 and refused.stdout == "" and refused.stderr.contains("--sites")
    }
  })
}

test "the sites that are left over share a row, as if they were one" with scenarios {
  with_tool(() => {
    input = """
      alloc 1 4096 tmp
      alloc 2 4096 b
      alloc 3 4096 B
      alloc 4 2048 c
      alloc 5 2048 d
      alloc 6 4096 tmp
      alloc 7 1 e
      free 1
      free 6

      """
    expect run_command("- --sites 2", input: input) == CommandResult {
      stdout: """
        first-fit, 64 by 64 pixels of 8 bytes
          #         top        live  above live     padding   free runs largest run  checkpoint
          1       20496       12289        8207          15           2        4096  end of trace

        sites at checkpoint 1: end of trace
               pins   own pages        live     padding      blocks  worst line  site
               4096        4096        4096           0           1           2  b
               4096        4096           1          15           1           7  e
                  0        8192        8192           0           3           3  (3 more)

        """,
    }
  })
}

test "sites that tie go by their bytes, and only those with a live block are listed"
    with scenarios {
  with_tool(() => {
    input = """
      checkpoint empty
      alloc 1 16
      alloc 2 16 \t std::map<int, T>::insert(int  const&) \t
      alloc (nil) 64 failed
      alloc 2 500 intruder
      alloc 3 16 (none)
      alloc 4 32 a
      alloc 5 32 Z
      alloc 6 8 old
      free 6
      alloc 6 8 new
      checkpoint full

      """
    expect run_command("- --sites 9", input: input) == CommandResult {
      exit_code: 1,
      stderr: "heapmap: line 5: alloc at 0x2, which is still live\n",
      stdout: """
        first-fit, 4 by 4 pixels of 8 bytes
          #         top        live  above live     padding   free runs largest run  checkpoint
          1           0           0           0           0           0           0  empty
          2         128         120           8           8           0           0  full

        sites at checkpoint 1: empty
               pins   own pages        live     padding      blocks  worst line  site

        sites at checkpoint 2: full
               pins   own pages        live     padding      blocks  worst line  site
                  0           0          32           0           2           2  (none)
                  0           0          32           0           1           8  Z
                  0           0          32           0           1           7  a
                  0           0          16           0           1           3  std::map<int, T>::insert(int  const&)
                  0           0           8           8           1          11  new

        """,
    }
  })
}

test "with size classes too, a free run is charged to the block above it" with scenarios {
  with_tool(() => {
    input = """
      alloc 1 24 node
      alloc 2 24 node
      alloc 3 130 name
      alloc 4 5000 buffer
      alloc 5 24 node
      free 2

      """
    expect run_command("- -p size-class --sites 3", input: input) == CommandResult {
      stdout: """
        size-class, 64 by 64 pixels of 16 bytes
          #         top        live  above live     padding   free runs largest run  checkpoint
          1       40960        5178       35782        3238           3       16288  end of trace

        sites at checkpoint 1: end of trace
               pins   own pages        live     padding      blocks  worst line  site
              16288        4096         130          30           1           3  name
              16224        8192        5000        3192           1           4  buffer
                 32        4096          48          16           2           5  node

        """,
    }
  })
}

test "a section can't send control characters to the terminal" with scenarios {
  with_tool(() => {
    printed =
      run_command("- --sites 1", input: "alloc 1 16 f\u{1b}[2J\rg\ncheckpoint a\u{1b}[2J\n").stdout
    expect printed.lines()[4] == "sites at checkpoint 1: a\u{fffd}[2J"
    expect printed.ends_with("  f\u{fffd}[2J\u{fffd}g\n")
  })
}

test "naming sites changes no figure and no unmarked picture" (
  placement: Placement,
  format: Format,
  seed: u64,
) with scenarios {
  var rng = random.new(seed)
  lines = random_lines(edit rng)
  named = lines.map(line => line.written())
  unnamed = named.map(
    line => line.words()
      .list()
      .first_items(if line.starts_with("realloc") { 4 } else { 3 })
      .join(" ")
  )
  with_tool(() => {
    command = "- -p {placement.title} -f {format.name} --side 8"
    expect run_command("{command} -o named", input: named.join("\n") + "\n")
      == run_command("{command} -o unnamed", input: unnamed.join("\n") + "\n")
    count = expected_of(lines, placement).checkpoints.size
    expect_same_pictures("named", "unnamed", placement, format, count)
  })
}
