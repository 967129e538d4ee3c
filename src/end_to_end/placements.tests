// Where blocks go at the edges of each placement's rule.
import server/scenarios { CommandResult, run_command }
import ../main { with_tool }

test "best fit takes the lowest of the smallest gaps, whichever was freed first" with scenarios {
  with_tool(() => {
    input = """
      alloc 1 64 x
      alloc 2 16 a
      alloc 3 32 x
      alloc 4 16 b
      alloc 5 32 x
      alloc 6 16 c
      free 1
      free 5
      free 3
      alloc 7 17 new
      checkpoint tie

      """
    expect run_command("- -p best-fit --sites 4", input: input) == CommandResult {
      stdout: """
        best-fit, 4 by 4 pixels of 16 bytes
          #         top        live  above live     padding   free runs largest run  checkpoint
          1         176          65         111          15           2          64  tie

        sites at checkpoint 1: tie
               pins   own pages        live     padding      blocks  worst line  site
                 64           0          16           0           1           2  a
                 32           0          16           0           1           6  c
                  0           0          17          15           1          10  new
                  0           0          16           0           1           4  b

        """,
    }
  })
}

test "one live slot pins a slab, whose pages are given back once it's empty" with scenarios {
  with_tool(() => {
    input = """
      alloc 1 3073
      alloc 2 3584
      alloc 3 3584
      alloc 4 3584
      alloc 5 3584
      checkpoint second slab
      free 1
      free 2
      free 3
      alloc 6 4097
      checkpoint pinned
      free 4
      alloc 7 16384
      checkpoint given back

      """
    expect run_command("- -p size-class", input: input) == CommandResult {
      stdout: """
        size-class, 64 by 64 pixels of 16 bytes
          #         top        live  above live     padding   free runs largest run  checkpoint
          1       19968       17409        2559         511           1        2048  second slab
          2       40960       11265       29695        4095           3       12800  pinned
          3       40960       24065       16895        4095           1       12800  given back

        """,
    }
  })
}
