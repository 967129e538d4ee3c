// Reallocs that are carried out.
import random
import server/scenarios { CommandResult, run_command }
import ../main { Format, with_tool }
import ../placement { Placement }
import ./byte_model { site_names }
import ./helpers { expect_same_pictures }
import ./random_trace { pointer }

test "a realloc's block may reuse the old one's space, and has the realloc's site and line"
    with scenarios {
  with_tool(() => {
    input = """
      alloc 0x10 100 head
      alloc 0x20 50 buffer
      alloc 0x30 8 tail
      free 0x10
      realloc 0x20 0x40 170 Buffer::grow(int, int)
      checkpoint grown into the gap
      realloc 0x40 0x50 177
      checkpoint moved to the top

      """
    expect run_command("- --sites 5", input: input) == CommandResult {
      stdout: """
        first-fit, 8 by 8 pixels of 8 bytes
          #         top        live  above live     padding   free runs largest run  checkpoint
          1         192         178          14          14           0           0  grown into the gap
          2         384         185         199          23           1         176  moved to the top

        sites at checkpoint 1: grown into the gap
               pins   own pages        live     padding      blocks  worst line  site
                  0           0         170           6           1           5  Buffer::grow(int, int)
                  0           0           8           8           1           3  tail

        sites at checkpoint 2: moved to the top
               pins   own pages        live     padding      blocks  worst line  site
                176           0           8           8           1           3  tail
                  0           0         177          15           1           7  (none)

        """,
    }
  })
}

test "a realloc's block may move, even when its address is the same" with scenarios {
  with_tool(() => {
    input = """
      alloc 1 64
      alloc 2 16
      alloc 3 32
      alloc 4 16
      alloc 5 200
      alloc 6 16
      free 1
      free 3
      realloc 5 5 20
      checkpoint shrunk
      free 5
      checkpoint freed

      """
    expect run_command("- -p best-fit", input: input) == CommandResult {
      stdout: """
        best-fit, 8 by 8 pixels of 8 bytes
          #         top        live  above live     padding   free runs largest run  checkpoint
          1         352          68         284          12           2         208  shrunk
          2         352          48         304           0           3         208  freed

        """,
    }
  })
}

test "a realloc can change a block's size class" with scenarios {
  with_tool(() => {
    input = """
      alloc 0xa0 24 list
      alloc 0xb0 5000 page
      realloc 0xa0 0xc0 130 list
      checkpoint another class
      realloc 0xc0 0xc0 20000 list
      checkpoint whole pages

      """
    expect run_command("- -p size-class", input: input) == CommandResult {
      stdout: """
        size-class, 64 by 64 pixels of 16 bytes
          #         top        live  above live     padding   free runs largest run  checkpoint
          1       24576        5130       19446        3222           1       16224  another class
          2       45056       25000       20056        3672           1       16384  whole pages

        """,
    }
  })
}

// A good recording, with its reallocs as one line each, and again as frees and allocs. Each call
// takes two lines of both, so that a block has the same line in each.
fn recorded_both_ways(edit rng: random.Rng) -> (Text, Text) {
  var joined = "", apart = "", live = List<u64>()
  for call in 1..=90 {
    from: u64? = if live.is_empty() or rng.below(2) == 0 {
      none
    } else {
      live.swap_remove(rng.below(live.size))
    }

    to: u64? = [none, from, u64(call), u64(call)][rng.below(4)]
    size = [0, 0, 17, 48, 130, 3500, 4097, 20_000][rng.below(8)]
    site = site_names[rng.below(site_names.size)]
    joined.add("\nrealloc {pointer(from)} {pointer(to)} {size} {site}\n")

    has_failed = to is none and size > 0
    apart.add(
      "free {pointer(if has_failed { none } else { from })}\nalloc {pointer(to)} {size} {site}\n"
    )
    if (if has_failed { from } else { to }) is some(address) { live.push(address) }
    if call % 30 == 0 {
      joined.add("checkpoint\n")
      apart.add("checkpoint\n")
    }
  }

  (joined, apart)
}

test "a good recording gives the same output and pictures, however its reallocs are written" (
  placement: Placement,
  format: Format,
  seed: u64,
) with scenarios {
  var rng = random.new(seed)
  (joined, apart) = recorded_both_ways(edit rng)
  with_tool(() => {
    command = "- -p {placement.title} -f {format.name} --side 16 --sites 3"
    expected = CommandResult { stdout: run_command("{command} -o apart", input: apart).stdout }
    expect run_command("{command} -o joined", input: joined) == expected
    expect_same_pictures("joined", "apart", placement, format, 3)
  })
}
