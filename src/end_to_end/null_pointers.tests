// Lines with `(nil)` for an address.
import random
import server/scenarios { CommandResult, run_command }
import ../main { Format, with_tool }
import ../placement { Placement }
import ./helpers { expect_same_pictures, header, rows }
import ./random_trace { random_texts }

test "a null pointer's lines are skipped, and 0 is an ordinary address" with scenarios {
  with_tool(() => {
    nulls = "free (nil)\nalloc 0x10 100\nalloc (nil) 4000000000\nalloc (nil) 8\nfree (nil)\nalloc 0x20 24\n"
    expect run_command("-", input: nulls) == CommandResult {
      stdout: "first-fit, 4 by 4 pixels of 16 bytes\n"
        + header
        + "  1         144         124          20          20           0           0  end of trace\n",
    }

    zeros =
      "alloc 0 32\nalloc 1 16\nfree (nil)\ncheckpoint both\nfree 0x0\nfree 0\ncheckpoint one\n"
    expect run_command("-", input: zeros) == CommandResult {
      exit_code: 1,
      stdout: "first-fit, 2 by 2 pixels of 16 bytes\n"
        + header
        + "  1          48          48           0           0           0           0  both\n"
        + "  2          48          16          32           0           1          32  one\n",
      stderr: "heapmap: line 6: double free of 0x0, which line 5 freed\n",
    }

    expect run_command("-", input: "alloc 0x10 100\nalloc (nil) lots\n") == CommandResult {
      exit_code: 2,
      stderr: "heapmap: line 2: expected a number below 2^64, in decimal or as 0x and hex digits\n",
    }
  })
}

test "a realloc with a null pointer is an alloc, a free or a failure" with scenarios {
  with_tool(() => {
    input = """
      realloc (nil) 0x10 40 first
      realloc (nil) 0x20 10 second
      realloc 0x10 (nil) 999999 failed
      realloc (nil) (nil) 64
      realloc (nil) (nil) 0
      checkpoint both live
      realloc 0x10 (nil) 0 gone
      realloc 0x20 0x20 0 empty
      checkpoint one left

      """
    expect run_command("- --sites 3", input: input) == CommandResult {
      stdout: """
        first-fit, 2 by 2 pixels of 16 bytes
          #         top        live  above live     padding   free runs largest run  checkpoint
          1          64          50          14          14           0           0  both live
          2          16           0          16          16           0           0  one left

        sites at checkpoint 1: both live
               pins   own pages        live     padding      blocks  worst line  site
                  0           0          40           8           1           1  first
                  0           0          10           6           1           2  second

        sites at checkpoint 2: one left
               pins   own pages        live     padding      blocks  worst line  site
                  0        4096           0          16           1           8  empty

        """,
    }
  })
}

// A line for a free of null, or for an allocation that failed.
type NullLine = free | alloc(size: u64) | realloc(from: u8?, size: u64)

test "null lines change no figure and no picture, wherever they are" (
  placement: Placement,
  format: Format,
  seed: u64,
  first: NullLine,
  more: List<NullLine>,
) with scenarios {
  var rng = random.new(seed)
  plain = random_texts(edit rng).filter(line => not line.contains("(nil)"))
  var with_nulls = copy plain
  for null in [first] + more {
    line: Text = match null {
      :free => "free (nil)"
      :alloc(size) => "alloc (nil) {size}"
      :realloc(none, size) => "realloc (nil) (nil) {size}"
      :realloc(some(from), size) => "realloc {from % 10} (nil) {max(size, 1)}"
    }

    with_nulls.insert(rng.below(with_nulls.size + 1), line)
  }

  with_tool(() => {
    command = "- -p {placement.title} -f {format.name} --side 8"
    before = run_command("{command} -o plain", input: plain.join("\n") + "\n")
    after = run_command("{command} -o nulls", input: with_nulls.join("\n") + "\n")
    expect after.stdout == before.stdout and after.exit_code == before.exit_code
    expect after.stderr.lines().size == before.stderr.lines().size
    expect_same_pictures("plain", "nulls", placement, format, rows(before).size)
  })
}
