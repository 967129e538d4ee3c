// Picking out one site with `--mark`.
import shlex
import system
import server/scenarios { CommandResult, read_file, run_command }
import ../main { with_tool }
import ./helpers { may_be_cut, nothing_to_mark, pinned_by_cache }

test "a site can be marked while the sites are listed" with scenarios {
  with_tool(() => {
    expect run_command("- --mark cache_put --sites 1 -f ppm", input: pinned_by_cache)
      == CommandResult {
        stdout: """
          first-fit, 64 by 64 pixels of 8 bytes
            #         top        live  above live     padding   free runs largest run  checkpoint
            1       30176       30148          28          28           0           0  busy
            2       30176         148       30028          28           2       20000

          sites at checkpoint 1: busy
                 pins   own pages        live     padding      blocks  worst line  site
                    0       20480       30000           0           2           2  read_request
                    0           0         148          28           3           1  (2 more)

          sites at checkpoint 2
                 pins   own pages        live     padding      blocks  worst line  site
                30000        8192          48          16           2           5  cache_put
                    0        4096         100          12           1           1  (1 more)

          """,
      }
  })
}

test "an SVG names the marked site, whatever characters it has" with scenarios {
  (name, written) = each(
    ("(none)", "(none)"),
    ("-[Cache put:]", "-[Cache put:]"),
    ("map<int, T>::at(int  const&)", "map&lt;int, T&gt;::at(int  const&amp;)"),
    ("é\u{1b}\u{10fe80}", "é\u{fffd}\u{10fe80}"),
  )

  with_tool(() => {
    input = "alloc 1 64 other\nalloc 2 16 {name}\n"
    argument = system.decode_file_name(name)
    expect run_command(shlex.join(["-", "--mark", argument]), input: input)
      == run_command("- -o unmarked", input: input)
    page = read_file("maps/first-fit-0001.svg") else panic("it wasn't saved")
    expect page.contains(">Marked site: {written}<") and page.contains("<path stroke='#585858'")
  })
}

test "marking a site that no checkpoint has stops the run before any output" with scenarios {
  with_tool(() => {
    expect run_command(
      "- --mark gone",
      input: "alloc 1 16 gone\nalloc 2 16 kept\nfree 1\ncheckpoint\n",
    ) == CommandResult { exit_code: 2, stderr: nothing_to_mark("gone") }

    input = "alloc 1 16 kept\nalloc 1 16 refused\nalloc (nil) 16 failed\ncheckpoint\n"
      + "alloc 2 16 late\nfree 2\n"
    for name in ["refused", "failed", "late", "(none)", "Kept", "kep", ""] {
      expect run_command("- --sites 1 --mark '{name}'", input: input)
        == CommandResult { exit_code: 2, stderr: nothing_to_mark(name) }
    }

    expect run_command("- --mark kept", input: "alloc 1 16 ke")
      == CommandResult { exit_code: 2, stderr: may_be_cut(1) + nothing_to_mark("kept") }
    expect read_file("maps/first-fit-0001.svg") is none
  })
}

test "a realloc takes its block away from the old site" with scenarios {
  with_tool(() => {
    expect run_command("- --mark make", input: "alloc 1 16 make\nrealloc 1 2 32 grow\ncheckpoint\n")
      == CommandResult { exit_code: 2, stderr: nothing_to_mark("make") }
  })
}
