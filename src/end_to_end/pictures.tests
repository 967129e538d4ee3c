// The pictures' scale and format.
import server/scenarios { CommandResult, read_file, read_file_bytes, run_command }
import ../main { with_tool }
import ./helpers { drawing }

test "each checkpoint gets a picture, at the scale that the highest one needs" with scenarios {
  with_tool(() => {
    expect run_command("in -o a/b -p best-fit -f ppm").exit_code == 0
    expect drawing("a/b/best-fit-0001.ppm") == ["####", "####", "####", "####"]
    expect drawing("a/b/best-fit-0002.ppm") == ["..##", "..##", "..##", "..##"]

    _ = run_command(
      "- -f ppm",
      input: "alloc 1 32\ncheckpoint\nalloc 2 200\ncheckpoint\nalloc 3 9999\nfree 3",
    )
    expect drawing("maps/first-fit-0001.ppm") == ["##  ", "    ", "    ", "    "]
    expect drawing("maps/first-fit-0002.ppm") == ["### ", "####", "####", "####"]
    expect drawing("maps/first-fit-0003.ppm") == drawing("maps/first-fit-0002.ppm")
    expect read_file_bytes("maps/first-fit-0004.ppm") is none
  })
}

test "a scale can be asked for, unless it would crop the heap" with scenarios {
  with_tool(() => {
    expect run_command("in --side 2 --bytes-per-pixel 31 -f ppm") == CommandResult {
      exit_code: 2,
      stderr: "heapmap: the heap reaches 128 bytes, so a map of 2 by 2 needs --bytes-per-pixel 32 or more\n",
    }

    expect read_file_bytes("maps/first-fit-0001.ppm") is none
    for option in ["--side 3", "--side 0", "--side 8192", "--bytes-per-pixel 0"] {
      expect run_command("in {option}").exit_code == 2
    }

    expect run_command("in --side 4 --bytes-per-pixel 16 -f ppm").exit_code == 0
    expect drawing("maps/first-fit-0002.ppm") == ["##  ", "..  ", "##  ", "..  "]
  })
}

test "the pictures are SVG unless PPM is asked for, and a label can't add markup" with scenarios {
  with_tool(() => {
    input = "alloc 1 2048\nalloc 2 1000\nfree 1\ncheckpoint <script>&"
    expect run_command("-", input: input).exit_code == 0
    page = read_file("maps/first-fit-0001.svg") else panic("it wasn't saved")
    expect page.contains(">Checkpoint 1: &lt;script&gt;&amp;<")
    expect page.contains(">first-fit, 16 by 16 pixels of 16 bytes<")
  })
}
