// What the tests in this folder share. They run the real main on a simulated machine, and each file
// has one subject.
import server/scenarios { CommandResult, read_file_bytes }
import ../main { Format }
import ../placement { Placement }

pub const sample = """
  # Two holes, of 64 and 32 bytes, and then a request that fits either.
  alloc 0x100 64
  alloc 0x200 10
  alloc 0x300 32
  alloc 0x400 16
  checkpoint full
  free 0x100
  free 0x300
  alloc 0x500 32
  checkpoint

  """

pub const pinned_by_cache = """
  alloc 1 100 main
  alloc 2 10000 read_request
  alloc 3 24 cache_put
  alloc 4 20000 read_request
  alloc 5 24 cache_put
  checkpoint busy
  free 2
  free 4
  checkpoint

  """

pub const header =
  "  #         top        live  above live     padding   free runs largest run  checkpoint\n"

pub fn may_be_cut(line: Int) -> Text {
  "heapmap: line {line}: no newline at the end, so it may be cut off\n"
}

pub fn cut_and_skipped(line: Int) -> Text { "heapmap: line {line}: cut off, and skipped\n" }

pub fn nothing_to_mark(name: Str) -> Text {
  "heapmap: no checkpoint has a live block from the site \"{name}\"\n"
}

// The table's rows, with single spaces between their columns.
pub fn rows(result: CommandResult) -> List<Text> {
  result.stdout.lines()[2..].map(line => line.words().list().join(" "))
}

// A saved PPM's rows, with # for a live pixel, . for a gap, and a space above the top.
pub fn drawing(path: Str) -> List<Text> {
  bytes = read_file_bytes(path) else panic("{path} wasn't saved")
  side = bytes.words().get(1)?.to_int() else panic("{path} has no width")
  marks = bytes["P6\n{side} {side}\n255\n".size..].chunks(3).map(color => {
    brightness = color.sum(channel => Int(channel))
    if brightness > 200 { "#" } else if brightness > 50 { "." } else { " " }
  })

  marks.chunks(side).map(row => row.join(""))
}

// Both folders have just `count` pictures, which are the same, byte for byte.
pub fn expect_same_pictures(
  folder: Str,
  other: Str,
  placement: Placement,
  format: Format,
  count: Int,
) {
  require count < 9

  for number in 1..=9 {
    name = "{placement.title}-000{number}.{format.name}"
    picture = read_file_bytes("{folder}/{name}")
    expect (picture is not none) == (number <= count)
    expect read_file_bytes("{other}/{name}") == picture
  }
}
