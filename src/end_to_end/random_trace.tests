// Draws random traces. They have few addresses, so many of their lines are refused.
import random
import ./byte_model { site_names }

// What an alloc or a realloc asks for. `name` is its site as it's written, which may be left out.
pub data Request { size: Int, site: Int, name: Text }

// A null pointer is none.
pub type Line =
  | checkpoint
  | skipped(text: Text)
  | free(from: u64)
  | alloc(to: u64, request: Request)
  | realloc(from: u64?, to: u64?, request: Request)

// No heap has room for this many bytes.
pub const too_large = 1 << 61

const address_count = 10

pub const checkpoint_count = 3
const lines_per_checkpoint = 20

// How many lines follow the last checkpoint. A short tail is often all skipped or refused.
const tail_lengths = [0, 1, 2, 3, lines_per_checkpoint - 1]

pub fn random_lines(edit rng: random.Rng) -> List<Line> {
  largest = [40, 300, 5000][rng.below(3)]
  count = checkpoint_count * lines_per_checkpoint + tail_lengths[rng.below(tail_lengths.size)]
  var lines = List<Line>()
  for number in 1..=count { lines.push(random_line(edit rng, number, largest)) }
  lines
}

fn random_line(edit rng: random.Rng, number: Int, largest: Int) -> Line {
  address = random_address(edit rng)
  request = random_request(edit rng, largest)
  kind = rng.below(14)
  if number % lines_per_checkpoint == 0 { return :checkpoint }
  match kind {
    0 => :skipped(["", "# a comment", "free (nil)", "alloc (nil) 64 a"][rng.below(4)])
    1..=4 => :free(address)
    5..=9 => :alloc(address, request)
    else => random_realloc(edit rng, address, request)
  }
}

fn random_address(edit rng: random.Rng) -> u64 { u64(rng.below(address_count)) }

fn random_request(edit rng: random.Rng, largest: Int) -> Request {
  size = if rng.below(15) == 0 { too_large } else { rng.below(largest) }
  site = rng.below(site_names.size)
  name = if site == 0 and rng.below(2) == 0 { "" } else { site_names[site][..] }
  Request { size, site, name }
}

// Either pointer may be null, and the two are often the same.
fn random_realloc(edit rng: random.Rng, address: u64, request: Request) -> Line {
  from: u64? = if rng.below(5) > 0 { address } else { none }
  to: u64? = if rng.below(5) > 0 { [address, random_address(edit rng)][rng.below(2)] } else { none }
  :realloc(from, to, if rng.below(3) == 0 { Request { ..request, size: 0 } } else { request })
}

pub fn Line.written(self) -> Text {
  match self {
    :checkpoint => "checkpoint"
    :skipped(text) => text
    :free(from) => "free {from}"
    :alloc(to, request) => "alloc {to} {request.size} {request.name}".trim_end()
    :realloc(from, to, request) =>
      "realloc {pointer(from)} {pointer(to)} {request.size} {request.name}".trim_end()
  }
}

pub fn pointer(address: u64?) -> Text {
  if address is some(number) { "{number}" } else { "(nil)" }
}

// For the tests that compare two runs, and need no model.
pub fn random_texts(edit rng: random.Rng) -> List<Text> {
  random_lines(edit rng).map(line => line.written())
}
