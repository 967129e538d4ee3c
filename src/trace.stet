// Reads the lines of a trace.

// An address in the recorded process. It only names a block, and isn't its place in our heap.
pub type Address = u64

pub type Event =
  | alloc(address: Address, size: u64)
  | free(address: Address)
  | checkpoint(label: Text)

pub table Malformed | message: Str {
  unknown_event     | "expected alloc, free or checkpoint"
  bad_alloc         | "expected alloc ADDRESS SIZE"
  bad_free          | "expected free ADDRESS"
  bad_number        | "expected a number below 2^64, in decimal or as 0x and hex digits"
  bad_label         | "the checkpoint's label isn't UTF-8"
}

// Returns none for a blank line or a comment.
pub fn parse(line: [u8]) -> Event? {
  var words = line.words()
  keyword = try words.next()
  if keyword.starts_with("#") { return none }

  if keyword == "alloc" {
    (some(address), some(size), none) =
      (words.next(), words.next(), words.next()) else fail Malformed.bad_alloc
    return :alloc(parse_number(address), parse_number(size))
  }

  if keyword == "free" {
    (some(address), none) = (words.next(), words.next()) else fail Malformed.bad_free
    return :free(parse_number(address))
  }

  if keyword != "checkpoint" { fail Malformed.unknown_event }
  label = line.trim()[keyword.size..].trim()
  :checkpoint(label.utf8() else fail Malformed.bad_label)
}

fn parse_number(word: [u8]) -> u64 {
  number = if word.strip_prefix("0x") is some(hex) { parse_hex(hex) } else { word.to_u64() }
  number else fail Malformed.bad_number
}

// `parse_digits` stops at 2^63, and a tagged pointer can have its top bit set.
fn parse_hex(digits: [u8]) -> u64? {
  if digits.is_empty() { return none }

  var number: u64 = 0
  for digit in digits {
    number = (try number.checked_mul(16)) | u64(try digit.to_digit(16))
  }

  number
}

pub data Step { line: Int, event: Event }

pub data BadLine { line: Int, problem: Malformed }

pub type Trace {
  pub readonly steps: List<Step> = [],
  lines: Size = 0,
  has_checkpoint: Bool = false,
}

pub fn Trace.new() -> Trace { Trace {} }

pub fn Trace.add_line(edit self, text: [u8]) {
  @lines += 1
  parsed = parse(text) catch problem { fail BadLine { line: @lines, problem } }
  event = parsed else return
  if event is :checkpoint(_) { @has_checkpoint = true }
  @steps.push(Step { line: @lines, event })
}

// A trace that marks no checkpoint gets one at its end, so that there's something to show.
pub fn Trace.finish(edit self) {
  if not @has_checkpoint { @add_line("checkpoint end of trace") }
}
