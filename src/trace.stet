// Reads the lines of a trace.
import ./sites { Site, Sites }

// An address in the recorded process. It only names a block, and isn't its place in our heap.
pub type Address = u64

// What a line says, with its names still borrowed from it.
pub type Line =
  | alloc(address: Address, size: u64, site: Str)
  | free(address: Address)
  | realloc(from: Address, to: Address, size: u64, site: Str)
  | checkpoint(label: Str)

// What's kept of a line, or the end of the trace.
pub type Event =
  | alloc(address: Address, size: u64, site: Site)
  | free(address: Address)
  | realloc(Box<Realloc>)  // It's the largest case, and would make every step larger.
  | checkpoint(label: Text)
  | end

pub data Realloc { from: Address, to: Address, size: u64, site: Site }

pub table Malformed | message: Str {
  unknown_event     | "expected alloc, free, realloc or checkpoint"
  bad_alloc         | "expected alloc ADDRESS SIZE"
  bad_free          | "expected free ADDRESS"
  bad_realloc       | "expected realloc OLD NEW SIZE"
  bad_number        | "expected a number below 2^64, in decimal or as 0x and hex digits"
  bad_label         | "the checkpoint's label isn't UTF-8"
  bad_site          | "the alloc's site isn't UTF-8"
}

// Returns none for a blank line, a comment, a free of a null pointer, or a call that failed.
pub fn parse(line: [u8]) -> Line? {
  var words = line.words()
  keyword = try words.next()
  if keyword.starts_with("#") { return none }

  if keyword == "alloc" {
    (some(address), some(size)) = (words.next(), words.next()) else fail Malformed.bad_alloc

    // A failed allocation's size and site have to be valid too.
    asked = parse_number(size)
    site = parse_site(rest_of(line, [keyword, address, size]))
    return :alloc(try parse_address(address), asked, site)
  }

  if keyword == "free" {
    (some(address), none) = (words.next(), words.next()) else fail Malformed.bad_free
    return :free(try parse_address(address))
  }

  if keyword == "realloc" {
    (some(from), some(to), some(size)) =
      (words.next(), words.next(), words.next()) else fail Malformed.bad_realloc
    asked = parse_number(size)
    site = parse_site(rest_of(line, [keyword, from, to, size]))
    return realloc_line(parse_address(from), parse_address(to), asked, site)
  }

  if keyword != "checkpoint" { fail Malformed.unknown_event }
  :checkpoint(rest_of(line, [keyword]).utf8() else fail Malformed.bad_label)
}

// Null pointers go as in glibc.
fn realloc_line(from: Address?, to: Address?, size: u64, site: Str) -> Line? {
  match (from, to) {
    (some(passed), some(returned)) => :realloc(passed, returned, size, site)
    (none, some(returned)) => :alloc(returned, size, site)
    (some(passed), none) if size == 0 => :free(passed)
    (_, none) => none
  }
}

// What follows the line's first words, trimmed.
fn rest_of(line: [u8], first_words: [[u8]]) -> [u8] {
  var rest = line.trim()
  for word in first_words { rest = rest[word.size..].trim() }
  rest
}

fn parse_site(rest: [u8]) -> Str {
  if rest.is_empty() { sites.unnamed } else { rest.utf8() else fail Malformed.bad_site }
}

// Returns none for a null pointer, as glibc's %p prints it. 0 is an ordinary address.
fn parse_address(word: [u8]) -> Address? {
  if word == "(nil)" { none } else { parse_number(word) }
}

fn parse_number(word: [u8]) -> u64 {
  number = if word.strip_prefix("0x") is some(hex) { parse_hex(hex) } else { word.to_u64() }
  number else fail Malformed.bad_number
}

// `parse_digits` stops at 2^63, and a tagged pointer can have its top bit set.
fn parse_hex(digits: [u8]) -> u64? {
  if digits.is_empty() { return none }

  var number: u64 = 0
  for digit in digits {
    number = (try number.checked_mul(16)) | u64(try digit.to_digit(16))
  }

  number
}

pub data Step { line: Int, event: Event }

pub data BadLine { line: Int, problem: Malformed }

// A last line with no line feed. Nothing can tell whether it's whole.
pub data Unended { line: Int, is_skipped: Bool }

pub fn Unended.message(self) -> Str {
  if @is_skipped { "cut off, and skipped" } else { "no newline at the end, so it may be cut off" }
}

const byte_order_mark = "\u{feff}"

pub type Trace {
  pub readonly steps: List<Step>,
  pub readonly sites: Sites,
  pub readonly unended: Unended?,
}
  // The end is a step like any other, so that a loop over the steps can't forget it.
  claim @steps.last()?.event is some(:end)

// The lines that have been read so far.
pub type TraceBuilder {
  steps: List<Step> = [],
  sites: Sites = Sites.new(),
  unended: Unended? = none,
  lines: Size = 0,
}

pub fn TraceBuilder.new() -> TraceBuilder { TraceBuilder {} }

pub fn TraceBuilder.add_line(edit self, text: [u8]) {
  @lines += 1
  line = if @lines == 1 { text.strip_prefix(byte_order_mark) else text } else { text }
  parsed = parse(line) catch problem { fail BadLine { line: @lines, problem } }
  event: Event = match parsed {
    none => return
    :alloc(address, size, site) => :alloc(address, size, @sites.find_or_add(site))
    :free(address) => :free(address)
    :realloc(from, to, size, site) =>
      :realloc(Box.of(Realloc { from, to, size, site: @sites.find_or_add(site) }))
    :checkpoint(label) => :checkpoint(label)
  }

  @steps.push(Step { line: @lines, event })
}

// Adds a last line that has no line feed, or skips it if it can't be parsed.
pub fn TraceBuilder.add_unended_line(edit self, text: [u8]) {
  // Whatever is left of the line, it's reported, and costs none of the lines before it.
  claim succeeds and @unended?.line == old @lines + 1
  claim (old @steps).is_prefix_of(@steps)
  claim if @unended?.is_skipped == true { @steps == old @steps and identical(@sites, old @sites) }

  var is_skipped = false
  @add_line(text) catch _ { is_skipped = true }
  @unended = Unended { line: @lines, is_skipped }
}

pub fn TraceBuilder.finish(take self) -> Trace {
  // All that was read is kept, and only the end is added.
  claim (old @steps).is_prefix_of(result.steps) and result.steps.size == old @steps.size + 1
  claim identical(result.sites, old @sites) and result.unended == old @unended

  @steps.push(Step { line: @lines, event: :end })
  Trace { steps: take @steps, sites: take @sites, unended: @unended }
}
