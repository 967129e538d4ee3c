// Random traces, and what should become of them.
import random
import ../heap { Block, Origin }
import ../model { Placed, model_place }
import ../placement { Placement }
import ./byte_model { Seen, seen_now, site_names }

// A random trace, and what the model makes of it.
pub data Expected {
  lines: List<Text> = [],
  messages: List<Text> = [],
  checkpoints: List<Seen> = [],
}

// A null pointer is none.
pub fn pointer(address: u64?) -> Text {
  if address is some(number) { "{number}" } else { "(nil)" }
}

// No heap has room for this many bytes.
const too_large = 1 << 61

pub fn random_run(edit rng: random.Rng, placement: Placement) -> Expected {
  var expected = Expected {}, live = List<Placed>(), freed_on = Map<u64, Int>(), born = 0
  largest = [40, 300, 5000][rng.below(3)]
  var last_change = 0

  // The last checkpoint is on line 60. A short tail is often all skipped or refused.
  for line in 1..=60 + [0, 1, 2, 3, 19][rng.below(5)] {
    address = u64(rng.below(10))
    var asked = if rng.below(15) == 0 { too_large } else { rng.below(largest) }
    site = rng.below(site_names.size)
    name = if site == 0 and rng.below(2) == 0 { "" } else { site_names[site][..] }

    // What the line would free, and what it would then allocate.
    var from: u64? = none, to: u64? = none
    kind = rng.below(14)
    if line % 20 == 0 {
      expected.lines.push("checkpoint")
      expected.checkpoints.push(seen_now("", live, born))
    } else if kind == 0 {
      expected.lines.push(["", "# a comment", "free (nil)", "alloc (nil) 64 a"][rng.below(4)])
    } else if kind <= 4 {
      from = address
      expected.lines.push("free {address}")
    } else if kind <= 9 {
      to = address
      expected.lines.push("alloc {address} {asked} {name}".trim_end())
    } else {
      if rng.below(5) > 0 { from = address }
      if rng.below(5) > 0 { to = [address, u64(rng.below(10))][rng.below(2)] }
      if rng.below(3) == 0 { asked = 0 }
      expected.lines.push("realloc {pointer(from)} {pointer(to)} {asked} {name}".trim_end())
      if to is none and asked > 0 { continue }
    }

    prefix = "heapmap: line {line}:"
    others = live.filter(each => each.address != from)

    // A line that would both free and allocate also says what became of its other half.
    (not_made, not_freed) = match (from, to) {
      (some(freed), some(allocated)) => (
        ", so the realloc of size {asked} makes no block at 0x{allocated}",
        ", so the realloc leaves 0x{freed} live",
      )
      else => ("", "")
    }

    if from is some(freed) and others.size == live.size {
      expected.messages.push(
        if freed_on.get(freed) is some(earlier) {
          "{prefix} double free of 0x{freed}, which line {earlier} freed{not_made}"
        } else {
          "{prefix} free of 0x{freed}, which isn't live{not_made}"
        }
      )
      continue
    }

    if others.first_where(each => each.address == to) is some(holder) {
      expected.messages.push("{prefix} alloc at 0x{holder.address}, which is still live{not_freed}")
      continue
    }

    if to is not none and asked == too_large {
      expected.messages.push("{prefix} no room for {asked} bytes in the address space{not_freed}")
      continue
    }

    if from is not none or to is not none { last_change = line }
    live = others
    if from is some(freed) { freed_on[freed] = line }
    if to is some(allocated) {
      born += 1
      (start, size, slab) = model_place(placement, live, asked)
      live.push(Placed {
        address: allocated,
        block: Block { start, size, asked, born, origin: Origin { site, line } },
        slab,
      })
    }
  }

  if last_change > 60 {
    expected.checkpoints.push(seen_now("end of trace", live, born))
  }

  expected
}
