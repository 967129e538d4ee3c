// A slow model of a whole run, which works out what should become of a random trace.
import ../model { Placed, model_place }
import ../placement { Placement }
import ../sample_heaps { block_at }
import ./byte_model { Seen, seen_now }
import ./random_trace { Line, Request, too_large }

pub data Expected { messages: List<Text> = [], checkpoints: List<Seen> = [] }

type Model {
  placement: Placement,
  live: List<Placed> = [],
  freed_on: Map<u64, Int> = Map(),
  born: Int = 0,
  needs_checkpoint: Bool = true,
  expected: Expected = Expected {},
}

pub fn expected_of(lines: [Line], placement: Placement) -> Expected {
  var model = Model { placement }
  for at, line in lines {
    number = at + 1
    match line {
      :checkpoint => model.checkpoint("")
      :skipped(_) => {}
      :free(from) => model.free(from, number)
      :alloc(to, request) | :realloc(none, some(to), request) => model.alloc(to, request, number)
      :realloc(some(from), some(to), request) => model.realloc(from, to, request, number)
      :realloc(some(from), none, request) if request.size == 0 => model.free(from, number)
      :realloc(_, none, _) => {}
    }
  }

  if model.needs_checkpoint { model.checkpoint("end of trace") }
  model.expected
}

fn Model.checkpoint(edit self, label: Str) {
  @expected.checkpoints.push(seen_now(label, @live, @born))
  @needs_checkpoint = false
}

fn Model.free(edit self, from: u64, line: Int) {
  if @free_refusal(from) is some(reason) { return @refuse(line, reason) }
  @live.retain(each => each.address != from)
  @freed_on[from] = line
  @needs_checkpoint = true
}

fn Model.alloc(edit self, to: u64, request: Request, line: Int) {
  if alloc_refusal(@live, to, request) is some(reason) { return @refuse(line, reason) }
  @born += 1
  (start, size, slab) = model_place(@placement, @live, request.size)
  block = block_at(start, size, asked: request.size, born: @born, site: request.site, line: line)
  @live.push(Placed { address: to, block, slab })
  @needs_checkpoint = true
}

// A refused realloc also says what became of its other half.
fn Model.realloc(edit self, from: u64, to: u64, request: Request, line: Int) {
  others = @live.filter(each => each.address != from)
  if @free_refusal(from) is some(reason) {
    @refuse(line, "{reason}, so the realloc of size {request.size} makes no block at 0x{to}")
  } else if alloc_refusal(others, to, request) is some(reason) {
    @refuse(line, "{reason}, so the realloc leaves 0x{from} live")
  } else {
    @free(from, line)
    @alloc(to, request, line)
  }
}

fn Model.refuse(edit self, line: Int, message: Str) {
  @expected.messages.push("heapmap: line {line}: {message}")
}

// A random trace's addresses have one digit, which is the same in hex.
fn Model.free_refusal(self, from: u64) -> Text? {
  if @live.any(each => each.address == from) { return none }
  earlier = @freed_on.get(from) else return "free of 0x{from}, which isn't live"
  "double free of 0x{from}, which line {earlier} freed"
}

fn alloc_refusal(live: [Placed], to: u64, request: Request) -> Text? {
  if live.any(each => each.address == to) { return "alloc at 0x{to}, which is still live" }
  if request.size == too_large {
    return "no room for {request.size} bytes in the address space"
  }

  none
}
