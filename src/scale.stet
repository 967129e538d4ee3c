// Chooses one scale for all of a run's pictures, so that they can be compared.
import ./checkpoint { Playback }
import ./coverage { BytesPerPixel }
import ./heap { Allocations, Snapshot }
import ./hilbert { Order, max_order }
import ./placement { Placement, alignment }
import ./sites { Site }
import ./span { Offset }
import ./trace { Trace }
import ./trace_spec { checkpoint_at, is_checkpoint_of, is_ever_live, replayed }

// Unless it's asked to, a picture grows no larger than 512 by 512.
const max_default_order = 9

// The highest top and the greatest age at any checkpoint, and whether any has a block to mark.
pub data Extent { top: Offset = 0, max_age: Allocations = 0, has_marked: Bool = false }

pub fn Extent.include(edit self, snapshot: Snapshot, marked: Site?) {
  claim @top == max(old @top, snapshot.top())

  // No block is older than the greatest age, and that's the age of a block that was seen.
  claim @max_age >= old @max_age and snapshot.has_none_older_than(@max_age)
  claim @max_age == old @max_age
    or any block in snapshot.blocks { snapshot.now - block.born == @max_age }
  claim @has_marked == (old @has_marked or (marked is some(site) and snapshot.has_site(site)))
  claim never panics

  @top = max(@top, snapshot.top())
  for block in snapshot.blocks { @max_age = max(@max_age, snapshot.age(block.born)) }
  if marked is some(site) and snapshot.has_site(site) { @has_marked = true }
}

pub spec fn Extent.holds(self, snapshot: Snapshot) -> Bool {
  snapshot.top() <= @top and snapshot.has_none_older_than(@max_age)
}

// Replays the trace in silence, to see how much the pictures have to hold.
pub fn Extent.of(trace: Trace, placement: Placement, marked: Site?) -> Extent {
  claim every snapshot: Snapshot {
    if is_checkpoint_of(snapshot, trace, placement) { result.holds(snapshot) }
  }

  // It's no larger than it has to be, so the reddest color is some block's.
  claim result.max_age == 0 or any snapshot: Snapshot {
    is_checkpoint_of(snapshot, trace, placement)
      and not snapshot.has_none_older_than(result.max_age - 1)
  }

  claim result.has_marked == (marked is some(site) and is_ever_live(site, trace, placement))

  var playback = Playback.new(placement), extent = Extent {}
  for at, step in trace.steps {
    invariant identical(replayed(trace, placement, at), playback.replay)
    invariant every earlier in 0..at {
      if checkpoint_at(trace, placement, earlier) is some(snapshot) { extent.holds(snapshot) }
    }

    invariant extent.max_age == 0 or any earlier in 0..at {
      checkpoint_at(trace, placement, earlier) is some(snapshot)
        and not snapshot.has_none_older_than(extent.max_age - 1)
    }

    invariant extent.has_marked
      == (marked is some(site) and any earlier in 0..at {
        checkpoint_at(trace, placement, earlier) is some(snapshot) and snapshot.has_site(site)
      })

    // The replay that draws the pictures reports each refusal.
    taken = playback.advance(step) catch _ { none }
    if taken is some(checkpoint) { extent.include(checkpoint.snapshot, marked) }
  }

  extent
}

pub data Scale { order: Order, bytes_per_pixel: BytesPerPixel, max_age: Allocations }

// A picture at this scale has a pixel for each of the heap's bytes, and a color for each age.
pub spec fn Scale.can_show(self, snapshot: Snapshot) -> Bool {
  snapshot.top() <= hilbert.length(@order) * @bytes_per_pixel
    and snapshot.has_none_older_than(@max_age)
}

pub spec fn Scale.can_show_all(self, trace: Trace, placement: Placement) -> Bool {
  every snapshot: Snapshot {
    if is_checkpoint_of(snapshot, trace, placement) { @can_show(snapshot) }
  }
}

// The picture can't hold a heap with this top, at the bytes per pixel that were asked for.
pub data DoesNotFit { top: Offset, order: Order }

// Fills in whichever of the order and the bytes per pixel wasn't asked for.
pub fn choose(extent: Extent, order: Order?, bytes_per_pixel: BytesPerPixel?) -> Scale {
  // No byte of the heap is cropped, and what was asked for is kept.
  claim if succeeds {
    extent.top <= hilbert.length(result.order) * result.bytes_per_pixel
  }

  claim if succeeds { result.max_age == extent.max_age }
  claim if succeeds and order is some(asked) { result.order == asked }
  claim if succeeds and bytes_per_pixel is some(asked) { result.bytes_per_pixel == asked }
  claim fails
    == (bytes_per_pixel is some(asked)
      and extent.top > hilbert.length(order else max_order) * asked)

  if bytes_per_pixel is some(asked) {
    chosen = order else smallest_order(extent.top, asked, max_order)
    if not holds(extent.top, chosen, asked) { fail DoesNotFit { top: extent.top, order: chosen } }
    return Scale { order: chosen, bytes_per_pixel: asked, max_age: extent.max_age }
  }

  // A power of two keeps pages and slabs in squares, or in pairs of squares.
  chosen = order else smallest_order(extent.top, alignment, max_default_order)
  var power = 0
  while not holds(extent.top, chosen, 1 << power) { power += 1 }
  Scale { order: chosen, bytes_per_pixel: 1 << power, max_age: extent.max_age }
}

fn holds(top: Offset, order: Order, bytes_per_pixel: BytesPerPixel) -> Bool {
  claim result == (top <= hilbert.length(order) * bytes_per_pixel)

  top.ceil_div(bytes_per_pixel) <= hilbert.length(order)
}

// Returns `largest` if no order up to that holds the heap.
fn smallest_order(top: Offset, bytes_per_pixel: BytesPerPixel, largest: Order) -> Order {
  claim result <= largest and (result == largest or holds(top, result, bytes_per_pixel))

  for order in 0..largest {
    if holds(top, order, bytes_per_pixel) { return order }
  }

  largest
}
