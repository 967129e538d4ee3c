// Size-class placement. Small blocks of one size share a slab, which no other size can use until
// it's empty. Slabs and large blocks take whole pages, by first fit.
import sorted
import ./free_space { FreeSpace }
import ./heap { Offset }
import ./span { Span }

const page_size = 4096
const slab_size = 4 * page_size

// The classes go up by 16 to 128, and then by four steps to each doubling, as far as a page.
pub fn class_size(asked: Offset) -> Offset {
  claim result >= asked and result > 0

  if asked > page_size { return asked.round_up(page_size) }

  var step = 16
  while asked > 8 * step { step *= 2 }
  max(asked, 1).round_up(step)
}

// The slots from `unused` up have never been handed out. `freed` has the free ones below that.
type Slab { unused: Offset, freed: Heap<Offset> = Heap(), live_slots: Size = 0 }

pub type SizeClasses {
  pages: FreeSpace = FreeSpace.new(),
  slabs: sorted.SortedMap<Int, Slab> = sorted.SortedMap.new(),       // by their starts
  with_room: sorted.SortedSet<(Int, Int)> = sorted.SortedSet.new(),  // each is a class and a start
}

pub fn SizeClasses.new() -> SizeClasses { SizeClasses {} }

// Takes the lowest free slot of this class. Returns none if the address space is full.
pub fn SizeClasses.reserve(edit self, class: Offset) -> Offset? {
  if class > page_size { return @pages.reserve(class, :first)?.start }

  start = @lowest_slab_with_room(class) else try @add_slab(class)
  edit slab = @slabs.get(start) else panic("a slab with room exists")
  slab.live_slots += 1
  if slab.live_slots == slab_size / class { _ = @with_room.remove((class, start)) }
  if slab.freed.pop((a, b) => a < b) is some(slot) { return slot }

  slab.unused += class
  slab.unused - class
}

pub fn SizeClasses.release(edit self, slot: Offset, class: Offset) {
  if class > page_size { return @pages.release(Span { start: slot, size: class }) }

  var at_or_below = @slabs.iter().at_most(slot).descending()
  start = at_or_below.next()?.key else panic("a small block is in a slab")
  edit slab = @slabs.get(start) else panic("that slab was just found")
  slab.live_slots -= 1
  if slab.live_slots > 0 {
    slab.freed.push(slot, (a, b) => a < b)
    _ = @with_room.add((class, start))
  } else {
    _ = @with_room.remove((class, start))
    _ = @slabs.remove(start)
    @pages.release(Span { start, size: slab_size })
  }
}

fn SizeClasses.lowest_slab_with_room(self, class: Offset) -> Offset? {
  var of_class = @with_room.iter().at_least((class, 0)).less_than((class + 1, 0))
  (_, start) = try of_class.next()
  start
}

fn SizeClasses.add_slab(edit self, class: Offset) -> Offset? {
  start = (try @pages.reserve(slab_size, :first)).start
  _ = @slabs.put(start, Slab { unused: start })
  _ = @with_room.add((class, start))
  start
}
