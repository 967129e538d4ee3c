// A few pages that are cut into slots of one size.
part proofs/slab

import ./span { Span, page_size }

pub const slab_size = 4 * page_size

pub type SmallClass = Int where 1 <= it <= page_size
type SlotNumber = Int where 0 <= it <= slab_size

// The slots from `unused` up have never been handed out. `freed` has the free ones below that.
pub type Slab {
  pub readonly pages: Span,
  pub readonly class: SmallClass,
  unused: SlotNumber = 0,
  freed: Heap<SlotNumber> = Heap(),
}
  claim @pages.size == slab_size and @unused <= slab_size / @class
  claim every number in @freed.items() { number < @unused }
  claim @freed.items().all_distinct(number => number)
  claim is_heap(@freed.items(), (a, b) => a < b)

// A slot is a whole number of slots from the slab's start, and doesn't pass its end.
pub spec fn Slab.has_slot(self, slot: Span) -> Bool {
  opaque

  claim if result {
    slot.size == @class and @pages.start <= slot.start and slot.end() <= @pages.end()
  }

  slot.size == @class
    and @pages.start <= slot.start
    and slot.end() <= @pages.end()
    and (slot.start - @pages.start) % @class == 0
}

pub spec fn Slab.is_taken(self, slot: Span) -> Bool {
  opaque

  claim if result { @has_slot(slot) }

  @has_slot(slot) and @is_number_taken((slot.start - @pages.start) / @class)
}

pub spec fn Slab.is_vacant(self, slot: Span) -> Bool { @has_slot(slot) and not @is_taken(slot) }

spec fn Slab.is_number_taken(self, number: Int) -> Bool {
  number < @unused and not any freed in @freed.items() { freed == number }
}

pub fn Slab.new(pages: Span, class: SmallClass) -> Slab {
  proved require pages.size == slab_size
  claim result.pages == pages and result.class == class and not result.is_full()
  claim every slot: Span { not result.is_taken(slot) }
  claim result.has_slot(Span { start: pages.start, size: class })

  Slab { pages, class }
}

pub fn Slab.is_full(self) -> Bool {
  claim result == every slot: Span { not @is_vacant(slot) }

  proof slot_is_numbered(self, @unused)
  proof {
    if @freed.items().first() is some(number) { slot_is_numbered(self, number) }
  }

  @freed.is_empty() and @unused == slab_size / @class
}

pub fn Slab.is_empty(self) -> Bool {
  claim result == every slot: Span { not @is_taken(slot) }

  proof counting_tells_if_empty(self)
  @freed.size == @unused
}

// Takes the lowest free slot.
pub fn Slab.reserve(edit self) -> Span {
  proved require not @is_full()
  claim @pages == old @pages and @class == old @class
  claim (old self).is_vacant(result)
  claim every slot: Span {
    if (old self).is_vacant(slot) { result.start <= slot.start }
  }

  claim every slot: Span {
    @is_taken(slot) == (slot == result or (old self).is_taken(slot))
  }

  if @freed.pop((a, b) => a < b) is some(number) { return @slot(number) }
  @unused += 1
  @slot(@unused - 1)
}

pub fn Slab.release(edit self, slot: Span) {
  proved require @is_taken(slot)
  claim @pages == old @pages and @class == old @class
  claim every other: Span {
    @is_taken(other) == (other != slot and (old self).is_taken(other))
  }

  @freed.push((slot.start - @pages.start) / @class, (a, b) => a < b)
}

fn Slab.slot(self, number: SlotNumber) -> Span {
  proved require number < slab_size / @class
  claim @has_slot(result) and (result.start - @pages.start) / @class == number

  Span { start: @pages.start + number * @class, size: @class }
}
