// How a slab's slots relate to their numbers.
part of slab

proof fn slot_is_numbered(slab: Slab, number: SlotNumber) {
  claim if number < slab_size / slab.class {
    any slot: Span {
      slab.has_slot(slot) and (slot.start - slab.pages.start) / slab.class == number
    }
  }

  if number < slab_size / slab.class { prove slab.has_slot(slab.slot(number)) }
}

proof fn counting_tells_if_empty(slab: Slab) {
  claim (slab.freed.size == slab.unused) == every slot: Span { not slab.is_taken(slot) }

  pigeonhole_in_range(slab.freed.items(), number => number, 0, slab.unused)
  if range_list(0, slab.unused).first_where(number => slab.is_number_taken(number))
      is some(number) {
    slot_is_numbered(slab, number)
  } else {
    pigeonhole(range_list(0, slab.unused), number => number, slab.freed.items())
  }
}

pub proof fn slots_are_apart(slab: Slab, a: Span, b: Span) {
  about slab.has_slot(a), slab.has_slot(b)

  require slab.has_slot(a) and slab.has_slot(b)

  claim a == b or a.is_apart_from(b)
}
