// Why it is enough to look in the lowest slab that has room.
part of size_classes

// Slabs are apart, so the lowest open slab has the lowest vacant slot.
proof fn lowest_slab_is_first(classes: SizeClasses, class: SmallClass, lowest: Int) {
  require classes.is_open(lowest, class)
  require every start: Int {
    if classes.is_open(start, class) { lowest <= start }
  }

  claim every slot: Span {
    if slot.size == class and classes.is_vacant(slot) {
      classes.slabs.value_of(lowest) is some(slab)
        and (slab.is_vacant(slot) or slab.pages.end() <= slot.start)
    }
  } by {
    prove every start: Int {
      if classes.slabs.value_of(start) is some(slab) and slab.is_vacant(slot) {
        classes.is_open(start, class)
      }
    }
  }
}

// A slab has slots of one class, so a change to it leaves the other classes as they were.
proof fn other_classes_keep_their_vacancies(
  before: sorted.SortedMap<Int, Slab>,
  after: sorted.SortedMap<Int, Slab>,
  changed: Int,
  class: Int,
) {
  require every other: Int {
    other == changed or identical(after.value_of(other), before.value_of(other))
  }

  require if before.value_of(changed) is some(slab) { slab.class == class }
  require if after.value_of(changed) is some(slab) { slab.class == class }
  claim every slot: Span {
    slot.size == class
      or (any start: Int { after.value_of(start) is some(slab) and slab.is_vacant(slot) })
        == (any start: Int {
          before.value_of(start) is some(slab) and slab.is_vacant(slot)
        })
  }
}
