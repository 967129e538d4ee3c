// Why it is enough to look in the lowest slab that has room.
part of size_classes

// Slabs are apart, so the lowest open slab has the lowest vacant slot.
proof fn lowest_slab_is_first(classes: SizeClasses, class: SmallClass, lowest: Int) {
  require classes.is_open(lowest, class)
  require every start: Int {
    if classes.is_open(start, class) { lowest <= start }
  }

  claim every slot: Span {
    if slot.size == class and classes.is_vacant(slot) {
      classes.slabs.value_of(lowest) is some(slab)
        and (slab.is_vacant(slot) or slab.pages.end() <= slot.start)
    }
  } by {
    prove every start: Int {
      if classes.slabs.value_of(start) is some(slab) and slab.is_vacant(slot) {
        classes.is_open(start, class)
      }
    }
  }
}
