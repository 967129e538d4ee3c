// Size-class placement. Small blocks of one size share a slab, which no other size can use until
// it's empty. Slabs and large blocks take whole pages, by first fit.
part proofs/size_classes

import sorted
import ./free_space { FreeSpace }
import ./slab { Slab, SmallClass, slab_size }
import ./span { Offset, Span, has_room, page_size }

// The classes go up by 16 to 128, and then by four steps to each doubling, as far as a page.
pub fn class_size(asked: Offset) -> Offset {
  claim result >= asked and result > 0 and result % 16 == 0

  // A small block wastes no more than 16 bytes or a quarter, and a large one less than a page.
  claim if asked <= page_size { result <= page_size and result - asked <= max(16, asked / 4) }
  claim if asked > page_size { result % page_size == 0 and result - asked < page_size }

  if asked > page_size { return asked.round_up(page_size) }

  var step = 16
  while asked > 8 * step {
    invariant step is 16 | 32 | 64 | 128 | 256 | 512

    // The step only doubles while it's under an eighth of the request, which bounds the waste.
    invariant step == 16 or asked > 4 * step

    step *= 2
  }

  max(asked, 1).round_up(step)
}

// `taken` is the blocks that have been reserved and not yet released.
pub type SizeClasses {
  pages: FreeSpace = FreeSpace.new(),
  slabs: sorted.SortedMap<Int, Slab> = sorted.SortedMap.new(),           // by their starts
  with_room: sorted.SortedMap<(Int, Int), ()> = sorted.SortedMap.new(),  // a class and a start
  pub readonly taken: ProofOnly<SpecSet<Span>> = proof_only(SpecSet<Span>()),
}
  claim @slabs.is_valid() and @with_room.is_valid()
  // Each slab has pages of its own, and a live block to justify them.
  claim every start: Int {
    if @slabs.value_of(start) is some(slab) {
      slab.pages.start == start and @pages.taken.has(slab.pages) and not slab.is_empty()
    }
  }
  claim every key: (Int, Int) {
    (@with_room.value_of(key) is not none)
      == (@slabs.value_of(key.1) is some(slab) and slab.class == key.0 and not slab.is_full())
  }
  // A small block is a slot of a slab, and a large one is pages that aren't a slab.
  claim every span: Span {
    if @pages.taken.has(span) { span.size > page_size }
  }
  claim every span: Span {
    if span.size > page_size {
      @taken.has(span) == (@pages.taken.has(span) and @slabs.value_of(span.start) is none)
    }
  }
  claim every span: Span {
    if span.size <= page_size {
      @taken.has(span)
        == any start: Int { @slabs.value_of(start) is some(slab) and slab.is_taken(span) }
    }
  }

pub fn SizeClasses.new() -> SizeClasses {
  claim every span: Span { not result.taken.has(span) }

  SizeClasses {}
}

pub spec fn SizeClasses.is_vacant(self, slot: Span) -> Bool {
  any start: Int {
    @slabs.value_of(start) is some(slab) and slab.is_vacant(slot)
  }
}

pub spec fn SizeClasses.has_vacancy(self, class: Int) -> Bool {
  any slot: Span { slot.size == class and @is_vacant(slot) }
}

// A small block needs a vacant slot or room for a new slab, and a large one needs its pages.
pub spec fn SizeClasses.has_room(self, class: Int) -> Bool {
  @has_vacancy(class) or has_room(@pages.taken, if class > page_size { class } else { slab_size })
}

// The block is in a slab, and no other is.
spec fn SizeClasses.is_last_in(self, block: Span, start: Int) -> Bool {
  @slabs.value_of(start) is some(slab)
    and every slot: Span { slab.is_taken(slot) == (slot == block) }
}

// Releasing the block gives back these pages.
spec fn SizeClasses.frees(self, block: Span, pages: Span) -> Bool {
  if block.size > page_size { return pages == block }
  pages.size == slab_size and @is_last_in(block, pages.start)
}

// A released block leaves room for another of its class, and may give back pages.
pub spec fn SizeClasses.has_room_without(self, block: Span, class: Int) -> Bool {
  class == block.size or @has_room(class) or any pages: Span {
    @frees(block, pages)
      and has_room(@pages.taken.without(pages), if class > page_size { class } else { slab_size })
  }
}

// Every slab has a live block, so slabs can hold back only the two ends of a free stretch.
pub proof fn free_stretch_is_room(classes: SizeClasses, class: Offset, free: Span) {
  require class > 0 and free.is_free(classes.taken)
  require free.size >= max(class, slab_size) + 2 * slab_size
  claim classes.has_room(class)

  middle = Span {
    start: free.start + slab_size,
    size: if class > page_size { class } else { slab_size },
  }

  prove middle.is_free(classes.pages.taken)
}

// It's the lowest vacant slot of its class. If there's none, it starts the first pages that fit.
pub spec fn SizeClasses.is_next(self, block: Span) -> Bool {
  if block.size > page_size { return block.is_first_fit(@pages.taken) }
  if @has_vacancy(block.size) {
    @is_vacant(block) and every slot: Span {
      if slot.size == block.size and @is_vacant(slot) { block.start <= slot.start }
    }
  } else {
    any pages: Span {
      pages.start == block.start and pages.size == slab_size and pages.is_first_fit(@pages.taken)
    }
  }
}

// Returns none if the address space is full.
pub fn SizeClasses.reserve(edit self, class: Offset) -> Span? {
  require class > 0
  claim (result is not none) == (old self).has_room(class)
  claim if result is none { identical(self, old self) }
  claim if result is some(block) {
    block.size == class
      and block.is_free(old @taken)
      and (old self).is_next(block)
      and identical(@taken, (old @taken).with_key(block))
  }

  if class > page_size { return @reserve_pages(class) }

  start = @lowest_slab_with_room(class) else return @reserve_in_new_slab(class)
  proof lowest_slab_is_first(self, class, start)
  @reserve_in_slab(start)
}

fn SizeClasses.reserve_pages(edit self, class: Offset) -> Span? {
  require class > page_size
  claim (result is not none) == has_room(old @pages.taken, class)
  claim if result is none { identical(self, old self) }
  claim if result is some(block) {
    block.size == class
      and block.is_free(old @taken)
      and block.is_first_fit(old @pages.taken)
      and identical(@taken, (old @taken).with_key(block))
  }

  block = try @pages.reserve(class, :first)
  @taken = proof_only(@taken.with_key(block))
  block
}

fn SizeClasses.reserve_in_slab(edit self, start: Int) -> Span {
  proved require @slabs.value_of(start) is some(slab) and not slab.is_full()
  claim (old @slabs).value_of(start) is some(slab) and slab.is_vacant(result) and every slot: Span {
    if slab.is_vacant(slot) { result.start <= slot.start }
  }

  claim result.is_free(old @taken) and identical(@taken, (old @taken).with_key(result))

  edit slab = @slabs.get(start) else panic("a slab with room exists")
  block = slab.reserve()
  if slab.is_full() { _ = @with_room.remove((slab.class, start)) }
  @taken = proof_only(@taken.with_key(block))
  block
}

fn SizeClasses.reserve_in_new_slab(edit self, class: SmallClass) -> Span? {
  claim (result is not none) == has_room(old @pages.taken, slab_size)
  claim if result is none { identical(self, old self) }
  claim if result is some(block) {
    block.size == class
      and block.is_free(old @taken)
      and identical(@taken, (old @taken).with_key(block))
      and any pages: Span {
        pages.start == block.start
          and pages.size == slab_size
          and pages.is_first_fit(old @pages.taken)
      }
  }

  pages = try @pages.reserve(slab_size, :first)
  var slab = Slab.new(pages, class)
  block = slab.reserve()
  if not slab.is_full() { _ = @with_room.put((class, pages.start), ()) }
  _ = @slabs.put(pages.start, slab)
  @taken = proof_only(@taken.with_key(block))
  block
}

pub fn SizeClasses.release(edit self, block: Span) {
  proved require @taken.has(block)
  claim identical(@taken, (old @taken).without(block))
  claim every class: Int {
    @has_room(class) == (old self).has_room_without(block, class)
  }

  if block.size > page_size {
    @pages.release(block)
    prove block.is_free(@pages.taken)
  } else {
    start = @slab_holding(block)
    edit slab = @slabs.get(start) else panic("that slab was just found")
    slab.release(block)
    if slab.is_empty() {
      prove (old self).frees(block, slab.pages)
      @pages.release(slab.pages)
      prove slab.pages.is_free(@pages.taken)
      _ = @with_room.remove((block.size, start))
      _ = @slabs.remove(start)
    } else {
      _ = @with_room.put((block.size, start), ())
    }

    prove every other: Int {
      other == start or identical(@slabs.value_of(other), (old @slabs).value_of(other))
    }

    prove every other: Int {
      other == start or not (@slabs.value_of(other) is some(each) and each.is_taken(block))
    }

    prove every span: Span {
      (@slabs.value_of(start) is some(each) and each.is_taken(span))
        == (span != block and (old @slabs).value_of(start) is some(each) and each.is_taken(span))
    }

    // Either the block's slot is now vacant, or its slab's pages are free.
    prove if @slabs.value_of(start) is some(each) { each.is_vacant(block) }
    prove @is_vacant(block) or has_room(@pages.taken, slab_size)
    proof other_classes_keep_their_vacancies(old @slabs, @slabs, start, block.size)
  }

  @taken = proof_only(@taken.without(block))
}

// Whether `reserve` would find room, if the block were released first.
pub fn SizeClasses.can_reserve_without(self, block: Span, class: Offset) -> Bool {
  require class > 0
  proved require @taken.has(block)
  claim result == @has_room_without(block, class)

  needed = if class > page_size { class } else { slab_size }
  if class == block.size or @pages.can_reserve(needed) { return true }
  if class <= page_size and @lowest_slab_with_room(class) is not none { return true }
  @pages_freed_with(block) is some(freed) and @pages.can_reserve_without(freed, needed)
}

// A large block gives back its own pages, and a slab's last block gives back the slab's.
fn SizeClasses.pages_freed_with(self, block: Span) -> Span? {
  proved require @taken.has(block)
  claim every pages: Span { (result == pages) == @frees(block, pages) }

  if block.size > page_size { return block }

  var slab = copy (@slabs.get(@slab_holding(block)) else panic("that slab was just found"))
  slab.release(block)
  if slab.is_empty() { slab.pages } else { none }
}

fn SizeClasses.slab_holding(self, block: Span) -> Int {
  proved require block.size <= page_size and @taken.has(block)
  claim @slabs.value_of(result) is some(slab) and slab.is_taken(block)

  var at_or_below = @slabs.iter().at_most(block.start).descending()
  at_or_below.next()?.key else panic("a small block is in a slab")
}

fn SizeClasses.lowest_slab_with_room(self, class: SmallClass) -> Int? {
  claim if result is some(lowest) { @is_open(lowest, class) }
  claim every start: Int {
    if @is_open(start, class) { result is some(lowest) and lowest <= start }
  }

  prove every start: Int {
    if @is_open(start, class) {
      start >= 0 and @with_room.value_of((class, start)) is not none
    }
  }

  var of_class = @with_room.iter().at_least((class, 0))
  (found, start) = (try of_class.next()).key
  if found == class { start } else { none }
}

// A slab of this class starts here, and isn't full.
spec fn SizeClasses.is_open(self, start: Int, class: Int) -> Bool {
  @slabs.value_of(start) is some(slab) and slab.class == class and not slab.is_full()
}
