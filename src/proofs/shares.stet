// Lemmas about the counts in a share.
part of shares

proof fn counted_once(shares: [Share], at: Int, block: Block, left_over: Set<Site>) {
  require 0 <= at < shares.size
  require every other, share in shares { share.owner.has(block, left_over) == (other == at) }
  claim shares.count(share => share.owner.has(block, left_over)) == 1
}

// A block above all the others adds its new pages to its owner, and can cost another its last page.
proof fn one_more_block(
  owner: Owner,
  below: [Block],
  block: Block,
  left_over: Set<Site>,
  pages: Int,
) {
  require every each in below {
    each.span.end() <= block.span.start and each.span.end() <= pages * 4096
  }

  require 0 <= pages <= block.span.start / 4096 + 1
  require pages == 0 or any each in below { touches(each, pages - 1) }

  spec first = block.span.start / 4096
  spec end = block.span.end().ceil_div(4096)
  spec all = below + [block]
  claim owner.own_count(end, all, left_over)
    == owner.own_count(pages, below, left_over)
      + if owner.has(block, left_over) {
        end - max(first, pages)
      } else if first < pages and owner.owns(pages - 1, below, left_over) {
        -1
      } else {
        0
      }

  spec kept = min(first, pages)
  prove every page in 0..kept {
    owner.owns(page, all, left_over) == owner.owns(page, below, left_over)
  }

  prove owner.own_count(kept, all, left_over) == owner.own_count(kept, below, left_over)
  spec is_mine = owner.has(block, left_over)
  if first < pages {
    prove owner.owns(first, all, left_over) == (is_mine and owner.owns(first, below, left_over))
  } else {
    same_pages(owner, all, left_over, pages, first, false)
  }

  same_pages(owner, all, left_over, max(first, pages), end, is_mine)
}

proof fn same_pages(
  owner: Owner,
  blocks: [Block],
  left_over: Set<Site>,
  from: Int,
  to: Int,
  is_own: Bool,
) {
  require 0 <= from <= to
  require every page in from..to { owner.owns(page, blocks, left_over) == is_own }
  decreases to
  claim owner.own_count(to, blocks, left_over)
    == owner.own_count(from, blocks, left_over) + if is_own { to - from } else { 0 }

  if from < to { same_pages(owner, blocks, left_over, from, to - 1, is_own) }
}
