// Shares out a checkpoint's heap among the sites that allocated it.
part proofs/shares

import ./figures { gap_below }
import ./heap { Block, Snapshot }
import ./sites { Site }
import ./span { Offset, page_size }

// Whom a block is counted for. The sites that are left over count as one.
pub type Owner = site(Site) | left_over

// `pins` is the bytes of the free runs that lie directly below the owner's blocks. `longest_run` is
// the longest of those, and `worst_line` allocated the lowest block that has one so long.
pub data Share {
  owner: Owner,
  pins: Int = 0,
  live: Int = 0,
  padding: Int = 0,
  blocks: Int = 0,
  longest_run: Int = 0,
  worst_line: Int,
}

fn owner_of(block: Block, left_over: Set<Site>) -> Owner {
  if left_over.has(block.origin.site) { :left_over } else { :site(block.origin.site) }
}

pub spec fn Owner.has(self, block: Block, left_over: Set<Site>) -> Bool {
  match self {
    :site(site) => block.origin.site == site and not left_over.has(site)
    :left_over => left_over.has(block.origin.site)
  }
}

// The free runs directly below the owner's blocks, among the first `count` of the heap's.
spec fn Owner.pins(self, blocks: [Block], left_over: Set<Site>, count: Int) -> Int {
  require 0 <= count <= blocks.size

  range_list(0, count)
    .sum(at => if @has(blocks[at], left_over) { gap_below(blocks, at) } else { 0 })
}

// Its totals are those of its owner's blocks, among the first `count` of the heap's.
pub spec fn Share.has_totals_of(self, blocks: [Block], left_over: Set<Site>, count: Int) -> Bool {
  require 0 <= count <= blocks.size

  done = blocks[..count]
  @blocks == done.count(block => @owner.has(block, left_over))
    and @live == done.sum(block => if @owner.has(block, left_over) { block.asked } else { 0 })
    and @padding == done.sum(block => if @owner.has(block, left_over) {
      block.span.size - block.asked
    } else {
      0
    })
    and @pins == @owner.pins(blocks, left_over, count)
}

// Its worst line is that of the lowest of those blocks that have the longest free run below them.
pub spec fn Share.has_worst_of(self, blocks: [Block], left_over: Set<Site>, count: Int) -> Bool {
  require 0 <= count <= blocks.size

  any worst in 0..count {
    @owner.has(blocks[worst], left_over)
      and @worst_line == blocks[worst].origin.line
      and @longest_run == gap_below(blocks, worst)
      and every other in 0..count {
        if @owner.has(blocks[other], left_over) {
          gap_below(blocks, other) < @longest_run
            or (gap_below(blocks, other) == @longest_run and worst <= other)
        }
      }
  }
}

// Each block is in just one of the shares, and each share has the figures of its blocks.
pub spec fn are_shares_of(shares: [Share], snapshot: Snapshot, left_over: Set<Site>) -> Bool {
  blocks = snapshot.blocks
  (every block in blocks {
    shares.count(share => share.owner.has(block, left_over)) == 1
  })
    and every share in shares {
      share.has_totals_of(blocks, left_over, blocks.size)
        and share.has_worst_of(blocks, left_over, blocks.size)
    }
}

// Returns a share for each owner that has a live block.
pub fn of(snapshot: Snapshot, left_over: Set<Site>) -> List<Share> {
  spec blocks = snapshot.blocks
  claim are_shares_of(result, snapshot, left_over)

  // No byte below the top is lost or counted twice, and nor is any block.
  claim result.sum(share => share.pins + share.live + share.padding) == snapshot.top()
  claim result.sum(share => share.blocks) == blocks.size

  var shares = Map<Owner, Share>(), end: Offset = 0
  for at, block in snapshot.blocks {
    invariant end == if at == 0 { 0 } else { blocks[at - 1].span.end() }
    invariant shares.values().sum(share => share.pins + share.live + share.padding) == end
    invariant shares.values().sum(share => share.blocks) == at
    invariant every each in blocks[..at] { shares.has(owner_of(each, left_over)) }
    invariant every absent: Owner {
      shares.has(absent)
        or Share { owner: absent, worst_line: 0 }.has_totals_of(blocks, left_over, at)
    }

    invariant every key, each in shares { each.owner == key }
    invariant every _, each in shares { each.has_totals_of(blocks, left_over, at) }
    invariant every _, each in shares { each.has_worst_of(blocks, left_over, at) }

    owner = owner_of(block, left_over)
    run = block.span.start - end
    edit share = shares.get_or_insert(owner, Share { owner, worst_line: block.origin.line })
    share.pins += run
    share.live += block.asked
    share.padding += block.span.size - block.asked
    share.blocks += 1
    if run > share.longest_run {
      share.longest_run = run
      share.worst_line = block.origin.line
    }

    end = block.span.end()
  }

  prove every block in blocks {
    shares.values().count(share => share.owner.has(block, left_over)) == 1
  } by {
    counted_once(
      shares.values(),
      shares.position(owner_of(block, left_over)) else 0,
      block,
      left_over,
    )
  }

  shares.values()
}

// The claims spell out the size of a page as README.md gives it, so that they check `page_size`
// too.
spec fn touches(block: Block, page: Int) -> Bool {
  block.span.start < (page + 1) * 4096 and page * 4096 < block.span.end()
}

spec fn Owner.owns(self, page: Int, blocks: [Block], left_over: Set<Site>) -> Bool {
  (any block in blocks { touches(block, page) }) and every block in blocks {
    if touches(block, page) { @has(block, left_over) }
  }
}

// How many of the first `pages` pages the owner touches and no other does.
spec fn Owner.own_count(self, pages: Int, blocks: [Block], left_over: Set<Site>) -> Int {
  range_list(0, pages).count(page => @owns(page, blocks, left_over))
}

// The bytes of the pages that each owner touches and no other does. One block can have 2^48 pages,
// so they aren't visited one by one.
pub fn own_pages(snapshot: Snapshot, left_over: Set<Site>) -> Map<Owner, Int> {
  spec blocks = snapshot.blocks
  claim every block in blocks { result.has(owner_of(block, left_over)) }
  claim every owner: Owner {
    (result.get(owner) else 0)
      == 4096 * owner.own_count(snapshot.top().ceil_div(4096), blocks, left_over)
  }

  var bytes = Map<Owner, Int>()

  // The blocks so far reach into this many pages, and only the last of those can get another owner.
  var pages = 0, last_pages_owner: Owner? = none
  for at, block in snapshot.blocks {
    invariant pages == if at == 0 { 0 } else { blocks[at - 1].span.end().ceil_div(4096) }
    invariant every each in blocks[..at] { bytes.has(owner_of(each, left_over)) }
    invariant every each: Owner {
      (last_pages_owner == each) == each.owns(pages - 1, blocks[..at], left_over)
    }

    invariant every each: Owner {
      (bytes.get(each) else 0) == 4096 * each.own_count(pages, blocks[..at], left_over)
    }

    owner = owner_of(block, left_over)
    (first, end) = (block.span.start / page_size, block.span.end().ceil_div(page_size))
    prove every each: Owner {
      each.own_count(end, blocks[..at + 1], left_over)
        == each.own_count(pages, blocks[..at], left_over)
          + if each == owner {
            end - max(first, pages)
          } else if first < pages and last_pages_owner == each {
            -1
          } else {
            0
          }
    } by {
      prove blocks[..at + 1] == blocks[..at] + [block]
      one_more_block(each, blocks[..at], block, left_over, pages)
    }

    if first < pages and last_pages_owner is some(other) and other != owner {
      bytes[other] -= page_size
      last_pages_owner = none
    }

    bytes.get_or_insert(owner, 0) += (end - max(first, pages)) * page_size
    if end > pages { last_pages_owner = owner }
    pages = end
  }

  bytes
}
