// Shares out a checkpoint's heap among the sites that allocated it.
import ./heap { Block, Offset, Snapshot }
import ./sites { Site }

// Whom a block is counted for. The sites that are left over count as one.
pub type Owner = site(Site) | left_over

// `pins` is the bytes of the free runs that lie directly below the owner's blocks. `longest_run` is
// the longest of those, and `worst_line` allocated the lowest block that has one so long.
pub data Share {
  owner: Owner,
  pins: Int = 0,
  live: Int = 0,
  padding: Int = 0,
  blocks: Int = 0,
  longest_run: Int = 0,
  worst_line: Int,
}

pub fn owner_of(block: Block, left_over: Set<Site>) -> Owner {
  if left_over.has(block.origin.site) { :left_over } else { :site(block.origin.site) }
}

// Returns a share for each owner that has a live block.
pub fn of(snapshot: Snapshot, left_over: Set<Site>) -> List<Share> {
  var shares = Map<Owner, Share>(), end: Offset = 0
  for block in snapshot.blocks {
    owner = owner_of(block, left_over)
    run = block.start - end
    edit share = shares.get_or_insert(owner, Share { owner, worst_line: block.origin.line })
    share.pins += run
    share.live += block.asked
    share.padding += block.size - block.asked
    share.blocks += 1
    if run > share.longest_run {
      share.longest_run = run
      share.worst_line = block.origin.line
    }

    end = block.end()
  }

  shares.values()
}

const page_size = 4096

// The bytes of the pages that each owner touches and no other does. One block can have 2^48 pages,
// so they aren't visited one by one.
pub fn own_pages(snapshot: Snapshot, left_over: Set<Site>) -> Map<Owner, Int> {
  var bytes = Map<Owner, Int>()

  // The blocks so far reach into this many pages, and only the last of those can get another owner.
  var pages = 0, last_pages_owner: Owner? = none
  for block in snapshot.blocks {
    owner = owner_of(block, left_over)
    (first, end) = (block.start / page_size, block.end().ceil_div(page_size))
    if first < pages and last_pages_owner is some(other) and other != owner {
      bytes[other] -= page_size
      last_pages_owner = none
    }

    bytes.get_or_insert(owner, 0) += (end - max(first, pages)) * page_size
    if end > pages { last_pages_owner = owner }
    pages = end
  }

  bytes
}
