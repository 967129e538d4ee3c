// Ranks the sites at a checkpoint by how much of the heap they pin.
import ./heap { Snapshot }
import ./shares { Share, are_shares_of }
import ./sites { Site, Sites }

pub type RowLimit = Int where it >= 1, "must be 1 or more"

// If any sites are left over, the last row is theirs.
pub data Ranking { rows: List<Share>, left_over: Set<Site> }

pub fn of(snapshot: Snapshot, sites: Sites, limit: RowLimit) -> Ranking {
  claim are_shares_of(result.rows, snapshot, result.left_over)

  // No byte below the top is lost or counted twice, and nor is any block.
  claim result.rows.sum(row => row.pins + row.live + row.padding) == snapshot.top()
  claim result.rows.sum(row => row.blocks) == snapshot.blocks.size

  every_site = ranked(snapshot, sites, Set())
  if every_site.size <= limit { return Ranking { rows: every_site, left_over: Set() } }

  var left_over = Set<Site>()
  for share in every_site[limit..] {
    if share.owner is :site(site) { left_over.add(site) }
  }

  Ranking { rows: ranked(snapshot, sites, left_over), left_over }
}

fn ranked(snapshot: Snapshot, sites: Sites, left_over: Set<Site>) -> List<Share> {
  shares.of(snapshot, left_over).sorted_by(share => rank(share, sites))
}

// Rows go in rising order of this.
fn rank(share: Share, sites: Sites) -> (Bool, Int, Int, Str) {
  match share.owner {
    :site(site) => (false, -share.pins, -share.live, sites.name(site))
    :left_over => (true, 0, 0, "")
  }
}
