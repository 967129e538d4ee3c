// Lemmas about the counts in a share.
part of shares

proof fn counted_once(shares: [Share], at: Int, block: Block, left_over: Set<Site>) {
  require 0 <= at < shares.size
  require every other, share in shares { share.owner.has(block, left_over) == (other == at) }
  claim shares.count(share => share.owner.has(block, left_over)) == 1

  prove shares[..at].count(share => share.owner.has(block, left_over)) == 0
  prove shares[at + 1..].count(share => share.owner.has(block, left_over)) == 0
}
