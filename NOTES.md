# Notes

## Open questions
- SPEC.md doesn't say whose addresses a trace holds. Here they're the recorded process's, and they
  only name blocks: the simulated heap chooses its own places.
- Does the top of the heap come down? Here it does. It's the end of the highest live block, and not
  a high-water mark.
- Is padding live? Here the live total is the bytes that were asked for, so padding counts as bloat.
  It's still part of its block, so it's painted, and it isn't a free run.
- Several blocks can share a pixel, which can have only one color. Here it takes the oldest one's,
  since that's the block that has pinned the memory longest.

## Rules that must always hold
1. Every position on the curve has a pixel of its own, and mapping it there and back gives the same
   position.
2. Consecutive positions are adjacent pixels.
3. Live blocks never overlap, and each lies inside the heap.
4. Freeing an address that isn't live, or freeing it twice, is reported with its trace line and
   changes nothing.
5. A block's pixels are exactly the curve positions that its bytes cover, scaled by the bytes per
   pixel. No live block is left out of a picture, and no free gap looks live.
6. Each block goes where the chosen placement says, and the printed figures are those of the heap in
   the picture.
