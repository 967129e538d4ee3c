# Notes

## Open questions
None.

## Rules that must always hold
1. Every position on the curve has a pixel of its own, and mapping it there and back gives the same
   position.
2. Consecutive positions are adjacent pixels.
3. Live blocks never overlap, and each lies inside the heap.
4. Freeing an address that isn't live, or freeing it twice, is reported with its trace line and
   changes nothing.
5. A block's pixels are exactly the curve positions that its bytes cover, scaled by the bytes per
   pixel. No live block is left out of a picture, and a pixel with no live byte is dark.
6. Each block goes where the chosen placement says, and the printed figures are those of the heap in
   the picture.
7. An alloc is refused only if its address is live or its placement has no room for it, and it then
   changes nothing.
8. Wherever a good trace is cut, each checkpoint whose line is whole is still shown, with the same
   figures, unless a scale that was asked for would crop the heap as the cut leaves it.
9. Adding or removing the `(nil)` lines that are skipped, which are a free of null and an alloc or a
   realloc that failed, changes no figure and no picture. A `worst line` is a line's number, so it
   moves with its line.
10. At each checkpoint, every live block is counted in exactly one row of `--sites`, and the rows'
    pins, live and padding add up to exactly the top.
11. A site's marked pixels are exactly those that its live blocks cover.
12. Naming sites changes nothing in the table or in an unmarked picture.
13. A good recording gives the same table and pictures, whether its reallocs are written as one line
    or as frees and allocs.
14. A realloc is refused only if its free would be, or its alloc would be once the old block is gone.
    It's then reported with its line and changes nothing, so a live OLD keeps its block.
15. The last row and picture always show the heap as the trace leaves it.
16. A refused or skipped line adds no row, and changes no figure or picture.
17. Every checkpoint that the trace names keeps its figures, whether or not one is added at the end.

## Other rules
- A trace's addresses are the recorded process's, and only name blocks. The simulated heap chooses
  its own places.
- A `(nil)` line is checked like any other, so an alloc or a realloc still needs valid numbers, and
  its site has to be UTF-8. A realloc that failed is skipped even if its OLD isn't live.
- A refused realloc gets one message. If its free and its alloc are both bad, it's the free's, with
  the ending that no block is made.
- The lines after the last checkpoint bring about `end of trace` even if they undo each other, or
  that checkpoint has the same label. Whether there's room depends on the placement, so one placement
  can have that row where another doesn't.
- A trace is trusted. One that's built against the hash in the tree of gaps may take minutes.
- The top of the heap comes down. It's the end of the highest live block, and not a high-water mark.
- The live total is the bytes that were asked for, so padding counts as bloat. It's still part of
  its block, so it's painted, and it isn't a free run.
- Blocks start and end on multiples of 16 bytes, and have no header. A request for 0 bytes takes 16.
- First fit takes the lowest gap that's large enough, and best fit the smallest, or the lowest of
  those. A block takes its gap's low end. If no gap fits, the top rises.
- Size classes go up by 16 to 128 bytes, and then by four steps to each doubling, up to 4 KiB. A
  class has its own slabs of 16 KiB, and takes its lowest free slot. An empty slab is given back.
  Larger blocks take whole pages of 4 KiB. They and the slabs are placed by first fit.
- A free run is any whole stretch below the top with no live block in it, even if it's inside a slab
  that only one class can use. The space above the top isn't one, and is drawn darker.
- A block's age is the number of allocations since its own. Color goes by the square root of that,
  and the reddest is the greatest age at any of the run's checkpoints.
- A pixel that several blocks share takes the oldest one's color, since that's the block that has
  pinned the memory longest. With `--mark`, only the marked site's blocks count.
- A pixel that's only partly live is dimmer, by thirds, unless a site is marked.
- Sites are told apart by their exact bytes, and `--mark` doesn't trim its name. The sections show a
  control character in a site or a label as U+FFFD, as the table does, but `--mark` needs the real
  one.
- `--mark` takes the next argument as its site, even one that starts with a dash.
- A site with no live block at a checkpoint has no row there, and isn't one of the `(K more)`.
- A page that the top of the heap cuts through counts whole in `own pages`.
- An `alloc` at an address that's still live, or one that the address space of 2^60 bytes has no
  room for, is treated like a bad free: it's reported, it changes nothing, and the exit code is 1.
  With size classes, the free bytes in another class's slab aren't room.
- A line that ends in a line feed and can't be parsed stops the run before anything is printed or
  saved.
- The message about a last line with no line feed comes first, before the table and any refused
  line, so it's given even if the run then fails.
- If a last line with no line feed is cut inside its site, what's left of the name is its site. A
  failed realloc whose size is cut down to `0` reads as a free.
- With no options for the scale, the map is the smallest that holds the heap at 16 bytes per pixel,
  up to 512 by 512. The bytes per pixel are then the least power of two that fits. With only
  `--bytes-per-pixel`, the map grows as far as 4096 by 4096. A scale that would crop the heap is
  refused, with exit code 2.
- An SVG has a size of its own, so that each of the map's pixels gets at least one of the screen's.
  It's 1448 by 1136, or two or four times that for a side of 2048 or 4096. A label of more than
  about 100 characters runs off its edge, and is whole in the table. A marked site's name is
  below the map, and shrinks to fit.
- A picture replaces any earlier file of its name, unless that's the trace that the command names.
  Other files in the folder are left alone, even the pictures of an earlier and longer run.
- A run looks for an earlier one's pictures only if it has saved and printed everything, and only at
  the next name. A link there counts as a file, and a folder doesn't. If it can't look, it says so,
  and the exit code stays as it is.
- A trace on standard input has no protection from being overwritten, so
  `heapmap - < maps/first-fit-0001.svg` replaces it.
