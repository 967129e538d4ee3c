# Notes

## Open questions
None.

## Rules that must always hold
1. Every position on the curve has a pixel of its own, and mapping it there and back gives the same
   position. Consecutive positions are adjacent pixels.
2. Live blocks never overlap, and each lies inside the heap, where the chosen placement says.
3. A free is refused just when its address isn't live, as after an earlier free. An alloc is refused
   just when its address is live or its placement has no room for it. A realloc is refused just when
   its free would be, or its alloc would be once the old block is gone. A refused line is reported
   with its number and changes nothing: no block, no figure, no picture and no row.
4. A block's pixels are exactly the curve positions that its bytes cover, scaled by the bytes per
   pixel, and a site's marked pixels are exactly those of its live blocks. No live block is left out
   of a picture, and a pixel with no live byte is dark.
5. A checkpoint's figures and picture are both of the heap at that point in the trace, and the last
   row and picture are of the heap as the trace leaves it.
6. At each checkpoint, every live block is counted in exactly one row of `--sites`, and the rows'
   pins, live and padding add up to exactly the top.
7. Wherever a good trace is cut, each checkpoint whose line is whole is still shown, with the same
   figures, unless a scale that was asked for would crop the heap as the cut leaves it.
8. How a recording is written changes neither the table nor an unmarked picture. That goes for
   naming its sites, for writing a good recording's reallocs as frees and allocs, and for lines that
   are skipped. Those change no marked picture either, and no figure of `--sites` but a
   `worst line`, which is a line's number.

## Other rules
### The trace
- A `(nil)` line is checked like any other, so an alloc or a realloc still needs valid numbers, and
  its site has to be UTF-8. A realloc that failed is skipped even if its OLD isn't live.
- A refused realloc gets one message. If its free and its alloc are both bad, it's the free's, with
  the ending that no block is made.
- The lines after the last checkpoint bring about `end of trace` even if they undo each other, or
  that checkpoint has the same label. Whether there's room depends on the placement, so one
  placement can have that row where another doesn't.
- The message about a last line with no line feed comes first, before the table and any refused
  line, so it's given even if the run then fails.
- If a last line with no line feed is cut inside its site, what's left of the name is its site. A
  failed realloc whose size is cut down to `0` reads as a free.

### The heap
- The address space is 2^60 bytes. Blocks start and end on multiples of 16 bytes, and have no
  header. A request for 0 bytes takes 16.
- If several gaps are the smallest that's large enough, best fit takes the lowest. With first fit or
  best fit, a block takes its gap's low end, and if no gap fits, the top rises.
- Size classes go up by 16 to 128 bytes, and then by four steps to each doubling, up to 4 KiB. A
  class has its own slabs of 16 KiB, whose free bytes aren't room for any other. An empty slab is
  given back. Larger blocks take whole pages of 4 KiB. They and the slabs are placed by first fit.
- A free run is any whole stretch below the top with no live block in it, even if it's inside a slab
  that only one class can use. A block's padding isn't one, and nor is the space above the top.

### Sites
- Sites are told apart by their exact bytes, and `--mark` doesn't trim its name. The table and the
  sections show a control character in a site or a label as U+FFFD, but `--mark` needs the real one.
- `--mark` takes the next argument as its site, even one that starts with a dash.
- A site with no live block at a checkpoint has no row there, and isn't one of the `(K more)`.
- A page that the top of the heap cuts through counts whole in `own pages`.

### The pictures
- A block's age is the number of allocations since its own, and color goes by the square root of
  that.
- A pixel that's only partly live is dimmer, by thirds, unless a site is marked. The space above the
  top is darker than a gap.
- With no options for the scale, the map is the smallest that holds the heap at 16 bytes per pixel,
  up to 512 by 512. The bytes per pixel are then the least power of two that fits. With only
  `--bytes-per-pixel`, the map grows as far as 4096 by 4096. A scale that would crop the heap is
  refused, with exit code 2.
- An SVG has a size of its own, so that each of the map's pixels gets at least one of the screen's.
  It's 1448 by 1136, or two or four times that for a side of 2048 or 4096. A label of more than
  about 100 characters runs off its edge, and is whole in the table. A marked site's name is
  below the map, and shrinks to fit.

### Files
- A picture replaces any earlier file of its name, unless that's the trace that the command names.
  A trace on standard input has no such protection, so `heapmap - < maps/first-fit-0001.svg`
  replaces it. Other files in the folder are left alone.
- A run looks for an earlier one's pictures only if it has saved and printed everything, and only at
  the next name. A link there counts as a file, and a folder doesn't. If it can't look, it says so,
  and the exit code stays as it is.
