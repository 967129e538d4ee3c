# Reviews

## 2027-01-07, of 28cb251

**No bug found.**

### What was tried
- 6,000 random traces through the built program, against a separate model written for this review.
  They had every placement, reallocs, `(nil)`, refused lines, CRLF, sizes around 2^60, odd scales,
  `--sites` and `--mark`. Every figure, message, exit code and row agreed, and so did which shade each
  pixel of the PPM or SVG has.
- Odd text: malformed numbers, control characters and markup in labels and sites, sites named like
  options or like `(1 more)`, a byte order mark, NUL padding, and lines that are cut off.
- Files: a trace through a link, a pipe or a FIFO, a picture that's a link or is the trace, a full or
  closed output, four runs into one folder at once, and the program piped into itself.
- Size: ten million lines, a million growing reallocs, 10,001 checkpoints, and 1,000 checkpoints of
  200,000 blocks. None took over 40 seconds.
- The SVGs were parsed and their maps compared, but they weren't looked at in a viewer.

### For the owner to decide
All but the fifth are gaps that README.md or NOTES.md names.

1. **A buffer from before the recording began never appears, however much it grows.** This is the
   open question in NOTES.md.

       realloc 1 2 4096
       realloc 2 2 100000
       realloc 2 3 1000000

   The process holds 1,000,000 bytes, and the table gives a top and a live total of 0. Every line is
   reported, as a "free of" an address that isn't live, and the exit code is 1. No message says that
   an allocation was dropped too. Written as frees and allocs, only the first free would be refused.
2. **A realloc that's refused for its NEW leaves a block that the process has freed.** It's the same
   question. A recorder with threads could write another thread's `free 2` a moment late:

       alloc 1 100 a
       alloc 2 16 b
       realloc 1 2 200 a
       free 2
       free 2

   The process holds nothing. Lines 3 and 5 are reported, but line 1's block stays live to the end,
   and `--sites` charges it to `a`, as it would a leak.
3. **A last line that's cut off can free a live block.** `realloc 1 (nil) 0x40` cut after the size's
   `0` frees block 1, and `free 0x10` cut to `free 0x1` frees block 1 in place of block 16. There's
   the usual warning, and the exit code is 0. Only the `end of trace` checkpoint can be wrong.
4. **A trace that's built against the tree of gaps is very slow.** With the gaps' sizes in the order
   of their starts' hashes, 60,000 lines took 5 seconds, and 450,000 were stopped after 280. A real
   recording wouldn't do that.
5. **README.md's "about 700 MB" for ten million lines holds only if most blocks are freed.** The
   example server at that length took 695 MB. Ten million allocs of 24 bytes that all stay live, as
   in a leak, took 1.8 GB, or 2.3 GB with size classes, `--sites` and `--mark`.
6. **A trace on standard input can be overwritten,** as NOTES.md says. It was lost without a word,
   but only because it had the name of one of the run's pictures, which is unlikely.

## 2027-01-07, of e5215ea

**No bug found.** The code is the same as in the review above, so this one looked elsewhere.

### What was tried
- Nine SVGs were looked at in a browser, with sides from 1 to 4096. They included an empty heap, one of
  nearly 2^60 bytes, 750,000 free runs, and marked sites with long names. Only a long label was cut
  off, as NOTES.md says. There was no Chinese font, so whether a name in wide letters fits wasn't seen.
- At all 13 sides, the key of addresses follows the map, and blocks have the legend's color for their
  age. The legend's 256 colors all differ.
- 1,500 heaps at the edges of a scale, with and without `--side` and `--bytes-per-pixel`. The scale,
  each refusal and the SVG's sizes were right.
- Options in different orders and spellings, repeated and out of range, and about 25 odd paths for `--out`.
- Every Unicode character but NUL and the line feed, in a label and a marked site. The SVGs all parsed.
- 75 runs that were stopped by a signal, none of which left a picture cut short. A SIGKILL can leave a
  hidden temporary file. Also a trace that's replaced during a run, and a folder that's removed.
- The ticket's rule that a trace with no realloc is as before, against a build of d77b242. The example
  server's output and pictures were the same, byte for byte, with 18 sets of options.
- Size: 250,000 gaps that all differ in size, a slab that's emptied 500,000 times, a million bad frees,
  500,000 sites, and a line of 50 MB. Each took under a second.

### For the owner to decide
Each of these follows from a rule in README.md, and can mislead with no warning and exit code 0.

1. **Growth after the last checkpoint is never shown or mentioned.** That's the part that matters if
   the process was killed for its memory.

       alloc 1 16
       checkpoint start
       alloc 2 1000000000

   The only row has a live total of 16. Only a trace with no checkpoint at all gets one at its end.
2. **A line that's cut inside its site swallows the next line.** It could happen if a killed process is
   restarted and appends to its trace, or if two processes write to one file.

       alloc 1 16 parse
       alloc 2 32 paralloc 3 1000000 load
       checkpoint

   The live total is 48, and the alloc of 1,000,000 bytes shows only as part of a site's name. A trace
   whose lines end in a carriage return alone is read as one alloc in the same way, though that gets
   the warning about its last line.
3. **A recorder that prints null as `0x0` now gets wrong figures from its reallocs.** README.md says to
   print `(nil)`. If that's missed, `alloc 1 16` and then `realloc 1 0x0 0` leave a live block where the
   process has none, in silence. `realloc 0x0 0x10 40` is reported, but as a bad free, and its block is
   never made, as in the first point of the review above.
