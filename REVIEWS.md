# Reviews

## 2027-01-07, of 28cb251

**No bug found.**

### What was tried
- 6,000 random traces through the built program, against a separate model written for this review.
  They had every placement, reallocs, `(nil)`, refused lines, CRLF, sizes around 2^60, odd scales,
  `--sites` and `--mark`. Every figure, message, exit code and row agreed, and so did which shade each
  pixel of the PPM or SVG has.
- Odd text: malformed numbers, control characters and markup in labels and sites, sites named like
  options or like `(1 more)`, a byte order mark, NUL padding, and lines that are cut off.
- Files: a trace through a link, a pipe or a FIFO, a picture that's a link or is the trace, a full or
  closed output, four runs into one folder at once, and the program piped into itself.
- Size: ten million lines, a million growing reallocs, 10,001 checkpoints, and 1,000 checkpoints of
  200,000 blocks. None took over 40 seconds.
- The SVGs were parsed and their maps compared, but they weren't looked at in a viewer.

### For the owner to decide
All but the fifth are gaps that README.md or NOTES.md names.

1. **A buffer from before the recording began never appears, however much it grows.** This is the
   open question in NOTES.md.

       realloc 1 2 4096
       realloc 2 2 100000
       realloc 2 3 1000000

   The process holds 1,000,000 bytes, and the table gives a top and a live total of 0. Every line is
   reported, as a "free of" an address that isn't live, and the exit code is 1. No message says that
   an allocation was dropped too. Written as frees and allocs, only the first free would be refused.
2. **A realloc that's refused for its NEW leaves a block that the process has freed.** It's the same
   question. A recorder with threads could write another thread's `free 2` a moment late:

       alloc 1 100 a
       alloc 2 16 b
       realloc 1 2 200 a
       free 2
       free 2

   The process holds nothing. Lines 3 and 5 are reported, but line 1's block stays live to the end,
   and `--sites` charges it to `a`, as it would a leak.
3. **A last line that's cut off can free a live block.** `realloc 1 (nil) 0x40` cut after the size's
   `0` frees block 1, and `free 0x10` cut to `free 0x1` frees block 1 in place of block 16. There's
   the usual warning, and the exit code is 0. Only the `end of trace` checkpoint can be wrong.
4. **A trace that's built against the tree of gaps is very slow.** With the gaps' sizes in the order
   of their starts' hashes, 60,000 lines took 5 seconds, and 450,000 were stopped after 280. A real
   recording wouldn't do that.
5. **README.md's "about 700 MB" for ten million lines holds only if most blocks are freed.** The
   example server at that length took 695 MB. Ten million allocs of 24 bytes that all stay live, as
   in a leak, took 1.8 GB, or 2.3 GB with size classes, `--sites` and `--mark`.
6. **A trace on standard input can be overwritten,** as NOTES.md says. It was lost without a word,
   but only because it had the name of one of the run's pictures, which is unlikely.
