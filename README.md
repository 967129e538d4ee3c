# heapmap

Replays a trace of allocations and frees through a simulated heap. At each checkpoint it prints how
fragmented the heap is, and saves a map that lays the address space along a Hilbert curve, so that
nearby addresses stay near each other. Blocks go from blue to red as they age, and free gaps are
dark. Scattered warm specks in a dark field are old blocks that pin the heap.

## Running it

    stet build -o tmp/heapmap
    awk -f examples/server.awk | tmp/heapmap - --placement best-fit

That saves maps/best-fit-0001.svg and two more, and prints this. Its sizes are in bytes.

    best-fit, 512 by 512 pixels of 32 bytes
      #         top        live  above live     padding   free runs largest run  checkpoint
      1     1213024     1028710      184314       10122         205       45056  warmed up
      2     5646176     5213919      432257       67585         651       35552  peak traffic
      3     5270112     1624653     3645459       15043         505      101040  quiet again

`top` is the end of the highest live block, and `live` is the bytes that were asked for. The
difference, `above live`, is made of the free runs and the `padding` that rounds blocks up.

| Option | What it sets |
|-|-|
| `-p`, `--placement` | `first-fit` (the default), `best-fit` or `size-class` |
| `-o`, `--out` | The folder for the pictures, which is `maps` by default |
| `-f`, `--format` | `svg` (the default), with a legend, or `ppm`, which is the bare map |
| `--side` | Pixels across the map, a power of two up to 4096 |
| `--bytes-per-pixel` | How many bytes each pixel stands for |
| `--sites N` | Lists the N allocation sites that pin the most, at each checkpoint |
| `--mark SITE` | Colors only that site's blocks in the pictures, and makes the rest gray |

All of a run's pictures share one scale, which is chosen to fit. To compare two runs, give both the
same `--side` and `--bytes-per-pixel`. That lines up their addresses, but not their colors: red is
each run's own greatest age, which the SVG's legend gives.

A run removes no pictures. If an earlier and longer one left a file with the name that this run's
next picture would have had, standard error says so, and the exit code stays as it is:

    heapmap: maps/first-fit-0002.svg and any after it are not from this run

## Finding the site that pins the heap

The example ends with 1.6 MB live under a top of 5.3 MB. To see which code is to blame:

1. Have your recorder name each alloc's site, such as its calling function. The example does.
2. Ask for the sites that pin the most. After the table, each checkpoint gets a section like this.

       awk -f examples/server.awk > tmp/server.trace
       tmp/heapmap tmp/server.trace --placement best-fit --sites 2

       sites at checkpoint 3: quiet again
              pins   own pages        live     padding      blocks  worst line  site
           3561648      983040      953241        8743        1173       94312  cache_put
             68768           0      113524        6300         822      168577  parse_header
                 0      380928      557888           0         112           1  (2 more)

   Nearly all of the free bytes lie directly below blocks from `cache_put`.
3. Mark that site, and open maps/best-fit-0003.svg. The specks in the dark field keep their colors,
   so they're its own.

       tmp/heapmap tmp/server.trace --placement best-fit --mark cache_put

4. Look up its worst line, to see what the process was doing then.

       sed -n 94312p tmp/server.trace

Only the blocks that are live at the checkpoint count.

| Column | What it is |
|-|-|
| `pins` | The bytes of the free runs directly below the site's blocks. Each run is charged to the one block that starts where it ends |
| `own pages` | The bytes of the 4,096-byte pages that this site touches and no other does, padding included. Freeing the site would let the system take those back |
| `live`, `padding`, `blocks` | Its share of the table's figures, and its count of blocks |
| `worst line` | The line that allocated its block with the longest free run directly below, or the lowest such block |

Rows go by most pins, then most live, then the bytes of the site's name. If K sites are left over, a
last row, `(K more)`, is worked out as if they were one site. The rows' pins, live and padding add up
to the top.

With `--mark`, a pixel that has any byte of the site's blocks takes the age color of the oldest of
those, and is never dimmed. Every other live pixel is gray. The scale, the range of ages, the file
names and what's printed stay the same, so use `--out` to keep the unmarked pictures too. If no
checkpoint has a live block from the site, the run says so and exits with 2, before it prints or
saves anything.

## The trace

    # Comments and blank lines are skipped.
    alloc 0x7f00a0 100 read_request
    alloc 0x7f0110 24 Cache::put(Key const&)
    alloc 0x7f0130 8
    realloc 0x7f0130 0x7f0150 64 Buffer::grow(int)
    free 0x7f00a0
    checkpoint after the first request

Numbers are decimal, or hex after `0x`. An address is the one that your process got, and only names
its block. A checkpoint's label is optional.

The last row and picture always show the heap as the trace leaves it. If any line after the last
checkpoint allocated or freed a block, or the trace has no checkpoint, the run goes just as if the
trace ended with `checkpoint end of trace`. That checkpoint counts like any other, so a scale that
would crop it is refused, even if the trace was cut off. Comments, skipped lines and refused lines
never bring it about.

An alloc's site is optional too. Like a label, it's the rest of the line, trimmed, and has to be
UTF-8. An alloc without one has the site `(none)`, just as if that were written.

`(nil)`, spelled just so, is no address at all, and is what glibc's `%p` prints for null.
`free (nil)` is skipped in silence, and so is `alloc (nil) SIZE [SITE]`, an allocation that failed.
They age no block, and still count in line numbers. `0` and `0x0` are ordinary addresses, so if you
write a recorder, print null as `(nil)`, or leave those lines out.

`realloc OLD NEW SIZE [SITE]` has the address that your process passed in, and the one that it got
back, which may be the same. It frees OLD's block, and then allocates SIZE bytes under the name NEW.
The new block goes wherever an alloc's would, so it may move even if NEW is OLD. It counts as one
allocation, starts at age 0, and has the realloc's site and line. If NEW differs, a later free of OLD
is a double free. Null pointers go as in glibc:

| Line | What it is |
|-|-|
| `realloc (nil) NEW SIZE` | An alloc |
| `realloc OLD (nil) 0` | A free of OLD |
| Any other whose NEW is `(nil)` | A call that failed, which is skipped in silence |

A free of an address that isn't live is reported with its line, and changes nothing. So is a realloc
whose OLD isn't live, whose NEW is another live block's, or whose SIZE has no room: it neither frees
nor allocates. The run goes on, and exits with 1. It exits with 2 for a bad option or a trace that it
can't read, and with 3 if it can't write its output.

A refused realloc's message ends with what became of its other half. If OLD isn't live, the new block
is lost. Otherwise the old one stays live, and can look like a leak. A realloc with a `(nil)` is just
an alloc or a free, and gets no such ending.

    heapmap: line 1: free of 0x1, which isn't live, so the realloc of size 4096 makes no block at 0x2
    heapmap: line 3: alloc at 0x2, which is still live, so the realloc leaves 0x1 live

That costs a recording that starts late. A buffer from before it began is in no figure or picture,
however much it grows, since each realloc of it is refused in turn. To avoid that, have your recorder
write a realloc as a free and an alloc. Then only the first free is refused, and the buffer is shown
from there on.

A process that's killed can leave its trace cut off, and nothing can tell whether the last line is
whole. So if a trace isn't empty and its last byte isn't a line feed, there's one rule:

- If the last line can be parsed, even as a comment or a blank, it's read as usual. Standard error
  gets `heapmap: line N: no newline at the end, so it may be cut off`, which doesn't change the exit
  code.
- If it can't be parsed, it's skipped. Standard error gets `heapmap: line N: cut off, and skipped`.
  The run goes on as if the line weren't there, and exits with 1.

A line that can't be parsed and does end in a line feed stops the run, with exit code 2.

A trace is one run of one process, and must never be appended to or shared. Otherwise one line can
swallow another, as when a restarted process appends to its cut-off trace:

    alloc 2 32 paralloc 3 1000000 load

Nothing can tell that from a real name. It's read as one alloc of 32 bytes, with no warning, and the
million bytes are only part of its site.

The trace is held in memory, and so is a record of each live block. Ten million lines of the example
server, which frees most of its blocks, take 20 to 50 seconds and about 700 MB. Ten million allocs of
24 bytes that all stay live, as in a leak, take 1.8 GB, or 2.3 GB with size classes, `--sites` and
`--mark`. Each site's name is kept only once, so naming them adds next to nothing. A realloc costs
about as much as the free and the alloc that it stands for.

## What's proved

**The curve**
- At every picture size, mapping a position to its pixel and back gives the same position, and the
  same goes for each pixel. Consecutive positions are adjacent pixels. The table-driven mapping, of
  two levels a step, equals the plain one.

**The heap**
- Live blocks never overlap, and each lies between address 0 and the top of the heap.
- First fit takes the lowest place that's free, and best fit the smallest gap that's large enough.
  Size classes take the lowest free slot of the class, or else the first pages that fit. A class holds
  its request with little waste. That the classes are the ones in NOTES.md is only tested.
- An alloc is refused just when its address is live or its placement has no room for it. With any
  placement, a free stretch that's 48 KiB longer than the request is room enough.
- A free is refused just when its address isn't live, which includes a second free. Any other free
  removes its own block and no other.
- A realloc leaves the heap just as a free of OLD and then an alloc of NEW would, and is refused just
  when either of those would be. It counts as one allocation, and touches no other block.
- A refused alloc, free or realloc changes nothing.
- None of the three can crash, short of running out of memory or stack, or a count passing 2^48. The
  replay is quick, and its stack small, as long as the tree of gaps stays shallow. That's only
  tested, and a trace that's built to deepen the tree can take minutes.

**A checkpoint**
- It has the block of every live address, and no other block.
- The top, the live total, the padding, the number of free runs and the largest one are right for
  those blocks.
- With no site marked, a pixel is lit just when a live block has a byte at its curve position. Its
  shade shows the age of its oldest block, and how full it is, padding included. Any other pixel is
  shown as a gap if it starts below the top, and otherwise as above the top.
- The run's scale holds the heap of every checkpoint, and its greatest age is that of the oldest
  block at any of them. So no block is cropped, and working out a picture's shades can't crash. That
  the scale is no larger than it needs to be is only tested.

**The end of the trace**
- In a run that finishes, the last row is made and the last picture is drawn from the heap as the
  trace leaves it. The scale holds that heap too. That `end of trace` is added only when it's called
  for is only tested.

**Sites**
- Every live block is counted in exactly one row, and the rows' pins, live and padding add up to the
  top. Each row's figures are right for its blocks, and so are its own pages and its worst line.
  That goes for `(K more)` too. The order of the rows, and which sites are left over, are only tested.
- A pixel is marked just when one of the site's live blocks has a byte at its curve position. It then
  has the age of the oldest of those, and isn't dimmed. Any other live pixel is gray, and gaps are as
  without the mark. Working out those shades can't crash.
- A run with `--mark` gets as far as drawing only if some checkpoint has a live block from the site.
- A block keeps the site and the line of the alloc or realloc that made it.

**A trace that's cut off**
- A last line with no line feed never gets the trace refused, and costs none of the lines before it.
  If it's skipped, it adds nothing. Noticing that the line feed is missing, and choosing whether to
  read the line or skip it, are only tested, by cutting a trace at every byte.

**Only tested**
- Reading the options and the trace, including what `(nil)` means, and passing each line to the heap.
- Matching a site to its name, for a row or for `--mark`.
- The messages, their line numbers and the exit codes.
- Printing the figures, and working out `above live` from the top and the live total.
- The color of each shade, and writing SVG and PPM.

Random traces are run through the command, and its figures, messages, sections and PPMs, marked or
not, are compared with a model that goes a byte at a time. Most go on past their last checkpoint, and
such runs are also compared with ones that have `checkpoint end of trace` written out. Placement is
compared with a slow model too, on every class of slab and on full slabs. That skipped `(nil)` lines
change nothing is tested by adding them to random traces, and that naming sites changes nothing by
taking the names out.
Random good recordings are written with reallocs and with frees and allocs, and their output and
pictures are compared. The warning about an earlier run's pictures is tested by running several
series into one folder.

**Checked as it runs:** the heap also checks each new block against its neighbors. That check is
proved never to fail. Each path in an SVG is checked to be short enough for other tools to read.
