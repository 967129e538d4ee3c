# heapmap

heapmap helps you find out why a long-running process holds far more memory than it uses. You record
a trace of its allocations and frees, and heapmap replays that through a simulated heap. At each
checkpoint in the trace, it prints how fragmented the heap is, and saves a map of it.

The map lays the address space along a Hilbert curve, so that nearby addresses stay near each other.
Blocks go from blue to red as they age, and free gaps are dark. Scattered warm specks in a dark
field are old blocks that pin the heap.

## Running it

These commands build the program, write the trace of a made-up server, and replay it.

    stet build -o tmp/heapmap
    awk -f examples/server.awk > tmp/server.trace
    tmp/heapmap tmp/server.trace --placement best-fit

The last one saves maps/best-fit-0001.svg and two more pictures, and prints this table.

    best-fit, 512 by 512 pixels of 32 bytes
      #         top        live  above live     padding   free runs largest run  checkpoint
      1     1213024     1028710      184314       10122         205       45056  warmed up
      2     5646176     5213919      432257       67585         651       35552  peak traffic
      3     5270112     1624653     3645459       15043         505      101040  quiet again

The sizes are in bytes. `top` is the end of the highest live block, and `live` is the bytes that
were asked for. The difference, `above live`, is made of the free runs and the `padding` that rounds
blocks up.

To read the trace from standard input, give `-` as its name. These are the options.

| Option | What it sets |
|-|-|
| `-p`, `--placement` | `first-fit` (the default), `best-fit` or `size-class` |
| `-o`, `--out` | The folder for the pictures, which is `maps` by default |
| `-f`, `--format` | `svg` (the default), with a legend, or `ppm`, which is the bare map |
| `--side` | Pixels across the map, a power of two up to 4096 |
| `--bytes-per-pixel` | How many bytes each pixel stands for |
| `--sites N` | Lists the N allocation sites that pin the most, at each checkpoint |
| `--mark SITE` | Colors only that site's blocks in the pictures, and makes the rest gray |

All of a run's pictures share one scale, which is chosen to fit. To compare two runs, give both the
same `--side` and `--bytes-per-pixel`. That lines up their addresses, but not their colors: red is
each run's own greatest age, which the SVG's legend gives.

A run removes no pictures. If an earlier and longer one left a file with the name that this run's
next picture would have had, standard error says so, and the exit code stays as it is.

| Exit code | What it means |
|-|-|
| 0 | The run finished |
| 1 | The run finished, but it refused a line, or skipped one that was cut off |
| 2 | An option is bad or doesn't suit the trace, the trace can't be read, or a picture would overwrite it |
| 3 | The output can't be written |

## Finding the site that pins the heap

The example ends with 1.6 MB live under a top of 5.3 MB. Its trace names the site of each
allocation, which is the function that made it, so you can see which code is to blame.

1. Ask for the sites that pin the most.

       tmp/heapmap tmp/server.trace --placement best-fit --sites 2

   After the table, each checkpoint gets a section. The last one shows that nearly all of the free
   bytes lie directly below blocks from `cache_put`.

       sites at checkpoint 3: quiet again
              pins   own pages        live     padding      blocks  worst line  site
           3561648      983040      953241        8743        1173       94312  cache_put
             68768           0      113524        6300         822      168577  parse_header
                 0      380928      557888           0         112           1  (2 more)

2. Mark that site, and open maps/best-fit-0003.svg. The specks in the dark field keep their colors,
   so they're its own.

       tmp/heapmap tmp/server.trace --placement best-fit --mark cache_put

3. Look up its worst line, to see what the process was doing then.

       sed -n 94312p tmp/server.trace

A section counts only the blocks that are live at its checkpoint.

| Column | What it is |
|-|-|
| `pins` | The bytes of the free runs directly below the site's blocks. Each run is charged to the one block that starts where it ends |
| `own pages` | The bytes of the 4,096-byte pages that this site touches and no other does, padding included. Freeing the site would let the system take those back |
| `live`, `padding`, `blocks` | Its share of the table's figures, and its count of blocks |
| `worst line` | The line that allocated its block with the longest free run directly below, or the lowest such block |

Rows go by most pins, then most live, then the bytes of the site's name. If K sites are left over, a
last row, `(K more)`, is worked out as if they were one site.

With `--mark`, a pixel that has any byte of the site's blocks takes the age color of the oldest of
those, and is never dimmed. Every other live pixel is gray. The scale, the range of ages, the file
names and what's printed stay the same, so use `--out` to keep the unmarked pictures too. If no
checkpoint has a live block from the site, the run says so and exits with 2, before it prints or
saves anything.

## Writing a trace

A trace is a text file with four kinds of line.

    # Comments and blank lines are skipped.
    alloc 0x7f00a0 100 read_request
    alloc 0x7f0110 24 Cache::put(Key const&)
    alloc 0x7f0130 8
    realloc 0x7f0130 0x7f0150 64 Buffer::grow(int)
    free 0x7f00a0
    checkpoint after the first request

| Line | What it does |
|-|-|
| `alloc ADDRESS SIZE [SITE]` | It allocates SIZE bytes under the name ADDRESS |
| `free ADDRESS` | It frees the block with that name |
| `realloc OLD NEW SIZE [SITE]` | It frees OLD's block, and then allocates SIZE bytes under the name NEW |
| `checkpoint [LABEL]` | It prints a row and saves a picture |

Numbers are decimal, or hex after `0x`. An address is the one that your process got, and only names
its block, since the simulated heap chooses its own places. A site or a label is the rest of the
line, trimmed, and has to be UTF-8. Leaving a site out is the same as writing `(none)`.

A realloc's OLD is the address that your process passed in, and NEW is the one that it got back. The
new block goes wherever an alloc's would, so it may move even if NEW is OLD. It counts as one
allocation, starts at age 0, and has the realloc's site and line.

The last row and picture always show the heap as the trace leaves it. If any line after the last
checkpoint allocated or freed a block, or the trace has no checkpoint, the run goes just as if the
trace ended with `checkpoint end of trace`.

## Limits

**Print a null pointer as `(nil)`,** as glibc's `%p` does, or leave those lines out. `0` and `0x0`
are ordinary addresses.

**A trace is one run of one process,** and must never be appended to or shared. Otherwise one line
can swallow another, as when a restarted process appends to its cut-off trace. The line
`alloc 2 32 paralloc 3 1000000 load` is read as one alloc of 32 bytes, with no warning, since
nothing can tell the rest from a real site.

**A recording that starts late can miss a growing buffer.** A buffer from before it began is in no
figure or picture, however much it grows, since each realloc of it is refused in turn. To avoid
that, have your recorder write a realloc as a free and an alloc. Then only the first free is
refused, and the buffer is shown from there on.

**A leak takes more memory to replay.** The trace is held in memory, and so is a record of each live
block. Ten million lines of the example server, which frees most of its blocks, take 20 to 50
seconds and about 700 MB. Ten million allocs of 24 bytes that all stay live take 1.8 GB, or 2.3 GB
with size classes, `--sites` and `--mark`. Naming sites adds next to nothing, and a realloc costs
about as much as a free and an alloc.

**A trace is trusted.** One that's built to deepen the heap's tree of gaps can take minutes.

## Unusual lines

### Null pointers
`(nil)`, spelled just so, is no address at all, and works as null does in glibc. A line that's
skipped gets no message and ages no block, but still counts in line numbers.

| Line | What becomes of it |
|-|-|
| `free (nil)` | It's skipped |
| `alloc (nil) SIZE` | It's an allocation that failed, and is skipped |
| `realloc (nil) NEW SIZE` | It's an alloc |
| `realloc OLD (nil) 0` | It's a free of OLD |
| Any other realloc whose NEW is `(nil)` | It's a call that failed, and is skipped |

### Refused lines
A free is refused if its address isn't live, as after an earlier free, or a realloc that gave the
block another address. An alloc is refused if its address is still live, or there's no room for it.
A refused line is reported with its number and changes nothing. The run goes on, and exits with 1.

A realloc is refused whole if either half would be, so its message ends with what became of the
other half. If OLD isn't live, the new block is lost. Otherwise the old one stays live, and can look
like a leak. A realloc with a `(nil)` is just an alloc or a free, and gets no such ending.

    heapmap: line 1: free of 0x1, which isn't live, so the realloc of size 4096 makes no block at 0x2
    heapmap: line 3: alloc at 0x2, which is still live, so the realloc leaves 0x1 live

### Lines that can't be parsed, or are cut off
A line that can't be parsed stops the run with exit code 2, before anything is printed or saved.

The exception is a last line with no line feed, since a process that's killed can leave its trace
cut off. If that line can't be parsed, it's skipped, and the run goes on and exits with 1. If it
can, even as a comment or a blank, it's read as usual, and the exit code doesn't change. Standard
error says which of the two happened.

    heapmap: line 9: cut off, and skipped
    heapmap: line 9: no newline at the end, so it may be cut off

## What's proved

**The curve**
- At every picture size, mapping a position to its pixel and back gives the same position, and the
  same goes for each pixel. Consecutive positions are adjacent pixels. The table-driven mapping, of
  two levels a step, equals the plain one.

**The heap**
- Live blocks never overlap, and each lies between address 0 and the top of the heap.
- First fit takes the lowest place that's free, and best fit the smallest gap that's large enough.
  Size classes take the lowest free slot of the class, or else the first pages that fit. A class
  holds its request with little waste.
- An alloc is refused just when its address is live or its placement has no room for it. With any
  placement, a free stretch that's 48 KiB longer than the request is room enough.
- A free is refused just when its address isn't live, which includes a second free. Any other free
  removes its own block and no other.
- A realloc leaves the heap just as a free of OLD and then an alloc of NEW would, and is refused
  just when either of those would be. It counts as one allocation, and touches no other block.
- A refused alloc, free or realloc changes nothing.
- None of the three can crash, short of running out of memory or stack, or a count passing 2^48.

**A checkpoint**
- It has the block of every live address, and no other block.
- The top, the live total, the padding, the number of free runs and the largest one are right for
  those blocks.
- With no site marked, a pixel is lit just when a live block has a byte at its curve position. Its
  shade shows the age of its oldest block, and how full it is, padding included. Any other pixel is
  shown as a gap if it starts below the top, and otherwise as above the top.
- The run's scale holds the heap of every checkpoint, and its greatest age is that of the oldest
  block at any of them. So no block is cropped, and working out a picture's shades can't crash.

**Sites**
- Every live block is counted in exactly one row, and the rows' pins, live and padding add up to the
  top. Each row's figures are right for its blocks, and so are its own pages and its worst line.
  That goes for `(K more)` too.
- A pixel is marked just when one of the site's live blocks has a byte at its curve position. It
  then has the age of the oldest of those, and isn't dimmed. Any other live pixel is gray, and gaps
  are as without the mark. Working out those shades can't crash.
- A run with `--mark` gets as far as drawing only if some checkpoint has a live block from the site.
- A block keeps the site and the line of the alloc or realloc that made it.

**The end of the trace**
- In a run that finishes, the last row is made and the last picture is drawn from the heap as the
  trace leaves it. The scale holds that heap too.
- A last line with no line feed never gets the trace refused, and costs none of the lines before it.
  If it's skipped, it adds nothing.

Two things are checked as the program runs. The heap checks each new block against its neighbors,
though that's proved never to fail. Each path in an SVG is checked to be short enough for other
tools to read.

## What's only tested

- The options and the trace are read correctly, including what `(nil)` means, and each line is
  passed to the heap.
- A missing line feed is noticed, and the last line is then read or skipped as it should be.
- The size classes are the ones in NOTES.md.
- The tree of gaps stays shallow, which keeps the replay quick and its stack small.
- `end of trace` is added only when it's called for.
- The scale is no larger than it needs to be.
- A site is matched to its name, for a row or for `--mark`. The rows are in order, and the right
  sites are left over.
- The messages, their line numbers and the exit codes are right, and so is the warning about an
  earlier run's pictures.
- The figures are printed correctly, and `above live` is the top less the live total.
- Each shade has the right color, and the SVG and the PPM are written correctly.

The tests in src/end_to_end/ run the whole command, with a file for each subject. They compare its
figures, messages, sections and PPMs on random traces with a model that goes a byte at a time. They
also check that it makes no difference to add skipped lines, take out the sites' names, write
reallocs as frees and allocs, or write out `checkpoint end of trace`. One cuts a trace at every
byte. Placement is compared with a slow model too, on every class of slab and on full slabs. The
scripts in test/ give large traces to the built program.

To run the proofs and the tests, use `stet prove` and `stet test --scripts`.
