# heapmap

Replays a trace of allocations and frees through a simulated heap. At each checkpoint it prints how
fragmented the heap is, and saves a map that lays the address space along a Hilbert curve, so that
nearby addresses stay near each other. Blocks go from blue to red as they age, and free gaps are
dark. Scattered warm specks in a dark field are old blocks that pin the heap.

## Running it

    stet build -o tmp/heapmap
    awk -f examples/server.awk | tmp/heapmap - --placement best-fit

That saves maps/best-fit-0001.svg and two more, and prints this. Its sizes are in bytes.

    best-fit, 512 by 512 pixels of 32 bytes
      #         top        live  above live     padding   free runs largest run  checkpoint
      1     1213024     1028710      184314       10122         205       45056  warmed up
      2     5646176     5213919      432257       67585         651       35552  peak traffic
      3     5270112     1624653     3645459       15043         505      101040  quiet again

`top` is the end of the highest live block, and `live` is the bytes that were asked for. The
difference, `above live`, is made of the free runs and the `padding` that rounds blocks up.

| Option | What it sets |
|-|-|
| `-p`, `--placement` | `first-fit` (the default), `best-fit` or `size-class` |
| `-o`, `--out` | The folder for the pictures, which is `maps` by default |
| `-f`, `--format` | `svg` (the default), with a legend, or `ppm`, which is the bare map |
| `--side` | Pixels across the map, a power of two up to 4096 |
| `--bytes-per-pixel` | How many bytes each pixel stands for |

All of a run's pictures share one scale, which is chosen to fit. To compare two runs, give both the
same `--side` and `--bytes-per-pixel`.

## The trace

    # Comments and blank lines are skipped.
    alloc 0x7f00a0 100
    alloc 0x7f0110 24
    free 0x7f00a0
    checkpoint after the first request

Numbers are decimal, or hex after `0x`. An address is the one that your process got, and only names
its block. Write a `realloc` as a `free` and an `alloc`. A checkpoint's label is optional, and a
trace with no checkpoint gets one at its end.

A free of an address that isn't live is reported with its line, and changes nothing. The run goes
on, and exits with 1. It exits with 2 for a bad option or a trace that it can't read, and with 3 if
it can't write its output.

The trace is held in memory. Ten million lines take 20 to 45 seconds, and about 700 MB.

## What's proved

- At every picture size, mapping a position to its pixel and back gives the same position, and the
  same goes for each pixel. Consecutive positions are adjacent pixels. The table-driven mapping, of
  two levels a step, equals the plain one.
- Every live block lies between address 0 and the top of the heap.
- A free is refused just when its address isn't live, which includes a second free, and it then
  changes nothing. Any other free removes its own block and no other. The message and its line
  number are only tested.
- A pixel is lit just when a live block has a byte at its curve position. Its color, and writing it
  out as SVG or PPM, are only tested.
- The scale that's chosen holds the highest top that it's given. Giving it every checkpoint's top is
  only tested, and each picture checks at run time that its heap fits.
- The top, the live total, the padding, the number of free runs and the largest one are right for
  the live blocks. Printing them is only tested.

**Checked on every allocation:** live blocks never overlap. The heap checks each new block against
its neighbors, and would stop the program sooner than accept an overlap. That check is proved to let
none through.

**Only tested:** that each placement chooses the right place, which is compared with a slow model on
random traces, and reading the trace.
