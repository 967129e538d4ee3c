// Works out which curve positions the live blocks cover.
import ./heap { Allocations, Block, Snapshot }
import ./span { Offset, capacity }

pub type BytesPerPixel = Int where 1 <= it <= capacity

// What one curve position shows. `oldest` is when its oldest block was born, if it has any bytes.
pub data Cell { live_bytes: Int = 0, oldest: Allocations = 0 }

// Position n stands for the bytes from n * scale up to (n + 1) * scale.
pub spec fn covers(block: Block, position: Int, scale: BytesPerPixel) -> Bool {
  block.span.start < (position + 1) * scale
    and position * scale < block.span.start + block.span.size
}

// How many of the block's bytes are at this position.
pub spec fn bytes_at(block: Block, position: Int, scale: BytesPerPixel) -> Int {
  claim result >= 0 and (result > 0) == covers(block, position, scale)

  max(min(block.span.end(), (position + 1) * scale) - max(block.span.start, position * scale), 0)
}

pub spec fn live_bytes_at(blocks: [Block], position: Int, scale: BytesPerPixel) -> Int {
  blocks.sum(block => bytes_at(block, position, scale))
}

// The cell is lit just if one of these blocks covers its position, and then shows the oldest such.
pub spec fn shows(cell: Cell, blocks: [Block], position: Int, scale: BytesPerPixel) -> Bool {
  cell.live_bytes >= 0
    and (every block in blocks {
      if covers(block, position, scale) { cell.live_bytes > 0 and cell.oldest <= block.born }
    })
    and (cell.live_bytes == 0
      or any block in blocks { covers(block, position, scale) and cell.oldest == block.born })
}

pub fn cells_of(snapshot: Snapshot, positions: Size, scale: BytesPerPixel) -> List<Cell> {
  require snapshot.top().ceil_div(scale) <= positions
  claim result.size == positions
  claim every position, cell in result { shows(cell, snapshot.blocks, position, scale) }
  claim every position, cell in result {
    cell.live_bytes == live_bytes_at(snapshot.blocks, position, scale)
  }

  // No byte is counted twice, so a pixel is never more than full.
  claim every cell in result { cell.live_bytes <= scale }
  claim never panics

  var cells = List.filled(positions, Cell {})
  for done, block in snapshot.blocks {
    // The cells are right for the blocks that have been added so far.
    invariant every position, cell in cells {
      shows(cell, snapshot.blocks[..done], position, scale)
    }

    // So are their counts.
    invariant every position, cell in cells {
      cell.live_bytes == live_bytes_at(snapshot.blocks[..done], position, scale)
    }

    // A cell's live bytes are all below the end of the last block.
    invariant every position, cell in cells {
      cell.live_bytes <= scale
        and (cell.live_bytes == 0
          or (done > 0
            and position * scale + cell.live_bytes <= snapshot.blocks[done - 1].span.end()))
    }

    add_block(edit cells, block, scale)
  }

  cells
}

fn add_block(edit cells: [Cell], block: Block, scale: BytesPerPixel) {
  proved require block.span.end() <= cells.size * scale
  proved require every cell in cells { 0 <= cell.live_bytes <= scale }
  claim never panics
  claim every position, cell in cells {
    before = (old cells)[position]
    if covers(block, position, scale) {
      cell.live_bytes == before.live_bytes + bytes_at(block, position, scale)
        and cell.oldest
          == if before.live_bytes == 0 { block.born } else { min(before.oldest, block.born) }
    } else {
      cell == before
    }
  }

  for position in block.span.start / scale..block.span.end().ceil_div(scale) {
    edit cell = cells[position]
    if cell.live_bytes == 0 or block.born < cell.oldest { cell.oldest = block.born }
    cell.live_bytes += min(block.span.end(), (position + 1) * scale)
      - max(block.span.start, position * scale)
  }
}

// `bytes_at` is worked out as the code does it, so this checks it against a count of each byte.
pub proof fn bytes_at_counts_bytes(block: Block, position: Size, scale: BytesPerPixel) {
  claim bytes_at(block, position, scale)
    == range_list(block.span.start, block.span.end()).count(byte => byte / scale == position)

  bytes_between(block.span.start, block.span.end(), position, scale)
}

proof fn bytes_between(from: Offset, to: Offset, position: Size, scale: BytesPerPixel) {
  require from <= to
  decreases to
  claim range_list(from, to).count(byte => byte / scale == position)
    == max(min(to, (position + 1) * scale) - max(from, position * scale), 0)

  if from < to { bytes_between(from, to - 1, position, scale) }
}
