// Works out which curve positions the live blocks cover.
import ./heap { Block, Offset, Snapshot, capacity }

pub type BytesPerPixel = Int where 1 <= it <= capacity

// What one curve position shows. `oldest` is when its oldest block was born, if it has any bytes.
pub data Cell { live_bytes: Int = 0, oldest: Size = 0 }

// Position n stands for the bytes from n * scale up to (n + 1) * scale.
pub spec fn covers(block: Block, position: Int, scale: BytesPerPixel) -> Bool {
  block.start < (position + 1) * scale and position * scale < block.start + block.size
}

// The cell is lit just if one of these blocks covers its position, and then shows the oldest such.
pub spec fn shows(cell: Cell, blocks: [Block], position: Int, scale: BytesPerPixel) -> Bool {
  cell.live_bytes >= 0
    and (every block in blocks {
      if covers(block, position, scale) { cell.live_bytes > 0 and cell.oldest <= block.born }
    })
    and (cell.live_bytes == 0
      or any block in blocks { covers(block, position, scale) and cell.oldest == block.born })
}

pub fn cells_of(snapshot: Snapshot, positions: Size, scale: BytesPerPixel) -> List<Cell> {
  require snapshot.top().ceil_div(scale) <= positions
  claim result.size == positions
  claim every position, cell in result { shows(cell, snapshot.blocks, position, scale) }

  var cells = List.filled(positions, Cell {})
  for done, block in snapshot.blocks {
    // The cells are right for the blocks that have been added so far.
    invariant every position, cell in cells {
      shows(cell, snapshot.blocks[..done], position, scale)
    }

    add_block(edit cells, block, scale)
  }

  cells
}

fn add_block(edit cells: [Cell], block: Block, scale: BytesPerPixel) {
  claim every position, cell in cells {
    before = (old cells)[position]
    if covers(block, position, scale) {
      cell.live_bytes > before.live_bytes
        and cell.oldest
          == if before.live_bytes == 0 { block.born } else { min(before.oldest, block.born) }
    } else {
      cell == before
    }
  }

  for position in block.start / scale..block.end().ceil_div(scale) {
    edit cell = cells[position]
    if cell.live_bytes == 0 or block.born < cell.oldest { cell.oldest = block.born }
    cell.live_bytes += min(block.end(), (position + 1) * scale) - max(block.start, position * scale)
  }
}
