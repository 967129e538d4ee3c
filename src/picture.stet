// Lays a checkpoint's heap along the curve.
import ./coverage { Cell, cells_of, covers, live_bytes_at }
import ./heap { Block, Snapshot }
import ./hilbert { Pixel, position_of }
import ./palette { Shade, age_step, full, is_step_of }
import ./scale { Scale }
import ./sites { Site }

// The rows go from the top down, so a pixel's shade is `rows[y][x]`.
pub data Picture { rows: List<List<Shade>> }

spec fn is_covered(snapshot: Snapshot, scale: Scale, position: Int) -> Bool {
  any block in snapshot.blocks { covers(block, position, scale.bytes_per_pixel) }
}

spec fn is_oldest_at(block: Block, snapshot: Snapshot, scale: Scale, position: Int) -> Bool {
  covers(block, position, scale.bytes_per_pixel) and every other in snapshot.blocks {
    if covers(other, position, scale.bytes_per_pixel) { block.born <= other.born }
  }
}

// A lit pixel has its oldest block's age, and the number of whole thirds of it that are live.
spec fn is_shade_at(shade: Shade, snapshot: Snapshot, scale: Scale, position: Int) -> Bool {
  is_below_top = position * scale.bytes_per_pixel < snapshot.top()
  match shade {
    :above_top => not is_below_top
    :gap => is_below_top and not is_covered(snapshot, scale, position)
    :other_site => false
    :live(step, fill) => fill
        == 3 * live_bytes_at(snapshot.blocks, position, scale.bytes_per_pixel)
          / scale.bytes_per_pixel
      and any block in snapshot.blocks {
        is_oldest_at(block, snapshot, scale, position)
          and is_step_of(step, snapshot.now - block.born, scale.max_age)
      }
  }
}

pub fn paint(snapshot: Snapshot, scale: Scale) -> Picture {
  proved require scale.can_show(snapshot)
  claim never panics

  spec side = hilbert.side(scale.order)
  claim result.rows.size == side and every row in result.rows { row.size == side }

  // A pixel is lit just if a live block has a byte at its position.
  claim every y in 0..side {
    every x in 0..side {
      (result.rows[y][x] is :live(_, _))
        == is_covered(snapshot, scale, position_of(scale.order, Pixel { x, y }))
    }
  }

  claim every y in 0..side {
    every x in 0..side {
      is_shade_at(result.rows[y][x], snapshot, scale, position_of(scale.order, Pixel { x, y }))
    }
  }

  cells = cells_of(snapshot, hilbert.length(scale.order), scale.bytes_per_pixel)
  in_heap = snapshot.top().ceil_div(scale.bytes_per_pixel)

  // Nothing is lost by not looking at the cells above the top.
  prove every position, cell in cells {
    (position < in_heap and cell.live_bytes != 0) == is_covered(snapshot, scale, position)
  }

  rows = List.filled_by(hilbert.side(scale.order), y => {
    List.filled_by(hilbert.side(scale.order), x => {
      position = position_of(scale.order, Pixel { x, y })
      shade: Shade = if position < in_heap {
        shade_of(cells[position], snapshot, scale)
      } else {
        :above_top
      }

      prove is_shade_at(shade, snapshot, scale, position)
      shade
    })
  })

  Picture { rows }
}

fn shade_of(cell: Cell, snapshot: Snapshot, scale: Scale) -> Shade {
  if cell.live_bytes == 0 { return :gap }
  :live(
    age_step(snapshot.age(cell.oldest), scale.max_age),
    cell.live_bytes * full / scale.bytes_per_pixel,
  )
}

// Picks out one site. Its pixels are never dimmed, and take no color from any other site's blocks.
pub fn paint_marked(snapshot: Snapshot, scale: Scale, site: Site) -> Picture {
  proved require scale.can_show(snapshot)

  var picture = paint(snapshot, scale)
  marked = snapshot.only(site)
  cells = cells_of(marked, hilbert.length(scale.order), scale.bytes_per_pixel)
  for y, edit row in picture.rows {
    for x, edit shade in row {
      if shade is not :live(_, _) { continue }
      cell = cells[position_of(scale.order, Pixel { x, y })]
      shade = if cell.live_bytes == 0 {
        :other_site
      } else {
        :live(age_step(marked.age(cell.oldest), scale.max_age), full)
      }
    }
  }

  picture
}
