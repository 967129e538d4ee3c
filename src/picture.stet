// Lays a checkpoint's heap along the curve.
import ./coverage { Cell, cells_of, covers, live_bytes_at }
import ./heap { Block, Snapshot }
import ./hilbert { Pixel, position_of }
import ./palette { Shade, age_step, full, is_step_of }
import ./scale { Scale }
import ./sites { Site }

// The rows go from the top down, so a pixel's shade is `rows[y][x]`.
pub data Picture { rows: List<List<Shade>> }

spec fn is_covered(snapshot: Snapshot, scale: Scale, position: Int) -> Bool {
  any block in snapshot.blocks { covers(block, position, scale.bytes_per_pixel) }
}

spec fn is_oldest_at(block: Block, snapshot: Snapshot, scale: Scale, position: Int) -> Bool {
  covers(block, position, scale.bytes_per_pixel) and every other in snapshot.blocks {
    if covers(other, position, scale.bytes_per_pixel) { block.born <= other.born }
  }
}

// A lit pixel has its oldest block's age, and the number of whole thirds of it that are live.
spec fn is_shade_at(shade: Shade, snapshot: Snapshot, scale: Scale, position: Int) -> Bool {
  is_below_top = position * scale.bytes_per_pixel < snapshot.top()
  match shade {
    :above_top => not is_below_top
    :gap => is_below_top and not is_covered(snapshot, scale, position)
    :other_site => false
    :live(step, fill) => fill
        == 3 * live_bytes_at(snapshot.blocks, position, scale.bytes_per_pixel)
          / scale.bytes_per_pixel
      and any block in snapshot.blocks {
        is_oldest_at(block, snapshot, scale, position)
          and is_step_of(step, snapshot.now - block.born, scale.max_age)
      }
  }
}

pub fn paint(snapshot: Snapshot, scale: Scale) -> Picture {
  proved require scale.can_show(snapshot)
  claim never panics

  spec side = hilbert.side(scale.order)
  claim result.rows.size == side and every row in result.rows { row.size == side }

  // A pixel is lit just if a live block has a byte at its position.
  claim every y in 0..side {
    every x in 0..side {
      (result.rows[y][x] is :live(_, _))
        == is_covered(snapshot, scale, position_of(scale.order, Pixel { x, y }))
    }
  }

  claim every y in 0..side {
    every x in 0..side {
      is_shade_at(result.rows[y][x], snapshot, scale, position_of(scale.order, Pixel { x, y }))
    }
  }

  cells = cells_of(snapshot, hilbert.length(scale.order), scale.bytes_per_pixel)
  in_heap = snapshot.top().ceil_div(scale.bytes_per_pixel)

  // Nothing is lost by not looking at the cells above the top.
  prove every position, cell in cells {
    (position < in_heap and cell.live_bytes != 0) == is_covered(snapshot, scale, position)
  }

  rows = List.filled_by(hilbert.side(scale.order), y => {
    List.filled_by(hilbert.side(scale.order), x => {
      position = position_of(scale.order, Pixel { x, y })
      shade: Shade = if position < in_heap {
        shade_of(cells[position], snapshot, scale)
      } else {
        :above_top
      }

      prove is_shade_at(shade, snapshot, scale, position)
      shade
    })
  })

  Picture { rows }
}

fn shade_of(cell: Cell, snapshot: Snapshot, scale: Scale) -> Shade {
  if cell.live_bytes == 0 { return :gap }
  :live(
    age_step(snapshot.age(cell.oldest), scale.max_age),
    cell.live_bytes * full / scale.bytes_per_pixel,
  )
}

// A marked pixel is full, and has the age of the oldest of the site's blocks that are there.
spec fn is_marked_shade_at(
  shade: Shade,
  snapshot: Snapshot,
  scale: Scale,
  site: Site,
  position: Int,
) -> Bool {
  match shade {
    :above_top | :gap => is_shade_at(shade, snapshot, scale, position)
    :other_site => is_covered(snapshot, scale, position)
    :live(step, fill) => fill == full and any block in snapshot.blocks {
      is_site_at(block, site, scale, position)
        and is_step_of(step, snapshot.now - block.born, scale.max_age)
        and every other in snapshot.blocks {
          if is_site_at(other, site, scale, position) { block.born <= other.born }
        }
    }
  }
}

spec fn is_site_at(block: Block, site: Site, scale: Scale, position: Int) -> Bool {
  block.origin.site == site and covers(block, position, scale.bytes_per_pixel)
}

// Picks out one site. Its pixels are never dimmed, and take no color from any other site's blocks.
pub fn paint_marked(snapshot: Snapshot, scale: Scale, site: Site) -> Picture {
  proved require scale.can_show(snapshot)
  claim never panics

  spec side = hilbert.side(scale.order)
  claim result.rows.size == side and every row in result.rows { row.size == side }

  // A pixel has an age's color just if one of the site's live blocks has a byte at its position.
  claim every y in 0..side {
    every x in 0..side {
      (result.rows[y][x] is :live(_, _)) == any block in snapshot.blocks {
        is_site_at(block, site, scale, position_of(scale.order, Pixel { x, y }))
      }
    }
  }

  claim every y in 0..side {
    every x in 0..side {
      is_marked_shade_at(result.rows[y][x], snapshot, scale, site, position_of(scale.order, Pixel {
        x,
        y,
      }))
    }
  }

  plain = paint(snapshot, scale)
  cells = cells_of(snapshot.only(site), hilbert.length(scale.order), scale.bytes_per_pixel)
  rows = List.filled_by(hilbert.side(scale.order), y => {
    List.filled_by(hilbert.side(scale.order), x => {
      position = position_of(scale.order, Pixel { x, y })
      shade = marked_shade(plain.rows[y][x], cells[position], snapshot, scale)
      prove (shade is :live(_, _))
        == any block in snapshot.blocks { is_site_at(block, site, scale, position) }
      prove is_marked_shade_at(shade, snapshot, scale, site, position)
      shade
    })
  })

  Picture { rows }
}

// `cell` has only the marked site's blocks.
fn marked_shade(plain: Shade, cell: Cell, snapshot: Snapshot, scale: Scale) -> Shade {
  if plain is not :live(_, _) { return plain }
  if cell.live_bytes == 0 { return :other_site }
  :live(age_step(snapshot.age(cell.oldest), scale.max_age), full)
}
