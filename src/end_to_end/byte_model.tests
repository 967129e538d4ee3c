// A slow model of a checkpoint's row, sites and picture, which looks at the heap a byte at a time.
import ../heap { Block }
import ../model { Placed }
import ../palette { Shade }

// In the model, a block's site is its place in this list.
pub const site_names: List<Text> = ["(none)", "b", "a", "B", "a  b", "é"]

// The heap at a checkpoint, with the age and the site of each byte's block, or none for a free
// byte.
pub data Seen { label: Text, ages: List<Int?>, sites: List<Int?>, blocks: List<Block>, live: Int }

pub fn seen_now(label: Str, live: [Placed], allocations: Int) -> Seen {
  var ages = List<Int?>(), sites = List<Int?>()
  blocks = live.map(each => each.block).sorted_by(block => block.span.start)
  for block in blocks {
    ages.grow_to(block.span.start, none)
    ages.grow_by(block.span.size, allocations - block.born)
    sites.grow_to(block.span.start, none)
    sites.grow_by(block.span.size, Int(block.origin.site))
  }

  Seen { label, ages, sites, blocks, live: live.sum(each => each.block.asked) }
}

pub fn Seen.row(self, number: Int) -> Text {
  runs = @ages.chunks_by(age => age is none).filter(run => run[0] is none).map(run => run.size)
  (top, padding) = (@ages.size, @ages.count(age => age is not none) - @live)
  "{number} {top} {@live} {top - @live} {padding} {runs.size} {runs.max() else 0} {@label}".trim_end()
}

fn Seen.free_bytes_below(self, block: Block) -> Int {
  var count = 0
  while count < block.span.start and @sites[block.span.start - count - 1] is none { count += 1 }
  count
}

// The figures of a row that stands for these sites.
fn Seen.share(self, sites: [Int]) -> [Int; 6] {
  blocks = @blocks.filter(block => sites.has(block.origin.site))
  runs = blocks.map(block => @free_bytes_below(block))
  worst = runs.find(runs.max() else 0) else panic("a row has a block")
  own_pages = @sites.chunks(4096).list().count(page => {
    page.any(byte => byte is not none) and page.all(byte => sites.has(byte else return true))
  })

  live = blocks.sum(block => block.asked)
  padding = blocks.sum(block => block.span.size) - live
  [runs.sum(), 4096 * own_pages, live, padding, blocks.size, blocks[worst].origin.line]
}

pub fn Seen.section(self, number: Int, limit: Int) -> Text {
  ranked = Set.of(@blocks.map(block => Int(block.origin.site))).keys().sorted_by(site => {
    [pins, _, live, _, _, _] = @share([site])
    (-pins, -live, copy site_names[site].bytes)
  })

  var listed = ranked.first_items(limit).map(site => (@share([site]), copy site_names[site]))
  if ranked.size > limit {
    listed.push((@share(ranked[limit..]), "({ranked.size - limit} more)"))
  }

  var section =
    "\nsites at checkpoint {number}{if @label.is_empty() { "" } else { ": " }}{@label}\n"
      + "       pins   own pages        live     padding      blocks  worst line  site\n"
  for (numbers, name) in listed {
    section.add("{numbers.map(figure => "{figure}".pad_start(11)).join(" ")}  {name}\n")
  }

  section
}

// The curve as it's usually published, from the smallest squares up.
fn textbook_pixel(side: Int, position: Int) -> (Int, Int) {
  var x = 0, y = 0, rest = position, size = 1
  while size < side {
    right = rest / 2 % 2
    down = (rest + right) % 2
    if down == 0 {
      (x, y) = if right == 1 { (size - 1 - y, size - 1 - x) } else { (y, x) }
    }

    (x, y, rest, size) = (x + size * right, y + size * down, rest / 4, size * 2)
  }

  (x, y)
}

pub data ModelScale { side: Int, bytes_per_pixel: Int, max_age: Int }

pub fn Seen.picture(self, scale: ModelScale, marked: Int? = none) -> List<u8> {
  ModelScale { side, bytes_per_pixel, max_age } = scale
  var shades = List.filled(side * side, Shade.above_top)
  for position, bytes in @ages.chunks(bytes_per_pixel) {
    (x, y) = textbook_pixel(side, position)
    ages = bytes.filter_map(age => age)
    var colored = List<Int>()
    for at, byte in bytes {
      is_colored = marked is none or @sites[position * bytes_per_pixel + at] == marked
      if is_colored and byte is some(age) { colored.push(age) }
    }

    shades[y * side + x] = if colored.max() is some(oldest) {
      var step = 0
      while oldest > 0 and (step + 1) * (step + 1) * max_age <= 63 * 63 * oldest { step += 1 }
      :live(step, if marked is none { 3 * ages.size / bytes_per_pixel } else { 3 })
    } else if ages.is_empty() {
      :gap
    } else {
      :other_site
    }
  }

  concat(["P6\n{side} {side}\n255\n", shades.flat_map(shade => copy shade.bytes()[..])])
}
