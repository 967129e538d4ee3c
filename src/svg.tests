import random
import ./span { capacity }

const some_figures = Figures {
  top: 5120,
  live: 1024,
  padding: 9,
  free_runs: 1200,
  largest_free_run: 48,
}

// Draws the map's strokes again. Each pixel lists every color that was put on it.
fn redrawn(page: Str, side: Size) -> List<List<Text>> {
  var pixels = List.filled(side * side, List<Text>())
  for line in page.lines().filter(line => line.starts_with("<path")) {
    [_, stroke, _, path, _] = line.split('\'').list() else panic("a path has two attributes")
    for run in path[1..].split('M') {
      numbers = run.replace(".5h", " ").words().filter_map(word => word.to_int())
      [x, y, length] = numbers else panic("a stroke has three numbers")
      for step in 0..length { pixels[y * side + x + step].push(stroke) }
    }
  }

  pixels
}

test "every pixel is drawn once, in its own color" (seed: u64) {
  var rng = random.new(seed)

  // At the larger size, a shade has too many strokes for one path.
  order = each(3, 6)
  side = hilbert.side(order)
  shades: [Shade; 4] = [:above_top, :gap, :live(0, 3), :live(40, 1)]
  picture = Picture {
    rows: List.filled_by(side, _ => List.filled_by(side, _ => shades[rng.below(4)])),
  }

  page = encode(picture, "", "", some_figures, Scale { order, bytes_per_pixel: 1, max_age: 0 })
  expect redrawn(page, side) == picture.rows.join([]).map(shade => List.filled(1, color(shade)))
}

expect color(:gap) == "#1b1e2b"

test "whatever shows around the page has the page's own background" {
  expect svg_attribute(empty_page(0), 0, "style") == "background: {background_color}"
}

// The words that a reader sees, in order.
fn words_of(page: Str) -> Text {
  page.split('<').map(tag => (tag.cut('>').1 else "").trim()).filter(text => text != "").join("|")
}

test "the panel gives the figures, the ages and the addresses" {
  scale = Scale { order: 4, bytes_per_pixel: 32, max_age: 8000 }
  expect words_of(encode(Picture { rows: [[:gap]] }, "a", "b", some_figures, scale))
    == "a|b|Top of the heap|5.0 KiB|Live total|1.0 KiB|Top above live|4.0 KiB|Free runs|1,200|"
      + "Largest free run|48 B|Age, counted in allocations|0|2,000|8,000|"
      + "A dimmer pixel is partly free.|Free|Above the top|"
      + "How addresses run|0 B|2.0 KiB|4.0 KiB|6.0 KiB"
}

test "a marked page names its site, and its legend has the gray and no dimmed color" {
  scale = Scale { order: 4, bytes_per_pixel: 32, max_age: 8000 }
  page = encode(Picture { rows: [[:gap]] }, "a", "b", some_figures, scale, "cache_put")
  expect words_of(page).ends_with(
    "48 B|Age of marked blocks, in allocations|0|2,000|8,000|Gray: only other sites' blocks|"
      + "Free|Above the top|How addresses run|0 B|2.0 KiB|4.0 KiB|6.0 KiB|Marked site: cache_put"
  )

  expect page.contains(color(:other_site))
  for age in 0..=max_age_step {
    for fill in 0..=full {
      expect page.contains(color(:live(age, fill))) == (fill == full)
    }
  }
}

test "a marked site's name can't add markup or break the XML, and a long one is whole" {
  scale = Scale { order: 0, bytes_per_pixel: 1, max_age: 0 }
  (name, written) = each(
    ("f<T>(a  &b)</text>", "f&lt;T&gt;(a  &amp;b)&lt;/text&gt;"),
    ("é\u{1}\u{ffff}", "é\u{fffd}\u{fffd}"),
  )

  page = encode(Picture { rows: [[:gap]] }, "", "", some_figures, scale, name.repeat(100))
  expect page.contains(">Marked site: {written.repeat(100)}</text>")
}

test "the key can be drawn at the extremes of scale" {
  scale = Scale { order: each(0, 12), bytes_per_pixel: each(1, capacity), max_age: 0 }
  expect address_key(scale).text().contains(">0 B<")
}

// An attribute of the page's outermost or next `svg` element.
fn svg_attribute(page: Str, depth: Size, name: Str) -> Text? {
  tag = try page.split('<').filter(tag => tag.starts_with("svg ")).get(depth)
  copy (try tag.cut_text(" {name}=\"").1).cut('"').0
}

fn empty_page(order: hilbert.Order) -> Text {
  side = hilbert.side(order)
  picture = Picture { rows: List.filled(side, List.filled(side, Shade.gap)) }
  encode(picture, "", "", some_figures, Scale { order, bytes_per_pixel: 1, max_age: 0 })
}

test "a map of 2048 pixels isn't squeezed into a smaller page" {
  width = svg_attribute(empty_page(11), 0, "width")?.to_int() else 0
  expect width > 2048
}

test "at every side, each of the map's pixels is shown as a square of whole screen pixels" {
  order = each(0..=hilbert.max_order)
  page = empty_page(order)
  side = hilbert.side(order)
  expect svg_attribute(page, 1, "viewBox") == "0 0 {side} {side}"

  view_box = (svg_attribute(page, 0, "viewBox") else "").words().filter_map(word => word.to_int())
  for (dimension, page_units) in [("width", view_box[2]), ("height", view_box[3])] {
    // A page with no size of its own is shrunk to fit whatever shows it.
    screen_pixels = svg_attribute(page, 0, dimension)?.to_int() else 0
    map_units = svg_attribute(page, 1, dimension)?.to_int() else 0
    expect screen_pixels > 0 and screen_pixels % page_units == 0

    shown = map_units * screen_pixels / page_units
    expect shown >= side and shown % side == 0
  }
}
