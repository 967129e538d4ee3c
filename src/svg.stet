// Writes a picture as an SVG, with the checkpoint's figures and a legend beside it.
import codec
import markup
import printf
import ./figures { Figures }
import ./hilbert
import ./palette { Shade, full, max_age_step }
import ./picture { Picture }
import ./scale { Scale }

// Every side that a picture can have divides this, or is a multiple of it.
const map_size = 1024
const panel_width = 320
const page_width = 1448
const page_height = 1136

// The width of a letter in the usual monospace fonts, as a share of the font's size.
const monospace_width = 0.61

pub fn encode(
  picture: Picture,
  title: Str,
  subtitle: Str,
  found: Figures,
  scale: Scale,
  marked: Str? = none,
) -> Text {
  // The page grows with a large map, since a block that's under one screen pixel can't be seen.
  zoom = max(picture.rows.size / map_size, 1)
  footer: Html = if marked is some(name) { marked_site(name) } else { "" }
  page: Html = """
    <svg xmlns="http://www.w3.org/2000/svg" width="{zoom * page_width}" height="{zoom * page_height}" viewBox="0 0 {page_width} {page_height}" style="background: #0e1017" font-family="sans-serif" font-size="17" fill="#9aa3b8">
    <rect width="{page_width}" height="{page_height}" fill="#0e1017"/>
    <text x="32" y="38" font-size="26" fill="#eef1f8">{title}</text>
    <text x="32" y="65">{subtitle}</text>
    <g transform="translate(32 80)">{map(picture)}</g>
    <g transform="translate(1096 96)">{figure_list(found)}</g>
    <g transform="translate(1096 480)">{legend(scale, is_marked: marked is not none)}</g>
    <g transform="translate(1096 730)">{address_key(scale)}</g>{footer}
    </svg>

    """
  page.xml()
}

fn color(shade: Shade) -> Text { "#{codec.hex(shade.bytes())}" }

fn size_text(bytes: Int) -> Text { printf.format_size(bytes, :binary) }

// Many SVG tools read with libxml2, which refuses an attribute of over 10 MB. It also gives up on a
// long series of large ones, so the limit here is far lower.
const max_path_bytes = 2048

type Strokes = Text where it.size <= max_path_bytes

fn path(shade: Shade, strokes: Strokes) -> Html {
  "<path stroke='{color(shade)}' d='{strokes}'/>\n"
}

// Each shade has paths of its own, with a stroke for each run of it along a row.
fn map(picture: Picture) -> Html {
  var strokes = Map<Shade, Text>(), paths = List<Html>()
  for y, row in picture.rows {
    var x = 0
    for run in row.chunks_by(shade => shade) {
      stroke = "M{x} {y}.5h{run.size}"
      edit pending = strokes.get_or_insert(run[0], "")
      if pending.size + stroke.size > max_path_bytes {
        paths.push(path(run[0], pending))
        pending.clear()
      }

      pending.add(stroke)
      x += run.size
    }
  }

  for shade, pending in strokes { paths.push(path(shade, pending)) }
  side = picture.rows.size
  """
    <svg width="{map_size}" height="{map_size}" viewBox="0 0 {side} {side}" shape-rendering="crispEdges">
    {paths}</svg>
    <rect x="-1" y="-1" width="{map_size + 2}" height="{map_size + 2}" fill="none" stroke="#343a4f"/>
    """
}

fn figure_list(found: Figures) -> Html {
  rows: List<(Text, Text)> = [
    ("Top of the heap", size_text(found.top)),
    ("Live total", size_text(found.live)),
    ("Top above live", size_text(found.above_live())),
    ("Free runs", found.free_runs.with_commas()),
    ("Largest free run", size_text(found.largest_free_run)),
  ]
  var items = List<Html>()
  for at, (name, value) in rows {
    items.push("""
      <text y="{72 * at}">{name}</text><text y="{72 * at + 32}" font-size="28" fill="#eef1f8">{value}</text>
      """)
  }

  Html.join(items)
}

// A line below the map. A demangled C++ name can be very long, so it shrinks to fit the page.
fn marked_site(name: Str) -> Html {
  text = "Marked site: {name}"
  font_size = min(17.0, F64(page_width - 64) / (monospace_width * F64(text.char_count())))
  "<text x='32' y='1126' font-family='monospace' font-size='{font_size.to_fixed(2)}' fill='#eef1f8' xml:space='preserve'>{text}</text>"
}

// A row of the ramp for each fill, from a full pixel down. A marked site's pixels are all full.
fn legend(scale: Scale, is_marked: Bool) -> Html {
  least_fill = if is_marked { full } else { 0 }
  (width, height) = (panel_width / (max_age_step + 1), 48 / (full - least_fill + 1))
  var swatches = List<Html>()
  for fill in least_fill..=full {
    for age in 0..=max_age_step {
      swatches.push("""
        <rect x="{age * width}" y="{14 + height * (full - fill)}" width="{width}" height="{height}" fill="{color(:live(age, fill))}"/>
        """)
    }
  }

  title = if is_marked {
    "Age of marked blocks, in allocations"
  } else {
    "Age, counted in allocations"
  }

  note: Html = if is_marked {
    """
      <rect y="102" width="24" height="24" fill="{color(:other_site)}" stroke="#343a4f"/><text x="36" y="120">Gray: only other sites' blocks</text>
      """
  } else {
    `<text y="116">A dimmer pixel is partly free.</text>`
  }

  // The ramp goes by the square root of age, so its middle is a quarter of the greatest.
  """
    <text>{title}</text>
    <g shape-rendering="crispEdges">{swatches}</g>
    <text y="84">0</text>
    <text x="{panel_width / 2}" y="84" text-anchor="middle">{(scale.max_age / 4).with_commas()}</text>
    <text x="{panel_width}" y="84" text-anchor="end">{scale.max_age.with_commas()}</text>
    {note}
    <rect y="140" width="24" height="24" fill="{color(:gap)}" stroke="#343a4f"/><text x="36" y="158">Free</text>
    <rect x="120" y="140" width="24" height="24" fill="{color(:above_top)}" stroke="#343a4f"/><text x="156" y="158">Above the top</text>
    """
}

// A coarse copy of the curve, with the address at which each quarter of the map begins.
fn address_key(scale: Scale) -> Html {
  order = min(scale.order, 3)
  step = panel_width / hilbert.side(order)
  var points = List<Text>(), labels = List<Html>()
  for position in 0..hilbert.length(order) {
    pixel = hilbert.pixel_at(order, position)
    (x, y) = (pixel.x * step + step / 2, pixel.y * step + step / 2)
    points.push("{x},{y}")
    if 4 * position % hilbert.length(order) == 0 {
      pixels_before = position * hilbert.length(scale.order - order)

      // A scale that was asked for can reach far past the address space, where there's no label.
      address = pixels_before.checked_mul(scale.bytes_per_pixel) else continue
      (anchor, shift) = if x < panel_width * 3 / 4 { ("start", -6) } else { ("end", 6) }
      labels.push("""
        <circle cx="{x}" cy="{y}" r="5"/>
        <text x="{x + shift}" y="{y + 25}" text-anchor="{anchor}" stroke="#0e1017" stroke-width="6" paint-order="stroke">{size_text(address)}</text>
        """)
    }
  }

  """
    <text>How addresses run</text>
    <g transform="translate(0 20)">
    <rect width="{panel_width}" height="{panel_width}" fill="none" stroke="#343a4f"/>
    <polyline points="{points.join(" ")}" fill="none" stroke="#56608a" stroke-width="3" stroke-linejoin="round"/>
    <g font-size="15" fill="#eef1f8">{labels}</g>
    </g>
    """
}
