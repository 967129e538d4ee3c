// Writes a picture as an SVG, with the checkpoint's figures and a legend beside it.
import codec
import markup
import printf
import ./figures { Figures }
import ./hilbert
import ./palette { Fill, Shade, full, max_age_step }
import ./picture { Picture }
import ./scale { Scale }

// Only numbers can be interpolated into a `style`, so the page's spells this one out again.
const background_color = "#0e1017"
const text_color = "#9aa3b8"
const bright_text_color = "#eef1f8"
const border_color = "#343a4f"
const curve_color = "#56608a"

const text_size = 17

// Every side that a picture can have divides this, or is a multiple of it.
const map_size = 1024

// The titles are above the map, and a marked site's name is in the margin below it. A text is
// placed by its baseline.
const margin = 32
const title_y = 38
const subtitle_y = title_y + 27
const map_y = subtitle_y + 15
const footer_y = map_y + map_size + 22
const page_height = map_y + map_size + margin

// The panel is to the right of the map. It has the figures, then the legend, and then the key.
const panel_x = margin + map_size + 40
const panel_width = 320
const page_width = panel_x + panel_width + margin

const figure_count = 5
const figure_height = 72
const figures_y = map_y + 16
const legend_y = figures_y + figure_count * figure_height + 24
const key_y = legend_y + 250

// The width of a letter in the usual monospace fonts, as a share of the font's size.
const monospace_width = 0.61

pub fn encode(
  picture: Picture,
  title: Str,
  subtitle: Str,
  found: Figures,
  scale: Scale,
  marked: Str? = none,
) -> Text {
  // The page grows with a large map, since a block that's under one screen pixel can't be seen.
  zoom = max(picture.rows.size / map_size, 1)
  footer: Html = if marked is some(name) { marked_site(name) } else { "" }
  page: Html = """
    <svg xmlns="http://www.w3.org/2000/svg" width="{zoom * page_width}" height="{zoom * page_height}" viewBox="0 0 {page_width} {page_height}" style="background: #0e1017" font-family="sans-serif" font-size="{text_size}" fill="{text_color}">
    <rect width="{page_width}" height="{page_height}" fill="{background_color}"/>
    <text x="{margin}" y="{title_y}" font-size="26" fill="{bright_text_color}">{title}</text>
    <text x="{margin}" y="{subtitle_y}">{subtitle}</text>
    <g transform="translate({margin} {map_y})">{map(picture)}</g>
    <g transform="translate({panel_x} {figures_y})">{figure_list(found)}</g>
    <g transform="translate({panel_x} {legend_y})">{legend(scale, is_marked: marked is not none)}</g>
    <g transform="translate({panel_x} {key_y})">{address_key(scale)}</g>{footer}
    </svg>

    """
  page.xml()
}

fn color(shade: Shade) -> Text { "#{codec.hex(shade.bytes())}" }

fn size_text(bytes: Int) -> Text { printf.format_size(bytes, :binary) }

// Many SVG tools read with libxml2, which refuses an attribute of over 10 MB. It also gives up on a
// long series of large ones, so the limit here is far lower.
const max_path_bytes = 2048

type Strokes = Text where it.size <= max_path_bytes

fn path(shade: Shade, strokes: Strokes) -> Html {
  "<path stroke='{color(shade)}' d='{strokes}'/>\n"
}

// Each shade has paths of its own, with a stroke for each run of it along a row.
fn map(picture: Picture) -> Html {
  var strokes = Map<Shade, Text>(), paths = List<Html>()
  for y, row in picture.rows {
    var x = 0
    for run in row.chunks_by(shade => shade) {
      stroke = "M{x} {y}.5h{run.size}"
      edit pending = strokes.get_or_insert(run[0], "")
      if pending.size + stroke.size > max_path_bytes {
        paths.push(path(run[0], pending))
        pending.clear()
      }

      pending.add(stroke)
      x += run.size
    }
  }

  for shade, pending in strokes { paths.push(path(shade, pending)) }
  side = picture.rows.size
  """
    <svg width="{map_size}" height="{map_size}" viewBox="0 0 {side} {side}" shape-rendering="crispEdges">
    {paths}</svg>
    <rect x="-1" y="-1" width="{map_size + 2}" height="{map_size + 2}" fill="none" stroke="{border_color}"/>
    """
}

fn figure_list(found: Figures) -> Html {
  rows: [(Text, Text); figure_count] = [
    ("Top of the heap", size_text(found.top)),
    ("Live total", size_text(found.live)),
    ("Top above live", size_text(found.above_live())),
    ("Free runs", found.free_runs.with_commas()),
    ("Largest free run", size_text(found.largest_free_run)),
  ]
  var items = List<Html>()
  for at, (name, value) in rows {
    y = figure_height * at
    items.push("""
      <text y="{y}">{name}</text><text y="{y + 32}" font-size="28" fill="{bright_text_color}">{value}</text>
      """)
  }

  Html.join(items)
}

// A line below the map. A demangled C++ name can be very long, so it shrinks to fit the page.
fn marked_site(name: Str) -> Html {
  text = "Marked site: {name}"
  fitting_size = F64(page_width - 2 * margin) / (monospace_width * F64(text.char_count()))
  font_size = min(F64(text_size), fitting_size)
  "<text x='{margin}' y='{footer_y}' font-family='monospace' font-size='{font_size.to_fixed(2)}' fill='{bright_text_color}' xml:space='preserve'>{text}</text>"
}

// The legend's rows, measured from its title.
const ramp_y = 14
const ramp_height = 48
const ages_y = ramp_y + ramp_height + 22
const note_y = ages_y + 18
const swatch_size = 24
const dark_shades_y = note_y + swatch_size + 14

// A marked site's pixels are all full, so its legend has the gray in place of the dimmer colors.
fn legend(scale: Scale, is_marked: Bool) -> Html {
  (title, least_fill, note): (Str, Fill, Html) = if is_marked {
    gray = swatch(:other_site, "Gray: only other sites' blocks", 0, note_y)
    ("Age of marked blocks, in allocations", full, gray)
  } else {
    dimmer: Html = "<text y=\"{note_y + 14}\">A dimmer pixel is partly free.</text>"
    ("Age, counted in allocations", 0, dimmer)
  }

  // The ramp goes by the square root of age, so its middle is a quarter of the greatest.
  """
    <text>{title}</text>
    <g shape-rendering="crispEdges">{ramp(least_fill)}</g>
    <text y="{ages_y}">0</text>
    <text x="{panel_width / 2}" y="{ages_y}" text-anchor="middle">{(scale.max_age / 4).with_commas()}</text>
    <text x="{panel_width}" y="{ages_y}" text-anchor="end">{scale.max_age.with_commas()}</text>
    {note}
    {swatch(:gap, "Free", 0, dark_shades_y)}
    {swatch(:above_top, "Above the top", 120, dark_shades_y)}
    """
}

// Every age's color, with a row for each fill from a full pixel down.
fn ramp(least_fill: Fill) -> List<Html> {
  (width, height) = (panel_width / (max_age_step + 1), ramp_height / (full - least_fill + 1))
  var cells = List<Html>()
  for fill in least_fill..=full {
    for age in 0..=max_age_step {
      cells.push("""
        <rect x="{age * width}" y="{ramp_y + height * (full - fill)}" width="{width}" height="{height}" fill="{color(:live(age, fill))}"/>
        """)
    }
  }

  cells
}

// A square of one shade, with a caption to its right. An x of 0 is SVG's default, and is left out.
fn swatch(shade: Shade, caption: Html, x: Int, y: Int) -> Html {
  square: Html = if x == 0 {
    """
      <rect y="{y}" width="{swatch_size}" height="{swatch_size}" fill="{color(shade)}" stroke="{border_color}"/>
      """
  } else {
    """
      <rect x="{x}" y="{y}" width="{swatch_size}" height="{swatch_size}" fill="{color(shade)}" stroke="{border_color}"/>
      """
  }

  """
    {square}<text x="{x + swatch_size + 12}" y="{y + 18}">{caption}</text>
    """
}

// A coarse copy of the curve, with the address at which each quarter of the map begins.
fn address_key(scale: Scale) -> Html {
  order = min(scale.order, 3)
  step = panel_width / hilbert.side(order)
  var points = List<Text>(), labels = List<Html>()
  for position in 0..hilbert.length(order) {
    pixel = hilbert.pixel_at(order, position)
    (x, y) = (pixel.x * step + step / 2, pixel.y * step + step / 2)
    points.push("{x},{y}")
    if 4 * position % hilbert.length(order) == 0 {
      pixels_before = position * hilbert.length(scale.order - order)

      // A scale that was asked for can reach far past the address space, where there's no label.
      address = pixels_before.checked_mul(scale.bytes_per_pixel) else continue
      (anchor, shift) = if x < panel_width * 3 / 4 { ("start", -6) } else { ("end", 6) }
      labels.push("""
        <circle cx="{x}" cy="{y}" r="5"/>
        <text x="{x + shift}" y="{y + 25}" text-anchor="{anchor}" stroke="{background_color}" stroke-width="6" paint-order="stroke">{size_text(address)}</text>
        """)
    }
  }

  """
    <text>How addresses run</text>
    <g transform="translate(0 20)">
    <rect width="{panel_width}" height="{panel_width}" fill="none" stroke="{border_color}"/>
    <polyline points="{points.join(" ")}" fill="none" stroke="{curve_color}" stroke-width="3" stroke-linejoin="round"/>
    <g font-size="15" fill="{bright_text_color}">{labels}</g>
    </g>
    """
}
