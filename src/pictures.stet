// Draws a plan's cross sections as SVG.
import markup
import unicode { display_width }
import unicode/wrapping
import ./geometry { Point, bounds }
import ./lengths { Gain }
import ./plan { Plan }
import ./recipe { Color }
import ./report { millimeters }
import ./section { Paint, Section }

// A card has one cross section above its caption. These are in pixels.
const card_width = 600
const card_height = 700
const drawing_size = 500

// Corners are rounded to this fraction of a pixel, so that paths have short whole numbers.
const subpixels = 20

const program_name: Literal = "clay-cane-recipes"

// Every picture begins with this, so that a later run can tell it from the maker's own files. No
// recipe can begin that way, and nor does a drawing that only has a picture pasted into it.
pub const mark: Text = """
  <svg xmlns="http://www.w3.org/2000/svg" data-drawn-by="{program_name}"
  """

pub fn stage_name(at: Size) -> Text { "stage-{(at + 1).zero_pad(2)}.svg" }

// Returns none for any name that `stage_name` wouldn't give.
pub fn stage_named(name: Str) -> Size? {
  number = try name.trim_prefix("stage-").trim_suffix(".svg").parse_digits(10)
  at = try Size.of(number - 1)
  if stage_name(at) == name { at } else { none }
}

pub fn stage(plan: Plan, at: Size) -> Text {
  document(card_width, card_height, stage_card(plan, at))
}

pub fn slice(plan: Plan) -> Text {
  picture = drawing(plan.slice(), plan.recipe.colors)
  document(card_width, card_height, card(picture, plan.slice(), report.summary(plan)))
}

// Returns every stage on one sheet, at half size.
pub fn overview(plan: Plan) -> Text {
  columns = min(plan.stages.size, 4)
  var cards = List<Html>()
  for at in 0..plan.stages.size {
    (x, y) = (at % columns * card_width, at / columns * card_height)
    cards.push("<g transform='scale(0.5) translate({x} {y})'>{stage_card(plan, at)}</g>")
  }

  rows = plan.stages.size.ceil_div(columns)
  document(columns * card_width / 2, rows * card_height / 2, Html.join(cards))
}

fn document(width: Int, height: Int, content: Html) -> Text {
  svg: Html = """
    <svg xmlns="http://www.w3.org/2000/svg" data-drawn-by="{program_name}" viewBox="0 0 {width} {height}" width="{width}" height="{height}" font-family="sans-serif" text-anchor="middle" fill="#2f2a25">
    <rect width="{width}" height="{height}" fill="#e6e0d6"/>
    {content}</svg>

    """
  svg.xml()
}

fn stage_card(plan: Plan, at: Size) -> Html {
  shown = plan.stages[at]
  whole = drawing(shown.section, plan.recipe.colors)
  picture = match shown.step.action {
    :stretch(_) => within_old_outline(whole, shown.section, plan.links[at].gain)
    :cut(count) => in_pieces(whole, count, at + 1)
    else => whole
  }

  captioned = card(picture, shown.section, "{at + 1}. {step_text(plan, at)}")
  lost = plan.warnings.filter(warning => warning.step == at)
  if lost.is_empty() { return captioned }
  names = lost.map(warning => report.detail_name(plan, warning.reading.detail))
  "{captioned}<g fill='#b3261e'>{text_rows("Too thin: {names.join(", ")}", 668, 1)}</g>\n"
}

// After `keep most`, the pictures are as if the recipe had given the length.
fn step_text(plan: Plan, at: Size) -> Text {
  step = plan.stages[at].step
  if step.action is not :keep(none) { return step.text }
  step.text.replace("keep most of", "keep {plan.lengths[at]}mm of")
}

// Each card has its own scale, so it says how large the cane is.
fn card(picture: Html, cane: Section, caption: Str) -> Html {
  box = bounds(cane.outline)
  (wide, high) = (millimeters(box.width()), millimeters(box.height()))
  size = if wide == high { wide } else { "{wide} × {high}" }
  middle = card_width / 2
  """
    <g transform="translate({middle} {middle - 20}) scale({1.0 / F64(subpixels)})">
    {picture}</g>
    <g fill="#6b6357">{text_rows(size, 570, 1)}</g>
    {text_rows(caption, 608, 2)}
    """
}

// Text that doesn't fit in `most_rows` is cut short. The worksheet has all of it.
fn text_rows(text: Str, top: Int, most_rows: Size) -> Html {
  row_length = 48
  rows = wrapping.at_spaces(text, F64(row_length), word => F64(display_width(word)))
  var lines = List<Html>()
  for at, row in rows.first_items(most_rows) {
    is_cut = display_width(row) > row_length or (at + 1 == most_rows and rows.size > most_rows)
    shown: Text = if is_cut { unicode.truncate(row, row_length, "") + "…" } else { row }
    lines.push("<text x='{card_width / 2}' y='{top + 28 * at}' font-size='22'>{shown}</text>\n")
  }

  Html.join(lines)
}

// Shows a stretched cane to scale, inside a dashed line for the size that it was.
fn within_old_outline(picture: Html, cane: Section, gain: Gain) -> Html {
  shrink = (1.0 / gain.ratio()).sqrt()
  """
    <path d="{View.fitting(cane).path(cane.outline)}" fill="none" stroke="#9a8f7f" stroke-width="{2 * subpixels}" stroke-dasharray="{8 * subpixels}"/>
    <g transform="scale({shrink})">
    {picture}</g>

    """
}

// Lays out copies of a picture in a grid.
fn in_pieces(picture: Html, count: Size, step_number: Int) -> Html {
  columns = (count - 1).isqrt() + 1
  rows = count.ceil_div(columns)
  half_pitch = drawing_size * subpixels * 11 / 20
  var copies = List<Html>()
  for at in 0..count {
    x = (2 * (at % columns) + 1 - columns) * half_pitch
    y = (2 * (at / columns) + 1 - rows) * half_pitch
    copies.push("<use href='#piece-{step_number}' x='{x}' y='{y}'/>\n")
  }

  """
    <defs><g id="piece-{step_number}">
    {picture}</g></defs>
    <g transform="scale({1.0 / (1.1 * F64(columns) - 0.1)})">
    {copies}</g>

    """
}

// A faint edge sets pale clay off from the card.
const edge_fill = "#c9c0b2"

// Draws a cane around the origin, in subpixels.
fn drawing(cane: Section, colors: [Color]) -> Html {
  view = View.fitting(cane)
  var paths = List<Html>()
  draw(tiles(cane, colors), edge_fill, view, colors, edit paths)
  """
    <path d="{view.path(cane.outline)}" fill="{edge_fill}" stroke="{edge_fill}" stroke-width="{4 * subpixels}" stroke-linejoin="round"/>
    {paths}
    """
}

data Tile { fill: Text, region: read Section }

// Returns the outermost regions that have paint of their own.
fn tiles(part: Section, colors: [Color]) -> List<Tile> {
  paint = part.paint else return part.inside.flat_map(inner => tiles(inner, colors))
  [Tile { fill: fill(paint, colors), region: part }]
}

data Layer { fill: Text, path: Text = "", area: F64 = 0.0 }

// Draws tiles that lie side by side on the fill `under`, and then what's inside each.
//
// A viewer smooths each path's edge by itself, so what's under two paths shows where they meet.
// The tiles of each fill are therefore one path, and the commonest new fill runs under the others.
fn draw(side_by_side: [Tile], under: Str, view: View, colors: [Color], edit paths: List<Html>) {
  var by_fill = Map<Text, Layer>()
  for tile in side_by_side {
    edit layer = by_fill.get_or_insert(tile.fill, Layer { fill: tile.fill })
    layer.path.add(view.path(tile.region.outline))
    layer.area += tile.region.area()
  }

  if by_fill.swap_remove(under) is some(layer) { paths.push(layer.element()) }
  var layers = by_fill.values().sorted_by(layer => -layer.area)
  for at in 1..layers.size { layers[0].path.add(layers[at].path) }
  for layer in layers { paths.push(layer.element()) }
  for tile in side_by_side {
    inside = tile.region.inside.flat_map(part => tiles(part, colors))
    draw(inside, tile.fill, view, colors, edit paths)
  }
}

fn Layer.element(self) -> Html { "<path d='{@path}' fill='{@fill}'/>\n" }

fn fill(paint: Paint, colors: [Color]) -> Text {
  var hex = "#"
  for channel in 0..3 {
    (first, second) = (colors[paint.first].rgb[channel], colors[paint.second].rgb[channel])
    mixed = F64(first) + (F64(second) - F64(first)) * paint.mix
    hex.add(nearest(mixed).hex(2))
  }

  hex
}

// Maps millimeters to subpixels, with y pointing down.
data View { center: Point, scale: F64 }

fn View.fitting(cane: Section) -> View {
  box = bounds(cane.outline)
  View { center: box.low.mix(box.high, 0.5), scale: F64(drawing_size * subpixels) / cane.width() }
}

fn View.place(self, p: Point) -> (Int, Int) {
  (nearest((p.x - @center.x) * @scale), nearest((@center.y - p.y) * @scale))
}

// Each corner but the first is given relative to the one before.
fn View.path(self, outline: [Point]) -> Text {
  first = @place(outline[0])
  var last = first, moves = ""
  for corner in outline[1..] {
    next = @place(corner)
    if next != last { moves.add(" {next.0 - last.0} {next.1 - last.1}") }
    last = next
  }

  "M{first.0} {first.1}{if moves.is_empty() { "" } else { "l" }}{moves}z"
}

fn nearest(x: F64) -> Int {
  x.round().to_int() else panic("a drawing's numbers are small")
}
