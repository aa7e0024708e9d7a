// Draws a plan's cross sections as SVG.
import markup
import ./geometry { Point, bounds }
import ./plan { Plan }
import ./recipe { Color }
import ./report { millimeters }
import ./section { Paint, Section }

// A card has one cross section above its caption. These are in pixels.
const card_width = 600
const card_height = 680
const drawing_size = 500

// Corners are rounded to this fraction of a pixel, so that paths have short whole numbers.
const subpixels = 20

pub fn stage_name(at: Size) -> Text { "stage-{(at + 1).zero_pad(2)}.svg" }

pub fn stage(plan: Plan, at: Size) -> Text {
  document(card_width, card_height, stage_card(plan, at))
}

pub fn slice(plan: Plan) -> Text {
  document(card_width, card_height, card(plan.slice(), plan.recipe.colors, report.summary(plan)))
}

// Returns every stage on one sheet, at half size.
pub fn overview(plan: Plan) -> Text {
  columns = min(plan.stages.size, 4)
  var cards = List<Html>()
  for at in 0..plan.stages.size {
    (x, y) = (at % columns * card_width, at / columns * card_height)
    cards.push("<g transform='scale(0.5) translate({x} {y})'>{stage_card(plan, at)}</g>")
  }

  rows = plan.stages.size.ceil_div(columns)
  document(columns * card_width / 2, rows * card_height / 2, Html.join(cards))
}

fn document(width: Int, height: Int, content: Html) -> Text {
  svg: Html = """
    <svg xmlns="http://www.w3.org/2000/svg" viewBox="0 0 {width} {height}" width="{width}" height="{height}" font-family="sans-serif" text-anchor="middle" fill="#2f2a25">
    <rect width="{width}" height="{height}" fill="#e6e0d6"/>
    {content}</svg>

    """
  svg.xml()
}

fn stage_card(plan: Plan, at: Size) -> Html {
  shown = plan.stages[at]
  picture = card(shown.section, plan.recipe.colors, "{at + 1}. {shown.step.text}")
  lost = plan.warnings.filter(warning => warning.step == at)
  if lost.is_empty() { return picture }
  names = lost.map(warning => report.detail_name(plan, warning.reading.detail))
  "{picture}<g fill='#b3261e'>{text_line("Too thin: {names.join(", ")}", 662)}</g>\n"
}

fn card(cane: Section, colors: [Color], caption: Str) -> Html {
  view = View.fitting(cane)
  var paths = List<Html>()
  draw(cane, view, colors, edit paths)
  middle = card_width / 2
  """
    <g transform="translate({middle} {middle - 20}) scale({1.0 / F64(subpixels)})">
    <path d="{view.path(cane.outline)}" fill="#c9c0b2" stroke="#c9c0b2" stroke-width="{4 * subpixels}" stroke-linejoin="round"/>
    {paths}</g>
    {ruler(cane)}{text_line(caption, 628)}
    """
}

// Marks the cane's width, since each card has its own scale.
fn ruler(cane: Section) -> Html {
  across = bounds(cane.outline).width()
  half = (F64(drawing_size) * across / cane.width() / 2.0).round()
  middle = card_width / 2
  path = "M{F64(middle) - half} 552v12m0 -6h{2.0 * half}m0 -6v12"
  """
    <path d="{path}" fill="none" stroke="#7d7467" stroke-width="1.5"/>
    <text x="{middle}" y="586" font-size="20" fill="#6b6357">{millimeters(across)}</text>

    """
}

// A long line is set smaller, and one that still wouldn't fit is cut short.
fn text_line(text: Str, y: Int) -> Html {
  most = 76
  shown: Text = if text.size > most { "{text.first_bytes(most - 1)}…" } else { text }
  size = min(24, 1000 / shown.char_count())
  "<text x='{card_width / 2}' y='{y}' font-size='{size}'>{shown}</text>\n"
}

fn draw(part: Section, view: View, colors: [Color], edit paths: List<Html>) {
  paths.push("<path d='{view.path(part.outline)}' fill='{fill(part.paint, colors)}'/>\n")
  for inner in part.inside { draw(inner, view, colors, edit paths) }
}

fn fill(paint: Paint, colors: [Color]) -> Text {
  var hex = "#"
  for channel in 0..3 {
    (first, second) = (colors[paint.first].rgb[channel], colors[paint.second].rgb[channel])
    mixed = F64(first) + (F64(second) - F64(first)) * paint.mix
    hex.add(nearest(mixed).hex(2))
  }

  hex
}

// Maps millimeters to subpixels, with y pointing down.
data View { center: Point, scale: F64 }

fn View.fitting(cane: Section) -> View {
  box = bounds(cane.outline)
  View { center: box.low.mix(box.high, 0.5), scale: F64(drawing_size * subpixels) / cane.width() }
}

fn View.place(self, p: Point) -> (Int, Int) {
  (nearest((p.x - @center.x) * @scale), nearest((@center.y - p.y) * @scale))
}

// Each corner but the first is given relative to the one before.
fn View.path(self, outline: [Point]) -> Text {
  var last = @place(outline[0])
  var path = "m{last.0} {last.1}"
  for corner in outline[1..] {
    next = @place(corner)
    if next != last { path.add(" {next.0 - last.0} {next.1 - last.1}") }
    last = next
  }

  path + "z"
}

fn nearest(x: F64) -> Int {
  x.round().to_int() else panic("a drawing's numbers are small")
}
