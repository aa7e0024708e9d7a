import codec
import ./gauge
import ./geometry { Polygon, area, perimeter, point }
import ./samples { Hue, Layout, Sample, bullseye, covers }

const flag = """
  color red #ff0000
  color blue #0000ff
  top = rod red 10mm
  bottom = rod blue 5mm
  flag = stack top, bottom
  stretch flag to 0.4mm
  keep 10mm of flag
  """

test stage_named {
  "stage-01.svg"     => 0
  "stage-100.svg"    => 99
  "stage-00.svg"     => none
  "stage-7.svg"      => none
  "stage-007.svg"    => none
  "stage-07.svg.bak" => none
  "07.svg"           => none
}

// The outline is in subpixels, with y pointing up.
data Drawn { fill: Text, outline: Polygon }

// Reads back the clay in a picture, in the order that it's painted.
fn read_back(svg: Str) -> List<Drawn> {
  svg.lines().filter(line => line.starts_with("<path d='")).flat_map(line => {
    outlines_in(attribute(line, "d"))
      .map(outline => Drawn { fill: attribute(line, "fill"), outline })
  })
}

fn attribute(line: Str, name: Str) -> Text {
  (line.cut_text(" {name}='").1 else panic("it has {name}")).cut('\'').0
}

fn outlines_in(path: Str) -> List<Polygon> {
  var outlines = List<Polygon>()
  for part in path.trim_suffix("z").split('z') {
    numbers = part.trim_prefix("M").replace("l", "").words().map(n => n.to_int() else panic("{n}"))
    var corner = point(0.0, 0.0), outline = Polygon()
    for move in numbers.chunks(2) {
      corner += point(F64(move[0]), -F64(move[1]))
      outline.push(corner)
    }

    outlines.push(outline)
  }

  outlines
}

test "the slice is drawn the right way up, with each color's share of the clay" {
  planned = plan.make(flag)
  [red, _, blue] = read_back(slice(planned)) else panic("the red runs under the blue")
  whole = edges(slice(planned))[0]
  expect (red.fill, blue.fill) == ("#ff0000", "#0000ff")
  expect bounds(red.outline).high.y == 5000.0 and bounds(blue.outline).high.y == -3000.0
  expect (area(red.outline) / area(whole)).is_near(0.8, 0.001)
  expect (area(blue.outline) / area(whole)).is_near(0.2, 0.001)
}

// Returns how much of a fill is the samples' red, white and blue.
fn Drawn.shares(self) -> [F64; 3] {
  rgb = codec.from_hex(@fill[1..]) else panic("a fill is in hex")
  (red, green, blue) = (F64(rgb[0]) / 255.0, F64(rgb[1]) / 255.0, F64(rgb[2]) / 255.0)
  [red - green, green, blue - green]
}

// Returns a cane's regions, each before those inside it.
fn regions(cane: Section) -> List<Section> {
  [Section { outline: cane.outline, paint: cane.paint }]
    + cane.inside.flat_map(part => regions(part))
}

fn expect_shows(svg: Str, cane: Section) {
  box = bounds(cane.outline)
  (wide, high) = ("{box.width().round_to(2)} mm", "{box.height().round_to(2)} mm")
  expect svg.contains(if wide == high { ">{wide}<" } else { ">{wide} × {high}<" })

  center = (box.low + box.high).scale(0.5)
  var placed = copy cane, drawn = read_back(svg).reversed()
  placed.shift(center.scale(-1.0))
  placed.stretch(10_000.0)
  expect_drawn_next([placed], edit drawn)
  expect drawn.is_empty()

  // The faint edge, and a stretch's dashed line, follow the cane's own outline.
  expect not edges(svg).is_empty() and edges(svg).all(edge => traces(edge, placed.outline))
}

fn edges(svg: Str) -> List<Polygon> {
  svg.split_text("<path d=\"").list()[1..].flat_map(rest => outlines_in(rest.cut('"').0))
}

// Pieces that lie side by side are drawn in any order, and then what's inside each one. A piece may
// get another color first, but its own comes last. `drawn` has the next outline at its end.
fn expect_drawn_next(parts: [Section], edit drawn: List<Drawn>) {
  pieces = without_bundles(parts)
  var waiting = List.filled_by(pieces.size, at => at)
  while not waiting.is_empty() {
    next = drawn.pop() else panic("every piece is drawn")
    traced = waiting.filter(at => traces(next.outline, pieces[at].outline))
    expect not traced.is_empty()
    if traced.first_where(at => next.has(pieces[at].paint)) is some(done) {
      waiting.retain(at => at != done)
    }
  }

  for piece in pieces { expect_drawn_next(piece.inside, edit drawn) }
}

fn without_bundles(parts: [Section]) -> List<Section> {
  parts.flat_map(part => if part.paint is none { without_bundles(part.inside) } else { [part] })
}

fn Drawn.has(self, wanted: Paint?) -> Bool {
  paint = wanted else return false
  var shares = [0.0; 3]
  shares[paint.first] += 1.0 - paint.mix
  shares[paint.second] += paint.mix
  every color, share in @shares() { share.is_near(shares[color], 1.0 / 255.0) }
}

// Whether the drawn corners are the exact ones, in order and to the nearest subpixel. Corners that
// fall on the same subpixel are drawn once.
fn traces(drawn: [Point], exact: [Point]) -> Bool {
  var at = 0
  for corner in exact {
    if drawn.get(at + 1) is some(next) and rounds_to(corner, next) { at += 1 }
    if not rounds_to(corner, drawn[at]) { return false }
  }

  at == drawn.size - 1
}

fn rounds_to(exact: Point, drawn: Point) -> Bool { (exact - drawn).max_abs_component() < 0.500001 }

test "each picture shows its own stage's cane, and gives its size" (sample: Sample) {
  planned = plan.make(sample.recipe())
  for at, shown in planned.stages { expect_shows(stage(planned, at), shown.section) }
  expect_shows(slice(planned), planned.stages[planned.stages.size - 1].section)
  expect slice(planned).contains(">{sample.order} mm of a, ")
}

test "every piece of the largest ring is drawn" {
  steps = "a = rod red 1mm\ncut a into 1000\na = ring 1000 a\nkeep 1mm of a"
  planned = plan.make(samples.palette + steps)
  expect read_back(slice(planned)).size == 1000
  expect_shows(slice(planned), planned.slice())
}

test "a blend is painted from its edge to its middle" {
  planned = plan.make("color a #000000\ncolor b #f0f00f\nc = blend a to b 9mm\nkeep 1mm of c")
  fills = read_back(slice(planned)).map(band => band.fill)
  expect fills.size == 16
  expect (fills[0], fills[10], fills[15]) == ("#f0f00f", "#505005", "#000000")
}

test "only the step that's to blame shows a warning" {
  planned = plan.make(flag)
  for at in 0..5 {
    expect stage(planned, at).contains("Too thin: blue rod") == (at == 3)
  }
}

test "the overview has every step" {
  planned = plan.make(flag)
  svg = overview(planned)
  for at, shown in planned.stages { expect svg.contains(">{at + 1}. {shown.step.text}<") }
}

// Returns what a picture has on its background.
fn content(svg: Str) -> Text { svg.lines()[2..].join("\n").trim_suffix("</svg>") }

test "the overview is the stages' own pictures, four to a row" {
  planned = plan.make(flag)
  var cards = ""
  for at, place in ["0 0", "600 0", "1200 0", "1800 0", "0 700"] {
    cards.add("<g transform='scale(0.5) translate({place})'>{content(stage(planned, at))}</g>")
  }

  expect content(overview(planned)) == cards
  expect overview(planned).contains(`viewBox="0 0 1200 700"`)
}

test "a drawing is upright and inside its card, and a cut's pieces lie apart" {
  planned = plan.make("color a #000000\nc = rod a 8mm\ncut c into 3\nkeep 1mm of c")
  for svg in [stage(planned, 0), stage(planned, 1), slice(planned)] {
    expect svg.contains(`viewBox="0 0 600 700"`)
    expect content(svg).starts_with(`<g transform="translate(300 280) scale(0.05)">`)
  }

  expect stage(planned, 1).contains(`<defs><g id="piece-2">`)
  expect stage(planned, 1).contains("""
    <g transform="scale({1.0 / 2.1})">
    <use href='#piece-2' x='-5500' y='-5500'/>
    <use href='#piece-2' x='5500' y='-5500'/>
    <use href='#piece-2' x='-5500' y='5500'/>
    </g>
    """)
}

test "a stretch is drawn to scale, and a cut as its pieces" {
  planned =
    plan.make("color a #000000\nc = rod a 8mm\nstretch c to 2mm\ncut c into 5\nkeep 1mm of c")
  expect stage(planned, 1).contains("scale(0.25)")
  expect stage(planned, 2).count("<use href='#piece-3'") == 5
}

test "a long caption is wrapped, and then cut short" {
  expect text_rows("petal, ".repeat(10), 0, 2).text().count("petal") == 10
  expect text_rows("petal, ".repeat(30), 0, 2).text().ends_with("…</text>\n")
  expect text_rows("é".repeat(99), 0, 2).text().count("é") <= 48
}

test "a caption is cut at the edge of its card, in any alphabet" {
  (letter, room) = each(("e", 48), ("é", 48), ("花", 24))
  expect text_rows(letter.repeat(room), 0, 2).text().contains(">{letter.repeat(room)}<")
  expect text_rows(letter.repeat(room + 1), 0, 2).text().contains(">{letter.repeat(room)}…<")
}

// A path in a picture, which may have several outlines.
data Coat { rgb: List<u8>, outlines: List<Polygon> }

fn coats(svg: Str) -> List<Coat> {
  svg.lines().filter(line => line.starts_with("<path ") and line.contains(" d='")).map(line => {
    rgb = codec.from_hex(attribute(line, "fill")[1..]) else panic("a fill is in hex")
    Coat { rgb, outlines: outlines_in(attribute(line, "d")) }
  })
}

// Points that are spread evenly over a square of this size, with no two in line.
fn spread(center: Point, size: F64) -> List<Point> {
  List.filled_by(89, at => center + point(F64(at - 44), F64(at * 55 % 89 - 44)).scale(size / 89.0))
}

// Returns a pixel's color as a viewer smooths it: each coat is blended in by how much of the pixel
// it covers. So what's under two coats shows along the line where they meet.
fn pixel(picture: [Coat], center: Point) -> [F64; 3] {
  spots = spread(center, F64(subpixels))
  var rgb = [0.0; 3]
  for coat in picture {
    covered = spots.count(spot => coat.outlines.any(outline => covers(outline, spot)))
    for at, edit channel in rgb {
      channel += (F64(coat.rgb[at]) - channel) * F64(covered) / F64(spots.size)
    }
  }

  rgb
}

test "a seam between white pieces is white, whatever else is in the bundle" {
  steps = "dot = rod red 2mm\na = rod white 5mm\ncut a into 2\na = ring dot, 2 a\nkeep 1mm of a"
  picture = coats(slice(plan.make(samples.palette + steps)))
  expect pixel(picture, point(0.0, -2000.0)) == [255.0; 3]
}

type PatchDiameter = Int where 5 <= it <= 9
data Joining { layout: Layout, packing: Hue, wrap: Hue? }

// Four plain rods in a bundle of bundles. Half circles lie flat against each other even if packed.
data Patchwork { rods: [(Hue, PatchDiameter); 4], are_halves: Bool, inner: Joining, outer: Joining }

fn Joining.lines(self, name: Str, pieces: Str) -> Text {
  wrap: Text = if @wrap is some(hue) { "wrap {name} in {hue.name} 2mm\n" } else { "" }
  if @layout is :packed {
    return "{name} = ring {pieces} packed with {@packing.name}\n{wrap}"
  }

  "{name} = {@layout.name} {pieces}\n{wrap}"
}

fn Patchwork.recipe(self) -> Text {
  var text = copy samples.palette
  for at, (hue, diameter) in @rods {
    text.add("a{at} = rod {hue.name} {diameter}mm\n")
    if @are_halves { text.add("press a{at} into wedge 2\n") }
  }

  "{text}{@inner.lines("b", "a0, a1")}{@outer.lines("c", "a2, b, a3")}keep 1mm of c"
}

test "wherever the clay is one color, so is the picture" (patchwork: Patchwork) {
  planned = plan.make(patchwork.recipe())
  (picture, clay) = (coats(slice(planned)), regions(planned.slice()))
  box = bounds(planned.slice().outline)
  (center, scale) = ((box.low + box.high).scale(0.5), 10_000.0 / box.longer_side())
  for region in clay {
    for at, corner in region.outline {
      // This is the middle of a seam, if the edge is a long one with the same color all around.
      end = geometry.next_corner(region.outline, at)
      if (end - corner).length() * scale < 500.0 { continue }
      middle = corner.mix(end, 0.5)
      var paints = spread(middle, 3.0 * F64(subpixels) / scale)
        .map(spot => clay.last_where(part => covers(part.outline, spot))?.paint)
      paints.dedup()
      [some(paint)] = paints else continue

      // Where a piece touches the rim of its packing, that's too thin for those points to find.
      others = clay.filter(part => part.paint is not none and part.paint != paint)
      reach = 1.5 * F64(subpixels) / scale
      if others.any(part => gauge.gap([middle], part.outline) < reach) { continue }

      // Rounding the corners can open a seam by a fifteenth of a pixel.
      for channel, shown in pixel(picture, (middle - center).scale(scale)) {
        expect shown.is_near(F64(planned.recipe.colors[paint.first].rgb[channel]), 25.0)
      }
    }
  }
}

test "stripes that are finer than a pixel mix, and take no tint from what's around them" {
  steps = """
    speck = rod blue 0.1mm
    a = rod red 1mm
    b = rod white 1mm
    cut a into 600
    cut b into 600
    c = row a, b 600 times
    c = row speck, c
    press c into square
    wrap c in {each("blue", "red")} 1mm
    keep 1mm of c
    """
  picture = coats(slice(plan.make(samples.palette + steps)))
  [red, green, blue] = pixel(picture, point(0.0, 0.0))
  expect red == 255.0 and green == blue and green.is_near(128.0, 25.0)
}

test "the pictures for `keep most` are those for the length that it keeps" {
  start = "color red #ff0000\nhave 10.22g of red\nmost = rod red 10mm\n{each("", "keep=")}"
  most = plan.make("{start}keep  most of most flipped")
  written = plan.make("{start}keep 100mm of most flipped")
  expect stage(most, 1) == stage(written, 1)
  expect slice(most) == slice(written) and overview(most) == overview(written)
}

test "a scale changes no units, lengths or pictures" {
  plain = plan.make(bullseye)
  weighed = plan.make("scale {each("0.1g", "10g")}\n{bullseye}")
  expect weighed.accounts == plain.accounts and weighed.lengths == plain.lengths
  expect slice(weighed) == slice(plain)
  expect overview(weighed) == overview(plain)
  for at in 0..4 { expect stage(weighed, at) == stage(plain, at) }
}
