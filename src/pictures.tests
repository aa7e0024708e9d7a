import codec
import ./geometry { Polygon, area, perimeter, point }
import ./samples { Hue, Layout, Sample, covers }

const flag = """
  color red #ff0000
  color blue #0000ff
  top = rod red 10mm
  bottom = rod blue 5mm
  flag = stack top, bottom
  stretch flag to 0.4mm
  keep 10mm of flag
  """

test stage_named {
  "stage-01.svg"     => 0
  "stage-100.svg"    => 99
  "stage-00.svg"     => none
  "stage-7.svg"      => none
  "stage-007.svg"    => none
  "stage-07.svg.bak" => none
  "07.svg"           => none
}

// The outline is in subpixels, with y pointing up.
data Drawn { fill: Text, outline: Polygon }

// Reads back the clay in a picture, in the order that it's painted.
fn read_back(svg: Str) -> List<Drawn> {
  svg.lines().filter(line => line.starts_with("<path d='")).flat_map(line => {
    outlines_in(attribute(line, "d"))
      .map(outline => Drawn { fill: attribute(line, "fill"), outline })
  })
}

fn attribute(line: Str, name: Str) -> Text {
  (line.cut_text(" {name}='").1 else panic("it has {name}")).cut('\'').0
}

// As in a viewer, an outline that starts with `m` is placed relative to the start of the last.
fn outlines_in(path: Str) -> List<Polygon> {
  var outlines = List<Polygon>()
  for part in path.trim_suffix("z").split('z') {
    numbers = part[1..].words().map(n => n.to_int() else panic("{n}"))
    start = if part[0] == 'm' and outlines.last() is some(last) { last[0] } else { point(0.0, 0.0) }
    var corner = start, outline = Polygon()
    for move in numbers.chunks(2) {
      corner += point(F64(move[0]), -F64(move[1]))
      outline.push(corner)
    }

    outlines.push(outline)
  }

  outlines
}

test "the slice is drawn the right way up, with each color's share of the clay" {
  planned = plan.make(flag)
  [whole, red, blue] = read_back(slice(planned)) else panic("there are three paths")
  expect (red.fill, blue.fill) == ("#ff0000", "#0000ff")
  expect bounds(red.outline).high.y == 5000.0 and bounds(blue.outline).high.y == -3000.0
  expect (area(red.outline) / area(whole.outline)).is_near(0.8, 0.001)
  expect (area(blue.outline) / area(whole.outline)).is_near(0.2, 0.001)
}

// Returns how much of a fill is the samples' red, white and blue.
fn Drawn.shares(self) -> [F64; 3] {
  rgb = codec.from_hex(@fill[1..]) else panic("a fill is in hex")
  (red, green, blue) = (F64(rgb[0]) / 255.0, F64(rgb[1]) / 255.0, F64(rgb[2]) / 255.0)
  [red - green, green, blue - green]
}

// Returns a cane's regions, each before those inside it.
fn regions(cane: Section) -> List<Section> {
  [Section { outline: cane.outline, paint: cane.paint }]
    + cane.inside.flat_map(part => regions(part))
}

fn expect_shows(svg: Str, cane: Section) {
  box = bounds(cane.outline)
  (wide, high) = ("{box.width().round_to(2)} mm", "{box.height().round_to(2)} mm")
  expect svg.contains(if wide == high { ">{wide}<" } else { ">{wide} × {high}<" })

  (center, scale) = ((box.low + box.high).scale(0.5), 10_000.0 / box.longer_side())
  (drawn, expected) = (read_back(svg), regions(cane))
  expect drawn.size == expected.size

  // The faint edge, and a stretch's dashed line, follow the cane's own outline.
  edge = (svg.cut_text("<path d='").1 else "").cut('\'').0
  expect svg.count("<path d=\"{edge}\"") == svg.count("<path d=\"")
  for at, region in expected {
    expect traces(drawn[at].outline, region.outline.map(p => (p - center).scale(scale)))
    var shares = [0.0; 3]
    shares[region.paint.first] += 1.0 - region.paint.mix
    shares[region.paint.second] += region.paint.mix
    for color, share in drawn[at].shares() { expect share.is_near(shares[color], 1.0 / 255.0) }
  }
}

// Whether the drawn corners are the exact ones, in order and to the nearest subpixel. Corners that
// fall on the same subpixel are drawn once.
fn traces(drawn: [Point], exact: [Point]) -> Bool {
  var at = 0
  for corner in exact {
    if drawn.get(at + 1) is some(next) and rounds_to(corner, next) { at += 1 }
    if not rounds_to(corner, drawn[at]) { return false }
  }

  at == drawn.size - 1
}

fn rounds_to(exact: Point, drawn: Point) -> Bool { (exact - drawn).max_abs_component() < 0.500001 }

test "each picture shows its own stage's cane, and gives its size" (sample: Sample) {
  planned = plan.make(sample.recipe())
  for at, shown in planned.stages { expect_shows(stage(planned, at), shown.section) }
  expect_shows(slice(planned), planned.stages[planned.stages.size - 1].section)
  expect slice(planned).contains(">{sample.order} mm of a, ")
}

test "every piece of the largest ring is drawn" {
  steps = "a = rod red 1mm\ncut a into 1000\na = ring 1000 a\nkeep 1mm of a"
  planned = plan.make(samples.palette + steps)
  expect read_back(slice(planned)).size == 1001
  expect_shows(slice(planned), planned.slice())
}

test "a blend is painted from its edge to its middle" {
  planned = plan.make("color a #000000\ncolor b #f0f00f\nc = blend a to b 9mm\nkeep 1mm of c")
  fills = read_back(slice(planned)).map(band => band.fill)
  expect fills.size == 16
  expect (fills[0], fills[10], fills[15]) == ("#f0f00f", "#505005", "#000000")
}

test "only the step that's to blame shows a warning" {
  planned = plan.make(flag)
  for at in 0..5 {
    expect stage(planned, at).contains("Too thin: blue rod") == (at == 3)
  }
}

test "the overview has every step" {
  planned = plan.make(flag)
  svg = overview(planned)
  for at, shown in planned.stages { expect svg.contains(">{at + 1}. {shown.step.text}<") }
}

// Returns what a picture has on its background.
fn content(svg: Str) -> Text { svg.lines()[2..].join("\n").trim_suffix("</svg>") }

test "the overview is the stages' own pictures, four to a row" {
  planned = plan.make(flag)
  var cards = ""
  for at, place in ["0 0", "600 0", "1200 0", "1800 0", "0 700"] {
    cards.add("<g transform='scale(0.5) translate({place})'>{content(stage(planned, at))}</g>")
  }

  expect content(overview(planned)) == cards
  expect overview(planned).contains(`viewBox="0 0 1200 700"`)
}

test "a drawing is upright and inside its card, and a cut's pieces lie apart" {
  planned = plan.make("color a #000000\nc = rod a 8mm\ncut c into 3\nkeep 1mm of c")
  for svg in [stage(planned, 0), stage(planned, 1), slice(planned)] {
    expect svg.contains(`viewBox="0 0 600 700"`)
    expect content(svg).starts_with(`<g transform="translate(300 280) scale(0.05)">`)
  }

  expect stage(planned, 1).contains(`<defs><g id="piece-2">`)
  expect stage(planned, 1).contains("""
    <g transform="scale({1.0 / 2.1})">
    <use href='#piece-2' x='-5500' y='-5500'/>
    <use href='#piece-2' x='5500' y='-5500'/>
    <use href='#piece-2' x='-5500' y='5500'/>
    </g>
    """)
}

test "a stretch is drawn to scale, and a cut as its pieces" {
  planned =
    plan.make("color a #000000\nc = rod a 8mm\nstretch c to 2mm\ncut c into 5\nkeep 1mm of c")
  expect stage(planned, 1).contains("scale(0.25)")
  expect stage(planned, 2).count("<use href='#piece-3'") == 5
}

test "a long caption is wrapped, and then cut short" {
  expect text_rows("petal, ".repeat(10), 0, 2).text().count("petal") == 10
  expect text_rows("petal, ".repeat(30), 0, 2).text().ends_with("…</text>\n")
  expect text_rows("é".repeat(99), 0, 2).text().count("é") <= 48
}

test "a caption is cut at the edge of its card, in any alphabet" {
  (letter, room) = each(("e", 48), ("é", 48), ("花", 24))
  expect text_rows(letter.repeat(room), 0, 2).text().contains(">{letter.repeat(room)}<")
  expect text_rows(letter.repeat(room + 1), 0, 2).text().contains(">{letter.repeat(room)}…<")
}

// A path in a picture, which may have several outlines.
data Layer { rgb: List<u8>, outlines: List<Polygon> }

fn layers(svg: Str) -> List<Layer> {
  svg.lines().filter(line => line.starts_with("<path ") and line.contains(" d='")).map(line => {
    rgb = codec.from_hex(attribute(line, "fill")[1..]) else panic("a fill is in hex")
    Layer { rgb, outlines: outlines_in(attribute(line, "d")) }
  })
}

// Points that are spread evenly over a square of this size, with no two in line.
fn spread(center: Point, size: F64) -> List<Point> {
  List.filled_by(89, at => center + point(F64(at - 44), F64(at * 55 % 89 - 44)).scale(size / 89.0))
}

// Returns a pixel's color as a viewer smooths it: each layer is blended in by how much of the pixel
// it covers. So what's under two layers shows along the line where they meet.
fn pixel(picture: [Layer], center: Point) -> [F64; 3] {
  spots = spread(center, F64(subpixels))
  var rgb = [0.0; 3]
  for layer in picture {
    covered = spots.count(spot => layer.outlines.any(outline => covers(outline, spot)))
    for at, edit channel in rgb {
      channel += (F64(layer.rgb[at]) - channel) * F64(covered) / F64(spots.size)
    }
  }

  rgb
}

test "a seam between white pieces is white, whatever else is in the bundle" {
  steps = "dot = rod red 2mm\na = rod white 5mm\ncut a into 2\na = ring dot, 2 a\nkeep 1mm of a"
  picture = layers(slice(plan.make(samples.palette + steps)))
  expect pixel(picture, point(0.0, -2000.0)) == [255.0; 3]
}

type Millimeters = Int where 5 <= it <= 9
data Joining { layout: Layout, packing: Hue, wrap: Hue? }

// Four plain rods in a bundle of bundles. Half circles lie flat against each other even if packed.
data Patchwork { rods: [(Hue, Millimeters); 4], are_halves: Bool, inner: Joining, outer: Joining }

fn Joining.lines(self, name: Str, pieces: Str) -> Text {
  wrap: Text = if @wrap is some(hue) { "wrap {name} in {hue.name} 2mm\n" } else { "" }
  if @layout is :packed {
    return "{name} = ring {pieces} packed with {@packing.name}\n{wrap}"
  }

  "{name} = {@layout.name} {pieces}\n{wrap}"
}

fn Patchwork.recipe(self) -> Text {
  var text = copy samples.palette
  for at, (hue, diameter) in @rods {
    text.add("a{at} = rod {hue.name} {diameter}mm\n")
    if @are_halves { text.add("press a{at} into wedge 2\n") }
  }

  "{text}{@inner.lines("b", "a0, a1")}{@outer.lines("c", "a2, b, a3")}keep 1mm of c"
}

test "wherever the clay is one color, so is the picture" (patchwork: Patchwork) {
  planned = plan.make(patchwork.recipe())
  (picture, clay) = (layers(slice(planned)), regions(planned.slice()))
  box = bounds(planned.slice().outline)
  (center, scale) = ((box.low + box.high).scale(0.5), 10_000.0 / box.longer_side())
  for region in clay {
    for at, corner in region.outline {
      // This is the middle of a seam, if the edge is a long one with the same color all around.
      end = geometry.next_corner(region.outline, at)
      if (end - corner).length() * scale < 500.0 { continue }
      middle = corner.mix(end, 0.5)
      var paints = spread(middle, 3.0 * F64(subpixels) / scale)
        .map(spot => clay.last_where(part => covers(part.outline, spot))?.paint)
      paints.dedup()
      [some(paint)] = paints else continue

      // Rounding the corners can open a seam by a fifteenth of a pixel.
      for channel, shown in pixel(picture, (middle - center).scale(scale)) {
        expect shown.is_near(F64(planned.recipe.colors[paint.first].rgb[channel]), 25.0)
      }
    }
  }
}
