// Helpers and generated recipes for the other modules' tests. Every one of the recipes is valid.
import ./geometry { Point, Polygon, direction, next_corner, rotated }
import ./section { Allowance }
import ./words { Mistake }

pub const palette = "color red #ff0000\ncolor white #ffffff\ncolor blue #0000ff\n"

pub const bullseye = """
  color red #ff0000
  color white #ffffff
  a = rod red 16mm
  wrap a in white 2mm
  stretch a to 10mm
  keep 100mm of a
  """

pub const plenty = Allowance { corners: 20_000_000 }

// Returns the mistake that an attempt fails with, as its line and its message, or else "none".
pub fn mistake_in(attempt: fn() fails Mistake) -> Text {
  attempt() catch e { return "{e.line}: {e.message}" }
  "none"
}

pub type Degrees = Int where 0 <= it < 360

// Turns an outline counterclockwise about the origin.
pub fn turned(outline: [Point], degrees: F64) -> Polygon {
  heading = direction(degrees.to_radians())
  outline.map(corner => rotated(corner, heading))
}

pub fn covers(outline: [Point], p: Point) -> Bool {
  var is_inside = false
  for at, a in outline {
    b = next_corner(outline, at)
    if (a.y > p.y) != (b.y > p.y) and p.x < a.x + (b.x - a.x) * (p.y - a.y) / (b.y - a.y) {
      is_inside = not is_inside
    }
  }

  is_inside
}

pub type Hue = red | white | blue
type Outline = round | square | triangle | hexagon | petal | leaf
type Few = Int where 2 <= it <= 4
type Order = Int where 1 <= it <= 300
type Ends = Int where 0 <= it <= 40
type Hundredths = Int where 1 <= it <= 99
pub type Layout = row | stack | ring | packed

type Move =
  | wrap(Hue)
  | press(Outline, Degrees)
  | wedge(Few)
  | stretch(Few)
  | bundle(Layout, count: Few, has_spare: Bool)
  | flower(Hue, is_packed: Bool)
  | vein(Hue, Few)

// Returns lines that take the cane `a` and leave a new one. `pile` is a name that's free. A cane is
// wrapped before it's stretched, so that it's sure to be wide enough.
fn Move.lines(self, pile: Str) -> Text {
  match self {
    :wrap(hue) => "wrap a in {hue.name} 0.7mm"
    :press(outline, degrees) => "press a turned {degrees} into {outline.name}"
    :wedge(count) => "press a flipped into wedge {count * 3}"
    :stretch(width) => "wrap a in white 4mm\nstretch a to {width * 2}mm"
    :bundle(layout, count, has_spare) => {
      cut = "{pile} = cut a into {if has_spare { count + 1 } else { count }}"
      if layout is :packed { return "{cut}\na = ring {count} {pile} packed with blue" }
      "{cut}\na = {layout.name} {count} {pile}"
    }
    :flower(hue, is_packed) => {
      eye = "cut a into 3\neye = wrap a in {hue.name} 4mm\nstretch eye to 3mm"
      packing = if is_packed { " packed with blue" } else { "" }
      "{eye}\na = ring 2 a around eye{packing}"
    }
    :vein(hue, width) => {
      vein = "vein = rod {hue.name} {width}mm\nwrap vein in blue 0.4mm"
      "cut a into 2\n{vein}\na = row a, vein, a flipped"
    }
  }
}

pub data Sample { moves: [Move; 4], order: Order, ends: Ends, finest_hundredths: Hundredths }

pub fn Sample.recipe(self) -> Text { "{@steps()}keep {@order}mm of a" }

pub fn Sample.steps(self) -> Text {
  var text = "{palette}ends {@ends}mm\nfinest 0.{@finest_hundredths.zero_pad(2)}mm\n"
  text.add("a = blend red to white 9mm\n")
  for at, move in @moves { text.add(move.lines("pile{at}") + "\n") }
  text
}

// This is much quicker to draw than a Sample, so a test can try it with many more shelves.
pub const quick_steps: Text =
  "{palette}a = rod red 4mm\nwrap a in white 1mm\nstretch a to 3mm\nwrap a in blue 1mm\n"

type DensityHundredths = Int where 10 <= it <= 2000
type ScaleHundredths = Int where 1 <= it <= 1000
type StockHundredths = Int where 0 <= it <= 100_000_000
type Parts = Int where 1 <= it <= 1000

// A recipe's lines about the shelf. The density, the scale and the stock are in hundredths.
pub data Pantry {
  density: DensityHundredths,
  scale: ScaleHundredths?,
  stock: [StockHundredths?; 5],
  parts: [[Parts; 3]?; 3],
}

pub const pantry_colors: List<Text> = ["red", "white", "blue", "gold", "ink"]

// Each of these can go into the later ones, and they aren't in the order of the colors.
const mixes: List<(Text, List<Text>)> = [
  ("gold", ["ink", "white"]),
  ("red", ["gold", "white", "ink"]),
  ("blue", ["red", "gold"]),
]

// Returns each mixed color, with its ingredients and their parts.
pub fn Pantry.mixes(self) -> Map<Text, List<(Text, Int)>> {
  var chosen = Map<Text, List<(Text, Int)>>()
  for at, (color, ingredients) in mixes {
    parts = @parts[at] else continue
    chosen[color] = List.filled_by(ingredients.size, i => (ingredients[i], Int(parts[i])))
  }

  chosen
}

fn decimal(hundredths: Int) -> Text { "{hundredths / 100}.{(hundredths % 100).zero_pad(2)}" }

// `steps` starts with the palette, and makes the cane `a`.
pub fn Pantry.recipe(self, steps: Str, kept: Str) -> Text {
  var text = "{steps}color gold #f6bd3c\ncolor ink #27405c\n"
  text.add("density {decimal(@density)}\n")
  if @scale is some(scale) { text.add("scale {decimal(scale)}g\n") }
  for at, color in pantry_colors {
    if @stock[at] is some(stock) { text.add("have {decimal(stock)}g of {color}\n") }
  }

  for color, ingredients in @mixes() {
    listed = ingredients.map(((name, parts)) => "{parts} {name}")
    text.add("mix {color} from {listed.join(", ")}\n")
  }

  "{text}keep {kept} of a"
}
