import tasks
import ./geometry { Point, angle_of, centroid, direction, point, rotated }
import ./samples { Layout, Sample, mistake_in }
import ./shapes { Shape }

const start = "color red #ff0000\ncolor white #ffffff\na = rod red 10mm\n"

fn stages_of(steps: Str) -> List<Stage> { follow(recipe.parse(start + steps)) }

fn bench_mistake(steps: Str, corner_limit: Int = most_corners) -> Text {
  mistake_in(() => { _ = follow(recipe.parse(start + steps), corner_limit) })
}

test "each piece goes to the step that takes it, and the rest are spare" {
  stages = stages_of("""
    cut a into 7
    eye = wrap a in white 1mm
    flower = ring 2 a 2 times around eye packed with white
    keep 10mm of flower
    """)
  expect stages.map(stage => stage.takers) == [[1], [2, 3, 3, 3, 3], [3], [4], []]
  expect stages[3].sources == [1, 1, 1, 1, 2]
  expect stages[1].spare == 2
  expect stages.map(stage => stage.additions.map(added => added.color)) == [[0], [], [1], [1], []]
}

test "a piece is flipped, and then turned clockwise" {
  pair = "b = rod white 10mm\npair = row a, b\nkeep 1mm of pair"
  for (placing, x, y) in [
    ("", -1, 0),
    ("flipped", 1, 0),
    ("turned 90", 0, 1),
    ("flipped turned 90", 0, -1),
  ] {
    red = centroid(stages_of("{pair} {placing}")[3].section.inside[0].outline)
    expect red.x.is_near(4.43 * F64(x), 0.01) and red.y.is_near(4.43 * F64(y), 0.01)
  }
}

type Quarters = Int where 0 <= it <= 3
data Placing { is_flipped: Bool, quarters: Quarters }

fn Placing.of(self, cane: Str) -> Text {
  "{cane}{if @is_flipped { " flipped" } else { "" }} turned {90 * @quarters}"
}

// Whether an arrow is within 45 degrees of `heading`, once that's turned clockwise.
fn points(arrow: Point, heading: Point, quarters: Int) -> Bool {
  arrow.dot(rotated(heading, direction(-F64(90 * quarters).to_radians()))) > 0.71 * arrow.length()
}

test "each piece of a bundle is in its place, and faces as it's told" (
  layout: Layout,
  placings: [Placing; 5],
) {
  // Each piece has a left rod and a right one, above a third.
  var text = copy samples.palette
  for at in 0..5 {
    text.add("left = rod red 5mm\nright = rod white 5mm\nbase = rod blue 7mm\n")
    text.add("top = row left, right\np{at} = stack top, base\n")
  }

  named = List.filled_by(5, at => placings[at].of("p{at}"))
  around = "ring {named[..4].join(", ")} around {named[4]}"
  bundle: Text = match layout {
    :row | :stack => "{layout.name} {named.join(", ")}"
    :ring => around
    :packed => "{around} packed with red"
  }

  made = follow(recipe.parse("{text}b = {bundle}\nkeep 1mm of b"))[25].section
  for at, piece in made.inside {
    (top, base) = (piece.inside[0], piece.inside[1])
    expect base.detail?.step == 5 * at + 2

    // A ring's four pieces are a quarter turn apart, and its middle is upright.
    slot = if layout is :ring | :packed { at % 4 } else { 0 }
    quarters = placings[at].quarters + slot
    rightward = centroid(top.inside[1].outline) - centroid(top.inside[0].outline)
    expect points(rightward, point(if placings[at].is_flipped { -1.0 } else { 1.0 }, 0.0), quarters)
    expect points(centroid(top.outline) - centroid(base.outline), point(0.0, 1.0), quarters)
  }
}

test "a cane is pressed into the shape that's named" {
  for shape in [Shape.round, :square, :triangle, :hexagon, :petal, :leaf, :wedge(7)] {
    name: Text = if shape is :wedge(count) { "wedge {count}" } else { "{shape}" }
    stages = stages_of("press a into {name}\nkeep 1mm of a")
    expect stages[1].section.outline == shape.outline(stages[0].section.area())
  }
}

fn slice_of(text: Str) -> Section {
  follow(recipe.parse(text)).last()?.section else panic("a recipe has steps")
}

test "a long piece that's turned and pressed round leans as far as it was turned" {
  degrees = each(5, 15, 30, 75)
  halves = "{start}w = rod white 10mm\ncut a into 4\ncut w into 4\na = row 4 a, 4 w"
  pressed = slice_of("{halves}\npress a turned {degrees} into round\nkeep 1mm of a")
  ring = "b = rod red 5mm\ncut b into 6\nb = ring 6 b around a turned {degrees}"
  middle = slice_of("{halves}\n{ring}\nkeep 1mm of b").inside[6]
  for cane in [pressed, middle] {
    rightward = centroid(cane.inside[4].outline) - centroid(cane.inside[3].outline)
    expect angle_of(rightward).to_degrees().is_near(-F64(degrees), 0.1)
  }
}

type Turn = Int where -360 <= it <= 360

fn centers_of_regions(cane: Section) -> List<Point> {
  [centroid(cane.outline)] + cane.inside.flat_map(part => centers_of_regions(part))
}

test "any piece can be turned before or after it's made round" (sample: Sample, degrees: Turn) {
  (steps, keep) = (sample.steps(), "keep 1mm of a")
  expected = slice_of("{steps}press a into round\n{keep} turned {degrees}")
  pressed = slice_of("{steps}press a turned {degrees} into round\n{keep}")
  ring = "b = rod red 5mm\ncut b into 2\na = ring 2 b around a turned {degrees}"
  middle = slice_of("{steps}{ring}\n{keep}").inside[2]
  centers = centers_of_regions(expected)
  for cane in [pressed, middle] {
    for at, center in centers_of_regions(cane) {
      expect (center - centers[at]).length() < 0.0005 * expected.width()
    }
  }
}

test "no piece is used twice" {
  expect bench_mistake("b = wrap a in red 1mm\nkeep 1mm of a")
    == "5: the recipe needs 2 pieces of a by now, but line 3 only makes 1"
  expect bench_mistake("cut a into 4\nb = ring 2 a 2 times around a\nkeep 1mm of b")
    == "5: the recipe needs 5 pieces of a by now, but line 4 only makes 4"
}

test "no cane is forgotten" {
  expect bench_mistake("b = rod red 1mm\nkeep 1mm of b")
    == "3: a never goes into the cane that's kept"
  expect bench_mistake("cut a into 3\nstretch a to 2mm\nkeep 1mm of a")
    == "5: a still has 2 pieces, so start this line with a new name and `=`"
  expect bench_mistake("cut a into 3\nkeep 1mm of a") == "none"
}

test "impossible steps are refused" {
  expect bench_mistake("keep 1mm of b") == "4: no cane is called b"
  expect bench_mistake("stretch a to 10mm\nkeep 1mm of a")
    == "4: stretching makes a cane narrower, and a is 10 mm across"
  expect bench_mistake("wrap a in red 4995mm\nkeep 1mm of a") == "none"
  expect bench_mistake("wrap a in red 4996mm\nkeep 1mm of a")
    == "4: a would be more than ten meters across"
}

test "a pattern that keeps doubling is stopped" {
  doubling = "cut a into 2\na = stack 2 a\nstretch a to 5mm\n".repeat(40)
  expect bench_mistake("{doubling}keep 1mm of a", 5000).ends_with("too many parts to draw")
}

test "a speck can't be squeezed around a huge core" {
  speck = "cut a into 1000\na = row 1000 a\nstretch a to 0.01mm\ncut a into 2\n"
  expect bench_mistake("{speck}core = rod white 9000mm\nb = ring 2 a around core\nkeep 1mm of b")
    == "9: one of these pieces is less than a billionth of the bundle"
  expect bench_mistake("{speck}core = rod white 9mm\nb = ring 2 a around core\nkeep 1mm of b")
    == "none"
}

// Bending these 5,000 stripes turns their 20,000 corners into hundreds of thousands.
const stripes = """
  press a into square
  cut a into 100
  a = row 100 a
  stretch a to 10mm
  cut a into 50
  a = row 50 a
  """

// 100,000 corners take 1.6 MB, and their regions a few more.
fn expect_refused_in_little_memory(steps: Str) {
  limits = tasks.Limits { memory: 8 << 20 }
  message = tasks.isolated(limits, () => bench_mistake("{steps}\nkeep 1mm of a", 100_000))
  expect message == "{3 + steps.lines().size}: by now the pattern has too many parts to draw"
}

test "a press is stopped before it has drawn far more than the limit" {
  expect_refused_in_little_memory("{stripes}\npress a into round")
}

test "so is every other step that bends its pieces" {
  last_step = each(
    "a = ring a, dot",
    "a = ring a turned 90, dot around big",
    "a = ring big, dot around a",
    "press a into square\npress a turned 45 into petal",
  )

  expect_refused_in_little_memory("{stripes}\ndot = rod red 1mm\nbig = rod red 60mm\n{last_step}")
}

test "a bundle's pieces share the limit" {
  // Each of these 30 pieces would be within it by itself.
  pieces = """
    press a into square
    cut a into 500
    a = row 500 a
    press a into square
    dot = rod red 1mm
    cut dot into 2
    a = ring 2 dot around a packed with red
    cut a into 30
    """
  expect_refused_in_little_memory("{pieces}\na = {each("row", "stack", "ring")} 30 a")
}
