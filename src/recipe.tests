import ./samples { mistake_in }

const two_colors = "color red #ff0000\ncolor white #FFffFF\n"

fn step_of(line: Str) -> Step { parse("{two_colors}{line}\nkeep 1mm of a").steps[0] }

fn parsing_mistake(text: Str) -> Text {
  mistake_in(() => { _ = parse(text) })
}

test "colors, settings and comments" {
  recipe =
    parse("\u{feff}// Plain\r\n{two_colors}\nfinest 0.25mm\nends 0mm // none\nkeep 40mm of a")
  expect recipe.colors[0] == Color { name: "red", rgb: [255, 0, 0] }
  expect recipe.finest == 0.25 and recipe.ends == 0
  expect recipe.steps.map(step => (step.line, step.action)) == [(7, :keep(40))]

  usual = parse("keep 1mm of a")
  expect usual.finest == 0.1 and usual.ends == 5
}

test "each kind of step" {
  expect step_of("a=rod white 12.5mm").action == :rod(1, 12.5)
  expect step_of("a = blend white to red 9mm").action == :blend(1, 0, 9)
  expect step_of("wrap a in red 1mm").action == :wrap(0, 1)
  expect step_of("press a into wedge 6").action == :press(:wedge(6))
  expect step_of("press a into leaf").action == :press(:leaf)
  expect step_of("stretch a to 4mm").action == :stretch(4)
  expect step_of("cut a into 3").action == :cut(3)
  expect step_of("b = row 2 a").action == :row
  expect step_of("b = stack a, a").action == :stack
  expect step_of("b = ring 5 a").action == :ring(none, none)
  expect step_of("b = ring 5 a around c packed with white").action
    == :ring(Portion { cane: "c" }, 1)
}

test "a step keeps its cane's name unless it's given one" {
  expect step_of("stretch pétale to 4mm").name == "pétale"
  expect step_of("color = stretch a to 4mm").name == "color"
}

test "a bundle's pieces can be counted, flipped, turned and repeated" {
  step = step_of("b  =  row 2 a flipped turned -90,c 3 times")
  expect step.text == "b = row 2 a flipped turned -90,c 3 times"
  expect step.times == 3
  expect step.takes
    == [Portion { cane: "a", count: 2, is_flipped: true, degrees: -90 }, Portion { cane: "c" }]
}

test "a mistake is explained, with its line" {
  for (text, start) in [
    ("", "1: a recipe ends by saying how much to keep"),
    ("keep 1mm of a\n\ncut a into 2", "3: nothing can follow `keep`"),
    ("squash a", "1: expected a step (rod, blend, wrap"),
    ("color red #f00", "1: expected a color such as #e8638c, but found `#f00`"),
    ("color <b> #ff0000", "1: expected a name for the color"),
    ("{two_colors}color red #000000", "3: red is already a color"),
    ("ends 1mm\nends 2mm", "2: `ends` is already set"),
    ("finest 1mm\nfinest 2mm", "2: `finest` is already set"),
    ("a = rod blue 3mm", "1: blue isn't a color yet"),
    ("{two_colors}rod red 3mm", "3: this makes a new cane, so name it"),
    ("stretch a 3mm", "1: expected `to`, but found `3mm`"),
    ("stretch a to", "1: expected a size from 0.01mm to 10000mm"),
    ("stretch a to 3", "1: expected a size"),
    ("stretch a to 0mm", "1: expected a size"),
    ("stretch a to 10000.01mm", "1: expected a size"),
    ("stretch a to 3mm gently", "1: expected the end of the line, but found `gently`"),
    ("cut a into 1", "1: expected a whole number from 2 to 1000"),
    ("cut a into 99999999999999999999", "1: expected a whole number"),
    ("press a into wedge 1", "1: expected a whole number from 2 to 360"),
    ("press a into star", "1: expected a shape"),
    ("b = ring a around c", "1: a bundle needs at least two pieces"),
    ("b = row a,", "1: expected the name of a cane, but found the end of the line"),
    ("keep 0mm of a", "1: expected a length in whole millimeters"),
  ] {
    expect parsing_mistake(text).starts_with(start)
  }
}

test "the shelf's lines can go anywhere after their colors" {
  text = "{two_colors}have 0g of white\na = rod red 9mm\nhave 1000000g of red\ndensity 0.1"
  expect parse("{text}\nkeep 1mm of a").shelf
    == Shelf { density: 0.1, stock: Map.of_pairs([(0, 1_000_000), (1, 0)]) }
  expect parse("density 1.3\nkeep 1mm of a").shelf == Shelf {}
  expect parse("{two_colors}a = rod red 9mm\nscale 0.25g\nkeep 1mm of a").shelf
    == Shelf { scale: 0.25 }
}

test "any line about the shelf asks for weights, even one that gives the usual density" {
  line = each("density 1.3", "scale 0.25g", "have 0g of red", "mix pink from 1 red, 1 white")
  colors = "{two_colors}color pink #ec6f9a\n"
  expect parse("{colors}{line}\nkeep 1mm of a").is_weighed
  expect not parse("{colors}keep 1mm of a").is_weighed
}

test "a cane can be named like one of the shelf's lines" {
  name = each("density", "scale", "have", "mix")
  recipe = parse("{two_colors}{name} = rod red 9mm\nkeep 1mm of {name}")
  expect recipe.steps[0].name == name and not recipe.is_weighed and recipe.shelf == Shelf {}
}

test "a mistake about the shelf is explained, with its line" {
  for (text, start) in [
    ("density 1.3\ndensity 1.3", "4: `density` is already set"),
    ("density 0.09", "3: expected grams per ml from 0.1 to 20"),
    ("density 20.01", "3: expected grams per ml"),
    ("density 1.234", "3: expected grams per ml"),
    ("scale 0.01g\nscale 0.01g", "4: `scale` is already set"),
    ("scale 10.01g", "3: expected a weight from 0.01g to 10g"),
    ("scale -1g", "3: expected a weight"),
    ("scale 0.015g", "3: expected a weight"),
    ("scale 1", "3: expected a weight"),
    ("scale", "3: expected a weight"),
    ("scale 1g of red", "3: expected the end of the line"),
    ("keep 1mm of a\nscale 1g", "4: nothing can follow `keep`"),
    ("have 0g of red\nhave 1g of red", "4: red already has a `have` line"),
    ("have 1g of blue\ncolor blue #0000ff", "3: blue isn't a color yet"),
    ("have 57 of red", "3: expected a weight from 0g to 1000000g"),
    ("have -0.01g of red", "3: expected a weight"),
    ("have 1000000.01g of red", "3: expected a weight"),
    ("have 0.001g of red", "3: expected a weight"),
    ("have 1g red", "3: expected `of`"),
  ] {
    expect parsing_mistake(two_colors + text).starts_with(start)
  }
}

test "a mistake in a mix is explained, with its line" {
  colors = "{two_colors}color pink #ec6f9a\ncolor gold #f6bd3c\n"
  pink = "mix pink from 1000 white,1 red\n"
  for (text, start) in [
    ("{pink}mix pink from 1 red, 1 gold", "6: pink already has a `mix` line"),
    ("{pink}mix red from 1 white, 1 gold", "6: red is already an ingredient of pink"),
    ("{pink}mix red from 1 pink, 1 white", "6: red is already an ingredient of pink"),
    ("{pink}mix gold from 1 red, 1 gold", "6: gold can't be mixed from itself"),
    ("{pink}mix gold from 1 red, 1 pink, 2 red", "6: red is in this mix twice"),
    ("{pink}mix gold from 2 red", "6: a mix needs at least two ingredients"),
    ("{pink}mix gold from 0 red, 1 pink", "6: expected a whole number from 1 to 1000"),
    ("{pink}mix gold from 1 red, 1001 pink", "6: expected a whole number"),
    ("{pink}mix gold from red, pink", "6: expected a whole number"),
    ("{pink}mix gold from 1 red, 1 blue", "6: blue isn't a color yet"),
    ("{pink}mix blue from 1 red, 1 pink", "6: blue isn't a color yet"),
  ] {
    expect parsing_mistake(colors + text).starts_with(start)
  }
}

test "any text is either read or refused" (text: Text) { _ = parsing_mistake(text) }
