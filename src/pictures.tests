const flag = """
  color red #ff0000
  color blue #0000ff
  top = rod red 10mm
  bottom = rod blue 5mm
  flag = stack top, bottom
  stretch flag to 0.4mm
  keep 10mm of flag
  """

data Drawn { fill: Text, area: F64, top: Int }

// Reads back the clay in a picture, in the order that it's painted.
fn read_back(svg: Str) -> List<Drawn> {
  var drawn = List<Drawn>()
  for line in svg.lines() {
    if not line.starts_with("<path d='m") { continue }
    parts = line.split('\'').list()
    numbers = parts[1].trim_chars(ascii_set("mz")).words().map(n => n.to_int() else panic("{n}"))
    var x = 0, y = 0, twice_area = 0, top = numbers[1]
    for at in 2..numbers.size by 2 {
      twice_area += y * numbers[at] - x * numbers[at + 1]
      x += numbers[at]
      y += numbers[at + 1]
      top = min(top, numbers[1] + y)
    }

    drawn.push(Drawn { fill: parts[3], area: F64(twice_area) / 2.0, top })
  }

  drawn
}

test "the slice is drawn the right way up, with each color's share of the clay" {
  planned = plan.make(flag)
  [whole, red, blue] = read_back(slice(planned)) else panic("there are three paths")
  expect (red.fill, blue.fill) == ("#ff0000", "#0000ff")
  expect red.top == -5000 and blue.top == 3000
  expect (red.area / whole.area).is_near(0.8, 0.001)
  expect (blue.area / whole.area).is_near(0.2, 0.001)
}

test "a blend is painted from its edge to its middle" {
  planned = plan.make("color a #000000\ncolor b #f0f00f\nc = blend a to b 9mm\nkeep 1mm of c")
  fills = read_back(slice(planned)).map(band => band.fill)
  expect fills.size == 16
  expect (fills[0], fills[10], fills[15]) == ("#f0f00f", "#505005", "#000000")
}

test "only the step that's to blame shows a warning" {
  planned = plan.make(flag)
  for at in 0..5 {
    expect stage(planned, at).contains("Too thin: blue rod") == (at == 3)
  }
}

test "the overview has every step" {
  planned = plan.make(flag)
  svg = overview(planned)
  for at, shown in planned.stages { expect svg.contains(">{at + 1}. {shown.step.text}<") }
}

test "a stretch is drawn to scale, and a cut as its pieces" {
  planned =
    plan.make("color a #000000\nc = rod a 8mm\nstretch c to 2mm\ncut c into 5\nkeep 1mm of c")
  expect stage(planned, 1).contains("scale(0.25)")
  expect stage(planned, 2).count("<use href='#piece-3'") == 5
}

test "a long caption is wrapped, and then cut short" {
  expect text_rows("petal, ".repeat(10), 0, 2).text().count("petal") == 10
  expect text_rows("petal, ".repeat(30), 0, 2).text().ends_with("…</text>\n")
  expect text_rows("é".repeat(99), 0, 2).text().count("é") <= 48
}
