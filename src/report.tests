import ./samples { Pantry, Sample, pantry_colors }

test "a worksheet with every kind of instruction" {
  text = """
    color white #ffffff
    color unused #123456
    color red #ff0000
    finest 0.3mm
    a = blend white to red 18mm
    wrap a in red 1mm
    stretch a to 10mm
    cut a into 6
    b = row 2 a
    press b into round
    stretch b to 5mm
    eye = rod white 2mm
    c = ring 3 a, b around eye packed with white
    keep 20mm of c
    """
  expect worksheet(plan.make(text)) == """
    20 mm of c, 22.8 mm across

    Clay, in units of 1 cubic mm (1,000 units are 1 ml)
      Color   Start   Cane  Scrap  Leftovers  Of the slice  As a ball
      white   7,516  5,128  1,910        478         62.8%    24.4 mm
      red     6,545  3,039  2,805        701         37.2%    23.3 mm
      Total  14,061  8,167  4,715      1,179

    Steps
       1. a = blend white to red 18mm
          Blend 4,455 white and 4,455 red, and roll it up 18 mm across and 35 mm long.
       2. wrap a in red 1mm
          Use 2,090 red, as a sheet 59.8 by 35 mm. That makes it 20 mm across and 35 mm long.
       3. stretch a to 10mm
          Stretch 35 mm to about 140 mm, and cut out the middle 99 mm.
       4. cut a into 6
          Cut 99 mm into 2 of 13 mm for step 5, 3 of 20 mm for step 9, 1 of 13 mm to spare.
       5. b = row 2 a
          Squeeze the pieces together until they're 17.73 mm across and 13 mm long.
       6. press b into round
          Press it until it's 14.14 mm across and 13 mm long.
       7. stretch b to 5mm
          Stretch 13 mm to about 104 mm, and cut out the middle 20 mm.
       8. eye = rod white 2mm
          Roll 63 white into a rod 2 mm across and 20 mm long.
       9. c = ring 3 a, b around eye packed with white
          Pack the gaps with 2,998 white. That makes it 22.8 mm across and 20 mm long.
      10. keep 20mm of c
          The finished cane is 22.8 mm across and 20 mm long.

    Details that get thinner than 0.3 mm
      Step 6 (line 10) makes the red wrap of step 2 too thin: 0.25 mm.

    """
}

fn number(word: Str) -> Int {
  word.replace(",", "").to_int() else panic("{word} is a number")
}

// Returns what the maker is told to do at each step.
fn printed_instructions(sheet: Str) -> List<Text> {
  sheet.lines().filter(line => line.starts_with("      ")).map(line => Text(line.trim()))
}

// Adds up each number that comes just before the color's name.
fn units_called_for(sheet: Str, color: Str) -> Int {
  text = printed_instructions(sheet).join(" ")
  words = text.words().list()
  var total = 0
  for at, word in words {
    if word.trim_chars(ascii_set(",.")) == color { total += number(words[at - 1]) }
  }

  total
}

test "the printed amounts add up, and are what the steps call for" (sample: Sample) {
  planned = plan.make(sample.recipe())
  sheet = worksheet(planned)
  for color, name in ["red", "white", "blue"] {
    row = sheet.lines().first_where(line => line.starts_with("  {name} ")) else "{name} 0 0 0 0"
    [start, cane, scrap, leftovers] =
      row.words().list()[1..5].map(word => number(word)) else panic("there are four")
    expect Account { start, cane, scrap, leftovers } == planned.accounts[color]
    expect start == cane + scrap + leftovers
    expect start == units_called_for(sheet, name)
  }
}

test "the printed lengths are the plan's, and a cut lists every piece" (sample: Sample) {
  planned = plan.make(sample.recipe())
  told = printed_instructions(worksheet(planned))
  expect told.size == planned.stages.size
  for at, stage in planned.stages {
    length = planned.lengths[at]
    match stage.step.action {
      :stretch(_) => expect told[at].starts_with("Stretch {length} mm ")
      :cut(_) => expect told[at].starts_with("Cut {length} mm ")
      else => expect told[at].ends_with(" {length} mm long.")
    }

    for source in stage.sources {
      count = stage.sources.count(other => other == source)
      match planned.stages[source].step.action {
        :stretch(_) => expect told[source].ends_with("the middle {length} mm.")
        :cut(_) => expect told[source].contains(" {count} of {length} mm for step {at + 1}")
        else => {}
      }
    }
  }
}

test "a ball or a sheet that's a little small isn't enough" {
  sheet =
    worksheet(plan.make("{samples.palette}a = rod red 14mm\nwrap a in white 1mm\nkeep 34mm of a"))

  // The rod takes 5,236 units, and a ball of 21.5 mm has 5,204.
  expect sheet.contains(" 21.6 mm\n")

  // A sheet of 47.1 mm has 1,601.
  expect sheet.contains("Use 1,603 white, as a sheet 47.2 by 34 mm.")
}

test "a sheet that's exactly enough gets nothing added" {
  side = each(1..=17)
  square = "a = rod red 20mm\npress a into square\nstretch a to {side}mm"
  sheet = worksheet(plan.make("{samples.palette}{square}\nwrap a in white 1mm\nkeep 9mm of a"))
  expect sheet.contains(" sheet {4 * (side + 1)} by 9 mm")
}

fn size_in(word: Str) -> F64 { word.to_float() else panic("{word} is a size") }

test "each ball and sheet has enough clay, and a tenth less wouldn't" (sample: Sample) {
  planned = plan.make(sample.recipe())
  sheet = worksheet(planned)
  for name in ["red", "white", "blue"] {
    row = sheet.lines().first_where(line => line.starts_with("  {name} ")) else continue
    [_, start, .., ball, "mm"] = row.words().list() else panic("a row ends with its ball")
    across = size_in(ball)
    expect (across - 0.1).powi(3) * pi / 6.0 < F64(number(start)) <= across.powi(3) * pi / 6.0
  }

  for at, told in printed_instructions(sheet) {
    :wrap(_, thickness) = planned.stages[at].step.action else continue
    [_, _, _, _, _, "sheet", around, ..] = told.words().list() else panic("a wrap has a sheet")
    wrapped = planned.stages[at]
    core = planned.stages[wrapped.sources[0]]
    needed = (wrapped.section.area() - core.section.area()) / F64(thickness)
    expect size_in(around) - 0.1 < needed <= size_in(around) + 1e-6
  }
}

test "the shelf lists what's taken in the order of the colors, and what's short comes last" {
  sheet = worksheet(plan.make("""
    {samples.palette}color gold #f6bd3c
    color unused #123456
    have 1000g of blue
    have 0g of white
    have 10g of red
    have 0g of unused
    a = blend white to red 20mm
    wrap a in blue 1mm
    wrap a in gold 50mm
    keep 100mm of a
    """))
  expect sheet.contains("""

    From the shelf, at 1.30 g per ml
      red: 20.43 g of 10.00 g, which is 10.43 g short.
      white: 20.43 g of 0.00 g, which is 20.43 g short.
      blue: 8.58 g of 1,000.00 g, which leaves 991.42 g.
      gold: 1,470.80 g.

    Steps
    """)
  expect sheet.contains("Blend 15,714 white (20.43 g) and 15,714 red (20.43 g), and roll")
  expect sheet.ends_with(" mm.\n\nNot enough clay: red, white.\n")
}

test "what I have isn't rounded to the scale" {
  sheet = worksheet(plan.make("""
    {samples.palette}scale 0.5g
    have 1.99g of red
    have 4.45g of white
    have 1.55g of blue
    mix blue from 1 red, 1 white
    a = rod blue 10mm
    keep 100mm of a
    """))
  expect sheet.contains("""

    From the shelf, at 1.30 g per ml, weighed to 0.50 g
      red: 4.50 g of 1.99 g, which is 2.51 g short.
      white: 4.50 g of 4.45 g, which is 0.05 g short.
      blue: 1.50 g of 1.55 g, which leaves 0.05 g.

    Mixes
      blue: 4.50 g red + 4.50 g white makes 9.00 g, with 0.00 g to spare.

    """)
}

test "a blend of a color with itself is weighed once" {
  text = "{samples.palette}density 1\na = blend red to red 1mm\nkeep 10mm of a"
  sheet = worksheet(plan.make(text))
  expect sheet.contains("at 1.00 g per ml\n  red: 0.01 g.\n\n")
  expect sheet.contains("Blend 8 red (0.01 g), and")
}

test "a scale of 0.01 g changes only the shelf's heading and the shares" (
  pantry: Pantry,
  more: u16,
) {
  kept = "{Int(more) + 1}mm"
  plain = worksheet(plan.make(Pantry { ..pantry, scale: none }.recipe(samples.quick_steps, kept)))
  var fine = worksheet(plan.make(Pantry { ..pantry, scale: 1 }.recipe(samples.quick_steps, kept)))
  for share in 1..=90 { fine = fine.replace("({share}% of ", "(") }
  expect fine == plain.replace(" g per ml\n", " g per ml, weighed to 0.01 g\n")
}

type SmallParts = Int where 1 <= it <= 20
type Multiplier = Int where 2 <= it <= 50

test "the worksheet is the same whatever numbers each mix is written in" (
  pantry: Pantry,
  proportions: [([SmallParts; 3], Multiplier); 3],
  more: u16,
) {
  var small = copy pantry, large = copy pantry
  for at, ([first, second, third], times) in proportions {
    small.parts[at] = [first, second, third]
    large.parts[at] = [first * times, second * times, third * times]
  }

  kept = "{Int(more) + 1}mm"
  expect worksheet(plan.make(large.recipe(samples.quick_steps, kept)))
    == worksheet(plan.make(small.recipe(samples.quick_steps, kept)))
}

// The rest of this file weighs out a worksheet as a maker would. It goes by the printed words and
// the recipe alone, and counts in hundredths of a gram.
test "a maker who weighs out the worksheet is left with just the spare" (
  sample: Sample,
  pantry: Pantry,
) {
  check_weights(sample.steps(), pantry, sample.order)
}

test "a simple cane can be weighed out from any shelf" (pantry: Pantry, more: u16) {
  check_weights(samples.quick_steps, pantry, Int(more) + 1)
}

fn check_weights(steps: Str, pantry: Pantry, order: Int) {
  sheet = worksheet(plan.make(pantry.recipe(steps, "{order}mm")))
  (taken, batches) = (printed_shelf(sheet), printed_batches(sheet))
  check_shelf(pantry, taken, batches)
  check_shortage_warning(pantry, taken, sheet)

  var on_table = copy taken, spare = none_of_each_color()
  for batch in batches {
    check_batch(pantry, batch)
    for (color, weight) in batch.ingredients { use_up(edit on_table, color, weight) }
    on_table.get_or_insert(batch.color, 0) += batch.made
    spare[batch.color] = batch.spare
  }

  for printed in printed_amounts(sheet) {
    check_amount(pantry, printed)
    use_up(edit on_table, printed.color, printed.weight)
  }

  expect on_table == spare
}

fn none_of_each_color() -> Map<Text, Int> { Map.of(pantry_colors, color => (color, 0)) }

fn use_up(edit on_table: Map<Text, Int>, color: Str, weight: Int) {
  edit left = on_table.get(color) else panic("{color} is a color")
  expect 0 < weight <= left
  left -= weight
}

fn Pantry.notch(self) -> Int { @scale else 1 }

// The scale can show what's taken, and a color is only mixed once the shelf has given all it can.
fn check_shelf(pantry: Pantry, taken: Map<Text, Int>, batches: [PrintedBatch]) {
  for at, color in pantry_colors {
    weight = taken.get(color) else panic("every color has a weight")
    expect weight % pantry.notch() == 0
    if pantry.mixes().has(color) {
      stock = (pantry.stock[at] else 0) / pantry.notch() * pantry.notch()
      has_batch = batches.any(batch => batch.color == color)
      expect if has_batch { weight == stock } else { weight <= stock }
    }
  }
}

fn check_shortage_warning(pantry: Pantry, taken: Map<Text, Int>, sheet: Str) {
  var short = List<Text>()
  for at, color in pantry_colors {
    weight = taken.get(color) else panic("every color has a weight")
    if not pantry.mixes().has(color) and pantry.stock[at] is some(stock) and weight > stock {
      short.push(color)
    }
  }

  warning: Text = if short.is_empty() { "" } else { "{short.join(", ")}.\n" }
  expect (sheet.cut_text("\n\nNot enough clay: ").1 else "") == warning
}

fn check_batch(pantry: Pantry, batch: PrintedBatch) {
  recipes = pantry.mixes()
  written = recipes.get(batch.color) else panic("only a mixed color has a batch")
  total_parts = written.sum(((_, parts)) => parts)
  expect batch.ingredients.size == written.size
  for at, (name, parts) in written {
    (color, weight) = batch.ingredients[at]
    expect color == name and weight * total_parts == batch.made * parts
    expect weight % pantry.notch() == 0
  }

  // The next smaller batch that the scale can show wouldn't be enough.
  var factor = 0
  for (_, parts) in written { factor = factor.gcd(parts) }
  expect 0 <= batch.spare < total_parts / factor * pantry.notch()
}

fn check_amount(pantry: Pantry, printed: PrintedAmount) {
  // These two are in thousandths of a hundredth.
  unrounded = printed.units * pantry.density
  one_percent = printed.weight * 1000 / 100
  expect printed.weight == unrounded.ceil_div(1000 * pantry.notch()) * pantry.notch()

  // With a scale, what I'm told to put in the cane is enough, and never far too much.
  if printed.percent is some(told) {
    expect pantry.scale is not none and told <= 90
    expect (told - 1) * one_percent < unrounded <= told * one_percent
  } else {
    expect pantry.scale is none or unrounded > 90 * one_percent
  }
}

fn hundredths(word: Str) -> Int { number(word.replace(".", "")) }

// Returns the lines of the paragraph with this heading.
fn lines_under(sheet: Str, heading: Str) -> List<Text> {
  paragraph = sheet.split_text("\n\n").first_where(text => text.starts_with(heading)) else return []
  paragraph.lines()[1..].map(line => Text(line.trim()))
}

// Returns what's taken of each color, from lines such as "red: 2.56 g of 2.00 g, which is…".
fn printed_shelf(sheet: Str) -> Map<Text, Int> {
  var taken = none_of_each_color()
  for line in lines_under(sheet, "From the shelf") {
    [color, weight, ..] = line.words().list() else panic("a color has its weight")
    taken[color.trim_suffix(":")] = hundredths(weight)
  }

  taken
}

data PrintedBatch { color: Text, ingredients: List<(Text, Int)>, made: Int, spare: Int }

// Reads lines such as "pink: 7.68 g white + 2.56 g red makes 10.24 g, with 0.02 g to spare."
fn printed_batches(sheet: Str) -> List<PrintedBatch> {
  lines_under(sheet, "Mixes").map(line => {
    (color, some(rest)) = line.cut_text(": ") else panic("a batch starts with its color")
    (listed, some(outcome)) = rest.cut_text(" makes ") else panic("a batch makes something")
    [made, "g,", "with", spare, "g", "to", "spare."] =
      outcome.words().list() else panic("a batch ends with its spare")
    ingredients = listed.split_text(" + ").map(text => printed_ingredient(text))
    PrintedBatch { color, ingredients, made: hundredths(made), spare: hundredths(spare) }
  })
}

fn printed_ingredient(text: Str) -> (Text, Int) {
  [weight, "g", color] = text.words().list() else panic("an ingredient is a weight of a color")
  (color, hundredths(weight))
}

data PrintedAmount { units: Int, color: Text, percent: Int?, weight: Int }

// Finds each "7,857 pink (10.22 g)" and "260 red (34% of 1.00 g)" in the steps.
fn printed_amounts(sheet: Str) -> List<PrintedAmount> {
  var found = List<PrintedAmount>()
  for line in lines_under(sheet, "Steps") {
    var rest = line[..]
    while rest.cut_text(" (") is (before, some(opened)) {
      (bracketed, some(after)) = opened.cut_text(" g)") else panic("brackets hold a weight")
      found.push(printed_amount(before, bracketed))
      rest = after
    }
  }

  found
}

fn printed_amount(before: Str, bracketed: Str) -> PrintedAmount {
  [.., units, color] = before.words().list() else panic("a weight follows its units and color")
  (percent, weight): (Int?, Int) = match bracketed.cut_text("% of ") {
    (share, some(whole)) => (number(share), hundredths(whole))
    (whole, none) => (none, hundredths(whole))
  }

  PrintedAmount { units: number(units), color, percent, weight }
}
