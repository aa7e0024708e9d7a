import ./gauge
import ./pictures
import ./report
import ./samples { Pantry, Sample, bullseye, mistake_in, palette }
import ./words { Mistake, Width }

test "the amounts for a bullseye, as worked by hand" {
  plan = make(
    palette + """
      a = rod red 16mm
      wrap a in white 2mm
      stretch a to 10mm
      keep 100mm of a
      """
  )

  // 25 mm stretches to 100 mm, and each end ruins 5 mm more. The rod covers 201.13 square
  // millimeters, and the wrap 113.14.
  expect plan.lengths == [35, 35, 35, 100]
  expect plan.accounts == [
    Account { start: 7040, cane: 5029, scrap: 2011, leftovers: 0 },
    Account { start: 3960, cane: 2829, scrap: 1131, leftovers: 0 },
    Account { start: 0, cane: 0, scrap: 0, leftovers: 0 },
  ]
  expect plan.warnings == []
}

test "each stretch allows for the ends that the recipe sets" {
  steps = "a = rod red 20mm\nstretch a to 10mm\nstretch a to 5mm\nkeep 160mm of a"
  for (setting, first, second) in [
    ("ends 0mm", 10, 40),
    ("", 23, 50),
    ("ends 12mm", 40, 64),
    ("ends 300000mm", 750_010, 600_040),
  ] {
    expect make("{palette}{setting}\n{steps}").lengths == [first, first, second, 160]
  }

  // The first stretch ruins 24 mm of 40, and the second 24 mm of 64, which leaves a quarter.
  expect make("{palette}ends 12mm\n{steps}").accounts[0]
    == Account { start: 12_571, cane: 3142, scrap: 9429, leftovers: 0 }
}

fn first_length(steps: Str) -> Length { make(palette + steps).lengths[0] }

test "a length that's a hair short isn't enough" {
  // 849 mm would yield 964.9998 mm.
  expect first_length("a = rod red 37mm\nstretch a to 34.5mm\nkeep 965mm of a") == 850
}

test "a length that's exactly enough gets nothing added" {
  expect first_length("a = rod red 20mm\nstretch a to 15mm\nkeep 160mm of a") == 100
  expect first_length("a = rod red 10mm\nstretch a to 3mm\nkeep 100mm of a") == 19
}

test "a piece is measured after it's turned" {
  // This square is 10.02 mm along a side, and so 14.17 mm from corner to corner.
  square = "a = rod red 11.3mm\npress a into square"
  expect first_length("{square}\nstretch a to 10mm\nkeep 100mm of a") == 110
  expect first_length("{square}\nstretch a turned 45 to 10mm\nkeep 100mm of a") == 60
}

test "the slightest and the greatest stretch" {
  widest = "a = rod red 10000mm"
  expect first_length("ends 0mm\n{widest}\nstretch a to 9999.99mm\nkeep 1000000mm of a") == 999_999
  to_a_thread = "press a into square\nstretch a turned 45 to 0.01mm"
  expect first_length("{widest}\n{to_a_thread}\nkeep 1000000mm of a") == 11
}

type LongOrder = Int where 1 <= it <= 999_990

test "a rod's length is the least that has the volume" (a: Width, b: Width, order: LongOrder) {
  if a == b { return }
  (wide, narrow) = (max(a, b), min(a, b))
  steps = "a = rod red {wide}mm\nstretch a to {narrow}mm\nkeep {order}mm of a"
  volume = order * narrow.units * narrow.units
  expect first_length(steps) == volume.ceil_div(wide.units * wide.units) + 10
}

test "a spare piece is short, whether I press or stretch first" {
  (press, stretch) = ("p = press a into square\n", "s = stretch a to 2mm\n")
  uses = each("{press}{stretch}", "{stretch}{press}")
  plan = make("{palette}a = rod red 10mm\ncut a into 3\n{uses}b = row p, s\nkeep 200mm of b")
  expect plan.lengths[1] == 200 + 18 + 18 and plan.accounts[0].start == 18_543
}

type Narrower = Int where 1 <= it <= 9
type Surplus = Int where 0 <= it <= 3
type Use = press | wrap | stretch(Narrower) | recut(Surplus)

fn Use.line(self, name: Str) -> Text {
  match self {
    :press => "{name} = press a into square\n"
    :wrap => "{name} = wrap a in blue 1mm\n"
    :stretch(width) => "{name} = stretch a to {width}mm\n"
    :recut(more) => "{name} = cut a into {2 + more}\n"
  }
}

test "the clay is the same whichever piece of a cut is used first" (
  pieces: [Use; 4],
  spare: Surplus,
  more: u8,
) {
  start = "{palette}scale 0.1g\na = rod red 10mm\ncut a into {4 + spare}\n"
  end = "b = row p0, p1, p2, p3\nkeep {Int(more) + 1}mm of b"
  var lines = List.filled_by(4, at => pieces[at].line("p{at}"))
  written = make("{start}{lines.join("")}{end}")
  for first in 1..4 {
    lines.swap(0, first)
    reordered = make("{start}{lines.join("")}{end}")
    expect reordered.accounts.map(account => account.start)
      == written.accounts.map(account => account.start)
    expect reordered.weighing == written.weighing

    // Only pieces of one length can trade an odd unit.
    if Set.of(written.lengths[2..6]).size == 4 { expect reordered.accounts == written.accounts }
  }
}

fn warnings_for(steps: Str) -> List<(Size, Size, Size)> {
  make(palette + steps).warnings.map(w => (w.reading.detail, w.step, w.reading.microns))
}

test "a detail is blamed on the first step that makes it too thin, of any kind" {
  start = "finest 0.5mm\na = rod red 16mm\nwrap a in white 2mm\n"
  keep = "\nkeep 1mm of a"
  expect warnings_for("{start}stretch a to 5mm{keep}") == []
  expect warnings_for("{start}stretch a to 10mm\nstretch a to 4mm\nstretch a to 0.5mm{keep}")
    == [(1, 3, 400), (0, 4, 400)]
  expect warnings_for("{start}wrap a in blue 0.49mm{keep}") == [(2, 2, 490)]
  expect warnings_for("{start}stretch a to 5mm\npress a into leaf{keep}").map(w => w.1) == [3]
  expect warnings_for("{start}b = rod blue 1mm\na = row a, b{keep}") == [(2, 3, 44)]
}

test "a wrap is too thin if its sides are, however thick its ends" {
  expect warnings_for("""
    h = rod white 20mm
    cut h into 2
    v = rod red 3mm
    wrap v in blue 0.4mm
    p = row h, v, h
    keep 100mm of p
    """)
    == [(3, 4, 68)]
}

test "a rod is too thin if all of it is narrower than the finest detail" {
  expect warnings_for("a = rod red 10mm\npress a into leaf\nstretch a to 0.18mm\nkeep 1mm of a")
    == [(0, 2, 87)]
}

test "a plump, bent rod is too thin if no part of it is thick enough" {
  // The largest circle that fits in the rod is 8.03 mm across.
  warnings = warnings_for("""
    finest 8.1mm
    a = rod red 10mm
    wrap a in white 5mm
    press a into square
    press a turned 15 into wedge 3
    keep 1mm of a
    """)
  expect warnings.map(w => (w.0, w.1)) == [(1, 1), (0, 3)]
}

test "a thickness that's halfway between two readings isn't blamed on a later turn" {
  // The rod ends up 0.0095 mm across.
  start = "finest 0.01mm\na = rod red 53mm\nwrap a in white 503.5mm\nstretch a to 0.19mm"
  expect warnings_for("{start}\nkeep 1mm of a turned {each(0, 7, 45)}") == [(0, 2, 9)]
}

test "the thinnest copy of a detail is the one that counts" {
  expect warnings_for("""
    a = rod red 10mm
    cut a into 3
    dot = stretch a to 0.09mm
    b = ring 2 a around dot
    keep 1mm of b
    """)
    == [(0, 2, 90)]
}

test "a thin detail is found at the far end of the largest ring" {
  expect warnings_for("""
    a = rod red 1mm
    cut a into 1000
    dot = blend white to blue 0.5mm
    b = ring 1000 a around dot packed with white
    stretch b to 48mm
    keep 1mm of b
    """)
    == [(2, 4, 75)]
}

test "a recipe that needs too much cane is refused" {
  expect make("{palette}a = rod red 9mm\ncut a into 2\nkeep 600000mm of a") fails Mistake {
    line: 5,
    ..,
  }
}

test "every picture has the colors that went into it" (sample: Sample) {
  plan = make(sample.recipe())
  for stage in plan.stages {
    var areas = [0.0; 3]
    for added in stage.additions { areas[added.color] += added.area }
    for source in stage.sources {
      for color in 0..3 { areas[color] += plan.stages[source].section.area_of(color) }
    }

    for color, area in areas {
      share = stage.section.area_of(color) / stage.section.area()
      expect share.is_near(area / areas.sum(), 1e-6)
    }
  }
}

test "the clay that reaches the cane is what its slice shows" (sample: Sample) {
  plan = make(sample.recipe())

  // A step rounds by up to a unit when it adds clay, and by half a unit when it trims or cuts.
  rounding = F64(plan.stages.sum(stage => 2 + stage.takers.size))
  for color, account in plan.accounts {
    volume = plan.slice().area_of(color) * F64(sample.order)
    expect F64(account.cane).is_near(volume, rounding + volume * 1e-5)
  }
}

test "each color's start, scrap and leftovers match the volumes of cane" (sample: Sample) {
  plan = make(sample.recipe())
  rounding = F64(plan.stages.sum(stage => 2 + stage.takers.size))

  // This goes by the pictures and the lengths, and uses none of the plan's links or additions.
  for color, account in plan.accounts {
    var on_bench = List<F64>(), start = 0.0, scrap = 0.0
    for at, stage in plan.stages {
      length = F64(plan.lengths[at])
      var held = 0.0
      for source in stage.sources {
        piece = plan.stages[source].section.area_of(color) * length
        on_bench[source] -= piece
        held += piece
      }

      match stage.step.action {
        :stretch(_) => {
          ruined = held * 2.0 * F64(sample.ends) / length
          scrap += ruined
          held -= ruined
        }
        :rod(_, _) | :blend(_, _, _) | :wrap(_, _) | :ring(_, some(_)) => {
          fresh = stage.section.area_of(color) * length - held
          start += fresh
          held += fresh
        }
        else => {}
      }

      on_bench.push(held)
    }

    leftovers = on_bench[..on_bench.size - 1].sum()
    tolerance = rounding + start * 1e-5
    expect F64(account.start).is_near(start, tolerance)
    expect F64(account.scrap).is_near(scrap, tolerance)
    expect F64(account.leftovers).is_near(leftovers, tolerance)
  }
}

test "a maker who follows the lengths never runs short" (sample: Sample) {
  plan = make(sample.recipe())

  // This follows the clay by its volume, and uses none of the plan's links.
  var left = List<F64>()
  for at, stage in plan.stages {
    length = F64(plan.lengths[at])
    for source in stage.sources {
      left[source] -= length
      expect left[source] > -1e-9 * length
    }

    if stage.step.action is :stretch(_) {
      middle = length - 2.0 * F64(sample.ends)
      left.push(middle * plan.stages[stage.sources[0]].section.area() / stage.section.area())
    } else {
      left.push(length)
    }
  }

  expect plan.lengths.last() == sample.order
}

// Returns the step and the thickness of every copy of a detail in the cane.
fn copies(cane: Section, stages: [Stage]) -> List<(Size, F64)> {
  var found = cane.inside.flat_map(part => copies(part, stages))
  if cane.detail?.step is some(step) {
    found.push(match stages[step].step.action {
      :wrap(_, _) => (step, gauge.gap(cane.inside[0].outline, cane.outline))
      else => (step, gauge.breadth(cane.outline))
    })
  }

  found
}

test "every rod, blend and wrap stays a detail in all that's made from it" (sample: Sample) {
  stages = make(sample.recipe()).stages
  details = stages.map(stage => copies(stage.section, stages).map(((step, _)) => step).sorted())
  for at, stage in stages {
    var expected = stage.sources.flat_map(source => details[source])
    if stage.step.action is :rod(_, _) | :blend(_, _, _) | :wrap(_, _) { expected.push(at) }
    expect details[at] == expected.sorted()
  }
}

test "the warnings are what a look at every copy of every detail finds" (sample: Sample) {
  plan = make(sample.recipe())

  // Anything thicker than this rounds to `finest` or more.
  limit = F64(sample.finest_hundredths) / 100.0 - 0.0005 + 1e-9
  var culprits = Map<Size, Size>()
  for at, stage in plan.stages {
    for (detail, thickness) in copies(stage.section, plan.stages) {
      if thickness < limit and not culprits.has(detail) { culprits[detail] = at }
    }
  }

  expect plan.warnings.map(w => (w.reading.detail, w.step)).sorted()
    == culprits.map((detail, step) => (detail, step)).sorted()
}

// Returns the length that `keep most` keeps, and what a millimeter more would run short of.
fn most_of(lines: Str) -> (Length, Text) {
  plan = make("{palette}{lines}\nkeep most of a")
  (plan.kept_length(), plan.recipe.color_names(plan.limiting))
}

fn most_mistake(lines: Str) -> Text {
  mistake_in(() => { _ = most_of(lines) })
}

test "`keep most` needs an unmixed color in the cane that can run out" {
  mixes = "color gold #f6bd3c\nmix blue from 1 gold, 1 white\nmix red from 1 blue, 1 white\n"
  shelf: Text = each("", "density 1", "have 1g of blue", "{mixes}have 9g of blue\nhave 9g of red")
  expect most_mistake("{shelf}\na = rod red 10mm").contains("needs a `have` line")
  expect most_of("{mixes}have 2.56g of gold\na = rod red 10mm") == (100, "gold")
}

test "`keep most` is refused only if 1 mm is short or past a limit" {
  expect most_of("have 0.11g of red\na = rod red 10mm") == (1, "red")
  expect most_mistake("have 0g of blue\nhave 0.1g of red\na = rod red 10mm\nwrap a in blue 1mm")
    == "8: even 1 mm would run short of red, blue"
  expect most_mistake("have 0g of red\nends 500000mm\na = rod red 10mm\nstretch a to 5mm")
    == "7: this step would need more than a kilometer of cane"
}

test "a millimeter that's past a limit names no color, even if it's short too" {
  // A kilometer of this rod weighs 102,138.23 g, and each millimeter about 0.1 g.
  rod = "a = rod red 10mm"
  expect most_of("have 102138.22g of red\n{rod}") == (999_999, "red")
  expect most_of("have 102138.23g of red\n{rod}") == (1_000_000, "")
  expect most_of("have 102138.23g of red\n{rod}\ncut a into 2") == (500_000, "")
}

test "`keep most` goes on while the weight stays the same" {
  // Seven units weigh 0.01 g, and make 890.9 mm.
  expect most_of("have 0.01g of red\na = rod red 0.1mm") == (890, "red")
}

test "`keep most` isn't stopped by a mixed color that's between two notches of the scale" {
  // This takes 1 g of the blue, and mixes 10 g more.
  shelf = "scale 1g\nhave 1.5g of blue\nhave 5.9g of red\nmix blue from 1 red, 1 white"
  expect most_of("{shelf}\na = rod blue 10mm") == (107, "red")
}

test "`keep most` is the same for a mix in larger numbers" {
  parts = each("3 white, 1 red", "75 white, 25 red")
  shelf = "scale 0.1g\nhave 2.6g of red\nmix blue from {parts}"
  expect most_of("{shelf}\na = rod blue 10mm") == (101, "red")
}

// Returns the colors that are short when a length is written out, or none if that's refused.
fn short_when_written(steps: Str, pantry: Pantry, order: Int) -> Text? {
  plan = make(pantry.recipe(steps, "{order}mm")) catch Mistake(_) { return none }
  plan.recipe.color_names(plan.weighing.short)
}

test "`keep most` is the longest cane that could be written out" (
  sample: Sample,
  pantry: Pantry,
  extra: LongOrder,
) {
  check_most(sample.steps(), pantry, extra)
}

test "`keep most` of a simple cane is the longest from any shelf" (
  pantry: Pantry,
  extra: LongOrder,
) {
  check_most(samples.quick_steps, pantry, extra)
}

fn check_most(steps: Str, pantry: Pantry, extra: LongOrder) {
  most = make(pantry.recipe(steps, "most")) catch e {
    // Each of these canes has white, which is never mixed.
    if e.message.contains("needs a `have` line") {
      expect pantry.stock[1] is none
      expect (short_when_written(steps, pantry, extra) else "") == ""
    } else {
      expect short_when_written(steps, pantry, 1)
        == e.message.trim_prefix("even 1 mm would run short of ")
    }

    return
  }

  order = most.kept_length()
  written = make(pantry.recipe(steps, "{order}mm"))
  expect most.lengths == written.lengths and most.accounts == written.accounts
  expect most.weighing == written.weighing and written.limiting == []
  expect written.recipe.is_weighed and written.weighing.short == []

  next = short_when_written(steps, pantry, order + 1)
  expect next != "" and (next else "") == most.recipe.color_names(most.limiting)
  expect short_when_written(steps, pantry, order + extra) != ""
}

test "a damaged recipe is either planned or refused" (position: u16, new_byte: u8?) {
  var input = copy bullseye.bytes
  index = Int(position) % input.size
  if new_byte is some(byte) { input[index] = byte } else { input.truncate(index) }
  planned = make(input.utf8_lossy()) catch Mistake { .. } { return }
  expect report.worksheet(planned).contains("Total")
  expect pictures.overview(planned).ends_with("</svg>\n")
}
